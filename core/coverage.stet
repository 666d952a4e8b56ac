// Finds the output that needs an origin and has none.

import ./positions { Span }
import ./rules
import ./stages { IndexedStage }

// Returns the stretches in order. White space needs no origin, so it neither begins nor ends one.
pub fn unmapped_stretches(stage: IndexedStage) -> List<Span> {
  claim every stretch in result {
    rules.fits(stretch, stage.declared.output)
      and stretch.start < stretch.end
      and rules.needs_origin(stage.declared, stretch.start)
      and rules.avoids_generated(stage.declared, stretch)
  }

  claim every offset in 0..stage.declared.output.size {
    if rules.needs_origin(stage.declared, offset) {
      (rules.origin_at(stage.declared, offset) is none)
        == any stretch in result { stretch.holds(offset) }
    }
  }

  text = stage.output.document.text
  var stretches = List<Span>(), is_open = false
  for offset, byte in text.bytes {
    invariant every stretch in stretches {
      0 <= stretch.start < stretch.end <= offset
        and every inside in stretch.start..stretch.end { not stage.generated.has(inside) }
    }

    // Only the open stretch can end inside a character, and then it goes on.
    invariant every index, stretch in stretches {
      text.is_boundary(stretch.end)
        or (is_open and index == stretches.size - 1 and stretch.end == offset)
    }

    invariant if is_open {
      stretches.size > 0 and every gap in stretches[stretches.size - 1].end..offset {
        text[gap].is_space() and not stage.generated.has(gap)
      }
    }

    if stage.generated.has(offset) {
      is_open = false
    } else if byte.is_space() {
      continue
    } else if text.is_boundary(offset) and stage.origin_of(offset) is not none {
      is_open = false
    } else if is_open {
      stretches[stretches.size - 1].end = offset + 1
    } else if text.is_boundary(offset) {
      stretches.push(Span { start: offset, end: offset + 1 })
      is_open = true
    }
  }

  stretches
}
