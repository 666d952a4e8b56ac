// Finds the output that needs an origin and has none.

import ./positions { Span }
import ./stages { IndexedStage }

// Returns the stretches in order. White space needs no origin, so it neither begins nor ends one.
pub fn unmapped_stretches(stage: IndexedStage) -> List<Span> {
  claim every stretch in result {
    every offset in stretch.start..stretch.end { not stage.generated.has(offset) }
  }

  claim every offset in 0..stage.output.document.text.size {
    if needs_origin(stage, offset) {
      (stage.origin_of(offset) is none) == any stretch in result { stretch.holds(offset) }
    }
  }

  text = stage.output.document.text
  var stretches = List<Span>(), is_open = false
  for offset, byte in text.bytes {
    invariant every stretch in stretches {
      0 <= stretch.start < stretch.end <= offset
        and every inside in stretch.start..stretch.end { not stage.generated.has(inside) }
    }

    invariant if is_open {
      stretches.size > 0 and every gap in stretches[stretches.size - 1].end..offset {
        text[gap].is_space() and not stage.generated.has(gap)
      }
    }

    if stage.generated.has(offset) {
      is_open = false
    } else if byte.is_space() {
      continue
    } else if text.is_boundary(offset) and stage.origin_of(offset) is not none {
      is_open = false
    } else if is_open {
      stretches[stretches.size - 1].end = offset + 1
    } else if text.is_boundary(offset) {
      stretches.push(Span { start: offset, end: offset + 1 })
      is_open = true
    }
  }

  stretches
}

// Whether a character starts at this offset, and is neither white space nor generated.
pub spec fn needs_origin(stage: IndexedStage, offset: Int) -> Bool {
  text = stage.output.document.text
  0 <= offset < text.size
    and text.is_boundary(offset)
    and not text[offset].is_space()
    and not stage.generated.has(offset)
}
