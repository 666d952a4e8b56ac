// Finds the output that needs an origin and has none.

import ./positions { Span }
import ./rules
import ./stages { IndexedStage, declared }

// Returns the stretches in order. White space and excused text need no origin, so they neither
// begin nor end one.
pub fn unmapped_stretches(stages: [IndexedStage], index: Int) -> List<Span> {
  spec chain = declared(stages)

  proved require rules.is_chain(chain) and 0 <= index < stages.size
  claim every stretch in result {
    rules.fits(stretch, chain[index].output)
      and stretch.start < stretch.end
      and rules.needs_origin(chain[index], stretch.start)
      and not rules.is_excused(chain[index], stretch.end - 1)
      and rules.avoids_generated(chain[index], stretch)
  }

  claim every offset in 0..chain[index].output.size {
    if rules.needs_origin(chain[index], offset) {
      rules.leads_nowhere(chain, index, offset) == any stretch in result { stretch.holds(offset) }
    }
  }

  claim every stretch in result {
    every offset in stretch.start..stretch.end {
      if rules.is_translated(chain[index], offset) { rules.leads_nowhere(chain, index, offset) }
    }
  }

  stage = stages[index]
  document = stage.output.document
  text = document.text
  var stretches = List<Span>(), is_open = false
  for offset in 0..text.size {
    invariant every stretch in stretches {
      0 <= stretch.start < stretch.end <= offset
        and not rules.is_excused(chain[index], stretch.end - 1)
        and every inside in stretch.start..stretch.end { not stage.generated.has(inside) }
    }

    // Only the open stretch can end inside a character, and then it goes on.
    invariant every place, stretch in stretches {
      text.is_boundary(stretch.end)
        or (is_open and place == stretches.size - 1 and stretch.end == offset)
    }

    invariant if is_open and stretches.size > 0 and stretches[stretches.size - 1].end == offset {
      not rules.is_white_space(text, document.numbering, offset - 1)
    }

    invariant if is_open {
      stretches.size > 0 and every gap in stretches[stretches.size - 1].end..offset {
        not stage.generated.has(gap)
          and not rules.needs_origin(chain[index], gap)
          and (not rules.is_translated(chain[index], gap) or rules.leads_nowhere(chain, index, gap))
      }
    }

    if stage.generated.has(offset) {
      is_open = false
    } else if document.is_white_space(offset) {
      continue
    } else if text.is_boundary(offset) and not leads_nowhere(stages, index, offset) {
      is_open = false
    } else if stage.is_excused(offset) {
      continue
    } else if is_open {
      stretches[stretches.size - 1].end = offset + 1
    } else if text.is_boundary(offset) {
      stretches.push(Span { start: offset, end: offset + 1 })
      is_open = true
    }
  }

  stretches
}

// An earlier stage needn't map its white space or its excused text, so text that leads there may go
// no further. Any other text that it doesn't map is its own fault.
fn leads_nowhere(stages: [IndexedStage], index: Int, offset: Int) -> Bool {
  spec chain = declared(stages)

  proved require rules.is_chain(chain) and 0 <= index < stages.size
  proved require chain[index].output.is_boundary(offset)
  claim result == rules.leads_nowhere(chain, index, offset)

  var origin = stages[index].origin_of(offset) else return true
  for earlier, stage in reverse stages[..index] {
    invariant earlier == 0 or chain[earlier - 1].output.is_boundary(origin)
    invariant rules.leads_nowhere(chain, index, offset)
      == (earlier > 0
        and not rules.needs_origin(chain[earlier - 1], origin)
        and not rules.is_generated(chain[earlier - 1], origin)
        and rules.leads_nowhere(chain, earlier - 1, origin))

    document = stage.output.document
    is_text = origin < document.text.size and not document.is_white_space(origin)
    if (is_text and not stage.is_excused(origin)) or stage.generated.has(origin) { return false }
    origin = stage.origin_of(origin) else return true
  }

  false
}
