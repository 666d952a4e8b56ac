// Finds the output that needs an origin and has none.

import ./positions { Span }
import ./stages { IndexedStage }

// Returns the stretches in order. White space needs no origin, so it neither begins nor ends one.
pub fn unmapped_stretches(stage: IndexedStage) -> List<Span> {
  text = stage.output.document.text
  var stretches = List<Span>(), is_open = false
  for offset, byte in text.bytes {
    if stage.generated.has(offset) {
      is_open = false
    } else if byte.is_space() {
      continue
    } else if text.is_boundary(offset) and stage.origin_of(offset) is not none {
      is_open = false
    } else if is_open {
      stretches[stretches.size - 1].end = offset + 1
    } else if text.is_boundary(offset) {
      stretches.push(Span { start: offset, end: offset + 1 })
      is_open = true
    }
  }

  stretches
}
