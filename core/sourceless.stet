// Finds the output for which the translator says that there's no source.

import ./mapping { Mapping }
import ./positions { Document, Span }
import ./rules
import ./stages { Stage }

// Returns the spans in order, each as long as it can be.
pub fn spans_of(stage: Stage) -> List<Span> {
  claim every span in result { rules.fits(span, stage.output) }
  claim every offset in 0..stage.output.size {
    if stage.output.is_boundary(offset) {
      rules.has_no_source(stage, offset) == any span in result { span.holds(offset) }
    }
  }

  document = Document(stage.output, stage.numbering)
  mapping = Mapping(stage.entries)
  var spans = List<Span>(), start: Int? = none
  for offset in 0..stage.output.size {
    invariant if start is some(first) { first < offset and stage.output.is_boundary(first) }
    invariant every span in spans { rules.fits(span, stage.output) and span.end < offset }
    invariant every done in 0..offset {
      if stage.output.is_boundary(done) {
        rules.has_no_source(stage, done)
          == ((start else offset) <= done or any span in spans { span.holds(done) })
      }
    }

    if not stage.output.is_boundary(offset) { continue }
    winner = mapping.extent_at(document.position_of(offset))
    if winner is some(extent) and extent.input is none {
      start = start else offset
    } else if start.take() is some(first) {
      spans.push(Span { start: first, end: offset })
    }
  }

  if start is some(first) { spans.push(Span { start: first, end: stage.output.size }) }
  spans
}
