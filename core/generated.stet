// The parts of a stage's output that the tester declared as having no origin.

import ./positions { Span }

// Has a flag for each byte of the output.
pub type Generated { flags: List<Bool> }

pub spec fn Generated.output_size(self) -> Int { @flags.size }

// The spans may overlap, and come in any order.
pub fn Generated.new(spans: [Span], output_size: Size) -> Generated {
  require spans.all(span => 0 <= span.start <= span.end <= output_size)
  claim result.has_just(spans) and result.output_size() == output_size

  // Each flag is set once, however many spans hold it.
  sorted = spans.sorted_by(span => span.start)
  var flags = List.filled(output_size, false), filled_to = 0
  for done, span in sorted {
    invariant flags.size == output_size and 0 <= filled_to <= output_size
    invariant every offset, flag in flags {
      flag == any earlier in sorted[..done] { earlier.holds(offset) }
    }

    invariant done == sorted.size or every offset in sorted[done].start..filled_to { flags[offset] }

    if span.end <= filled_to { continue }
    flags[max(span.start, filled_to)..span.end].fill(true)
    filled_to = span.end
  }

  Generated { flags }
}

// Whether the byte at an offset is generated. One outside the output isn't.
pub fn Generated.has(self, offset: Int) -> Bool { @flags.get(offset) == true }

pub fn Generated.overlaps(self, span: Span) -> Bool {
  proved require 0 <= span.start <= span.end <= @output_size()
  claim result == any offset in span.start..span.end { @has(offset) }

  @flags[span.start..span.end].has(true)
}

// Whether the generated bytes are exactly those that were declared.
pub spec fn Generated.has_just(self, declared: [Span]) -> Bool {
  every offset: Int {
    @has(offset) == any span in declared { span.holds(offset) }
  }
}
