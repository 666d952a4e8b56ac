// The rules, in terms of just what the tester declared. They share no code with the checks, and
// nothing here is compiled. `position_at`, `offset_at` and `source_by` say what positions and
// entries mean.

import ./positions { Span }
import ./stages { Stage }
import ./tokens { Token }

// The chains that get a report. Their entries may be anything.
pub spec fn is_chain(stages: [Stage]) -> Bool {
  stages.size > 0
    and (every stage in stages { is_valid(stage) })
    and every index in 1..stages.size { stages[index].input == stages[index - 1].output }
}

pub spec fn is_valid(stage: Stage) -> Bool {
  are_tokens_of(stage.input_tokens, stage.input)
    and are_tokens_of(stage.output_tokens, stage.output)
    and every span in stage.generated { fits(span, stage.output) }
}

pub spec fn are_tokens_of(tokens: [Token], text: Str) -> Bool {
  (every token in tokens { fits(token.span, text) }) and are_apart(tokens)
}

pub spec fn are_apart(tokens: [Token]) -> Bool {
  opaque

  every i in 0..tokens.size {
    every j in 0..i { not tokens[i].span.overlaps(tokens[j].span) }
  }
}

// Whether a span runs forward, from one character's edge in the text to another's.
pub spec fn fits(span: Span, text: Str) -> Bool {
  span.start <= span.end and text.is_boundary(span.start) and text.is_boundary(span.end)
}
