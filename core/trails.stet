// Composes the stages, by following the final output back to the author's text.

import ./anchors { WrongOrigin, anchors_of, matching_token, wrong_origin }
import ./lexer { splits_word }
import ./positions { Excerpt, Position, Span }
import ./rules
import ./stages { IndexedStage, Stage }

// Where a position in the final output leads. A stage is given by its index, and the position
// beside it is in that stage's output.
pub type Origin =
  // A position in the first stage's input.
  | source(Position)
  | generated(Int, Position)
  // That stage has no entry for it, or one that leads out of bounds.
  | lost(Int, Position)

pub spec fn declared(stages: [IndexedStage]) -> List<Stage> { stages.map(stage => stage.declared) }

// Stages are joined by byte offsets, so each may have its own numbering.
pub fn trace_back(stages: [IndexedStage], final_offset: Int) -> Origin {
  proved require rules.is_chain(declared(stages))
  proved require stages[stages.size - 1].declared.output.is_boundary(final_offset)

  var offset = final_offset
  for index, stage in reverse stages {
    invariant if index > 0 {
      stages[index - 1].declared.output.is_boundary(offset)
    } else {
      stages[0].declared.input.is_boundary(offset)
    }

    position = stage.output.document.position_of(offset)
    if stage.generated.has(offset) { return :generated(index, position) }
    offset = stage.origin_of(offset) else return :lost(index, position)
  }

  :source(stages[0].input.document.position_of(offset))
}

// An anchor of the final output that passes the later stages, and goes wrong at an earlier one.
pub data BrokenTrail {
  final_anchor: Excerpt,
  // What it was in that stage's output, and what that leads to.
  wrong_origin: WrongOrigin,
}

pub BrokenTrail is Shown {
  fn text(self) -> Text { "{@final_anchor} in the final output, since {@wrong_origin}" }
}

// Returns the trails that break at each stage. The last stage has none, since the anchors that
// fail there are its wrong origins.
pub fn broken_trails(stages: [IndexedStage]) -> List<List<BrokenTrail>> {
  proved require rules.is_chain(declared(stages))
  claim result.size == stages.size
  claim every index, trails in result {
    every trail in trails {
      rules.avoids_generated(stages[index].declared, trail.wrong_origin.anchor.span)
    }
  }

  var broken = List.filled(stages.size, List<BrokenTrail>())
  last = stages[stages.size - 1]
  for anchor in anchors_of(last) {
    var span = step_back(last, anchor.span) else continue
    for index, stage in reverse stages[..stages.size - 1] {
      invariant rules.fits(span, stages[index].declared.input)

      if stage.generated.overlaps(span) { break }
      span = step_back(stage, span) else {
        final_anchor = last.output.document.excerpt(anchor.span)
        broken[index].push(BrokenTrail { final_anchor, wrong_origin: wrong_origin(stage, span) })
        break
      }
    }
  }

  broken
}

// Returns the input that some output leads to, if that matches it.
fn step_back(stage: IndexedStage, span: Span) -> Span? {
  proved require rules.fits(span, stage.declared.output)
  claim if result is some(original) { rules.fits(original, stage.declared.input) }

  start = try stage.origin_of(span.start)
  if matching_token(stage, span, start) is some(token) { return token.span }
  if stage.output.token_at(span.start)?.span == span { return none }

  // This stage didn't see a token here, as when a template engine copies a run of text that the
  // next stage parses. So the text itself has to match, and not be just part of a word.
  input = stage.input.document.text
  output = stage.output.document.text
  end = start + (span.end - span.start)
  if input.slice(start, end) != stage.output.spelling(span) { return none }
  if splits_word(input, start) and not splits_word(output, span.start) { return none }
  if splits_word(input, end) and not splits_word(output, span.end) { return none }
  Span { start, end }
}
