// Composes the stages, by following the final output back to the author's text.

import ./anchors { WrongOrigin, anchors_of, matching_token, wrong_origin }
import ./lexer { splits_word }
import ./positions { Excerpt, Position, Span }
import ./promises { is_broken_trail, is_right_origin, lists_just_the_broken_trails }
import ./rules
import ./stages { IndexedStage, Stage }

// Where a position in the final output leads. A stage is given by its index, and the position
// beside it is in that stage's output.
pub type Origin =
  // A position in the first stage's input.
  | source(Position)
  | generated(Int, Position)
  // That stage has no entry for it, or one that leads out of bounds.
  | lost(Int, Position)

pub spec fn declared(stages: [IndexedStage]) -> List<Stage> { stages.map(stage => stage.declared) }

// Stages are joined by byte offsets, so each may have its own numbering.
pub fn trace_back(stages: [IndexedStage], final_offset: Int) -> Origin {
  proved require rules.is_chain(declared(stages))
  proved require stages[stages.size - 1].declared.output.is_boundary(final_offset)
  claim is_right_origin(result, declared(stages), final_offset)

  var offset = final_offset
  for index, stage in reverse stages {
    invariant rules.traced_to(declared(stages), final_offset, index - 1) == offset
    invariant if index > 0 {
      stages[index - 1].declared.output.is_boundary(offset)
    } else {
      stages[0].declared.input.is_boundary(offset)
    }

    position = stage.output.document.position_of(offset)
    if stage.generated.has(offset) { return :generated(index, position) }
    offset = stage.origin_of(offset) else return :lost(index, position)
  }

  :source(stages[0].input.document.position_of(offset))
}

// An anchor of the final output that passes the later stages, and goes wrong at an earlier one.
pub data BrokenTrail {
  final_anchor: Excerpt,
  // What it was in that stage's output, and what that leads to.
  wrong_origin: WrongOrigin,
}

pub BrokenTrail is Shown {
  fn text(self) -> Text { "{@final_anchor} in the final output, since {@wrong_origin}" }
}

// Returns the trails that break at each stage. The last stage has none, since the anchors that
// fail there are its wrong origins.
pub fn broken_trails(stages: [IndexedStage]) -> List<List<BrokenTrail>> {
  proved require rules.is_chain(declared(stages))
  claim result.size == stages.size
  claim every index, trails in result {
    lists_just_the_broken_trails(trails, declared(stages), index)
  }

  spec chain = declared(stages)
  var broken = List.filled(stages.size, List<BrokenTrail>())
  last = stages[stages.size - 1]
  anchors = anchors_of(last)
  for done, anchor in anchors {
    invariant every index, trails in broken {
      every trail in trails { is_broken_trail(trail, chain, index) }
    }

    invariant every index, trails in broken {
      every earlier in anchors[..done] {
        rules.break_at(chain, earlier.span, index) is none
          or any trail in trails { trail.final_anchor.span == earlier.span }
      }
    }

    (index, span) = break_of(stages, anchor.span) else continue
    final_anchor = last.output.document.excerpt(anchor.span)
    broken[index].push(BrokenTrail {
      final_anchor,
      wrong_origin: wrong_origin(stages[index], span),
    })
  }

  broken
}

// Returns the earlier stage at which a final anchor's trail breaks, and the span of its output.
fn break_of(stages: [IndexedStage], anchor: Span) -> (Int, Span)? {
  spec chain = declared(stages)

  proved require rules.is_chain(chain)
  proved require rules.is_anchor(chain[chain.size - 1], anchor)
  claim if result is some((index, span)) {
    0 <= index < stages.size
      and rules.fits(span, chain[index].output)
      and rules.break_at(chain, anchor, index) == span
  }

  claim every index in 0..stages.size {
    rules.break_at(chain, anchor, index) is none or (result is some((found, _)) and found == index)
  }

  proof trail_stays_ended(chain, anchor)
  var span = try step_back(stages[stages.size - 1], anchor)
  for index, stage in reverse stages[..stages.size - 1] {
    invariant rules.trail_at(chain, anchor, index) is some(later)
      and rules.original_of(chain[index], later) == span
    invariant every later in index..stages.size { rules.break_at(chain, anchor, later) is none }

    if stage.generated.overlaps(span) { break }
    span = step_back(stage, span) else return (index, span)
  }

  none
}

proof fn trail_stays_ended(chain: [Stage], anchor: Span) {
  claim every later in 0..chain.size {
    every earlier in 0..later {
      rules.trail_at(chain, anchor, earlier) is none
        or (rules.trail_at(chain, anchor, later) is some(span)
          and rules.original_of(chain[later], span) is not none)
    }
  }
}

// Returns the input that some output leads to, if that matches it.
fn step_back(stage: IndexedStage, span: Span) -> Span? {
  proved require span.start < span.end and rules.fits(span, stage.declared.output)
  claim result == rules.original_of(stage.declared, span)
  claim if result is some(original) {
    original.start < original.end and rules.fits(original, stage.declared.input)
  }

  start = try stage.origin_of(span.start)
  if matching_token(stage, span, start) is some(token) {
    // Tokens don't overlap, so no other one starts there.
    prove every other in stage.declared.input_tokens {
      if other.span.start == start and rules.is_match(stage.declared, other.span, span) {
        other.span == token.span
      }
    }

    return token.span
  }

  if stage.output.token_at(span.start) is some(token)
      and token.span == span
      and token.kind != :other {
    return none
  }

  // The stage saw no name or literal here, as when a template engine copies text that the next
  // stage parses.
  prove every token in stage.declared.input_tokens {
    token.span.start != start or not rules.is_match(stage.declared, token.span, span)
  }

  prove every token in stage.declared.output_tokens { token.span != span or token.kind == :other }
  same_text_at(stage, start, span)
}

// The text itself has to match, and not be just part of a word.
fn same_text_at(stage: IndexedStage, start: Size, span: Span) -> Span? {
  proved require rules.fits(span, stage.declared.output)
  claim result == rules.same_text_at(stage.declared, start, span)
  claim if result is some(original) {
    original.end - original.start == span.end - span.start
      and rules.fits(original, stage.declared.input)
  }

  input = stage.input.document.text
  output = stage.output.document.text
  end = start + (span.end - span.start)
  if input.slice(start, end) != stage.output.spelling(span) { return none }
  if splits_word(input, start) and not splits_word(output, span.start) { return none }
  if splits_word(input, end) and not splits_word(output, span.end) { return none }
  Span { start, end }
}
