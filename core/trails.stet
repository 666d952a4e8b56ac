// Composes the stages, by following their output back to the author's text.

import ./anchors { WrongOrigin, anchors_of, matching_token, wrong_origin }
import ./lexer { splits_word }
import ./positions { Excerpt, Position, Span }
import ./promises { is_broken_trail, is_right_origin, lists_just_the_broken_trails }
import ./rules
import ./stages { IndexedStage, Stage, declared }

// Where a position in the final output leads. A stage is given by its index, and the position
// beside it is in that stage's output.
pub type Origin =
  // A position in the first stage's input.
  | source(Position)
  | generated(Int, Position)
  // That stage has no entry for it, or one that leads out of bounds.
  | lost(Int, Position)

// Stages are joined by byte offsets, so each may have its own numbering.
pub fn trace_back(stages: [IndexedStage], final_offset: Int) -> Origin {
  proved require rules.is_chain(declared(stages))
  proved require stages[stages.size - 1].declared.output.is_boundary(final_offset)
  claim is_right_origin(result, declared(stages), final_offset)

  var offset = final_offset
  for index, stage in reverse stages {
    invariant rules.traced_to(declared(stages), final_offset, index - 1) == offset
    invariant if index > 0 {
      stages[index - 1].declared.output.is_boundary(offset)
    } else {
      stages[0].declared.input.is_boundary(offset)
    }

    position = stage.output.document.position_of(offset)
    if stage.generated.has(offset) { return :generated(index, position) }
    offset = stage.origin_of(offset) else return :lost(index, position)
  }

  :source(stages[0].input.document.position_of(offset))
}

// An anchor of a later stage that's rightly followed back, until it goes wrong at an earlier one.
pub data BrokenTrail {
  // The index of the stage whose output has the anchor. That's the last stage, unless those after
  // it dropped the anchor or lost it.
  final_stage: Int,
  final_anchor: Excerpt,
  // What it was in the earlier stage's output, and what that leads to.
  wrong_origin: WrongOrigin,
}

pub BrokenTrail is Shown {
  fn text(self) -> Text {
    "{@final_anchor} in the output of stage {@final_stage}, since {@wrong_origin}"
  }
}

// An anchor, and the span of some stage's output that it has been followed back to.
type Trail { final_stage: Int, final_anchor: Span, span: Span }

// Whether these are the trails that reach the stage `index` from the stage `first` and later ones.
spec fn are_trails(trails: [Trail], chain: [Stage], first: Int, index: Int) -> Bool {
  (every trail in trails { first <= trail.final_stage and is_trail(trail, chain, index) })
    and every from in max(first, 0)..chain.size {
      every token in chain[from].output_tokens {
        if rules.is_anchor(chain[from], token.span)
            and rules.trail_at(chain, from, token.span, index) is some(span) {
          any trail in trails {
            trail.span == span
              and (from < chain.size - 1
                or (trail.final_stage == from and trail.final_anchor == token.span))
          }
        }
      }
    }
}

spec fn is_trail(trail: Trail, chain: [Stage], index: Int) -> Bool {
  0 <= index <= trail.final_stage < chain.size
    and rules.is_anchor(chain[trail.final_stage], trail.final_anchor)
    and rules.trail_at(chain, trail.final_stage, trail.final_anchor, index) == trail.span
    and trail.span.start < trail.span.end
    and rules.fits(trail.span, chain[index].output)
}

// Returns the trails that break at each stage. The last stage has none, since the anchors that
// fail there are its wrong origins.
pub fn broken_trails(stages: [IndexedStage]) -> List<List<BrokenTrail>> {
  proved require rules.is_chain(declared(stages))
  claim result.size == stages.size
  claim every index, trails in result {
    lists_just_the_broken_trails(trails, declared(stages), index)
  }

  var broken = List.filled(stages.size, List<BrokenTrail>()), trails = List<Trail>()
  for index in reverse 1..stages.size {
    // The trails are those that reach this stage's output from the stages after it.
    invariant are_trails(trails, declared(stages), index, index - 1)

    trails = stepped_back(stages, index, with_own_anchors(stages, index, trails))
    broken[index - 1] = breaks_at(stages, index - 1, trails)
  }

  broken
}

// Starts a trail at each of a stage's anchors, unless one from a later stage already passes it.
fn with_own_anchors(stages: [IndexedStage], index: Int, take trails: List<Trail>) -> List<Trail> {
  spec chain = declared(stages)

  proved require rules.is_chain(chain) and 0 <= index < stages.size
  proved require are_trails(trails, chain, index + 1, index)
  claim are_trails(result, chain, index, index)

  reached = Set.of(trails.map(trail => trail.span))
  anchors = anchors_of(stages[index])
  prove index < chain.size - 1 or trails.size == 0
  for done, anchor in anchors {
    invariant every trail in trails { is_trail(trail, chain, index) }
    invariant every trail in old trails { trails.has(trail) }
    invariant every earlier in anchors[..done] {
      (any trail in old trails { trail.span == earlier.span })
        or trails.has(Trail { final_stage: index, final_anchor: earlier.span, span: earlier.span })
    }

    if reached.has(anchor.span) { continue }
    trails.push(Trail { final_stage: index, final_anchor: anchor.span, span: anchor.span })
  }

  trails
}

// Follows trails to the output of the stage before. Those that break or reach generated text end.
fn stepped_back(stages: [IndexedStage], index: Int, trails: [Trail]) -> List<Trail> {
  spec chain = declared(stages)

  proved require rules.is_chain(chain) and 0 < index < stages.size
  proved require are_trails(trails, chain, index, index)
  claim are_trails(result, chain, index, index - 1)

  var stepped = List<Trail>()
  for done, trail in trails {
    invariant every earlier in trails[..done] {
      if rules.original_of(chain[index], earlier.span) is some(span)
          and rules.avoids_generated(chain[index - 1], span) {
        stepped.has(Trail { ..earlier, span })
      }
    }

    span = step_back(stages[index], trail.span) else continue
    if not stages[index - 1].generated.overlaps(span) { stepped.push(Trail { ..trail, span }) }
  }

  stepped
}

fn breaks_at(stages: [IndexedStage], index: Int, trails: [Trail]) -> List<BrokenTrail> {
  spec chain = declared(stages)

  proved require rules.is_chain(chain) and 0 <= index < stages.size
  proved require are_trails(trails, chain, index + 1, index)
  claim lists_just_the_broken_trails(result, chain, index)

  var broken = List<BrokenTrail>()
  for done, trail in trails {
    invariant every each in broken { is_broken_trail(each, chain, index) }
    invariant every earlier in trails[..done] {
      rules.original_of(chain[index], earlier.span) is not none or any each in broken {
        each.final_stage == earlier.final_stage
          and each.final_anchor.span == earlier.final_anchor
          and each.wrong_origin.anchor.span == earlier.span
      }
    }

    if step_back(stages[index], trail.span) is not none { continue }
    broken.push(BrokenTrail {
      final_stage: trail.final_stage,
      final_anchor: stages[trail.final_stage].output.document.excerpt(trail.final_anchor),
      wrong_origin: wrong_origin(stages[index], trail.span),
    })
  }

  broken
}

// Returns the input that some output leads to, if that matches it.
fn step_back(stage: IndexedStage, span: Span) -> Span? {
  proved require span.start < span.end and rules.fits(span, stage.declared.output)
  claim result == rules.original_of(stage.declared, span)
  claim if result is some(original) {
    original.start < original.end and rules.fits(original, stage.declared.input)
  }

  start = try stage.origin_of(span.start)
  if matching_token(stage, span, start) is some(token) {
    // Tokens don't overlap, so no other one starts there.
    prove every other in stage.declared.input_tokens {
      if other.span.start == start and rules.is_match(stage.declared, other.span, span) {
        other.span == token.span
      }
    }

    return token.span
  }

  if stage.output.token_at(span.start) is some(token)
      and token.span == span
      and token.kind != :other {
    return none
  }

  // The stage saw no name or literal here, as when a template engine copies text that the next
  // stage parses.
  prove every token in stage.declared.input_tokens {
    token.span.start != start or not rules.is_match(stage.declared, token.span, span)
  }

  prove every token in stage.declared.output_tokens { token.span != span or token.kind == :other }
  same_text_at(stage, start, span)
}

// The text itself has to match, and not be just part of a word.
fn same_text_at(stage: IndexedStage, start: Size, span: Span) -> Span? {
  proved require rules.fits(span, stage.declared.output)
  claim result == rules.same_text_at(stage.declared, start, span)
  claim if result is some(original) {
    original.end - original.start == span.end - span.start
      and rules.fits(original, stage.declared.input)
  }

  input = stage.input.document
  output = stage.output.document
  end = start + (span.end - span.start)
  if input.text.slice(start, end) != stage.output.spelling(span) { return none }
  if splits_word(input, start) and not splits_word(output, span.start) { return none }
  if splits_word(input, end) and not splits_word(output, span.end) { return none }
  Span { start, end }
}
