// Composes the stages, by following their output back to the author's text.

import ./anchors { WrongOrigin, anchors_of, matching_token, wrong_origin }
import ./lexer { splits_word }
import ./positions { Excerpt, Position, Span }
import ./promises { is_right_origin, lists_just_the_broken_trails }
import ./rules
import ./stages { IndexedStage, declared }

// Where a position in the final output leads. A stage is given by its index, and the position
// beside it is in that stage's output.
pub type Origin =
  // A position in the first stage's input.
  | source(Position)
  | generated(Int, Position)
  // That stage has no entry for it, or one that leads out of bounds.
  | lost(Int, Position)

// Stages are joined by byte offsets, so each may have its own numbering.
pub fn trace_back(stages: [IndexedStage], final_offset: Int) -> Origin {
  proved require rules.is_chain(declared(stages))
  proved require stages[stages.size - 1].declared.output.is_boundary(final_offset)
  claim is_right_origin(result, declared(stages), final_offset)

  var offset = final_offset
  for index, stage in reverse stages {
    invariant rules.traced_to(declared(stages), final_offset, index - 1) == offset
    invariant if index > 0 {
      stages[index - 1].declared.output.is_boundary(offset)
    } else {
      stages[0].declared.input.is_boundary(offset)
    }

    position = stage.output.document.position_of(offset)
    if stage.generated.has(offset) { return :generated(index, position) }
    offset = stage.origin_of(offset) else return :lost(index, position)
  }

  :source(stages[0].input.document.position_of(offset))
}

// An anchor of a later stage that's rightly followed back, until it goes wrong at an earlier one.
pub data BrokenTrail {
  // The index of the stage whose output has the anchor. That's the last stage, unless those after
  // it dropped the anchor or lost it.
  final_stage: Int,
  final_anchor: Excerpt,
  // What it was in the earlier stage's output, or the piece of it that fails, and what that leads
  // to.
  wrong_origin: WrongOrigin,
}

pub BrokenTrail is Shown {
  fn text(self) -> Text {
    "{@final_anchor} in the output of stage {@final_stage}, since {@wrong_origin}"
  }
}

// Where a trail begins: an anchor of some stage, and the input that it rightly leads to.
type Start { stage: Int, anchor: Span, original: Span }

// A piece of a stage's output that doesn't lead to matching input.
type Break { stage: Int, span: Span }

// Where trails go. Many may meet at one huge token, so from there they're followed as one.
type Routes {
  starts: List<Start>,
  // For each stage, the spans of its output that trails from later stages come to.
  reached: List<Set<Span>>,
}

// Returns the trails that break at each stage. The last stage has none, since the anchors that
// fail there are its wrong origins.
pub fn broken_trails(stages: [IndexedStage]) -> List<List<BrokenTrail>> {
  proved require rules.is_chain(declared(stages))
  claim result.size == stages.size
  claim every index, trails in result {
    lists_just_the_broken_trails(trails, declared(stages), index)
  }

  routes = routes_of(stages)
  breaks = breaks_by_input(stages, routes.reached)
  var broken = List.filled(stages.size, List<BrokenTrail>())
  for start in routes.starts {
    found = breaks[start.stage].get(start.original) else continue
    for each in found {
      broken[each.stage].push(BrokenTrail {
        final_stage: start.stage,
        final_anchor: stages[start.stage].output.document.excerpt(start.anchor),
        wrong_origin: wrong_origin(stages[each.stage], each.span),
      })
    }
  }

  broken
}

// Starts a trail at each of a stage's anchors, unless one from a later stage already passes it.
fn routes_of(stages: [IndexedStage]) -> Routes {
  var starts = List<Start>(), reached = List.filled(stages.size, Set<Span>())
  for index in reverse 1..stages.size {
    stage = stages[index]
    var passed = Set<Span>()
    for span in reached[index] { passed.extend(pieces_of(stage, span)) }
    var originals = Set.of(passed.filter_map(span => step_back(stage, span)))
    for anchor in anchors_of(stage) {
      if passed.has(anchor.span) { continue }
      original = step_back(stage, anchor.span) else continue
      starts.push(Start { stage: index, anchor: anchor.span, original })
      originals.add(original)
    }

    reached[index - 1] = originals
  }

  Routes { starts, reached }
}

// For each stage, says where the trails that come to each span of its input go on to break.
fn breaks_by_input(stages: [IndexedStage], reached: [Set<Span>]) -> List<Map<Span, Set<Break>>> {
  var breaks: List<Map<Span, Set<Break>>> = [Map()]
  for index in 0..stages.size {
    var by_output = Map<Span, Set<Break>>()
    for span in reached[index] {
      found = breaks_from(stages, index, span, breaks[index])
      if not found.is_empty() { by_output[span] = found }
    }

    breaks.push(by_output)
  }

  breaks
}

// Returns where a trail that comes to some output of a stage breaks, there or further back.
fn breaks_from(
  stages: [IndexedStage],
  index: Int,
  span: Span,
  by_input: Map<Span, Set<Break>>,
) -> Set<Break> {
  var found = Set<Break>(), merged = Set<Span>()
  for piece in pieces_of(stages[index], span) {
    match step_back(stages[index], piece) {
      none => found.add(Break { stage: index, span: piece })
      // Many pieces may lead to one huge token, whose breaks are only added once.
      some(original) => if by_input.get(original) is some(earlier) and merged.add(original) {
        found.add_all(earlier)
      }
    }
  }

  found
}

// Returns the pieces in which some output is followed back, in order. That's the whole of it,
// unless it fails and lies across several tokens, as a literal that a template put together does.
fn pieces_of(stage: IndexedStage, whole: Span) -> List<Span> {
  if stage.generated.overlaps(whole) { return [] }
  if not stage.output.has_two_in(whole) or step_back(stage, whole) is not none { return [whole] }

  var pieces = List<Span>(), start = whole.start
  while start < whole.end {
    piece = Span { start, end: min(stage.output.edge_after(start) else whole.end, whole.end) }
    if has_text(stage, piece) { pieces.push(piece) }
    start = piece.end
  }

  pieces
}

fn has_text(stage: IndexedStage, span: Span) -> Bool {
  for offset in span.start..span.end {
    if not stage.output.document.is_white_space(offset) { return true }
  }

  false
}

// Returns the input that some output leads to, if that matches it.
fn step_back(stage: IndexedStage, span: Span) -> Span? {
  proved require span.start < span.end and rules.fits(span, stage.declared.output)
  claim result == rules.original_of(stage.declared, span)
  claim if result is some(original) {
    original.start < original.end and rules.fits(original, stage.declared.input)
  }

  start = try stage.origin_of(span.start)
  if matching_token(stage, span, start) is some(token) {
    // Tokens don't overlap, so no other one starts there.
    prove every other in stage.declared.input_tokens {
      if other.span.start == start and rules.is_match(stage.declared, other.span, span) {
        other.span == token.span
      }
    }

    return token.span
  }

  if stage.output.token_at(span.start) is some(token)
      and token.span == span
      and token.kind != :other {
    return none
  }

  // The stage saw no name or literal here, as when a template engine copies text that the next
  // stage parses.
  prove every token in stage.declared.input_tokens {
    token.span.start != start or not rules.is_match(stage.declared, token.span, span)
  }

  prove every token in stage.declared.output_tokens { token.span != span or token.kind == :other }
  same_text_at(stage, start, span)
}

// The text itself has to match, and not be just part of a word.
fn same_text_at(stage: IndexedStage, start: Size, span: Span) -> Span? {
  proved require rules.fits(span, stage.declared.output)
  claim result == rules.same_text_at(stage.declared, start, span)
  claim if result is some(original) {
    original.end - original.start == span.end - span.start
      and rules.fits(original, stage.declared.input)
  }

  input = stage.input.document
  output = stage.output.document
  end = start + (span.end - span.start)
  if input.text.slice(start, end) != stage.output.spelling(span) { return none }
  if splits_word(input, start) and not splits_word(output, span.start) { return none }
  if splits_word(input, end) and not splits_word(output, span.end) { return none }
  Span { start, end }
}
