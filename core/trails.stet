// Follows the anchors of later stages back through a chain, and gathers the places where their
// trails break.

part proofs/trails

import ./anchors { WrongOrigin, anchors_of, wrong_origin }
import ./pieces { is_text_of, pieces_of, step_back }
import ./positions { Excerpt, Span }
import ./promises { is_broken_trail, lists_just_the_broken_trails }
import ./rules
import ./stages { IndexedStage, Stage, declared }

// An anchor of a later stage that's rightly followed back, until it goes wrong at an earlier one.
pub data BrokenTrail {
  // The index of the stage whose output has the anchor. That's the last stage, unless those after
  // it dropped the anchor or lost it.
  final_stage: Int,
  final_anchor: Excerpt,
  // What it, or the piece of it that fails, was in the earlier stage's output, and where that
  // leads.
  wrong_origin: WrongOrigin,
}

pub BrokenTrail is Shown {
  fn text(self) -> Text {
    "{@final_anchor} in the output of stage {@final_stage}, since {@wrong_origin}"
  }
}

// Where a trail begins: an anchor, and the input that it rightly leads to.
type Start { anchor: Span, original: Span }

// How trails go through one stage. Many may meet at one huge token, so the spans of its output that
// they come to from later stages are a set, and each is followed once.
type Leg { arrivals: Set<Span>, starts: List<Start> }

// A piece of a stage's output that doesn't lead to matching input.
type Break { stage: Int, span: Span }

// Where the trails that come to each span of a text go on to break, for the spans that have any.
type Breaks = Map<Span, Set<Break>>

// Returns the trails that break at each stage. The last stage has none, since the anchors that
// fail there are its wrong origins.
pub fn broken_trails(stages: [IndexedStage]) -> List<List<BrokenTrail>> {
  spec chain = declared(stages)

  proved require rules.is_chain(chain)
  claim result.size == stages.size
  claim every index, trails in result { lists_just_the_broken_trails(trails, chain, index) }

  legs = legs_of(stages)
  breaks = breaks_by_stage(stages, legs)
  var broken = List.filled(stages.size, List<BrokenTrail>())
  for from in reverse 1..stages.size {
    invariant are_broken_trails(broken, chain)
    invariant every later in from..stages.size {
      every start in legs[later].starts { lists_start(broken, chain, later, start) }
    }

    for done, start in legs[from].starts {
      invariant are_broken_trails(broken, chain)
      invariant every later in from + 1..stages.size {
        every other in legs[later].starts { lists_start(broken, chain, later, other) }
      }

      invariant every other in legs[from].starts[..done] { lists_start(broken, chain, from, other) }

      prove is_start(start, chain[from]) and legs[from - 1].arrivals.has(start.original)
      prove has_breaks_of(breaks[from - 1], chain, from - 1, start.original)
      found = breaks[from - 1].get(start.original) else continue
      add_trails(edit broken, stages, from, start.anchor, found)
      prove lists_start(broken, chain, from, start)
    }
  }

  prove every index in 0..stages.size {
    lists_just_the_broken_trails(broken[index], chain, index)
  } by {
    starts_stand_for_all_anchors(broken, legs, chain, index)
  }

  broken
}

// Lists each break of one anchor under the stage at which it is.
fn add_trails(
  edit broken: List<List<BrokenTrail>>,
  stages: [IndexedStage],
  from: Int,
  anchor: Span,
  found: Set<Break>,
) {
  spec chain = declared(stages)

  proved require rules.is_chain(chain) and are_broken_trails(broken, chain)
  proved require 0 <= from < stages.size and rules.is_anchor(chain[from], anchor)
  proved require every each in found {
    rules.breaks_at(chain, from, anchor, each.stage, each.span) and is_break_in(each, chain)
  }

  claim are_broken_trails(broken, chain) and keeps_trails(broken, old broken)
  claim every each in found { lists_break(broken, from, anchor, each) }

  final_anchor = stages[from].output.document.excerpt(anchor)
  for each in found {
    invariant are_broken_trails(broken, chain) and keeps_trails(broken, old broken)
    invariant every other in found { _rest.has(other) or lists_break(broken, from, anchor, other) }

    broken[each.stage].push(BrokenTrail {
      final_stage: from,
      final_anchor,
      wrong_origin: wrong_origin(stages[each.stage], each.span),
    })
  }
}

// Follows every trail back, from the last stage to the first.
fn legs_of(stages: [IndexedStage]) -> List<Leg> {
  spec chain = declared(stages)

  proved require rules.is_chain(chain)
  claim are_legs(result, chain, 1)

  var legs = List.filled(stages.size, Leg { arrivals: Set(), starts: [] })
  for index in reverse 1..stages.size {
    invariant are_legs(legs, chain, index)

    (starts, departures) = step_all_back(stages[index], legs[index].arrivals)
    legs[index].starts = starts
    legs[index - 1].arrivals = departures
  }

  legs
}

// Starts a trail at each of a stage's anchors, unless one from a later stage already passes it.
// Also returns the spans of the input that all the trails lead to.
fn step_all_back(stage: IndexedStage, arrivals: Set<Span>) -> (List<Start>, Set<Span>) {
  proved require stage.inputs.size == 1
  proved require every span in arrivals { is_text_of(span, stage.declared.output) }
  claim is_leg(stage.declared, arrivals, result.0, result.1)
  claim every span in result.1 { is_text_of(span, rules.input_text(stage.declared, 0)) }

  var pieces = Set<Span>()
  for span in arrivals {
    invariant every piece in pieces {
      is_text_of(piece, stage.declared.output) and is_passed(stage.declared, arrivals, piece)
    }

    invariant every other in arrivals {
      _rest.has(other) or every piece: Span {
        if rules.is_piece(stage.declared, other, piece) { pieces.has(piece) }
      }
    }

    pieces.extend(pieces_of(stage, span))
  }

  var departures = Set<Span>()
  for piece in pieces {
    invariant every other in pieces {
      if not _rest.has(other) and rules.original_of(stage.declared, other) is some(original) {
        departures.has(original)
      }
    }

    if step_back(stage, piece) is some(original) { departures.add(original) }
  }

  var starts = List<Start>()
  anchors = anchors_of(stage)
  for done, anchor in anchors {
    invariant every start in starts {
      is_start(start, stage.declared) and departures.has(start.original)
    }

    invariant every piece in pieces {
      if rules.original_of(stage.declared, piece) is some(original) { departures.has(original) }
    }

    invariant every span in departures {
      is_text_of(span, rules.input_text(stage.declared, 0))
        and is_departure(stage.declared, arrivals, starts, span)
    }

    invariant every earlier in anchors[..done] {
      if rules.original_of(stage.declared, earlier.span) is some(original) {
        pieces.has(earlier.span) or starts.has(Start { anchor: earlier.span, original })
      }
    }

    if pieces.has(anchor.span) { continue }
    original = step_back(stage, anchor.span) else continue
    starts.push(Start { anchor: anchor.span, original })
    departures.add(original)
  }

  (starts, departures)
}

// Works out the breaks for each stage's output, from the first stage to the last.
fn breaks_by_stage(stages: [IndexedStage], legs: [Leg]) -> List<Breaks> {
  spec chain = declared(stages)

  proved require rules.is_chain(chain) and are_legs(legs, chain, 1)
  claim result.size == stages.size
  claim every index, breaks in result { are_breaks_of(breaks, chain, index, legs[index].arrivals) }

  var by_stage = List<Breaks>()
  no_breaks = Breaks()
  for index, leg in legs {
    invariant by_stage.size == index
    invariant every earlier, each in by_stage {
      are_breaks_of(each, chain, earlier, legs[earlier].arrivals)
    }

    by_input = if index > 0 { by_stage[index - 1] } else { no_breaks }
    var breaks = Breaks()
    for span in leg.arrivals {
      invariant every other in leg.arrivals {
        if _rest.has(other) {
          not breaks.has(other)
        } else {
          has_breaks_of(breaks, chain, index, other)
        }
      }

      found = breaks_from(stages, index, span, by_input)
      if not found.is_empty() { breaks[span] = found }
    }

    by_stage.push(breaks)
  }

  by_stage
}

// Returns where a trail that comes to some output of a stage breaks, there or further back.
fn breaks_from(stages: [IndexedStage], index: Int, span: Span, by_input: Breaks) -> Set<Break> {
  spec chain = declared(stages)

  proved require 0 <= index < stages.size and is_text_of(span, chain[index].output)
  proved require every piece: Span {
    if rules.is_piece(chain[index], span, piece)
        and rules.original_of(chain[index], piece) is some(original) {
      has_breaks_of(by_input, chain, index - 1, original)
    }
  }

  claim are_breaks_from(result, chain, index, span)

  var found = Set<Break>(), merged = Set<Span>()
  pieces = pieces_of(stages[index], span)
  for done, piece in pieces {
    invariant every each in found {
      is_break_in(each, chain) and rules.fails_at(chain, index, span, each.stage, each.span)
    }

    invariant every original in merged { has_all_breaks(found, chain, index - 1, original) }
    invariant every earlier in pieces[..done] {
      match rules.original_of(chain[index], earlier) {
        none => found.has(Break { stage: index, span: earlier })
        some(original) => has_all_breaks(found, chain, index - 1, original)
      }
    }

    match step_back(stages[index], piece) {
      none => found.add(Break { stage: index, span: piece })
      // Many pieces may lead to one huge token, whose breaks are only added once.
      some(original) => if by_input.get(original) is some(earlier) and merged.add(original) {
        found.add_all(earlier)
      }
    }
  }

  found
}
