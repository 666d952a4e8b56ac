// Why following each span once finds the same breaks as following each anchor.

part of trails

spec fn is_start(start: Start, stage: Stage) -> Bool {
  rules.is_anchor(stage, start.anchor) and rules.original_of(stage, start.anchor) == start.original
}

spec fn is_passed(stage: Stage, arrivals: Set<Span>, piece: Span) -> Bool {
  any span in arrivals { rules.is_piece(stage, span, piece) }
}

// Whether a trail leaves a stage for this span of its input.
spec fn is_departure(stage: Stage, arrivals: Set<Span>, starts: [Start], span: Span) -> Bool {
  (any start in starts { start.original == span }) or any piece: Span {
    is_passed(stage, arrivals, piece) and rules.original_of(stage, piece) == span
  }
}

spec fn is_leg(stage: Stage, arrivals: Set<Span>, starts: [Start], departures: Set<Span>) -> Bool {
  opaque

  (every start in starts { is_start(start, stage) and departures.has(start.original) })
    and (every span in departures { is_departure(stage, arrivals, starts, span) })
    and (every span in arrivals {
      every piece: Span {
        if rules.is_piece(stage, span, piece)
            and rules.original_of(stage, piece) is some(original) {
          departures.has(original)
        }
      }
    })
    and every token in stage.output_tokens {
      if rules.is_anchor(stage, token.span)
          and rules.original_of(stage, token.span) is some(original) {
        is_passed(stage, arrivals, token.span) or starts.has(Start { anchor: token.span, original })
      }
    }
}

// Whether the trails have been followed through the stage `first` and all later ones.
spec fn are_legs(legs: [Leg], chain: [Stage], first: Int) -> Bool {
  opaque

  legs.size == chain.size
    and 0 < first <= chain.size
    and (every span: Span { not legs[legs.size - 1].arrivals.has(span) })
    and (every index, leg in legs {
      every span in leg.arrivals { is_text_of(span, chain[index].output) }
    })
    and every index in first..legs.size {
      is_leg(chain[index], legs[index].arrivals, legs[index].starts, legs[index - 1].arrivals)
    }
}

spec fn is_break_in(each: Break, chain: [Stage]) -> Bool {
  chain.get(each.stage) is some(stage) and rules.fits(each.span, stage.output)
}

spec fn has_all_breaks(found: Set<Break>, chain: [Stage], index: Int, span: Span) -> Bool {
  every each: Break {
    if rules.fails_at(chain, index, span, each.stage, each.span) { found.has(each) }
  }
}

spec fn are_breaks_from(found: Set<Break>, chain: [Stage], index: Int, span: Span) -> Bool {
  has_all_breaks(found, chain, index, span) and every each in found {
    is_break_in(each, chain) and rules.fails_at(chain, index, span, each.stage, each.span)
  }
}

spec fn has_breaks_of(breaks: Breaks, chain: [Stage], index: Int, span: Span) -> Bool {
  match breaks.get(span) {
    some(found) => are_breaks_from(found, chain, index, span)
    none => every each: Break {
      not rules.fails_at(chain, index, span, each.stage, each.span)
    }
  }
}

spec fn are_breaks_of(breaks: Breaks, chain: [Stage], index: Int, spans: Set<Span>) -> Bool {
  every span in spans { has_breaks_of(breaks, chain, index, span) }
}

spec fn are_broken_trails(broken: [List<BrokenTrail>], chain: [Stage]) -> Bool {
  broken.size == chain.size and every index, trails in broken {
    every trail in trails { is_broken_trail(trail, chain, index) }
  }
}

spec fn keeps_trails(after: [List<BrokenTrail>], before: [List<BrokenTrail>]) -> Bool {
  after.size == before.size and every index, trails in before {
    every trail in trails { after[index].has(trail) }
  }
}

spec fn lists_break(broken: [List<BrokenTrail>], from: Int, anchor: Span, each: Break) -> Bool {
  0 <= each.stage < broken.size and any trail in broken[each.stage] {
    trail.final_stage == from
      and trail.final_anchor.span == anchor
      and trail.wrong_origin.anchor.span == each.span
  }
}

spec fn lists_start(broken: [List<BrokenTrail>], chain: [Stage], from: Int, start: Start) -> Bool {
  every each: Break {
    if rules.fails_at(chain, from - 1, start.original, each.stage, each.span) {
      lists_break(broken, from, start.anchor, each)
    }
  }
}

spec fn lists_starts(broken: [List<BrokenTrail>], legs: [Leg], chain: [Stage]) -> Bool {
  every from in 1..legs.size {
    every start in legs[from].starts { lists_start(broken, chain, from, start) }
  }
}

// Each arrival is on the trail of some start, so its breaks are listed under that one.
proof fn arrivals_are_listed(
  broken: [List<BrokenTrail>],
  legs: [Leg],
  chain: [Stage],
  index: Int,
  each: Break,
) {
  decreases chain.size - index
  require are_legs(legs, chain, 1), lists_starts(broken, legs, chain), broken.size == chain.size
  require 0 <= index < chain.size, 0 <= each.stage < chain.size
  claim every span in legs[index].arrivals {
    if rules.fails_at(chain, index, span, each.stage, each.span) {
      any trail in broken[each.stage] { trail.wrong_origin.anchor.span == each.span }
    }
  }

  if index < chain.size - 1 { arrivals_are_listed(broken, legs, chain, index + 1, each) }
}

// An anchor is a start, or else a piece of an arrival.
proof fn anchor_is_listed(
  broken: [List<BrokenTrail>],
  legs: [Leg],
  chain: [Stage],
  from: Int,
  anchor: Span,
  each: Break,
) {
  require are_legs(legs, chain, 1), lists_starts(broken, legs, chain), broken.size == chain.size
  require rules.breaks_at(chain, from, anchor, each.stage, each.span),
    rules.is_anchor(chain[from], anchor)
  claim any trail in broken[each.stage] { trail.wrong_origin.anchor.span == each.span }
  claim from < chain.size - 1 or lists_break(broken, from, anchor, each)

  prove is_leg(chain[from], legs[from].arrivals, legs[from].starts, legs[from - 1].arrivals)

  if is_passed(chain[from], legs[from].arrivals, anchor) {
    arrivals_are_listed(broken, legs, chain, from, each)
  }
}

proof fn starts_stand_for_all_anchors(
  broken: [List<BrokenTrail>],
  legs: [Leg],
  chain: [Stage],
  index: Int,
) {
  require are_legs(legs, chain, 1),
    lists_starts(broken, legs, chain),
    are_broken_trails(broken, chain)
  require 0 <= index < chain.size <= Int.max_value()
  claim lists_just_the_broken_trails(broken[index], chain, index)

  prove every from in 0..chain.size {
    every anchor: Span, span: Span {
      if rules.is_anchor(chain[from], anchor)
          and rules.breaks_at(chain, from, anchor, index, span) {
        any trail in broken[index] {
          trail.wrong_origin.anchor.span == span
            and (from < chain.size - 1
              or (trail.final_stage == from and trail.final_anchor.span == anchor))
        }
      }
    }
  } by {
    anchor_is_listed(broken, legs, chain, from, anchor, Break { stage: index, span })
  }
}
