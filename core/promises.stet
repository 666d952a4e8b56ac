// What's proved of a report, in the terms of rules.stet. `verify` keeps `is_right_report`, and each
// `proof fn` here is a promise that follows from that. The lemmas that they call are only steps,
// and are in proofs/promises.stet. Nothing here is compiled.

part proofs/promises

import ./anchors { WrongOrigin }
import ./corrections { Correction }
import ./drift { Drift, are_in_order }
import ./inputs { InputLabel }
import ./mapping { Entry, position_if_fits, same_entry_wins, source_by, winner_at }
import ./positions { Position, Span, position_at }
import ./reports { Report, StageReport }
import ./rules {
  are_corrected, avoids_generated, breaks_at, corrected_lead_at, input_text, input_tokens, lead_at,
  corrected_source, fails_at, has_fault, have_modest_columns, is_anchor, is_bad_entry, is_chain,
  is_cut, is_generated, is_match, is_piece, is_placed, is_token_edge, is_valid, is_white_space,
  leads_nowhere, needs_origin, origin_at, original_of, output_position, passes, passes_with,
  name_fits, says_which_input, traced_to, is_translated, is_excused, has_text,
}
import ./stages { Stage }
import ./tokens { Token }
import ./traces { Origin }
import ./trails { BrokenTrail }

pub spec fn is_right_report(report: Report, chain: [Stage]) -> Bool {
  report.stages.size == chain.size and every index, stage in chain {
    is_right_within_stage(report.stages[index], stage)
      and lists_just_the_unmapped_text(report.stages[index], chain, index)
      and lists_just_the_broken_trails(report.stages[index].broken_trails, chain, index)
  }
}

// The promises that can be judged from one stage. Just which text is unmapped, and which trails
// break, depend on the other stages too.
pub spec fn is_right_within_stage(report: StageReport, stage: Stage) -> Bool {
  spares_generated_text(report, stage)
    and lists_just_the_bad_entries(report, stage)
    and lists_just_the_failing_anchors(report, stage)
    and corrections_fix_their_ranges(report, stage)
    and corrections_need_their_columns(report, stage)
    and drifts_are_apart_and_needed(report, stage)
    and states_the_right_positions(report, stage)
    and states_the_right_inputs(report, stage)
}

// Whether the report says that a byte of the output has no origin, or a wrong one.
pub spec fn blames(report: StageReport, offset: Int) -> Bool {
  (any stretch in report.unmapped { stretch.span.holds(offset) })
    or (any wrong in report.wrong_origins { wrong.anchor.span.holds(offset) })
    or any trail in report.broken_trails { trail.wrong_origin.anchor.span.holds(offset) }
}

spec fn spares_generated_text(report: StageReport, stage: Stage) -> Bool {
  (every stretch in report.unmapped { avoids_generated(stage, stretch.span) })
    and (every wrong in report.wrong_origins { avoids_generated(stage, wrong.anchor.span) })
    and every trail in report.broken_trails {
      avoids_generated(stage, trail.wrong_origin.anchor.span)
    }
}

spec fn lists_just_the_bad_entries(report: StageReport, stage: Stage) -> Bool {
  (every bad in report.bad_entries {
    stage.entries.get(bad.index) == bad.entry and is_bad_entry(stage, bad.index)
  })
    and every index in 0..stage.entries.size {
      if is_bad_entry(stage, index) {
        any bad in report.bad_entries { bad.index == index }
      }
    }
}

spec fn lists_just_the_failing_anchors(report: StageReport, stage: Stage) -> Bool {
  (every wrong in report.wrong_origins {
    is_anchor(stage, wrong.anchor.span) and not passes(stage, wrong.anchor.span)
  })
    and every token in stage.output_tokens {
      if is_anchor(stage, token.span) and not passes(stage, token.span) {
        any wrong in report.wrong_origins { wrong.anchor.span == token.span }
      }
    }
}

pub spec fn lists_just_the_unmapped_text(report: StageReport, chain: [Stage], index: Int) -> Bool {
  stage = chain.get(index) else return false
  (every stretch in report.unmapped {
    stretch.span.holds(stretch.span.start)
      and needs_origin(stage, stretch.span.start)
      and not is_excused(stage, stretch.span.end - 1)
      and every offset in stretch.span.start..stretch.span.end {
        if is_translated(stage, offset) { leads_nowhere(chain, index, offset) }
      }
  })
    and every offset in 0..stage.output.size {
      if needs_origin(stage, offset) {
        leads_nowhere(chain, index, offset)
          == any stretch in report.unmapped { stretch.span.holds(offset) }
      }
    }
}

spec fn corrections_fix_their_ranges(report: StageReport, stage: Stage) -> Bool {
  every drift in report.drifts {
    every token in stage.output_tokens {
      if is_anchor(stage, token.span) and token.span.overlaps(drift.range.span) {
        passes_with(stage, token.span, drift.correction)
      }
    }
  }
}

// Nobody is told to move columns where the same lines alone would fix the whole range.
spec fn corrections_need_their_columns(report: StageReport, stage: Stage) -> Bool {
  every drift in report.drifts {
    drift.correction.columns == 0 or any token in stage.output_tokens {
      is_anchor(stage, token.span)
        and token.span.overlaps(drift.range.span)
        and not passes_with(stage, token.span, Correction { ..drift.correction, columns: 0 })
    }
  }
}

// A correction can't keep its promise by stating a range with nothing to fix.
spec fn drifts_are_apart_and_needed(report: StageReport, stage: Stage) -> Bool {
  are_in_order(report.drifts) and every drift in report.drifts {
    any token in stage.output_tokens {
      token.span.start == drift.range.span.start
        and is_anchor(stage, token.span)
        and not passes(stage, token.span)
    }
  }
}

spec fn states_the_right_positions(report: StageReport, stage: Stage) -> Bool {
  (every stretch in report.unmapped { is_placed(stage, stretch) })
    and (every wrong in report.wrong_origins { is_placed(stage, wrong.anchor) })
    and every drift in report.drifts { is_placed(stage, drift.range) }
}

spec fn states_the_right_inputs(report: StageReport, stage: Stage) -> Bool {
  (every bad in report.bad_entries { says_which_input(stage, bad.entry.input, bad.input) })
    and every wrong in report.wrong_origins { names_its_input(wrong, stage) }
}

pub spec fn names_its_input(wrong: WrongOrigin, stage: Stage) -> Bool {
  opaque

  says_which_input(stage, lead_at(stage, wrong.anchor.span.start)?.input, wrong.input)
}

// Every place where a trail breaks is listed, and so is every such anchor of the last stage.
pub spec fn lists_just_the_broken_trails(
  trails: [BrokenTrail],
  chain: [Stage],
  index: Int,
) -> Bool {
  (every trail in trails { is_broken_trail(trail, chain, index) }) and every from, later in chain {
    every token in later.output_tokens {
      every broken: Span {
        if is_anchor(later, token.span) and breaks_at(chain, from, token.span, index, broken) {
          any trail in trails {
            trail.wrong_origin.anchor.span == broken
              and (from < chain.size - 1
                or (trail.final_stage == from and trail.final_anchor.span == token.span))
          }
        }
      }
    }
  }
}

pub spec fn is_broken_trail(trail: BrokenTrail, chain: [Stage], index: Int) -> Bool {
  from = trail.final_stage
  0 <= index < from < chain.size
    and is_anchor(chain[from], trail.final_anchor.span)
    and breaks_at(chain, from, trail.final_anchor.span, index, trail.wrong_origin.anchor.span)
    and is_placed(chain[from], trail.final_anchor)
    and is_placed(chain[index], trail.wrong_origin.anchor)
    and names_its_input(trail.wrong_origin, chain[index])
}

// Whether an offset of the final output leads to this origin.
pub spec fn is_right_origin(origin: Origin, chain: [Stage], final_offset: Int) -> Bool {
  match origin {
    :source(position) => is_right_source(none, position, chain, final_offset)
    :source_in(label, position) => is_right_source(label, position, chain, final_offset)
    :generated(index, position) => chain.get(index) is some(stage)
      and traced_to(chain, final_offset, index) is some(offset)
      and output_position(stage, offset) == position
      and is_generated(stage, offset)
    :lost(index, position) => chain.get(index) is some(stage)
      and traced_to(chain, final_offset, index) is some(offset)
      and output_position(stage, offset) == position
      and not is_generated(stage, offset)
      and origin_at(stage, offset) is none
  }
}

spec fn is_right_source(
  label: Frozen<InputLabel>?,
  position: Position,
  chain: [Stage],
  final_offset: Int,
) -> Bool {
  chain.first() is some(first)
    and author_input(chain, final_offset) is some(input)
    and says_which_input(first, input, label)
    and traced_to(chain, final_offset, -1) is some(offset)
    and input_text(first, input).is_boundary(offset)
    and position_at(input_text(first, input), first.numbering, offset) == position
}

// The index of the first stage's input that an offset of the final output leads to.
spec fn author_input(chain: [Stage], final_offset: Int) -> Int? {
  lead_at(try chain.first(), try traced_to(chain, final_offset, 0))?.input
}

// `unexplained` leaves a wrong origin out only if the report has a correction that fixes it.
pub proof fn no_wrong_origin_is_hidden(report: StageReport, stage: Stage) {
  require is_right_within_stage(report, stage)
  claim every wrong in report.wrong_origins {
    report.unexplained().has(wrong)
      or any drift in report.drifts { passes_with(stage, wrong.anchor.span, drift.correction) }
  }
}

// Whatever a stage allows, its text that has no origin is reported, unless it's in a token of the
// kind `:other`.
pub proof fn only_other_tokens_go_unreported(
  report: Report,
  chain: [Stage],
  index: Int,
  offset: Int,
) {
  require is_right_report(report, chain), 0 <= index < chain.size
  require is_translated(chain[index], offset), origin_at(chain[index], offset) is none
  claim (any stretch in report.stages[index].unmapped { stretch.span.holds(offset) })
    or (chain[index].allows_unmapped_others and any token in chain[index].output_tokens {
      token.kind == :other and token.span.holds(offset)
    })
}

// No anchor is excused by a token of another input, or by the name of an entry that starts
// elsewhere.
pub proof fn anchor_passes_by_its_own_entry(report: StageReport, stage: Stage, anchor: Span) {
  require is_valid(stage), is_right_within_stage(report, stage), is_anchor(stage, anchor)
  require every wrong in report.wrong_origins { wrong.anchor.span != anchor }
  claim output_position(stage, anchor.start) is some(position)
    and winner_at(stage.entries, position) is some(index)
    and stage.entries[index].input is some(input)
    and any token in input_tokens(stage, input) {
      origin_at(stage, anchor.start) == token.span.start
        and input_text(stage, input).slice(token.span.start, token.span.end) is some(original)
        and stage.output.slice(anchor.start, anchor.end) is some(renamed)
        and (original == renamed
          or (any rename in stage.renames {
            rename.original == original and rename.renamed == renamed
          })
          or (stage.entries[index].start == position
            and stage.entries[index].name is some(name)
            and name_fits(stage.names, name, original)))
    }
}

// A generated value hides no token beside it. If a trail comes to text that has both, and the token
// doesn't lead to matching input, it's reported.
pub proof fn generated_text_hides_no_other_token(
  report: Report,
  chain: [Stage],
  index: Int,
  anchor: Span,
  value: Token,
  other: Token,
) {
  require is_chain(chain), is_right_report(report, chain), 0 <= index < chain.size - 1
  require chain[index].output_tokens.has(value), chain[index].output_tokens.has(other)
  require is_generated(chain[index], value.span.start), value.span.start < value.span.end
  require avoids_generated(chain[index], other.span), has_text(chain[index], other.span)
  require is_anchor(chain[index + 1], anchor)
  require original_of(chain[index + 1], anchor) is some(whole)
    and whole.holds(value.span.start)
    and whole.start <= other.span.start
    and other.span.end <= whole.end

  claim original_of(chain[index], other.span) is not none
    or any trail in report.stages[index].broken_trails {
      trail.wrong_origin.anchor.span == other.span
    }

  if original_of(chain[index + 1], anchor) is some(whole) {
    token_beside_a_value_is_a_piece(chain[index], whole, value, other)
    failing_piece_breaks_the_trail(chain, index, anchor, other.span)
  }
}

// Once a drift's correction has been added to the entries, every anchor in its range passes.
pub proof fn corrected_entries_pass(
  report: StageReport,
  stage: Stage,
  drift: Drift,
  entries: List<Entry>,
  anchor: Span,
) {
  require is_valid(stage), is_right_within_stage(report, stage), report.drifts.has(drift)
  require is_anchor(stage, anchor), anchor.overlaps(drift.range.span)
  require are_corrected(entries, stage.entries, drift.correction)
  require have_modest_columns(entries), have_modest_columns(stage.entries)
  claim passes(Stage { ..stage, entries }, anchor)

  corrected_anchor_passes(stage, drift.correction, entries, anchor)
}

// A stage's report is clean exactly when nothing is wrong with the stage.
pub proof fn is_clean_unless_at_fault(report: Report, chain: [Stage]) {
  require is_right_report(report, chain)
  claim every index, stage in report.stages { stage.is_clean() != has_fault(chain, index) }
}

// A stage that's wrong is still wrong when more stages are added, whatever they do.
pub proof fn no_later_stage_hides_a_fault(chain: [Stage], count: Int, index: Int) {
  require 0 <= index < count <= chain.size, has_fault(chain[..count], index)
  claim has_fault(chain, index)

  later_stages_change_no_failure(chain, count, index)
}

// If the report is clean, all the final text that needs an origin is traced to the author's text or
// to generated text.
pub proof fn clean_chain_loses_nothing(
  report: Report,
  chain: [Stage],
  offset: Int,
  origin: Origin,
) {
  require is_chain(chain), is_right_report(report, chain), report.is_clean()
  require needs_origin(chain[chain.size - 1], offset), is_right_origin(origin, chain, offset)
  claim origin is not :lost(_, _)

  is_clean_unless_at_fault(report, chain)
  if origin is :lost(index, _) { leads_somewhere(chain, offset, index) }
}

// So whichever stages allow unmapped others, a clean chain loses no part of a name or a literal.
pub proof fn clean_chain_loses_no_name_or_literal(
  report: Report,
  chain: [Stage],
  token: Token,
  offset: Int,
  origin: Origin,
) {
  require is_chain(chain), is_right_report(report, chain), report.is_clean()
  require chain[chain.size - 1].output_tokens.has(token), token.kind is :name | :literal
  require token.span.holds(offset), is_translated(chain[chain.size - 1], offset)
  require is_right_origin(origin, chain, offset)
  claim origin is not :lost(_, _)

  clean_chain_loses_nothing(report, chain, offset, origin)
}

// Whether a stage is declared to generate nothing and rename nothing, even by its entries' names.
spec fn keeps_its_text(stage: Stage) -> Bool {
  stage.generated.is_empty() and stage.renames.is_empty() and stage.names.is_empty()
}

// Unless the tester declared that text was generated or renamed, a clean report means that every
// name and literal leads to its own text at each stage, piece by piece where it's cut. Only white
// space is left out.
pub proof fn clean_chain_leads_each_piece_to_the_same_text(
  report: Report,
  chain: [Stage],
  anchor: Span,
  offset: Int,
) {
  require is_chain(chain), is_right_report(report, chain), report.is_clean()
  require every stage in chain { keeps_its_text(stage) }
  require is_anchor(chain[chain.size - 1], anchor), anchor.holds(offset)
  claim is_kept(chain, chain.size - 1, anchor, offset)

  is_clean_unless_at_fault(report, chain)
  final_anchor_never_fails(chain, anchor)
  piece_keeps_its_text(chain, chain.size - 1, anchor, offset)
}

// Whether a byte of some output of the stage `index` is white space, or is in a piece that leads to
// the very same text, and likewise at each stage back to the author's input.
spec fn is_kept(chain: [Stage], index: Int, span: Span, offset: Int) -> Bool {
  decreases index

  stage = chain.get(index) else return index == -1
  is_white_space(stage.output, stage.numbering, offset) or any piece: Span {
    is_piece(stage, span, piece)
      and piece.holds(offset)
      and same_text_of(stage, piece) is some(original)
      and is_kept(chain, index - 1, original, original.start + (offset - piece.start))
  }
}

// The input that some output leads to, if that's the very same text.
spec fn same_text_of(stage: Stage, output: Span) -> Span? {
  input = input_text(stage, (try lead_at(stage, output.start)).input)
  start = try origin_at(stage, output.start)
  end = start + (output.end - output.start)
  if not 0 <= start <= end <= input.size { return none }
  is_same = (try input.slice(start, end)) == (try stage.output.slice(output.start, output.end))
  if is_same { Span { start, end } } else { none }
}

// The promise about pieces goes one stage at a time, leaves out white space, and says nothing of
// `trace`. For an anchor that's never cut, this adds that the place where `trace` ends has all of
// the anchor's text in one run, white space included.
pub proof fn clean_chain_leads_to_the_same_text(report: Report, chain: [Stage], anchor: Span) {
  require is_chain(chain), is_right_report(report, chain), report.is_clean()
  require every stage in chain { keeps_its_text(stage) }
  require is_anchor(chain[chain.size - 1], anchor), is_never_cut(chain, chain.size - 1, anchor)
  claim traced_to(chain, anchor.start, -1) is some(start)
    and author_input(chain, anchor.start) is some(input)
    and input_text(chain[0], input).slice(start, start + anchor.end - anchor.start)
      is some(original)
    and chain[chain.size - 1].output.slice(anchor.start, anchor.end) == original

  is_clean_unless_at_fault(report, chain)
  final_anchor_never_fails(chain, anchor)
  whole_keeps_its_text(chain, anchor.start, chain.size - 1, anchor)
}

// Whether some output of the stage `index` is cut neither there nor at an earlier stage.
spec fn is_never_cut(chain: [Stage], index: Int, span: Span) -> Bool {
  decreases index

  stage = chain.get(index) else return true
  not is_cut(stage, span)
    and if original_of(stage, span) is some(original) {
      is_never_cut(chain, index - 1, original)
    } else {
      true
    }
}
