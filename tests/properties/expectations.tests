// What's expected of any stage or chain, however it was made. Most of it compares the package with
// the plain model.

import ../../core/model {
  entry_at, is_declared_generated, plain_anchors, plain_faults, plain_is_blank, plain_label,
  plain_leads_nowhere, plain_original, plain_passes, plain_position, plain_trace, plain_trail,
  with_correction,
}
import ../../mapcheck { Chain, Correction, Span, Stage, verify }

pub fn is_text_at(stage: Stage, offset: Int) -> Bool {
  stage.output.is_boundary(offset)
    and not plain_is_blank(stage.output[offset..].first_chars(1), stage.numbering)
}

pub fn expect_wrong_origins_as_in_model(stage: Stage) {
  report = verify([stage]).stages[0]
  expect report.anchor_count == plain_anchors(stage).size
  expect report.wrong_origins.map(wrong => wrong.anchor.span)
    == plain_anchors(stage).filter(anchor => not plain_passes(stage, anchor))
  for wrong in report.wrong_origins {
    entry = entry_at(stage, wrong.anchor.span.start)
    expect wrong.input == if entry is some(winner) { plain_label(stage, winner) } else { none }
  }
}

pub fn expect_last_stage_unmapped_as_in_model(chain: [Stage]) {
  stage = chain[chain.size - 1]
  unmapped = verify(chain).stages[chain.size - 1].unmapped
  for offset in 0..stage.output.size {
    is_reported = unmapped.any(stretch => stretch.span.start <= offset < stretch.span.end)
    if is_declared_generated(stage, offset) {
      expect not is_reported
    } else if is_text_at(stage, offset) {
      expect is_reported == plain_leads_nowhere(chain, offset)
    }
  }
}

pub fn expect_bad_entries_as_in_model(stage: Stage) {
  var expected = List<(Int, Text)>()
  for index in 0..stage.entries.size {
    for fault in plain_faults(stage, index) { expected.push((index, fault)) }
  }

  found = verify([stage]).stages[0].bad_entries
  expect found.all(bad => bad.entry == stage.entries[bad.index])
  expect found.all(bad => bad.input == plain_label(stage, bad.entry))
  expect expected == found.map(
    bad => (
      bad.index,
      match bad.fault {
        :ends_before_start => "backward"
        :out_of_bounds(edge) => "{edge.name} out of bounds"
        :splits_token(edge, token) => "{edge.name} inside {token.span}"
        :conflicts_with(other) => "conflicts with {other}"
        :unknown_input(input) => "unknown input {input}"
        :unknown_name(name) => "unknown name {name}"
        :unfitting_name(_) => "unfitting name"
      },
    )
  )
}

pub fn expect_drifts_to_fix_their_ranges(stage: Stage) {
  var previous_end = 0
  for drift in verify([stage]).stages[0].drifts {
    range = drift.range.span
    inside = plain_anchors(stage).filter(each => each.start < range.end and range.start < each.end)
    corrected = with_correction(stage, drift.correction)
    expect inside.all(anchor => plain_passes(corrected, anchor))
    if drift.correction.columns != 0 {
      by_lines = with_correction(stage, Correction { ..drift.correction, columns: 0 })
      expect inside.any(anchor => not plain_passes(by_lines, anchor))
    }

    expect drift.failures == inside.count(anchor => not plain_passes(stage, anchor))
    expect drift.failures >= 2 and previous_end <= range.start
    previous_end = range.end
  }
}

pub fn expect_trails_as_in_model(chain: [Stage]) {
  var expected = List.filled(chain.size, List<(Int, Span, Span)>()), passed = List<(Int, Span)>()
  for from in reverse 0..chain.size {
    for anchor in plain_anchors(chain[from]) {
      if passed.has((from, anchor)) { continue }
      for (index, piece) in plain_trail(chain[..from + 1], anchor) {
        passed.push((index, piece))
        if index < from and plain_original(chain[index], piece) is none {
          expected[index].push((from, anchor, piece))
        }
      }
    }
  }

  expect expected == verify(chain).stages.map(stage => {
    stage.broken_trails.map(
      trail => (trail.final_stage, trail.final_anchor.span, trail.wrong_origin.anchor.span)
    )
  })
}

pub fn expect_traces_as_in_model(stages: [Stage]) {
  chain = Chain(stages)
  Stage { output, numbering, .. } = stages[2]
  for offset in 0..=output.size {
    if not output.is_boundary(offset) { continue }
    expect chain.trace(plain_position(output, numbering, offset)) == plain_trace(stages, offset)
  }
}

pub fn expect_no_stage_to_be_cleared(chain: [Stage]) {
  longer = verify(chain).stages
  for index, stage in verify(chain[..each(1..chain.size)]).stages {
    expect stage.is_clean() or not longer[index].is_clean()
  }
}
