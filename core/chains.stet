// A chain of stages, each of which translates the output of the one before.

import ./anchors { anchors_of, failing, wrong_origins }
import ./coverage { unmapped_stretches }
import ./drift { drifts }
import ./entry_checks { bad_entries }
import ./positions { Position, offset_at }
import ./promises {
  is_right_origin, is_right_report, is_right_within_stage, lists_just_the_unmapped_text,
}
import ./reports { Report, StageReport }
import ./rules
import ./stages { IndexedStage, InvalidStage, Stage, declared, only_input }
import ./traces { Origin, trace_back }
import ./trails { BrokenTrail, broken_trails }

pub type Chain { stages: List<IndexedStage> } where stages.size > 0
  claim rules.is_chain(declared(@stages))

// The stages as the tester gave them.
pub spec fn Chain.declared(self) -> List<Stage> { declared(@stages) }

// A chain with no stages is refused, since it would pass without anything being checked.
pub data NoStages {}

pub NoStages is Shown {
  fn text(self) -> Text { "a chain needs at least one stage" }
}

pub const default_drift_reach = 4

// The first stage is the one that reads the author's text.
pub fn Chain.new(stages: [Stage]) -> Chain fails InvalidStage | NoStages {
  claim succeeds == rules.is_chain(stages)
  claim if succeeds { result.declared() == stages }

  if stages.is_empty() { fail NoStages {} }
  for index in 1..stages.size {
    name = stages[index].name
    input = only_input(stages[index]) else fail InvalidStage { name, mistake: :not_one_input }
    if input != stages[index - 1].output {
      fail InvalidStage { name, mistake: :not_previous_output }
    }
  }

  Chain { stages: stages.map(stage => IndexedStage(stage)) }
}

// Runs every check. To find a drift, each failing anchor is tried against the `drift_reach` nearest
// tokens of its spelling in each direction. The reach also limits how many of the spellings that
// were renamed to it are tried, how many tokens that its entry's name fits, and how many entries
// with a fitting name. More takes longer, and may explain more failures. With 0, none is explained.
pub fn Chain.verify(self, drift_reach: Size = default_drift_reach) -> Report {
  claim is_right_report(result, @declared())

  trails = broken_trails(@stages)
  var reports = List<StageReport>()
  for index in 0..@stages.size {
    reports.push(check_stage(@stages, index, trails[index], drift_reach))
  }

  Report { stages: reports }
}

// Follows a position in the last stage's output back through every stage, without judging what it
// finds. Returns none if that output has no such position.
pub fn Chain.trace(self, position: Position) -> Origin? {
  spec last = @declared()[@declared().size - 1]

  claim match offset_at(last.output, last.numbering, position) {
    some(offset) => result is some(origin) and is_right_origin(origin, @declared(), offset)
    none => result is none
  }

  trace_back(@stages, try @stages[@stages.size - 1].output.document.offset_of(position))
}

fn check_stage(
  stages: [IndexedStage],
  index: Int,
  trails: [BrokenTrail],
  drift_reach: Size,
) -> StageReport {
  spec chain = declared(stages)

  proved require rules.is_chain(chain) and 0 <= index < stages.size
  proved require every trail in trails {
    rules.avoids_generated(chain[index], trail.wrong_origin.anchor.span)
  }

  claim is_right_within_stage(result, chain[index]) and result.broken_trails == trails
  claim lists_just_the_unmapped_text(result, chain, index)

  stage = stages[index]
  anchors = anchors_of(stage)
  is_failing = failing(stage, anchors)
  StageReport {
    name: stage.name,
    anchor_count: anchors.size,
    bad_entries: bad_entries(stage),
    unmapped: unmapped_stretches(stages, index).map(span => stage.output.document.excerpt(span)),
    wrong_origins: wrong_origins(stage, anchors, is_failing),
    drifts: drifts(stage, anchors, is_failing, drift_reach),
    broken_trails: trails,
  }
}
