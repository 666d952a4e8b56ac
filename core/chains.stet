// A chain of stages, each of which translates the output of the one before.

import ./anchors { anchors_of, wrong_origins }
import ./coverage { unmapped_stretches }
import ./drift { drifts }
import ./entry_checks { bad_entries }
import ./reports { Report, StageReport }
import ./stages { IndexedStage, InvalidStage, Stage }

pub type Chain { stages: List<IndexedStage> } where stages.size > 0

// A chain with no stages is refused, since it would pass without anything being checked.
pub data NoStages {}

pub NoStages is Shown {
  fn text(self) -> Text { "a chain needs at least one stage" }
}

pub const default_drift_reach = 4

// The first stage is the one that reads the author's text.
pub fn Chain.new(stages: [Stage]) -> Chain fails InvalidStage | NoStages {
  if stages.is_empty() { fail NoStages {} }
  for index in 1..stages.size {
    if stages[index].input != stages[index - 1].output {
      fail InvalidStage { name: stages[index].name, mistake: :not_previous_output }
    }
  }

  Chain { stages: stages.map(stage => IndexedStage(stage)) }
}

// Runs every check. To find a drift, each failing anchor is tried against the `drift_reach` nearest
// tokens of its spelling in each direction. More takes longer, and may explain more failures.
pub fn Chain.verify(self, drift_reach: Size = default_drift_reach) -> Report {
  Report { stages: @stages.map(stage => check_stage(stage, drift_reach)) }
}

fn check_stage(stage: IndexedStage, drift_reach: Size) -> StageReport {
  anchors = anchors_of(stage)
  StageReport {
    name: stage.name,
    anchor_count: anchors.size,
    bad_entries: bad_entries(stage),
    unmapped: unmapped_stretches(stage).map(span => stage.output.document.excerpt(span)),
    wrong_origins: wrong_origins(stage, anchors),
    drifts: drifts(stage, anchors, drift_reach),
  }
}
