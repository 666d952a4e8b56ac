// What the checks found.

import ./anchors { WrongOrigin }
import ./drift { Drift }
import ./entry_checks { BadEntry }
import ./positions { Excerpt }
import ./trails { BrokenTrail }

// Has a StageReport for each stage, in the chain's order.
pub data Report { stages: List<StageReport> }

// Positions are in the stage's own numbering, and each list is in order.
pub data StageReport {
  name: Text,
  // A clean stage with few anchors has shown little.
  anchor_count: Int,
  bad_entries: List<BadEntry>,
  unmapped: List<Excerpt>,
  // Every anchor that failed, including those that a drift explains.
  wrong_origins: List<WrongOrigin>,
  drifts: List<Drift>,
  // The anchors of the final output that pass every later stage, and go wrong at this one.
  broken_trails: List<BrokenTrail>,
}

pub fn StageReport.is_clean(self) -> Bool {
  @bad_entries.is_empty()
    and @unmapped.is_empty()
    and @wrong_origins.is_empty()
    and @drifts.is_empty()
    and @broken_trails.is_empty()
}

pub fn Report.is_clean(self) -> Bool { @first_wrong_stage() is none }

// Returns the index of the earliest stage that has a finding.
pub fn Report.first_wrong_stage(self) -> Int? { @stages.find_where(stage => not stage.is_clean()) }
