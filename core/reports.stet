// What the checks found.

import ./anchors { WrongOrigin }
import ./drift { Drift, are_in_order }
import ./entry_checks { BadEntry }
import ./positions { Excerpt }
import ./trails { BrokenTrail }

// Has a StageReport for each stage, in the chain's order.
pub data Report { stages: List<StageReport> }

// Positions are in the stage's own numbering, and each list is in order.
pub data StageReport {
  name: Text,
  // A clean stage with few anchors has shown little.
  anchor_count: Int,
  bad_entries: List<BadEntry>,
  unmapped: List<Excerpt>,
  // Every anchor that failed, including those that a drift explains.
  wrong_origins: List<WrongOrigin>,
  drifts: List<Drift>,
  // The anchors of later stages that are rightly followed back to this one, and go wrong here.
  // Those of the last stage come first.
  broken_trails: List<BrokenTrail>,
}

pub fn StageReport.is_clean(self) -> Bool {
  claim result
    == (@bad_entries.size
        + @unmapped.size
        + @wrong_origins.size
        + @drifts.size
        + @broken_trails.size
      == 0)

  @bad_entries.is_empty()
    and @unmapped.is_empty()
    and @wrong_origins.is_empty()
    and @drifts.is_empty()
    and @broken_trails.is_empty()
}

pub fn Report.is_clean(self) -> Bool {
  claim result == every stage in @stages { stage.is_clean() }

  @first_wrong_stage() is none
}

// Returns the index of the earliest stage that has a finding.
pub fn Report.first_wrong_stage(self) -> Int? {
  claim (result is none) == @stages.all(stage => stage.is_clean())
  claim if result is some(index) {
    not @stages[index].is_clean() and every earlier in @stages[..index] { earlier.is_clean() }
  }

  @stages.find_where(stage => not stage.is_clean())
}

pub Report is Shown {
  fn text(self) -> Text { @summary() }
}

// Describes the report for a person, with at most `max_per_kind` findings of each kind for a stage.
// A wrong origin that a drift explains is counted under that drift, and isn't listed.
pub fn Report.summary(self, max_per_kind: Size = 10) -> Text {
  var lines = List<Text>()
  lines.push(match @first_wrong_stage() {
    some(index) => "The mappings first go wrong at stage {index}, {@stages[index].name}."
    none => "No faults were found."
  })

  for index, stage in @stages {
    verdict = if stage.is_clean() { "clean" } else { "wrong" }
    anchors = stage.anchor_count.with_noun("anchor", "anchors")
    lines.push("Stage {index}, {stage.name}: {verdict}, {anchors} checked")
    add_findings(edit lines, "drift", stage.drifts, max_per_kind)
    add_findings(edit lines, "wrong origin", stage.unexplained(), max_per_kind)
    add_findings(edit lines, "unmapped", stage.unmapped, max_per_kind)
    add_findings(edit lines, "bad entry", stage.bad_entries, max_per_kind)
    add_findings(edit lines, "broken trail", stage.broken_trails, max_per_kind)
  }

  lines.join("\n")
}

// Returns the wrong origins that are in no drift's range.
pub fn StageReport.unexplained(self) -> List<WrongOrigin> {
  claim if are_in_order(@drifts) {
    result == @wrong_origins.filter(wrong => {
      not @drifts.any(drift => drift.range.span.holds(wrong.anchor.span.start))
    })
  }

  @wrong_origins.filter(wrong => {
    start = wrong.anchor.span.start
    next = @drifts.get(@drifts.partition_point(drift => drift.range.span.end <= start))
    not (next is some(drift) and drift.range.span.start <= start)
  })
}

fn add_findings<T: Shown>(edit lines: List<Text>, kind: Str, findings: [T], limit: Size) {
  for finding in findings.first_items(limit) { lines.push("  {kind}: {finding}") }
  if findings.size > limit { lines.push("  {kind}: {findings.size - limit} not shown") }
}
