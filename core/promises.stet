// What's proved of a report, in the terms of rules.stet. Nothing here is compiled.

import ./reports { Report, StageReport }
import ./rules {
  avoids_generated, is_anchor, is_placed, needs_origin, origin_at, passes, passes_with,
}
import ./stages { Stage }

pub spec fn is_right_report(report: Report, chain: [Stage]) -> Bool {
  report.stages.size == chain.size
    and every index, stage in chain { keeps_promises(report.stages[index], stage) }
}

pub spec fn keeps_promises(report: StageReport, stage: Stage) -> Bool {
  spares_generated_text(report, stage)
    and lists_just_the_failing_anchors(report, stage)
    and lists_just_the_unmapped_text(report, stage)
    and corrections_fix_their_ranges(report, stage)
    and states_the_right_positions(report, stage)
}

// Whether the report says that a byte of the output has no origin, or a wrong one.
pub spec fn blames(report: StageReport, offset: Int) -> Bool {
  (any stretch in report.unmapped { stretch.span.holds(offset) })
    or (any wrong in report.wrong_origins { wrong.anchor.span.holds(offset) })
    or any trail in report.broken_trails { trail.wrong_origin.anchor.span.holds(offset) }
}

spec fn spares_generated_text(report: StageReport, stage: Stage) -> Bool {
  (every stretch in report.unmapped { avoids_generated(stage, stretch.span) })
    and (every wrong in report.wrong_origins { avoids_generated(stage, wrong.anchor.span) })
    and every trail in report.broken_trails {
      avoids_generated(stage, trail.wrong_origin.anchor.span)
    }
}

spec fn lists_just_the_failing_anchors(report: StageReport, stage: Stage) -> Bool {
  (every wrong in report.wrong_origins {
    is_anchor(stage, wrong.anchor.span) and not passes(stage, wrong.anchor.span)
  })
    and every token in stage.output_tokens {
      if is_anchor(stage, token.span) and not passes(stage, token.span) {
        any wrong in report.wrong_origins { wrong.anchor.span == token.span }
      }
    }
}

spec fn lists_just_the_unmapped_text(report: StageReport, stage: Stage) -> Bool {
  (every stretch in report.unmapped {
    stretch.span.holds(stretch.span.start) and needs_origin(stage, stretch.span.start)
  })
    and every offset in 0..stage.output.size {
      if needs_origin(stage, offset) {
        (origin_at(stage, offset) is none)
          == any stretch in report.unmapped { stretch.span.holds(offset) }
      }
    }
}

spec fn corrections_fix_their_ranges(report: StageReport, stage: Stage) -> Bool {
  every drift in report.drifts {
    every token in stage.output_tokens {
      if is_anchor(stage, token.span) and token.span.overlaps(drift.range.span) {
        passes_with(stage, token.span, drift.correction)
      }
    }
  }
}

spec fn states_the_right_positions(report: StageReport, stage: Stage) -> Bool {
  (every stretch in report.unmapped { is_placed(stage, stretch) })
    and (every wrong in report.wrong_origins { is_placed(stage, wrong.anchor) })
    and every drift in report.drifts { is_placed(stage, drift.range) }
}
