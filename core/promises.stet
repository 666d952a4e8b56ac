// What's proved of each stage's report. Nothing here is compiled.

import ./anchors { Anchor, passes }
import ./corrections { fixes }
import ./coverage { needs_origin }
import ./reports { StageReport }
import ./stages { IndexedStage }
import ./tokens { Token }

pub spec fn keeps_promises(report: StageReport, stage: IndexedStage) -> Bool {
  spares_generated_text(report, stage)
    and lists_just_the_failing_anchors(report, stage)
    and lists_just_the_unmapped_text(report, stage)
    and corrections_fix_their_ranges(report, stage)
}

// Whether the report says that a byte of the output has no origin, or a wrong one.
pub spec fn blames(report: StageReport, offset: Int) -> Bool {
  (any stretch in report.unmapped { stretch.span.holds(offset) })
    or (any wrong in report.wrong_origins { wrong.anchor.span.holds(offset) })
    or any trail in report.broken_trails { trail.wrong_origin.anchor.span.holds(offset) }
}

spec fn spares_generated_text(report: StageReport, stage: IndexedStage) -> Bool {
  (every stretch in report.unmapped { stage.generated.avoids(stretch.span) })
    and (every wrong in report.wrong_origins { stage.generated.avoids(wrong.anchor.span) })
    and every trail in report.broken_trails {
      stage.generated.avoids(trail.wrong_origin.anchor.span)
    }
}

spec fn lists_just_the_failing_anchors(report: StageReport, stage: IndexedStage) -> Bool {
  every token in stage.output.tokens {
    (any wrong in report.wrong_origins { wrong.anchor.span == token.span })
      == (is_preserved(token, stage) and not passes(stage, anchor_at(token, stage)))
  }
}

spec fn lists_just_the_unmapped_text(report: StageReport, stage: IndexedStage) -> Bool {
  every offset in 0..stage.output.document.text.size {
    if needs_origin(stage, offset) {
      (stage.origin_of(offset) is none)
        == any stretch in report.unmapped { stretch.span.holds(offset) }
    }
  }
}

spec fn corrections_fix_their_ranges(report: StageReport, stage: IndexedStage) -> Bool {
  every drift in report.drifts {
    every token in stage.output.tokens {
      if is_preserved(token, stage) and token.span.overlaps(drift.range.span) {
        fixes(drift.correction, stage, anchor_at(token, stage))
      }
    }
  }
}

spec fn is_preserved(token: Token, stage: IndexedStage) -> Bool {
  token.kind != :other and stage.generated.avoids(token.span)
}

spec fn anchor_at(token: Token, stage: IndexedStage) -> Anchor {
  Anchor { span: token.span, position: stage.output.document.position_of(token.span.start) }
}
