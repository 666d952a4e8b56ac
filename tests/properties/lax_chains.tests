// Checks made-up chains in which some stages leave entries out, and some allow unmapped others.

import ../../core/model { plain_is_excused, plain_trace, plain_unmapped }
import ../../mapcheck { Stage, StageReport, verify }
import ../made_up/spoiling { Laxness, Link, lax_chain }
import ../made_up/translators { Gap, Word }
import ./expectations { expect_no_stage_to_be_cleared, expect_traces_as_in_model, is_text_at }

test "the stretches are just the model's, whichever stages allow unmapped others" (
  words: [(Word, Gap); 8],
  links: [(Link, Laxness); 3],
) {
  chain = lax_chain(words, links)
  for index, stage in verify(chain).stages {
    expect stage.unmapped.map(stretch => stretch.span) == plain_unmapped(chain[..index + 1])
  }
}

test "allowing unmapped others changes nothing but the stretches" (
  words: [(Word, Gap); 8],
  links: [(Link, Laxness); 3],
) {
  lax = lax_chain(words, links)
  strict = lax.map(stage => Stage { ..stage, allows_unmapped_others: false })
  expect verify(lax).stages.map(stage => StageReport { ..stage, unmapped: [] })
    == verify(strict).stages.map(stage => StageReport { ..stage, unmapped: [] })
  expect lax.map(stage => stage.sourceless_spans()) == strict.map(stage => stage.sourceless_spans())
  expect_traces_as_in_model(lax)
  expect_no_stage_to_be_cleared(lax)
}

test "text that's lost is reported, unless its own stage excuses it" (
  words: [(Word, Gap); 8],
  links: [(Link, Laxness); 3],
) {
  stages = lax_chain(words, links)
  reports = verify(stages).stages
  for index, stage in stages {
    has_unmapped = reports[..index + 1].any(report => not report.unmapped.is_empty())
    for offset in 0..stage.output.size {
      if not is_text_at(stage, offset) or plain_is_excused(stage, offset) { continue }
      if plain_trace(stages[..index + 1], offset) is :lost(_, _) { expect has_unmapped }
    }
  }
}
