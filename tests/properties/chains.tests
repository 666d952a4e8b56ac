// Spoils chains of made-up translators and templates, and checks their reports and traces.

import ../../core/model { plain_position, plain_trace }
import ../../mapcheck { Chain, Entry, Numbering, Stage, StageReport, verify }
import ../helpers { at, stage_of }
import ../made_up/spoiling { Damage, Flaw, Link, flawed_templates, spoil, spoiled_chain }
import ../made_up/templates { Template, after_templates }
import ../made_up/translators { Gap, RunSize, Translator, Word, right_chain, runs_of }
import ./expectations {
  expect_last_stage_unmapped_as_in_model, expect_no_stage_to_be_cleared, expect_traces_as_in_model,
  expect_trails_as_in_model, is_text_at,
}

test "a right chain is clean, and a spoiled stage gets the blame" (
  words: List<(Word, Gap)>,
  translators: [Translator; 3],
  damage: Damage,
) {
  var chain = right_chain(words, translators)
  expect verify(chain).is_clean()

  index = each(0..3)
  spoil(edit chain[index], damage)
  report = verify(chain)
  for other, stage in report.stages {
    if other == index { continue }
    expect StageReport { ..stage, unmapped: [] }.is_clean()

    // A later stage may lead to white space that the spoiled one no longer leads anywhere.
    for stretch in stage.unmapped {
      expect other > index
      expect plain_trace(chain[..other + 1], stretch.span.start) is :lost(lost_at, _)
        and lost_at <= index
    }
  }

  // Some damage does no harm.
  if not verify([chain[index]]).is_clean() { expect report.first_wrong_stage() == index }
}

test "a stage that only copies is never blamed, however it divides its text into runs" (
  words: List<(Word, Gap)>,
  translators: [Translator; 2],
  input_runs: List<RunSize>,
  output_runs: List<RunSize>,
) {
  var chain = right_chain(words, translators)
  index = each(0, 1)
  Stage { input: text, input_tokens: tokens, .. } = chain[index]

  // Otherwise it would need an origin for a U+2028 that the stage before it needn't map.
  has_javascript_line_ends = index > 0 and chain[0].numbering.has_javascript_line_ends
  numbering = Numbering { has_javascript_line_ends }
  whole = Entry.copied(at(1, 1), plain_position(text, numbering, text.size), at(1, 1))
  copier = Stage {
    ..stage_of(text, text, [whole]),
    input_tokens: runs_of(tokens, input_runs),
    output_tokens: runs_of(tokens, output_runs),
    numbering,
  }

  chain.insert(index, copier)
  expect verify(chain).is_clean()
}

test "trails break just where they do in the model" (words: List<(Word, Gap)>, links: [Link; 4]) {
  expect_trails_as_in_model(spoiled_chain(words, links))
}

test "adding a stage never clears an earlier one" (words: List<(Word, Gap)>, links: [Link; 4]) {
  expect_no_stage_to_be_cleared(spoiled_chain(words, links))
}

test "right templates are never blamed, wherever they cut their text" (
  words: List<(Word, Gap)>,
  translator: Translator,
  templates: [Template; 2],
) {
  expect verify(after_templates(right_chain(words, [translator]), templates)).is_clean()
}

test "the pieces that fail are just those that do in the model" (
  words: List<(Word, Gap)>,
  link: Link,
  templates: [(Template, List<Flaw>); 2],
) {
  expect_trails_as_in_model(flawed_templates(words, link, templates))
}

test "adding a stage never clears an earlier template" (
  words: List<(Word, Gap)>,
  link: Link,
  templates: [(Template, List<Flaw>); 2],
) {
  expect_no_stage_to_be_cleared(flawed_templates(words, link, templates))
}

test "every position is traced as in the model" (words: List<(Word, Gap)>, links: [Link; 3]) {
  expect_traces_as_in_model(spoiled_chain(words, links))
}

test "a chain that begins with several inputs is followed as in the model" (
  words: List<(Word, Gap)>,
  links: [Link; 3],
  input_sizes: [RunSize; 4],
) {
  chain = spoiled_chain(words, links, input_sizes)
  expect_traces_as_in_model(chain)
  expect_trails_as_in_model(chain)
  expect_last_stage_unmapped_as_in_model(chain)
  expect_no_stage_to_be_cleared(chain)
}

test "a later stage's unmapped text is as in the model" (
  words: List<(Word, Gap)>,
  links: [Link; 3],
) {
  expect_last_stage_unmapped_as_in_model(spoiled_chain(words, links))
}

test "text that can't be traced is always reported" (words: List<(Word, Gap)>, links: [Link; 3]) {
  stages = spoiled_chain(words, links)
  chain = Chain(stages)
  has_unmapped = chain.verify().stages.any(stage => not stage.unmapped.is_empty())
  Stage { output, numbering, .. } = stages[2]
  for offset in 0..output.size {
    if not is_text_at(stages[2], offset) { continue }
    if chain.trace(plain_position(output, numbering, offset)) is some(:lost(_, _)) {
      expect has_unmapped
    }
  }
}

test "any entries at all get a report" (
  words: List<(Word, Gap)>,
  translator: Translator,
  entries: List<Entry>,
) {
  var chain = right_chain(words, [translator, translator, translator])
  index = each(0, 2)

  // Few of the inputs that are drawn exist, so the entries are tried in the real one too.
  tried = if each(true, false) {
    entries
  } else {
    entries.map(entry => Entry { ..entry, input: 0 })
  }

  chain[index].entries = if each(true, false) { tried } else { tried + chain[index].entries }
  expect verify(chain).text().size > 0
}

test "extreme positions get a report" {
  extremes = [Int.min_value(), 1, Int.max_value()]
  start = at(each(extremes), each(extremes))
  end = each(none, some(at(Int.max_value(), Int.max_value())))
  entry = Entry { start, end, source: at(each(extremes), each(extremes)), is_copy: true }
  expect verify([stage_of("a b\nc", "b a\nd", [entry])]).text().starts_with("The mappings first")
}
