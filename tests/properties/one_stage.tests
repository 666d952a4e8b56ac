// Spoils one made-up stage, and checks its findings and its drifts.

import ../../core/model { entry_at, plain_anchors, plain_position, with_correction }
import ../../mapcheck { Chain, Entry, Numbering, Span, Stage, verify }
import ../helpers { at, has_one_drift, span, stage_of }
import ../made_up/spoiling { Damage, Harm, Shift, spoil, spoiled }
import ../made_up/translators { CopySize, Gap, RunSize, Translator, Word, in_long_copies, text_of }
import ./expectations {
  expect_bad_entries_as_in_model, expect_drifts_to_fix_their_ranges,
  expect_last_stage_unmapped_as_in_model, expect_wrong_origins_as_in_model,
}

test "the wrong origins are just the anchors that the model fails" (
  words: List<(Word, Gap)>,
  translator: Translator,
  damages: List<Damage>,
) {
  expect_wrong_origins_as_in_model(spoiled(words, translator, damages))
}

test "the unmapped text is just what the model finds" (
  words: List<(Word, Gap)>,
  translator: Translator,
  damages: List<Damage>,
) {
  expect_last_stage_unmapped_as_in_model([spoiled(words, translator, damages)])
}

test "the spans with no source are just where such entries win in the model" (
  words: List<(Word, Gap)>,
  translator: Translator,
  damages: List<Damage>,
  first: u8,
) {
  var stage = spoiled(words, translator, damages)
  spoil(edit stage, Damage { first, count: 2, harm: :no_source })
  var expected = List<Span>()
  for start in 0..stage.output.size {
    if not stage.output.is_boundary(start) { continue }
    if not (entry_at(stage, start) is some(entry) and entry.input is none) { continue }
    end = start + stage.output[start..].first_chars(1).size
    if edit expected.last() is some(last) and last.end == start {
      last.end = end
    } else {
      expected.push(span(start, end))
    }
  }

  expect stage.sourceless_spans() == expected
}

test "the bad entries are just what the model finds" (
  words: List<(Word, Gap)>,
  translator: Translator,
  damages: List<Damage>,
) {
  expect_bad_entries_as_in_model(spoiled(words, translator, damages))
}

test "each drift fixes all of its range in the model" (
  words: List<(Word, Gap)>,
  translator: Translator,
  damages: List<Damage>,
) {
  expect_drifts_to_fix_their_ranges(spoiled(words, translator, damages))
}

test "a stage with several inputs gets the model's findings" (
  words: List<(Word, Gap)>,
  translator: Translator,
  damages: List<Damage>,
  input_sizes: [RunSize; 4],
) {
  expect verify([spoiled(words, translator, [], input_sizes)]).is_clean()
  stage = spoiled(words, translator, damages, input_sizes)
  expect_wrong_origins_as_in_model(stage)
  expect_last_stage_unmapped_as_in_model([stage])
  expect_bad_entries_as_in_model(stage)
  expect_drifts_to_fix_their_ranges(stage)
}

test "each drift fixes all of its range, even in copies of several lines" (
  words: List<(Word, Gap)>,
  new_gap: (Gap, Gap),
  size: CopySize,
  numbering: Numbering,
  damage: Damage?,
) {
  input = text_of(words)
  output =
    text_of(words.map(((word, gap)) => (word, if gap == new_gap.0 { new_gap.1 } else { gap })))
  var stage = in_long_copies(
    Stage {
      ..stage_of(input.text, output.text, []),
      input_tokens: input.tokens,
      output_tokens: output.tokens,
      numbering,
    },
    size,
  )

  if damage is some(harm) { spoil(edit stage, harm) }
  expect_drifts_to_fix_their_ranges(stage)
}

test "a copy is moved sideways only if its first line then has an anchor" (
  words: List<(Word, Gap)>,
  kept: u8,
  lines: Shift,
) {
  first_line: List<(Word, Gap)> = [(:mark, :line)]
  input = text_of(first_line + words)
  output = text_of(first_line + words.first_items(kept % 16))
  end = plain_position(output.text, Numbering {}, output.text.size)
  var stage = Stage {
    ..stage_of(input.text, output.text, [Entry.copied(at(1, 1), end, at(1, 1))]),
    input_tokens: input.tokens,
    output_tokens: output.tokens,
  }

  harm = each(Harm.shift_source(lines, 0), Harm.shift_output(lines, 0))
  spoil(edit stage, Damage { first: 0, count: 0, harm })
  anchor_lines = plain_anchors(stage)
    .map(anchor => plain_position(stage.output, stage.numbering, anchor.start).line)
  for drift in Chain([stage]).verify(drift_reach: each(1, 4)).stages[0].drifts {
    corrected = with_correction(stage, drift.correction)
    expect drift.correction.columns == 0 or anchor_lines.has(corrected.entries[0].start.line)
  }
}

test "a shift of every entry is explained by one drift" (
  words: List<(Word, Gap)>,
  translator: Translator,
  lines: Shift,
  columns: Shift,
  input_sizes: List<RunSize>,
) {
  harm = each(Harm.shift_source(lines, columns), Harm.shift_output(lines, columns))
  sizes = input_sizes.first_items(each(0, 4))
  stage = spoiled(words, translator, [Damage { first: 0, count: 255, harm }], sizes)

  // This reach is more than the words in a text, so the search misses nothing.
  report = Chain([stage]).verify(drift_reach: 16).stages[0]
  if report.wrong_origins.size >= 2 { expect has_one_drift(report) }
}
