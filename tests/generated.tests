// Runs a made-up translator, spoils its entries, and compares the report with the plain model.

import ../core/helpers { at, span, stage_of }
import ../core/model {
  is_declared_generated, plain_anchors, plain_has_origin, plain_passes, plain_position,
}
import ../mapcheck { Chain, Correction, Entry, Rename, Stage, simple_tokens, verify }

// With so few words, wrong positions often land on the right spelling by chance.
table Word | text: Str {
  a        | "a"
  ab       | "ab"
  b        | "b"
  number   | "7"
  mark     | "+"
}

table Gap | text: Str {
  space   | " "
  line    | "\n"
  indent  | "\n  "
}

type Treatment = point | range | copied | renamed | after_generated | dropped
type Step { gap: Gap, treatment: Treatment }
type Shift = Int where -2 <= it <= 2

fn text_of(words: [(Word, Gap)]) -> Text {
  words.first_items(16).map(((word, gap)) => "{word.text}{gap.text}").join("")
}

// Lays the tokens out anew, and records right entries for them. The steps repeat as needed.
fn translate(input: Str, steps: [Step]) -> Stage {
  var stage = stage_of(input, "", [])
  for index, token in stage_of(input, "", []).input_tokens {
    step = steps.get(index % max(steps.size, 1)) else Step { gap: :space, treatment: :point }
    if step.treatment is :dropped { continue }
    stage.output.add(step.gap.text)
    if step.treatment is :after_generated {
      stage.generated.push(span(stage.output.size, stage.output.size + 2))
      stage.output.add("ab ")
    }

    start = plain_position(stage.output, stage.output.size)
    original = input[token.span.start..token.span.end]
    if step.treatment is :renamed {
      stage.renames.push(Rename { original, renamed: "b" })
      stage.output.add("b")
    } else {
      stage.output.add(original)
    }

    end = plain_position(stage.output, stage.output.size)
    source = plain_position(input, token.span.start)
    stage.entries.push(match step.treatment {
      :range => Entry.range(start, end, source)
      :copied => Entry.copied(start, end, source)
      else => Entry.point(start, source)
    })
  }

  stage.output_tokens = simple_tokens(stage.output)
  stage
}

// Each applies to a run of entries.
type Harm = shift_source(Shift, Shift) | shift_output(Shift, Shift) | empty | stretch(Shift)
type Damage { first: u8, count: u8, harm: Harm }

fn spoil(edit stage: Stage, damage: Damage) {
  if stage.entries.is_empty() { return }
  first = damage.first % stage.entries.size
  for edit entry in stage.entries[first..min(first + damage.count + 1, stage.entries.size)] {
    match damage.harm {
      :shift_source(lines, columns) =>
        entry.source = at(entry.source.line + lines, entry.source.column + columns)
      :shift_output(lines, columns) => {
        entry.start = at(entry.start.line + lines, entry.start.column + columns)
        entry.end = entry.end.map(end => at(end.line + lines, end.column + columns))
      }
      :empty => entry.end = entry.start
      :stretch(lines) => entry.end = at(entry.start.line + lines, 9)
    }
  }
}

fn spoiled(words: [(Word, Gap)], steps: [Step], damages: [Damage]) -> Stage {
  var stage = translate(text_of(words), steps)
  for damage in damages.first_items(3) { spoil(edit stage, damage) }
  stage
}

const no_correction = Correction { side: :source, lines: 0, columns: 0 }

test "the wrong origins are just the anchors that the model fails" (
  words: List<(Word, Gap)>,
  steps: List<Step>,
  damages: List<Damage>,
) {
  stage = spoiled(words, steps, damages)
  report = verify([stage]).stages[0]
  expect report.anchor_count == plain_anchors(stage).size
  expect report.wrong_origins.map(wrong => wrong.anchor.span)
    == plain_anchors(stage).filter(anchor => not plain_passes(stage, anchor, no_correction))
}

test "the unmapped text is just what the model finds" (
  words: List<(Word, Gap)>,
  steps: List<Step>,
  damages: List<Damage>,
) {
  stage = spoiled(words, steps, damages)
  unmapped = verify([stage]).stages[0].unmapped
  for offset, byte in stage.output.bytes {
    is_reported = unmapped.any(stretch => stretch.span.start <= offset < stretch.span.end)
    if is_declared_generated(stage, offset) {
      expect not is_reported
    } else if not byte.is_space() {
      expect is_reported != plain_has_origin(stage, offset)
    }
  }
}

test "each drift fixes all of its range in the model" (
  words: List<(Word, Gap)>,
  steps: List<Step>,
  damages: List<Damage>,
) {
  stage = spoiled(words, steps, damages)
  var previous_end = 0
  for drift in verify([stage]).stages[0].drifts {
    range = drift.range.span
    inside = plain_anchors(stage).filter(each => each.start < range.end and range.start < each.end)
    expect inside.all(anchor => plain_passes(stage, anchor, drift.correction))
    expect drift.failures == inside.count(anchor => not plain_passes(stage, anchor, no_correction))
    expect drift.failures >= 2 and previous_end <= range.start
    previous_end = range.end
  }
}

test "a shift of every entry is explained by one drift" (
  words: List<(Word, Gap)>,
  steps: List<Step>,
  lines: Shift,
  columns: Shift,
) {
  harm = each(Harm.shift_source(lines, columns), Harm.shift_output(lines, columns))
  stage = spoiled(words, steps, [Damage { first: 0, count: 255, harm }])

  // This reach is more than the words in a text, so the search misses nothing.
  report = Chain([stage]).verify(drift_reach: 16).stages[0]
  if report.wrong_origins.size >= 2 {
    expect report.drifts.size == 1 and report.unexplained() == []
  }
}

fn right_chain(words: [(Word, Gap)], first: [Step], second: [Step], third: [Step]) -> List<Stage> {
  var chain: List<Stage> = [translate(text_of(words), first)]
  chain.push(translate(chain[0].output, second))
  chain.push(translate(chain[1].output, third))
  chain
}

test "a right chain is clean, and a spoiled stage gets the blame" (
  words: List<(Word, Gap)>,
  first: List<Step>,
  second: List<Step>,
  third: List<Step>,
  damage: Damage,
) {
  var chain = right_chain(words, first, second, third)
  expect verify(chain).is_clean()

  index = each(0..3)
  spoil(edit chain[index], damage)
  report = verify(chain)
  for other, stage in report.stages { expect other == index or stage.is_clean() }

  // Some damage does no harm.
  if not verify([chain[index]]).is_clean() { expect report.first_wrong_stage() == index }
}

test "any entries at all get a report" (
  words: List<(Word, Gap)>,
  steps: List<Step>,
  entries: List<Entry>,
) {
  var chain = right_chain(words, steps, steps, steps)
  index = each(0, 2)
  chain[index].entries = if each(true, false) { entries } else { entries + chain[index].entries }
  expect verify(chain).text().size > 0
}

test "extreme positions get a report" {
  extremes = [Int.min_value(), 1, Int.max_value()]
  start = at(each(extremes), each(extremes))
  end = each(none, some(at(Int.max_value(), Int.max_value())))
  entry = Entry { start, end, source: at(each(extremes), each(extremes)), is_copy: true }
  expect verify([stage_of("a b\nc", "b a\nd", [entry])]).text().starts_with("The mappings first")
}
