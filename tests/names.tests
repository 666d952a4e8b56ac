// An entry's name stands for a rename of one token.

import random
import ../mapcheck { Entry, Stage, Token, verify }
import ./helpers {
  at, broken_pieces, bundle_of, copy_of, drifts_of, has_one_drift, point_per_token, report_of, span,
  stage_of,
}

// A point from a column of the first line to another, with the name that has this index.
fn named(start: Int, source: Int, name: Int = 0) -> Entry {
  Entry { start: at(1, start), source: at(1, source), name }
}

fn with_total(input: Str, output: Str, entries: [Entry]) -> Stage {
  Stage { ..stage_of(input, output, entries), names: ["total"] }
}

fn failing_columns(stage: Stage) -> List<Int> {
  report_of(stage).wrong_origins.map(wrong => wrong.anchor.start.column)
}

test "a name fits its own spelling, or that between a pair of quotes" {
  expect report_of(with_total(each("total", "'total'", `"total"`), "a", [named(1, 1)])).is_clean()
}

test "a name may have quotes itself, be empty, or be listed twice" {
  names: List<Text> = ["total", "'total'", "", "total"]
  entries = [named(1, 1, each(0, 1, 3)), named(3, 9, 2)]
  expect report_of(Stage { ..stage_of("'total' ''", "a b", entries), names }).is_clean()
}

test "any other name allows nothing, and makes a bad entry" {
  input = each("totals", "Total", `'total"`, "`total`", "''total''", " total")
  tokens = [Token { span: span(input.size - input.trim().size, input.size), kind: :name }]
  report = report_of(Stage { ..with_total(input, "a", [named(1, 1)]), input_tokens: tokens })
  expect report.wrong_origins.size == 1
  expect report.bad_entries.map(bad => bad.text())
    == ["entry 0, from 1:1 to source 1:1: its name `total` doesn't fit its source"]
}

test "so does the name of a string that has an escape" {
  report = report_of(Stage { ..stage_of(`'a\'b'`, `"a'b"`, [named(1, 1)]), names: ["a'b"] })
  expect report.wrong_origins.size == 1
  expect report.bad_entries.map(bad => bad.fault) == [:unfitting_name("a'b")]
}

test "so does a name that isn't listed" {
  name = each(-1, 1)
  report = report_of(with_total("total", "a", [named(1, 1, name)]))
  expect report.wrong_origins.size == 1
  expect report.bad_entries.map(bad => bad.text())
    == ["entry 0, from 1:1 to source 1:1: there's no name {name}"]
}

test "an anchor that keeps its spelling passes, even if its entry's name is wrong" {
  report = report_of(with_total("price", "price", [named(1, 1)]))
  expect report.wrong_origins == [] and report.bad_entries.size == 1
}

test "a name has to fit in its entry's own input" {
  stage = bundle_of(["total", "price"], "a b", [named(1, 1), Entry { ..named(3, 1), input: 1 }])
  expect failing_columns(Stage { ..stage, names: ["total"] }) == [3]
}

test "the name of an entry with no source doesn't fit" {
  entry = Entry { ..named(1, 1), input: none }
  expect report_of(with_total("total", "a", [entry])).bad_entries.map(bad => bad.fault)
    == [:unfitting_name("total")]
}

test "an entry that starts in generated text may have any name and any input" {
  entry = Entry { ..named(1, 1, each(0, 7)), input: each(none, some(0), some(7)) }
  expect report_of(Stage { ..with_total("price", "a", [entry]), generated: [span(0, 1)] })
    .is_clean()
}

test "a name renames just the token at its entry's start" {
  expect failing_columns(with_total("total", "a a", [named(1, 1)])) == [3]
  expect failing_columns(with_total("total", " a", [named(1, 1)])) == [2]
  copied = Entry { ..Entry.copied(at(1, 1), at(1, 8), at(1, 1)), name: 0 }
  expect failing_columns(with_total("total total", "a     a", [copied])) == [7]
}

test "a name only counts if its entry wins" {
  plain = Entry.point(at(1, 1), at(1, 1))
  expect report_of(with_total("total", "a", [named(1, 1), plain])).is_clean()
  report = report_of(with_total("total", "a", [plain, named(1, 1)]))
  expect report.wrong_origins.size == 1 and report.bad_entries == []
}

test "a trail is followed through names" {
  second = Stage { ..stage_of("a", "b", [named(1, 1)]), names: ["a"] }
  expect verify([with_total("total", "a", [named(1, 1)]), second, copy_of("b")]).is_clean()
  report = verify([with_total("price", "a", [named(1, 1)]), second])
  expect report.stages[0].broken_trails.size == 1 and report.stages[1].is_clean()
}

// A template fills `total` in between two quotes, and knows none of its output as a name.
fn quoted_total(ends: [Int]) -> Stage {
  Stage {
    ..with_total("' total", "'ab'", [
      Entry.point(at(1, 1), at(1, 1)),
      named(2, 3),
      Entry.point(at(1, 4), at(1, 1)),
    ]),
    output_tokens: List.filled_by(ends.size - 1, n => Token {
      span: span(ends[n], ends[n + 1]),
      kind: :other,
    }),
  }
}

test "a name counts for a piece that's just its token" {
  expect verify([quoted_total([0, 1, 3, 4]), copy_of("'ab'")]).is_clean()
  expect broken_pieces([quoted_total([0, 1, 2, 3, 4]), copy_of("'ab'")]) == ["b"]
}

test "a name doesn't count for part of its token, or for more than it" {
  end = each(2, 4)
  output = "'ab'"[1..end]
  tokens = [Token { span: span(1, end), kind: :name }]
  pick = Stage {
    ..stage_of("'ab'", output, [Entry.point(at(1, 1), at(1, 2))]),
    input_tokens: tokens,
    output_tokens: [Token { span: span(0, output.size), kind: :name }],
  }

  expect broken_pieces([quoted_total([1, 3]), pick]) == [output]
}

// Its entries are right if `total   price` becomes `a b`.
fn with_two_names(input: Str, output: Str) -> Stage {
  Stage { ..stage_of(input, output, [named(1, 1), named(3, 9, 1)]), names: ["total", "price"] }
}

test "a drift on either side is found where names do all the renaming" {
  input = each("total   price", "'total' \"price\"")
  expect drifts_of(with_two_names("\n\n{input}", "a b"))
    == ["2: move the source positions 2 lines down"]
  expect drifts_of(with_two_names(input, "\n\n a b"))
    == ["2: move the output positions 2 lines down and 1 column right"]
}

test "no correction relies on a name that wouldn't fit" {
  expect drifts_of(with_two_names("\n\nprice   total", "a b")) == []
  expect drifts_of(with_two_names("price   total", "\n\na b")) == []
}

test "a long header is measured, though every name is common and every token is renamed" {
  input = "total + total\n".repeat(50)
  entries = point_per_token(input)
    .map(entry => Entry { ..entry, name: if entry.start.column == 7 { none } else { 0 } })
  output = "\n".repeat(each(2, 200)) + "a     + b\n".repeat(50)
  report = report_of(with_total(input, output, entries))
  expect has_one_drift(report)
}

// Has 60 tokens of one name, with gaps that vary as they do in real text.
fn module_of(name: Str, line_end: Str, seed: Int) -> Text {
  var rng = random.new(seed), text = ""
  for n in 0..60 {
    text.add(name.pad_end(6 + rng.below(20)))
    if n % 10 == 9 { text.add(line_end) }
  }

  text
}

test "a drift that grows is found in each part, though every token is renamed" {
  // The entries don't allow for what's put before each module.
  is_one_line = each(true, false)
  line_end = if is_one_line { "" } else { "\n" }
  header: Text = if is_one_line { " ".repeat(200) } else { "\n\n" }
  input = [1, 2, 3].map(seed => module_of("total", line_end, seed)).join("")
  output = [1, 2, 3].map(seed => header + module_of("a", line_end, seed)).join("")
  entries = point_per_token(input).map(entry => Entry { ..entry, name: 0 })
  report = report_of(with_total(input, output, entries))
  expect report.unexplained() == []
  expect report.drifts.map(drift => (drift.correction.lines, drift.correction.columns))
    == [1, 2, 3].map(n => if is_one_line { (0, 200 * n) } else { (2 * n, 0) })
}
