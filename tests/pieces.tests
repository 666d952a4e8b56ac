// Templates that build a literal from pieces, with a right compiler after them.

import ../mapcheck { Entry, Numbering, Rename, Stage, Token, verify }
import ./helpers { at, broken_pieces, span, stage_of }

// Makes a token of the kind `:other` from each run of a text.
fn token_per_run(runs: [Str]) -> List<Token> {
  var tokens = List<Token>(), start = 0
  for run in runs {
    tokens.push(Token { span: span(start, start + run.size), kind: :other })
    start += run.size
  }

  tokens
}

fn template_of(input: [Str], output: [Str], entries: [Entry]) -> Stage {
  Stage {
    ..stage_of(input.join(""), output.join(""), entries),
    input_tokens: token_per_run(input),
    output_tokens: token_per_run(output),
  }
}

// A copy and a range, each given by its columns on the first line.
fn copy_entry(start: Int, end: Int, source: Int) -> Entry {
  Entry.copied(at(1, start), at(1, end), at(1, source))
}

fn range_entry(start: Int, end: Int, source: Int) -> Entry {
  Entry.range(at(1, start), at(1, end), at(1, source))
}

// Adds a compiler that keeps the last output as it is, and gives each broken trail with its
// stage. There may be no other finding.
fn trails_after(templates: [Stage]) -> List<Text> {
  text = templates[templates.size - 1].output
  report = verify(templates + [stage_of(text, text, [copy_entry(1, text.char_count() + 1, 1)])])
  var found = List<Text>()
  for index, stage in report.stages {
    expect stage.bad_entries == [] and stage.unmapped == [] and stage.wrong_origins == []
    for trail in stage.broken_trails { found.push("{index}: {trail}") }
  }

  found
}

const with_comment: List<Str> = [`say("Hi `, `{#c#}`, `there")`]

fn drop_comment(second_entry: Entry) -> Stage {
  template_of(with_comment, [`say("Hi `, `there")`], [copy_entry(1, 9, 1), second_entry])
}

test "a literal may be joined from pieces that are mapped rightly" {
  expect trails_after([drop_comment(copy_entry(9, 16, 14))]) == []
}

test "a piece that leads to other text is named, and the whole isn't" {
  expect trails_after([drop_comment(range_entry(9, 16, 9))]) == [
    "0: `\"Hi there\"` at 1:5 in the output of stage 1, since `there\"` at 1:9 leads to"
      + " `\{#c#}` at 1:9",
  ]
}

test "a value that's filled in has to be declared as renamed or generated" {
  entries = [copy_entry(1, 9, 1), range_entry(9, 12, 9), copy_entry(12, 15, 14)]
  fill_in = template_of([`say("Hi `, `{{n}}`, `!")`], [`say("Hi `, "Ann", `!")`], entries)
  expect trails_after([
    Stage { ..fill_in, renames: [Rename { original: `{{n}}`, renamed: "Ann" }] },
  ]) == []
  expect trails_after([Stage { ..fill_in, generated: [span(8, 11)] }]) == []
  expect trails_after([fill_in]) == [
    "0: `\"Hi Ann!\"` at 1:5 in the output of stage 1, since `Ann` at 1:9 leads to"
      + " `\{\{n}}` at 1:9",
  ]
}

test "a piece is followed back through earlier stages" {
  first = template_of(with_comment, with_comment, [copy_entry(1, 14, 1), range_entry(14, 21, 1)])
  expect trails_after([first, drop_comment(copy_entry(9, 16, 14))]) == [
    "0: `\"Hi there\"` at 1:5 in the output of stage 2, since `there\"` at 1:14 leads to"
      + " `say(\"Hi ` at 1:1",
  ]
}

// The output's runs make up one literal, and all of them lead to a `?`.
fn all_wrong(runs: [Str]) -> Stage {
  template_of(["?"], runs, [range_entry(1, runs.join("").char_count() + 1, 1)])
}

fn failing_pieces(first: Stage) -> List<Text> {
  text = first.output
  compile = Stage {
    ..stage_of(text, text, [Entry.copied(at(0, 0), at(0, text.size), at(0, 0))]),
    numbering: Numbering.offsets(),
  }

  broken_pieces([first, compile])
}

test "each piece that fails is listed in order, unless it's only white space" {
  expect failing_pieces(all_wrong(["'a ", " \t", " b", "'"])) == ["'a ", " b", "'"]
}

test "a piece of U+2028 is left out where that ends a line" {
  stage = all_wrong(["'", "\u{2028}", "'"])
  expect failing_pieces(stage).size == 3
  expect failing_pieces(Stage { ..stage, numbering: Numbering.source_map() }) == ["'", "'"]
}

test "text between tokens is a piece too, but it takes two tokens to cut any" {
  var stage = all_wrong(["'", "a", "b", "c", "'"])
  stage.output_tokens = [stage.output_tokens[1], stage.output_tokens[3]]
  expect failing_pieces(stage) == ["'", "a", "b", "c", "'"]
  stage.output_tokens[1].span.end = 3
  expect failing_pieces(stage) == ["'abc'"]
}

test "text that passes whole isn't cut" {
  expect trails_after([template_of(["'a", "b'"], ["'a", "b'"], [range_entry(1, 5, 1)])]) == []
}

test "a piece may be cut again, and ends by itself in generated text" {
  first =
    template_of(["'a", "?"], ["'a", "b", "#", "c'"], [copy_entry(1, 3, 1), range_entry(3, 7, 3)])
  second =
    template_of(["'ab", "#", "c'"], ["'ab", "c'"], [copy_entry(1, 4, 1), copy_entry(4, 6, 5)])
  expect trails_after([Stage { ..first, generated: [span(4, 6)] }, second])
    == ["0: `'abc'` at 1:1 in the output of stage 2, since `b` at 1:3 leads to `?` at 1:3"]
}

test "two pieces that fail at the same text are listed once" {
  first = template_of(["'", "?"], ["'", "a"], [range_entry(1, 2, 1), range_entry(2, 3, 2)])
  twice =
    template_of(["'", "a"], ["'", "a", "a", "'"], [range_entry(1, 5, 1), range_entry(2, 4, 2)])
  expect trails_after([first, twice])
    == ["0: `'aa'` at 1:1 in the output of stage 2, since `a` at 1:2 leads to `?` at 1:2"]
}

// `Ann` is generated, and the three runs of the output lead to these columns.
fn greeting(sources: [Int; 3]) -> Stage {
  entries = [
    range_entry(1, 5, sources[0]),
    range_entry(5, 8, sources[1]),
    range_entry(8, 10, sources[2]),
  ]
  Stage {
    ..template_of([`{#c#}`, `"Hi `, `{{n}}`, `!"`], [`"Hi `, "Ann", `!"`], entries),
    generated: [span(4, 7)],
  }
}

test "the pieces beside a generated value are checked" {
  literal = "0: `\"Hi Ann!\"` at 1:1 in the output of stage 1"
  before = "{literal}, since `\"Hi ` at 1:1 leads to `\{#c#}` at 1:1"
  after = "{literal}, since `!\"` at 1:8 leads to `\{#c#}` at 1:1"
  expect trails_after([greeting([6, 10, 15])]) == []
  expect trails_after([greeting([1, 1, 1])]) == [before, after]
  expect trails_after([greeting([6, 10, 1])]) == [after]
}

test "text that touches generated text is cut, even if it would pass whole" {
  stage = template_of(["'a", "b", "c'"], ["'a", "b", "c'"], [range_entry(1, 6, 1)])
  expect failing_pieces(stage) == []
  expect failing_pieces(Stage { ..stage, generated: [span(2, 3)] }) == ["c'"]
}

test "generated text ends the trail of its whole token, and it takes two tokens to cut any" {
  var stage = Stage { ..all_wrong(["'a", "bc", "d'"]), generated: [span(2, 3)] }
  expect failing_pieces(stage) == ["'a", "d'"]
  stage.output_tokens.truncate(each(0, 1))
  expect failing_pieces(stage) == []
}

test "a piece beside a generated value is followed back through earlier stages" {
  runs: List<Str> = [`{#c#}`, `"Hi `, `{{n}}`, `!"`]
  first = template_of(runs, runs, [copy_entry(1, 15, 1), range_entry(15, 17, 1)])
  expect trails_after([first, greeting([6, 10, 15])]) == [
    "0: `\"Hi Ann!\"` at 1:1 in the output of stage 2, since `!\"` at 1:15 leads to `\{#c#}` at 1:1",
  ]
}

test "text may touch a tag that begins or ends like a word" {
  in_literal = template_of(
    [`get("api`, `${path}`, `")`],
    [`get("api`, "/users", `")`],
    [copy_entry(1, 9, 1), range_entry(9, 15, 9), copy_entry(15, 17, 16)],
  )
  expect trails_after([
    Stage { ..in_literal, renames: [Rename { original: `${path}`, renamed: "/users" }] },
  ]) == []

  after_name = template_of(
    ["x = total", `${end}`],
    ["x = total", ";"],
    [copy_entry(1, 10, 1), range_entry(10, 11, 10)],
  )
  expect trails_after([
    Stage { ..after_name, renames: [Rename { original: `${end}`, renamed: ";" }] },
  ]) == []

  (opening, closing) = each(("$if(a)$", "$endif$"), ("«IF a»", "«ENDIF»"))
  entries = [copy_entry(1, 6, opening.char_count() + 1)]
  expect trails_after([template_of([opening, "x = y", closing], ["x = y"], entries)]) == []
}

test "text may follow a byte order mark that the template drops" {
  expect trails_after([template_of(["\u{feff}", "using a;"], ["using a;"], [copy_entry(1, 9, 2)])])
    == []
}

test "part of a longer word fails where no input token begins or ends" {
  var stage =
    template_of(["x = ", "totals"], ["x = ", "total"], [copy_entry(1, 5, 1), range_entry(5, 10, 5)])

  // An empty token is ignored here too.
  if each(true, false) {
    stage.input_tokens.push(Token { span: span(9, 9), kind: :other })
  }

  expect trails_after([stage])
    == ["0: `total` at 1:5 in the output of stage 1, since `total` at 1:5 leads to `totals` at 1:5"]
}

test "a template gets a drift only if its names and literals are its tokens" {
  entries = [Entry.copied(at(1, 1), at(1, 6), at(1, 1))]
  expect verify([template_of(["x = 1"], ["\n\n", "x = 1"], entries)]).stages[0].drifts == []
  expect verify([stage_of("x = 1", "\n\nx = 1", entries)]).stages[0].drifts
      .map(drift => drift.correction.text())
    == ["move the output positions 2 lines down"]
}

test "a rename doesn't cover a value that has several names" {
  fill_in = template_of([`{{v}}`], ["a + b"], [range_entry(1, 6, 1)])
  renames = [Rename { original: `{{v}}`, renamed: "a + b" }]
  expect failing_pieces(Stage { ..fill_in, renames }) == ["a", "b"]
  expect failing_pieces(Stage { ..fill_in, generated: [span(0, 5)] }) == []
}

test "a number may lead to the start of a longer one, since a word ends at a point" {
  expect trails_after([
    template_of(["x = ", "1.5"], ["x = ", "1"], [copy_entry(1, 5, 1), range_entry(5, 6, 5)]),
  ]) == []
}
