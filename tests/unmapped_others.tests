// Stages that may leave their keywords, marks and comments unmapped.

import ../mapcheck { Chain, Entry, Numbering, Stage, Token, read_source_map, simple_tokens, verify }
import ./helpers { at, drifts_of, findings, map_of, report_of, span, stage_of }

// The simple tokens, but a comment that begins the text is one token.
fn tokens_with_comment(text: Str) -> List<Token> {
  end = if text.starts_with("//") {
    text.find_or_end('\n')
  } else {
    text.find_bytes("*/").map(start => start + 2) else 0
  }

  var tokens = simple_tokens(text, ["else"]).filter(token => token.span.start >= end)
  if end > 0 { tokens.insert(0, Token { span: span(0, end), kind: :other }) }
  tokens
}

fn translated(source: Str, mappings: Str, output: Str) -> Stage {
  read_source_map(map_of(["{source}"], mappings))
    .stage("map", output, tokens_with_comment(output), input => tokens_with_comment(input.text))
}

fn unchanged(source: Str, mappings: Str) -> Stage { translated(source, mappings, source) }

fn lenient(stage: Stage) -> Stage { Stage { ..stage, allows_unmapped_others: true } }

fn stretches(stage: Stage) -> List<Text> {
  verify([stage]).stages[0].unmapped.map(each => stage.output[each.span.start..each.span.end])
}

const branch = "a\nelse b\n}"
const commented = "/* x\ny */\na"

test "a keyword and a bracket need no origin once the setting is on" {
  stage = unchanged(branch, "AAAA;KACK")
  expect findings([stage]) == ["unmapped: `else` at 1:0", "unmapped: `}` at 2:0"]
  report = verify([lenient(stage)])
  expect report.is_clean() and report.stages[0].anchor_count == 2
}

test "a trace is the same either way" {
  chain =
    Chain([Stage { ..unchanged(branch, "AAAA;KACK"), allows_unmapped_others: each(true, false) }])
  expect chain.trace(at(1, 5)) == :source(at(1, 5))
  expect chain.trace(at(1, 0)) == :lost(0, at(1, 0))
}

test "a comment's later lines need no origin, if it's a token" {
  stage = unchanged(commented, "AAAA;;AAEA")
  expect findings([stage]) == ["unmapped: `y */` at 1:0"]
  report = verify([lenient(stage)])
  expect report.is_clean() and report.stages[0].anchor_count == 1

  no_comment = Stage { ..stage, output_tokens: stage.output_tokens[1..] }
  expect findings([lenient(no_comment)]) == ["unmapped: `y */` at 1:0"]
}

test "a literal's later lines still need an origin" {
  var stage = lenient(unchanged(commented, "AAAA;;AAEA"))
  stage.output_tokens[0].kind = :literal
  expect findings([stage]) == ["unmapped: `y */` at 1:0"]
}

test "a stretch may have marks in the middle, but not at its ends" {
  stage = unchanged("(a, b);", "")
  wrong: List<Text> = [
    "wrong origin: `a` at 0:1 has no entry",
    "wrong origin: `b` at 0:4 has no entry",
  ]
  expect findings([lenient(stage)]) == wrong + ["unmapped: `a, b` at 0:1"]
  expect findings([stage]) == wrong + ["unmapped: `(a, b);` at 0:0"]
}

test "a mark that's mapped or generated still divides two stretches" {
  expect stretches(lenient(unchanged("(a, b);", "EAAE,C"))) == ["a", "b"]
  expect stretches(lenient(Stage { ..unchanged("(a, b);", ""), generated: [span(2, 3)] }))
    == ["a", "b"]
}

test "a mark's entry may still be bad, or have no source" {
  expect findings([lenient(unchanged("a + b", "AAAA,EASA,EATI"))])
    == ["bad entry: entry 1, from 0:2 to source 9:0: its source is out of bounds"]

  sourceless = lenient(unchanged("a + b", "AAAA,E,EAAI"))
  expect findings([sourceless]) == []
  expect sourceless.sourceless_spans() == [span(2, 4)]
}

test "a header is still a drift" {
  var stage = lenient(translated(branch, "AAAA;KACK", "// hi\n{branch}"))
  stage.generated = [span(0, 6)]
  expect drifts_of(stage) == ["2: move the output positions 1 line down"]
  report = report_of(stage)
  expect report.bad_entries.map(bad => (bad.index, bad.fault)) == [(1, :out_of_bounds(:start))]
  expect report.unmapped.map(stretch => (stretch.start, stretch.span)) == [(at(1, 0), span(6, 14))]
}

test "the setting works in any numbering, and for characters of several bytes" (
  numbering: Numbering,
) {
  text = "/*😀\r\n€*/é,€/"
  stage = Stage { ..stage_of(text, text, []), output_tokens: tokens_with_comment(text), numbering }
  expect stretches(lenient(stage)) == ["é,€"]
}

test "each stage has its own setting" {
  compiler = unchanged(commented, "AAAA;;AAEA")
  minifier = translated(commented, "AAEA", "a")
  chain = Chain([lenient(compiler), minifier])
  expect chain.verify().is_clean() and chain.trace(at(0, 0)) == :source(at(2, 0))

  report = verify([compiler, lenient(minifier)])
  expect report.first_wrong_stage() == 0 and report.stages[1].is_clean()
  expect findings([compiler, lenient(minifier)]) == ["unmapped: `y */` at 1:0"]
}

// Maps each token of `branch`.
fn branch_minifier() -> Stage { translated(branch, "AAAA,EACA,KAAK,CACL", "a else b}") }

test "a later stage that needs an origin for a keyword doesn't lose it unreported" {
  compiler = lenient(unchanged(branch, "AAAA;KACK"))
  expect verify([compiler, branch_minifier()]).first_wrong_stage() == 1
  expect findings([compiler, branch_minifier()])
    == ["unmapped: `else` at 0:2", "unmapped: `}` at 0:8"]
  expect findings([compiler, lenient(branch_minifier())]) == []
  expect findings([lenient(unchanged(branch, "AAAA;AACA,KAAK;AACL")), branch_minifier()]) == []
}

test "a mark that leads to unmapped white space is passed on to the stage that needs it" {
  first = unchanged("a\n ", "AAAA")
  second = lenient(translated("a\n ", "AAAA,CACA", "a;"))
  expect findings([first, second]) == []
  expect verify([first, second, unchanged("a;", "AAAA,CAAC")]).stages
      .map(stage => stage.unmapped.size)
    == [0, 0, 1]
}

test "a later stage's name isn't hidden by an earlier stage that calls it something else" {
  var compiler = lenient(unchanged("a\nb", "AAAA"))
  compiler.output_tokens[1].kind = :other
  minifier = Stage {
    ..translated("a\nb", "AAAA,EACA", "a b"),
    allows_unmapped_others: each(true, false),
  }

  expect verify([compiler, minifier]).first_wrong_stage() == 0
  expect findings([compiler, minifier]) == [
    "broken trail: `b` at 0:2 in the output of stage 1, since `b` at 1:0 has no entry",
    "unmapped: `b` at 0:2",
  ]
}
