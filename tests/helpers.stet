// What the tests share with each other, and with the scripts in test/. It isn't a .tests file,
// since a script can't import one.

import json
import ../core/positions { Document }
import ../mapcheck {
  Entry, Input, Numbering, Position, Span, Stage, StageReport, Token, simple_tokens, verify,
}

pub fn at(line: Int, column: Int) -> Position { Position { line, column } }

pub fn span(start: Int, end: Int) -> Span { Span { start, end } }

pub fn name_token(start: Int, end: Int) -> Token { Token { span: span(start, end), kind: :name } }

// A stage whose tokens come from the simple lexer.
pub fn stage_of(input: Str, output: Str, entries: [Entry], generated: [Span] = []) -> Stage {
  Stage {
    name: "test",
    input,
    output,
    input_tokens: simple_tokens(input),
    output_tokens: simple_tokens(output),
    entries,
    generated,
  }
}

// The first 26 files are a.js to z.js, and the rest have numbers.
fn file_name(index: Int) -> Text {
  if index < 26 { "{Char(u8('a' + index))}.js" } else { "{index}.js" }
}

// A stage whose inputs are named a.js, b.js and so on.
pub fn bundle_of(texts: [Str], output: Str, entries: [Entry]) -> Stage {
  inputs = List.filled_by(texts.size, index => Input {
    name: file_name(index),
    text: texts[index],
    tokens: simple_tokens(texts[index]),
  })

  Stage { name: "test", inputs, output, output_tokens: simple_tokens(output), entries }
}

// A right entry for each token of a text that's copied as it is.
pub fn point_per_token(text: Str) -> List<Entry> {
  document = Document(text, Numbering {})
  simple_tokens(text).map(token => {
    position = document.position_of(token.span.start)
    Entry.point(position, position)
  })
}

// A right stage that keeps its text as it is.
pub fn copy_of(text: Str) -> Stage { stage_of(text, text, point_per_token(text)) }

pub fn report_of(stage: Stage) -> StageReport { verify([stage]).stages[0] }

// The findings that a chain's report lists, in its words.
pub fn findings(chain: [Stage]) -> List<Text> {
  verify(chain).text().lines().filter_map(line => line.strip_prefix("  ").map(text => "{text}"))
}

// Each drift's count of failures, and its correction.
pub fn drifts_of(stage: Stage) -> List<Text> {
  report_of(stage).drifts.map(drift => "{drift.failures}: {drift.correction}")
}

// The text at which each trail breaks in the first stage.
pub fn broken_pieces(chain: [Stage]) -> List<Text> {
  verify(chain).stages[0].broken_trails.map(trail => trail.wrong_origin.anchor.preview)
}

// Whether one drift explains every wrong origin.
pub fn has_one_drift(report: StageReport) -> Bool {
  report.drifts.size == 1 and report.unexplained().is_empty()
}

// The text of a source map whose sources are named a.js, b.js and so on.
pub fn map_of(sources: [Text], mappings: Str, names: [Text] = []) -> Text {
  json.object()
    .int("version", 3)
    .texts("sources", List.filled_by(sources.size, file_name))
    .texts("sourcesContent", sources)
    .texts("names", names)
    .text("mappings", mappings)
    .finish()
}

// Writes points, whose lines are in order, as a source map's `mappings`.
pub fn encoded(entries: [Entry]) -> Text {
  var mappings = "", line = 0, previous = [0; 5]
  for index, entry in entries {
    if index > 0 and entry.start.line == line { mappings.push(',') }
    while line < entry.start.line {
      mappings.push(';')
      line += 1
      previous[0] = 0
    }

    var numbers: List<Int> = [entry.start.column]
    if entry.input is some(input) { numbers += [input, entry.source.line, entry.source.column] }
    if entry.name is some(name) { numbers.push(name) }
    for kind, number in numbers {
      add_number(edit mappings, number - previous[kind])
      previous[kind] = number
    }
  }

  mappings
}

// Writes one number of a segment.
pub fn add_number(edit mappings: Text, number: Int) {
  alphabet = "ABCDEFGHIJKLMNOPQRSTUVWXYZabcdefghijklmnopqrstuvwxyz0123456789+/"
  var bits = (number.abs() << 1) | Int(number < 0)
  loop {
    digit = (bits & 31) | if bits > 31 { 32 } else { 0 }
    mappings.add(alphabet[digit..digit + 1])
    bits >>= 5
    if bits == 0 { break }
  }
}
