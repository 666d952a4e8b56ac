// Texts with a U+FEFF, and the built-in lexer's tokens.

import ../mapcheck { Entry, Input, Stage, simple_tokens, verify }
import ./helpers { at, stage_of }

test "a right map of a text with a byte order mark is clean" {
  (input, first, second) = each(("\u{feff}a b", 2, 4), ("a\u{feff}b", 1, 3))
  entries = [Entry.point(at(1, 1), at(1, first)), Entry.point(at(1, 3), at(1, second))]
  expect verify([stage_of(input, "a b", entries)]).text()
    == "No faults were found.\nStage 0, test: clean, 2 anchors checked"
}

test "a finding shows a byte order mark as an escape" {
  expect verify([stage_of("\u{feff}a", "a", [Entry.point(at(1, 1), at(1, 1))])]).text() == """
    The mappings first go wrong at stage 0, test.
    Stage 0, test: wrong, 1 anchor checked
      wrong origin: `a` at 1:1 leads to `\\u\{feff}` at 1:1
    """
}

test "a byte order mark needs an origin" {
  report = verify([stage_of("a", "\u{feff}a", [Entry.point(at(1, 2), at(1, 1))])])
  expect report.text().lines()[2..] == ["  unmapped: `\\u\{feff}` at 1:1"]
}

table Part | text: Str {
  mark     | "\u{feff}"
  letter   | "a"
  quote    | "'"
  space    | " "
}

type Column = Int where 1 <= it <= 8

test "no finding of any kind has a byte order mark that can't be seen" (
  parts: [Part; 8],
  points: [(Column, Column); 3],
) {
  text = parts.map(part => part.text).join("")
  entries =
    points.map(((start, source)) => Entry { start: at(1, start), source: at(1, source), name: 0 })
  input = Input { name: text, text, tokens: simple_tokens(text) }
  bundle = Stage { ..stage_of("", text, entries), inputs: [input, input], names: [text] }
  compile = stage_of(text, text, [Entry.copied(at(1, 1), at(1, 9), at(1, 1))])
  expect not verify([bundle, compile]).summary(100).contains("\u{feff}")
}
