// Texts with a U+FEFF, and the built-in lexer's tokens.

import ../core/helpers { at, stage_of }
import ../mapcheck { Entry, verify }

test "a right map of a text with a byte order mark is clean" {
  (input, first, second) = each(("\u{feff}a b", 2, 4), ("a\u{feff}b", 1, 3))
  entries = [Entry.point(at(1, 1), at(1, first)), Entry.point(at(1, 3), at(1, second))]
  expect verify([stage_of(input, "a b", entries)]).text()
    == "No faults were found.\nStage 0, test: clean, 2 anchors checked"
}

test "a finding shows a byte order mark as an escape" {
  expect verify([stage_of("\u{feff}a", "a", [Entry.point(at(1, 1), at(1, 1))])]).text() == """
    The mappings first go wrong at stage 0, test.
    Stage 0, test: wrong, 1 anchor checked
      wrong origin: `a` at 1:1 leads to `\\u\{feff}` at 1:1
    """
}

test "a byte order mark needs an origin" {
  report = verify([stage_of("a", "\u{feff}a", [Entry.point(at(1, 2), at(1, 1))])])
  expect report.text().lines()[2..] == ["  unmapped: `\\u\{feff}` at 1:1"]
}
