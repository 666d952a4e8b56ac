import ../tests/helpers { at, copy_of, point_per_token, stage_of }
import ./chains { Chain }
import ./mapping { Entry }
import ./stages { Stage }

test "a clean report says how much was checked" {
  expect Chain([copy_of("a")]).verify().text()
    == "No faults were found.\nStage 0, test: clean, 1 anchor checked"
}

test "each kind of finding is put into words" {
  entries = [
    Entry.point(at(1, 1), at(1, 2)),
    Entry.point(at(1, 4), at(1, 3)),
    Entry.point(at(1, 6), at(9, 9)),
    Entry.point(at(1, 8), at(1, 4)),
    Entry.point(at(1, 8), at(1, 1)),
    Entry.range(at(2, 2), at(2, 1), at(1, 1)),
  ]

  first = stage_of("ab c", "ab p q r\ns", entries)
  second = stage_of(first.output, "s", [Entry.point(at(1, 1), at(2, 1))])
  expect Chain([first, second]).verify().text() == """
    The mappings first go wrong at stage 0, test.
    Stage 0, test: wrong, 5 anchors checked
      wrong origin: `ab` at 1:1 leads to 1:2, which is inside `ab` at 1:1
      wrong origin: `p` at 1:4 leads to 1:3, where there's no token
      wrong origin: `q` at 1:6 leads to 9:9, which is outside the input
      wrong origin: `r` at 1:8 leads to `c` at 1:4
      wrong origin: `s` at 2:1 has no entry
      unmapped: `q` at 1:6
      unmapped: `s` at 2:1
      bad entry: entry 0, from 1:1 to source 1:2: its source is inside `ab` at 1:1
      bad entry: entry 2, from 1:6 to source 9:9: its source is out of bounds
      bad entry: entry 4, from 1:8 to source 1:1: entry 3 gives the same output another source
      bad entry: entry 5, from 2:2 to source 1:1: it ends before it starts
      broken trail: `s` at 1:1 in the output of stage 1, since `s` at 2:1 has no entry
    Stage 1, test: clean, 1 anchor checked
    """
}

test "a drift stands for the wrong origins in its range" {
  report = Chain([stage_of("a b", "p\n\n a b q", point_per_token("a b"))]).verify()
  expect report.stages[0].wrong_origins.size == 4
  expect report.stages[0].unexplained().map(wrong => wrong.anchor.preview) == ["p", "q"]
  expect report.summary(1).lines()[2..5] == [
    "  drift: 2 anchors fail from 3:2 to 3:5. To fix them, move the output positions 2 lines down",
    "  wrong origin: `p` at 1:1 leads to `a` at 1:1",
    "  wrong origin: 1 not shown",
  ]
}

test "quoted text is cut short and escaped" {
  report = Chain([stage_of("", "(\n\u{1b}" + "é".repeat(50), [])]).verify()
  expect report.stages[0].unmapped[0].text() == "`(\\n\\u\{1b}{"é".repeat(37)}…` at 1:1"
}

test "a wrong origin that only touches a drift's range isn't explained by it" {
  // `'p'` ends where the range starts, and `'q'` starts where it ends.
  report =
    Chain([stage_of("a b", "'p'a b'q'", [Entry.copied(at(1, 1), at(1, 10), at(1, 1))])]).verify()
  expect report.stages[0].drifts.map(drift => drift.range.preview) == ["a b"]
  expect report.stages[0].unexplained().map(wrong => wrong.anchor.preview) == ["'p'", "'q'"]
}

test "the text names the first wrong stage, and gives each stage its own verdict" {
  right = copy_of("+")
  chain = [
    right,
    Stage { ..right, name: "lower", entries: [] },
    Stage { ..right, name: "emit", entries: [] },
  ]
  expect Chain(chain).verify().text() == """
    The mappings first go wrong at stage 1, lower.
    Stage 0, test: clean, 0 anchors checked
    Stage 1, lower: wrong, 0 anchors checked
      unmapped: `+` at 1:1
    Stage 2, emit: wrong, 0 anchors checked
      unmapped: `+` at 1:1
    """
}

test "the text has ten findings of a kind, and counts the rest" {
  text = Chain([stage_of("", "a ".repeat(12), [])]).verify().text()
  expect text.lines()[11..13]
    == ["  wrong origin: `a` at 1:19 has no entry", "  wrong origin: 2 not shown"]
}

// The entry doesn't allow for a header of two lines.
fn forgotten_header() -> Chain {
  Chain([stage_of("a b", "\n\na b", [Entry.copied(at(1, 1), at(1, 4), at(1, 1))])])
}

test "a reach of 1 finds a drift, and with none its anchors are listed" {
  expect forgotten_header().verify(drift_reach: 1).stages[0].drifts.map(drift => drift.text())
    == ["2 anchors fail from 3:1 to 3:4. To fix them, move the output positions 2 lines down"]

  report = forgotten_header().verify(drift_reach: 0)
  expect report.stages[0].drifts == []
  expect report.text().lines()[2..4]
    == ["  wrong origin: `a` at 3:1 has no entry", "  wrong origin: `b` at 3:3 has no entry"]
}

test "a summary that shows no findings still counts each kind" {
  expect forgotten_header().verify().summary(0) == """
    The mappings first go wrong at stage 0, test.
    Stage 0, test: wrong, 2 anchors checked
      drift: 1 not shown
      unmapped: 1 not shown
      bad entry: 1 not shown
    """
}

test "an entry's name is cut short too" {
  entry = Entry { start: at(1, 1), source: at(1, 1), name: 0 }
  stage = Stage { ..stage_of("a", "a", [entry]), names: ["n".repeat(41)] }
  expect Chain([stage]).verify().text().lines()[2..] == [
    "  bad entry: entry 0, from 1:1 to source 1:1: its name `{"n".repeat(40)}…` doesn't fit its source",
  ]
}
