import ../tests/helpers { at, span, stage_of }
import ./chains { Chain }
import ./entry_checks { BadEntry }
import ./mapping { Entry }

fn with_temporary() -> Stage {
  stage_of("x y", "x tmp y", [
    Entry.point(at(1, 1), at(1, 1)),
    Entry.sourceless(at(1, 3)),
    Entry.point(at(1, 7), at(1, 3)),
  ])
}

test "an entry with no source ends the point before it, and leads nowhere" {
  chain = Chain([with_temporary()])
  expect chain.trace(at(1, 3)) == :lost(0, at(1, 3))
  expect chain.verify().text().lines()[2..]
    == ["  wrong origin: `tmp` at 1:3 has an entry with no source", "  unmapped: `tmp` at 1:3"]
}

test "its text may be declared as generated" {
  stage = with_temporary()
  expect stage.sourceless_spans() == [span(2, 6)]
  expect Chain([Stage { ..stage, generated: stage.sourceless_spans() }]).verify().is_clean()
}

test "a span is just where such an entry wins, with any line end that it covers" {
  entries = [
    Entry.sourceless(at(1, 1)),
    Entry.range(at(1, 3), at(1, 4), at(1, 1)),
    Entry.sourceless(at(1, 5)),
    Entry.sourceless(at(2, 1)),
    Entry.sourceless(at(3, 2)),
  ]

  expect stage_of("b", "é b c\nd\n é", entries).sourceless_spans()
    == [span(0, 3), span(5, 9), span(10, 12)]
}

fn bad_of(entries: [Entry]) -> List<BadEntry> {
  Chain([stage_of("ab", "ab", entries)]).verify().stages[0].bad_entries
}

test "it conflicts with an entry that has a source, but not with another like it" {
  sourceless = Entry.sourceless(at(1, 1))
  point = Entry.point(at(1, 1), at(1, 1))
  expect bad_of([point, sourceless]).map(bad => bad.text())
    == ["entry 1, from 1:1 to no source: entry 0 gives the same output another source"]
  expect bad_of([sourceless, point]).map(bad => bad.fault) == [:conflicts_with(0)]
  expect bad_of([sourceless, Entry { ..sourceless, source: at(7, 7) }]) == []
}

test "its output positions are still checked" {
  expect bad_of([Entry.sourceless(at(1, 2)), Entry.sourceless(at(1, -1))]).map(bad => bad.fault)
    is [:splits_token(:start, _), :out_of_bounds(:start)]
}
