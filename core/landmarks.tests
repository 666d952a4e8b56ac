import ../tests/helpers { at, stage_of }
import ./anchors { anchors_of }
import ./corrections { fixes }
import ./mapping { Entry }
import ./renames { Rename }
import ./stages { Stage }

// The guesses for the stage's first anchor that do fix it.
fn fixes_for(stage: Stage, reach: Size = 4) -> List<Correction> {
  indexed = IndexedStage(stage)
  anchors = anchors_of(indexed)
  guesses = Landmarks(indexed, anchors, reach).guesses(indexed, anchors[0])
  guesses.filter(guess => fixes(guess, indexed, anchors[0]))
}

test "a source can be moved to the anchor's text, or to what was renamed to it" {
  stage = stage_of("a\n b", "b", [Entry.point(at(1, 1), at(5, 1))])
  expect fixes_for(stage) == [Correction { side: :source, lines: -3, columns: 1 }]
  expect fixes_for(Stage { ..stage, renames: [Rename { original: "a", renamed: "b" }] }).size == 2
}

test "an entry that leads to the right text can be moved to the anchor" {
  entry = each(Entry.point(at(1, 1), at(1, 3)), Entry.copied(at(1, 0), at(1, 2), at(1, 2)))
  expect fixes_for(stage_of("a b", "\n\n b", [entry]))
    == [Correction { side: :output, lines: 2, columns: 1 }]
}

test "only the nearest places are tried" {
  stage = stage_of("a a a b a a a", "a", [Entry.point(at(1, 1), at(1, 7))])
  expect fixes_for(stage, 2).map(correction => correction.columns) == [-4, -2, 2, 4]
}

test "a correction that would overflow isn't offered" {
  expect fixes_for(stage_of("a", "a", [Entry.point(at(1, 1), at(Int.min_value(), 1))])) == []
}

test "the nearest entry is tried, even if one that starts earlier leads there from further on" {
  // The anchor is on line 4. The copy leads to it from line 10, and points from lines 5 and 7.
  entries = [
    Entry.copied(at(1, 1), at(11, 1), at(-8, 1)),
    Entry.point(at(5, 1), at(1, 1)),
    Entry.point(at(7, 1), at(1, 1)),
  ]
  expect fixes_for(stage_of("a", "\n\n\na", entries), 1).filter(each => each.side is :output)
    == [Correction { side: :output, lines: -1, columns: 0 }]
}

test "only the first spellings that were renamed to an anchor's are tried" {
  renames = ["p", "q", "r"].map(original => Rename { original, renamed: "x" })
  stage = Stage { ..stage_of("\np\nq\nr", "x", [Entry.point(at(1, 1), at(1, 1))]), renames }
  expect fixes_for(stage, 2).map(correction => correction.lines) == [1, 2]
}
