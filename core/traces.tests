import ../tests/helpers { at, copy_of, span, stage_of }
import ./chains { Chain }
import ./mapping { Entry }

test "a trace stops at generated text, even if an entry covers it" {
  var chain = List.filled(3, copy_of("a b"))
  index = each(0..3)
  chain[index].generated = [span(2, 3)]
  expect Chain(chain).trace(at(1, 3)) == :generated(index, at(1, 3))
  expect Chain(chain).trace(at(1, 1)) == :source(at(1, 1))
}

test "the end of the text is traced by a point, but is past the end of a copy" {
  by_points = Chain([copy_of("a b")])
  by_copy = Chain([stage_of("a b", "a b", [Entry.copied(at(1, 1), at(1, 4), at(1, 1))])])
  expect by_points.verify().is_clean() and by_copy.verify().is_clean()
  expect by_points.trace(at(1, 4)) == :source(at(1, 3))
  expect by_copy.trace(at(1, 4)) == :lost(0, at(1, 4))
  expect by_points.trace(at(1, 5)) is none and by_copy.trace(at(1, 5)) is none
}
