import ../tests/helpers { at, span, stage_of }
import ./mapping { Entry }

fn unmapped(output: Str, entries: [Entry], generated: [Span] = []) -> List<Text> {
  stage = IndexedStage(stage_of("a b", output, entries, generated))
  unmapped_stretches([stage], 0).map(stretch => output[stretch.start..stretch.end])
}

test "a stretch runs across white space, but doesn't begin or end with it" {
  expect unmapped(" f(é)\n  €\n", []) == ["f(é)\n  €"]
  expect unmapped(each("", " \r\n\t"), []) == []
}

test "mapped text divides stretches" {
  expect unmapped("a é c", [Entry.range(at(1, 3), at(1, 4), at(1, 1))]) == ["a", "c"]
  expect unmapped("a b\nc", [Entry.point(at(1, 1), at(1, 1))]) == ["c"]
}

test "generated text is never part of a stretch" {
  expect unmapped("a b c", [], [span(2, 3)]) == ["a", "c"]
  expect unmapped("a b c", [], [span(1, 2)]) == ["a", "b c"]
  expect unmapped("tmp_a", [], [span(2, 4), span(0, 3)]) == ["a"]
}

test "text that leads out of the input has no origin" {
  expect unmapped("a b c d", [Entry.copied(at(1, 1), at(1, 8), at(1, 1))]) == ["c d"]
}
