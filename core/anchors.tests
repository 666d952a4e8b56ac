import ../tests/helpers { at, span, stage_of }
import ./mapping { Entry }
import ./renames { Rename }
import ./stages { Stage }

fn found_in(stage: Stage) -> List<Found> {
  indexed = IndexedStage(stage)
  anchors = anchors_of(indexed)
  wrong_origins(indexed, anchors, failing(indexed, anchors)).map(wrong => wrong.found)
}

// The whole output leads to one column of the input.
fn leading_to(column: Int, output: Str) -> Stage {
  stage_of("count counter 'a'", output, [Entry.point(at(1, 1), at(1, column))])
}

test "an anchor passes if it leads to the same text" {
  expect found_in(leading_to(1, "count")) == []
  expect found_in(leading_to(15, "'a'")) == []
}

test "a prefix, or another case, isn't a match" {
  expect found_in(leading_to(7, "count")) is [:other_token(Excerpt { preview: "counter", .. })]
  expect found_in(leading_to(1, each("counter", "Count"))) is [:other_token(_)]
}

test "a wrong origin says what's there" {
  expect found_in(stage_of("a", "a", [])) == [:no_entry]
  expect found_in(leading_to(99, "count")) == [:out_of_bounds(at(1, 99))]
  expect found_in(leading_to(6, "count")) == [:between_tokens(at(1, 6))]
  expect found_in(leading_to(2, "count")) is [:inside_token(_, _)]
}

test "a rename works only as it was declared" {
  renames = [Rename { original: "count", renamed: "c" }, Rename { original: "c", renamed: "d" }]
  expect found_in(Stage { ..leading_to(1, each("c", "count")), renames }) == []
  expect found_in(Stage { ..leading_to(1, "d"), renames }).size == 1
  expect found_in(Stage { ..leading_to(7, "c"), renames }).size == 1
  expect found_in(leading_to(1, "c")).size == 1

  backward = [Rename { original: "c", renamed: "count" }]
  expect found_in(Stage { ..leading_to(1, "c"), renames: backward }).size == 1
}

test "marks aren't anchors, and nor is a name that's even partly generated" {
  expect found_in(stage_of("a", "( tmp_a )", [], [each(span(2, 7), span(2, 6))])) == []
  expect found_in(stage_of("a", "( tmp_a )", [], [span(0, 2), span(4, 4), span(7, 9)])).size == 1
}
