import ../tests/helpers { at, name_token, span, stage_of }
import ./positions { Span }
import ./stages { Stage }

fn faults(entries: [Entry], generated: [Span] = []) -> List<EntryFault> {
  stage = IndexedStage(stage_of("one two", "one + two", entries, generated))
  bad_entries(stage).map(bad => bad.fault)
}

test "entries on token edges, in spaces or at the very end are fine" {
  expect faults([Entry.copied(at(1, 7), at(1, 10), at(1, 5))]) == []
  expect faults([Entry.point(at(1, 4), at(1, 4)), Entry.point(at(1, 10), at(1, 8))]) == []
  expect faults([Entry.range(at(1, 1), at(1, 1), at(1, 1))]) == []
}

test "each position has to be in bounds" {
  expect faults([Entry.point(at(2, 1), at(1, 1))]) == [:out_of_bounds(:start)]
  expect faults([Entry.point(at(1, 1), at(1, 9))]) == [:out_of_bounds(:source)]
  expect faults([Entry.range(at(1, 1), at(1, 11), at(1, 1))]) == [:out_of_bounds(:end)]
  expect faults([Entry.copied(at(1, 1), at(1, 10), at(1, 1))]) == [:out_of_bounds(:source_end)]
  expect faults([Entry.range(at(1, 4), at(1, 1), at(1, 1))]) == [:ends_before_start]
}

test "no position may be inside a token" {
  found = faults([Entry.copied(at(1, 2), at(1, 8), at(1, 1)), Entry.point(at(1, 1), at(1, 6))])
  splits = found.map(fault => match fault {
    :splits_token(edge, token) => "{edge.name} {token.preview}"
    else => "other"
  })

  expect splits == ["start one", "end two", "source_end two", "source two"]
}

test "a token of several lines may have an entry for each" {
  entries = [Entry.copied(at(1, 1), at(1, 3), at(1, 1)), Entry.point(at(2, 1), at(2, 1))]
  tokens = [name_token(0, 6)]
  stage = stage_of("ab\r\ncd", "ab\r\ncd", entries)
  expect bad_entries(IndexedStage(Stage { ..stage, input_tokens: tokens, output_tokens: tokens }))
    == []
}

test "generated text needs neither a real source nor token edges" {
  expect faults([Entry.point(at(1, 5), at(0, 0))], [span(4, 5)]) == []
  expect faults([Entry.copied(at(1, 5), at(1, 5), at(0, 0))], [span(4, 5)]) == []
  expect faults([Entry.point(at(1, 2), at(1, 1))], [span(0, 1)]) == []
  expect faults([Entry.copied(at(1, 1), at(1, 10), at(1, 1))], [span(3, 9)]) == []
}

test "two entries for the same output have to agree" {
  first = Entry.point(at(1, 1), at(1, 1))
  expect faults([first, first]) == []
  expect faults([first, Entry.point(at(1, 1), at(1, 5))]) == [:conflicts_with(0)]
  expect faults([first, Entry.range(at(1, 1), at(1, 4), at(1, 5))]) == []
}

test "entries that start in generated text don't conflict" {
  rivals = [Entry.point(at(1, 5), at(1, 1)), Entry.point(at(1, 5), at(1, 5))]
  expect faults(rivals, [span(4, 5)]) == []
  expect faults(rivals, [each(span(3, 4), span(5, 6))]) == [:conflicts_with(0)]
}

test "an entry may begin or end inside a token on either side of generated text" {
  // Its edge is between the `t` and the `w` of `two`.
  entry = each(Entry.point(at(1, 8), at(1, 5)), Entry.range(at(1, 7), at(1, 8), at(1, 5)))
  expect faults([entry], [each(span(6, 7), span(7, 9))]) == []
  expect faults([entry], [each(span(5, 6), span(8, 9))]) is [:splits_token(_, _)]
}

test "an entry that starts in generated text still has to end in bounds" {
  expect faults([Entry.range(at(1, 5), at(2, 1), at(0, 0))], [span(4, 9)]) == [:out_of_bounds(:end)]
}

test "a lone CR isn't the edge of a line, so a token can't be split there" {
  text = each("'a\rb'", "'a\r\r\n")
  tokens = [name_token(0, 5)]
  stage = stage_of(text, text, [Entry.point(at(1, 3), at(1, 1))])
  expect bad_entries(IndexedStage(Stage { ..stage, output_tokens: tokens })).map(bad => bad.fault)
    is [:splits_token(:start, _)]
}

test "a copy that starts in generated text may have any source, wherever it ends" {
  // It covers the generated `+` and the space after it.
  source = each(at(0, 0), at(1, 1), at(1, Int.max_value()))
  expect faults([Entry.copied(at(1, 5), at(1, 7), source)], [span(4, 5)]) == []
}

test "an empty copy has just one source to be wrong" {
  expect faults([Entry.copied(at(1, 1), at(1, 1), at(0, 0))]) == [:out_of_bounds(:source)]
}
