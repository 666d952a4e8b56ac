import ./tests/helpers { at, copy_of, name_token, stage_of }

const text = "a = b\nc(d)"

fn right_stage() -> Stage { copy_of(text) }

fn wrong_stage() -> Stage {
  var stage = right_stage()
  stage.entries[0].source = at(2, 1)
  stage
}

test "a right chain is clean" {
  report = verify([right_stage(), right_stage()])
  expect report.is_clean()
  expect report.stages.map(stage => stage.anchor_count) == [4, 4]
}

test "the earliest stage with a finding is named" (is_wrong: List<Bool>) {
  if is_wrong.is_empty() { return }
  report = verify(is_wrong.map(each => if each { wrong_stage() } else { right_stage() }))
  expect report.first_wrong_stage() == is_wrong.find(true)
}

test "a bad entry or an unmapped mark is enough to make a stage wrong" {
  var stage = right_stage()
  if each(true, false) {
    stage.entries.push(Entry.point(at(9, 1), at(1, 1)))
  } else {
    stage.entries[6].end = stage.entries[6].start
  }

  report = verify([right_stage(), stage])
  expect report.first_wrong_stage() == 1 and report.stages[1].wrong_origins == []
}

test "stages that don't make a chain are refused" {
  expect verify([]) fails NoStages {}
  expect verify([right_stage(), stage_of("a", "a", [])]) fails InvalidStage {
    mistake: :not_previous_output,
    ..,
  }
}

test "every stage has to read the output of the one before" {
  var chain = List.filled(4, right_stage())
  index = each(1..4)
  chain[index] = Stage { ..right_stage(), name: "stray", input: "a = b\nc(e)" }
  expect verify(chain) fails InvalidStage { name: "stray", mistake: :not_previous_output }
}

test "a drift is sought past three nearer tokens of each spelling, or more if asked" {
  decoys = each(3, 4)
  input = "x\n" + "b a\n".repeat(decoys) + "a b"
  stage = stage_of(input, "a b", [Entry.copied(at(1, 1), at(1, 4), at(1, 1))])
  report = verify([stage]).stages[0]
  expect report.wrong_origins.size == 2 and report.drifts.size == if decoys < 4 { 1 } else { 0 }
  expect Chain([stage]).verify(drift_reach: 5).stages[0].drifts.size == 1
}

test "a right mapping of a literal is clean with the simple tokens" {
  literal = each("1.5", ".5", "2e-3", "'a\\\r\nb'")
  var entries: List<Entry> = [Entry.point(at(1, 1), at(1, 2))]
  if literal.has('\n') { entries.push(Entry.point(at(2, 1), at(2, 1))) }
  expect verify([stage_of(" {literal}", literal, entries)]).is_clean()
}

test "a copy wins over a range for the same output, in either order" {
  copied = Entry.copied(at(1, 1), at(1, 4), at(1, 1))
  range = Entry.range(at(1, 1), at(1, 4), at(1, 1))
  chain = Chain([stage_of("a b", "a b", each([copied, range], [range, copied]))])
  expect chain.verify().is_clean()
  expect chain.trace(at(1, 3)) == :source(at(1, 3))
}

test "the second of a copy and a range is the one that conflicts, whichever wins" {
  copied = Entry.copied(at(1, 1), at(1, 4), at(1, 1))
  range = Entry.range(at(1, 1), at(1, 4), at(1, 3))
  report = verify([stage_of("a b", "a b", each([copied, range], [range, copied]))]).stages[0]
  expect report.bad_entries is [BadEntry { index: 1, fault: :conflicts_with(0), .. }]
  expect report.wrong_origins == []
}

// Each of these ends a line in JavaScript.
const line_ends: List<Str> = ["\n", "\r\n", "\r", "\u{2028}", "\u{2029}"]

test "a right source map is clean, whatever ends the lines of its input" {
  line_end = each(line_ends)
  entries = [
    Entry.point(at(0, 0), at(0, 0)),
    Entry.point(at(0, 2), at(1, 0)),
    Entry.point(at(0, 4), at(1, 2)),
  ]

  b = 1 + line_end.size
  stage = Stage {
    ..stage_of("a{line_end}b c", "a b c", entries),
    input_tokens: [0, b, b + 2].map(start => name_token(start, start + 1)),
    numbering: Numbering.source_map(),
  }

  expect verify([stage]).text() == "No faults were found.\nStage 0, test: clean, 3 anchors checked"
}

test "a source map's output may have any line ends, and they need no origin" {
  output = "a{each(line_ends).repeat(2)}b"
  entries = [Entry.point(at(0, 0), at(0, 0)), Entry.point(at(2, 0), at(0, 2))]
  stage = Stage {
    ..stage_of("a b", output, entries),
    output_tokens: [name_token(0, 1), name_token(output.size - 1, output.size)],
    numbering: Numbering.source_map(),
  }

  chain = Chain([stage])
  expect chain.verify().is_clean()
  expect chain.trace(at(2, 0)) == :source(at(0, 2))
}
