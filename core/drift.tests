import ../tests/helpers { at, point_per_token, span, stage_of }
import ./anchors { anchors_of, failing }
import ./lexer { simple_tokens }
import ./mapping { Entry }
import ./stages { Stage }

const source = "total = price\n  tax = rate * total\nshow(tax)\nstop(1)"

fn described(stage: Stage) -> List<Text> {
  indexed = IndexedStage(stage)
  anchors = anchors_of(indexed)
  drifts(indexed, anchors, failing(indexed, anchors), 4).map(drift => {
    Correction { side, lines, columns } = drift.correction
    "{drift.range.start}-{drift.range.end} {side.name} {lines},{columns} fixes {drift.failures}"
  })
}

// The source is copied, and each entry's source is then changed.
fn with_sources(change: fn(Entry) -> (Int, Int)) -> Stage {
  stage_of(source, source, point_per_token(source).map(entry => {
    (lines, columns) = change(entry)
    Entry { ..entry, source: at(entry.source.line + lines, entry.source.column + columns) }
  }))
}

test "a right mapping has no drift" { expect described(with_sources(_ => (0, 0))) == [] }

test "a header that the entries don't allow for" {
  entries = if each(true, false) {
    point_per_token(source)
  } else {
    [Entry.copied(at(1, 1), at(4, 8), at(1, 1))]
  }

  expect described(stage_of(source, "// by\n// us\n{source}", entries, [span(0, 12)]))
    == ["3:1-6:7 output 2,0 fixes 9"]
}

test "sources that are all off, even out of bounds" {
  expect described(with_sources(_ => (2, 0))) == ["1:1-4:7 source -2,0 fixes 9"]
  expect described(with_sources(_ => (-1, -1))) == ["1:1-4:7 source 1,1 fixes 9"]
}

test "a range covers only the anchors that drifted" {
  expect described(with_sources(entry => (0, if entry.start.line == 2 { 3 } else { 0 })))
    == ["2:3-2:21 source 0,-3 fixes 3"]
}

test "a drift that grows is reported in parts" {
  expect described(with_sources(entry => (if entry.start.line <= 2 { 2 } else { 4 }, 0)))
    == ["1:1-2:21 source -2,0 fixes 5", "3:1-4:7 source -4,0 fixes 4"]
}

test "an anchor that the correction wouldn't fix divides the range" {
  odd_one = each((0, 0), (7, 1))
  expect described(with_sources(entry => if entry.start == at(2, 9) { odd_one } else { (2, 0) }))
    == ["1:1-2:6 source -2,0 fixes 3", "2:16-4:7 source -2,0 fixes 5"]
}

test "one wrong anchor isn't a drift, and nor are several that disagree" {
  expect described(with_sources(entry => (if entry.start == at(2, 9) { 2 } else { 0 }, 0))) == []
  expect described(with_sources(entry => (10 * entry.start.line + entry.start.column, 0))) == []
}

test "lines that were inserted in the middle of one copy" {
  entries = [Entry.copied(at(1, 1), at(3, 4), at(1, 1))]
  expect described(stage_of("a b\nc d\ne f", "a b\n\nc d\ne f", entries))
    == ["3:1-4:4 output 1,0 fixes 4"]
}

test "a long header is measured even if every name is common" {
  text = "x = y\n".repeat(50)
  stage = stage_of(text, "\n".repeat(200) + text, point_per_token(text))
  expect described(stage) == ["201:1-250:6 output 200,0 fixes 100"]
}

// The output `a b c` leads to the start of line 5, and the input has it elsewhere.
fn chosen_in(lines: [Str]) -> List<Text> {
  described(stage_of(lines.join("\n"), "a b c", [Entry.copied(at(1, 1), at(1, 6), at(5, 1))]))
}

test "the correction that fixes the most wins, even if it's larger" {
  expect chosen_in(["     a b c", "", "", "a b", ""]) == ["1:1-1:6 source -4,5 fixes 3"]
}

test "a tie goes to the fewest columns, and then to the fewest lines" {
  expect chosen_in(["a b c", "", "", "", "      a b c"]) == ["1:1-1:6 source -4,0 fixes 3"]
  expect chosen_in(["a b c", "", "", "", "", "a b c"]) == ["1:1-1:6 source 1,0 fixes 3"]
  expect chosen_in(["", "", "", "a b c", "", "", "a b c"]) == ["1:1-1:6 source -1,0 fixes 3"]
}

test "columns to the left count as many as those to the right" {
  stage = stage_of("a b      a b", "a b", [Entry.copied(at(1, 1), at(1, 4), at(1, 8))])
  expect described(stage) == ["1:1-1:4 source 0,2 fixes 2"]
}

test "if moving either side would do, the source is moved" {
  stage = stage_of("\na b", "\na b", [Entry.copied(at(1, 1), at(4, 1), at(0, 1))])
  indexed = IndexedStage(stage)
  upward = Correction { side: :output, lines: -1, columns: 0 }
  expect anchors_of(indexed).all(anchor => fixes(upward, indexed, anchor))
  expect described(stage) == ["2:1-2:4 source 1,0 fixes 2"]
}

test "a correction that loses some of its anchors keeps the rest" {
  // One line down fixes `a b c d`, and two lines down fixes `d e f`.
  entries = [Entry.copied(at(1, 1), at(1, 12), at(1, 1))]
  expect described(stage_of("\na b c d\n      d e f", "a b c d e f", entries))
    == ["1:1-1:8 source 1,0 fixes 4", "1:9-1:12 source 2,0 fixes 2"]
}

test "anchors that pass anyway don't count for a correction" {
  // Each `b` passes as it is. One line down fixes `a b b b c`, and two lines down fixes `c d e`.
  input = "  b b b\na b b b c\n        c d e"
  expect described(stage_of(input, "a b b b c d e", [Entry.copied(at(1, 1), at(1, 14), at(1, 1))]))
    == ["1:9-1:14 source 2,0 fixes 3"]
}

test "no columns are suggested for the later lines of a copy, which they wouldn't move" {
  // Each line was indented, but only the first can be mended by moving the entry.
  entries = [Entry.copied(at(1, 1), at(3, 1), at(1, 1))]
  expect described(stage_of("a b\nc d\n", "  a b\n  c d\n", entries))
    == ["1:3-1:6 source 0,-2 fixes 2"]
}

test "one correction mends a copy whose header ends in the middle of a line" {
  entries = [Entry.copied(at(1, 1), at(3, 1), at(1, 1))]
  expect described(stage_of("a b\nc d\n", "\n\n(((a b\nc d\n", entries, [span(0, 5)]))
    == ["3:4-4:4 output 2,3 fixes 4"]
}

test "the search goes on after a table that used up its allowance" {
  zeros = "0, ".repeat(2000)
  names = List.filled_by(500, n => "v{n.zero_pad(3)}").join(" ")
  entries = [
    Entry.copied(at(1, 1), at(1, zeros.size + 1), at(1, 1)),
    Entry.copied(at(2, 1), at(2, names.size + 1), at(5, 1)),
  ]

  stage = stage_of("{zeros}\n{names}", " {zeros}\n{names}\nstray", entries)
  expect described(stage).last() == "2:1-2:2500 source -3,0 fixes 500"
}

test "a correction has no columns that make no difference" {
  // The nearest tokens are far to the right, but the copy's later lines keep their columns.
  entries = [Entry.copied(at(1, 1), at(3, 5), at(9, 1))]
  expect described(stage_of("(\nx x\n x x x x x x x x x", "(\nx x\n x x", entries))
    == ["2:1-3:5 source -8,0 fixes 4"]
}

test "a drift in the middle of one copy is found" {
  entries = [Entry.copied(at(1, 1), at(4, 1), at(1, 1))]
  expect described(stage_of("a b\nc d\ne f\n", "a b\n\n\n\nc d\n\n\n\ne f\n", entries))
    == ["5:1-5:4 output 3,0 fixes 2", "9:1-9:4 output 6,0 fixes 2"]
}

test "the middle of a copy gets the correction that fixes all of it" {
  lines = List.filled_by(30, n => "v{n} = w{n} + {100 + n}\n")
  output = "\n".repeat(2)
    + lines[..10].join("")
    + "\n".repeat(15)
    + lines[10..20].join("")
    + "\n".repeat(5)
    + lines[20..].join("")
  expect described(stage_of(lines.join(""), output, [Entry.copied(at(1, 1), at(31, 1), at(1, 1))]))
    == [
      "3:1-12:14 source -2,0 fixes 30",
      "28:1-37:16 output 17,0 fixes 30",
      "43:1-52:16 output 22,0 fixes 30",
    ]
}

test "a drift is found by a name in the middle of each line's copy" {
  var input = "", output = "", entries = List<Entry>()
  for n in 0..60 {
    line = "self.v{n}{"x".repeat(n % 5)} = None"
    input.add("{line}\n")
    output.add("{"\n".repeat(if n % 20 == 0 { 10 } else { 0 })}{" ".repeat(n % 3)}{line}\n")
    entries.push(Entry.copied(at(n + 1, 1 + n % 3), at(n + 1, 1 + n % 3 + line.size), at(n + 1, 1)))
  }

  expect described(stage_of(input, output, entries)) == [
    "11:1-30:21 output 10,0 fixes 60",
    "41:3-60:20 output 20,0 fixes 60",
    "71:2-90:22 output 30,0 fixes 60",
  ]
}

test "a copy doesn't lead to a name if another entry wins there" {
  // The first copy would lead to `c d` from line 2, but a range has that line. The last one does,
  // from line 6.
  entries = [
    Entry.copied(at(1, 1), at(4, 1), at(1, 1)),
    Entry.range(at(2, 1), at(3, 1), at(1, 1)),
    Entry.copied(at(5, 1), at(8, 1), at(1, 1)),
  ]

  output = "a b\na\ne f\n\na b\n\n\n\n\nc d"
  expect described(stage_of("a b\nc d\ne f\n", output, entries)) == ["10:1-10:4 output 4,0 fixes 2"]
}

// Wraps each name in a call, after a header that the entries don't allow for.
fn echoed(input: Str, entries: [Entry]) -> Stage {
  output = "\n\necho(a);\necho(b);\necho(c);\n"
  Stage { ..stage_of(input, output, entries), output_tokens: simple_tokens(output, ["echo"]) }
}

test "a header gets no columns if the entries start before their anchors" {
  entries = [1, 2, 3].map(line => Entry.point(at(line, 1), at(line, 1)))
  expect described(echoed("a\nb\nc\n", entries)) == ["3:6-5:7 output 2,0 fixes 3"]
}

test "lines alone win over a correction that needs columns" {
  // Moving the sources two lines up and a column left would also fix `a` and `b`.
  entries =
    [1, 2, 3, 4].map(line => Entry.point(at(line, 1), at(line, if line > 2 { 2 } else { 1 })))
  expect described(echoed("a\nb", entries)) == ["3:6-4:7 output 2,0 fixes 2"]
}

test "a correction loses its columns with the anchors that needed them" {
  // Two lines down and a column right fixes `d e f g`, but `a b c d e` go to a correction that
  // fixes more, and the rest are on a later line of their copy.
  entries = [Entry.copied(at(1, 1), at(3, 1), at(1, 1))]
  stage = stage_of("\na b c d e\n       d e\nf g", "a b c d e\nf g", entries)
  expect described(stage) == ["1:1-1:10 source 1,0 fixes 5", "2:1-2:4 source 2,0 fixes 2"]
}

test "ranges that begin above their anchors are moved right down to them" {
  // This is a limit that README.md gives, since two lines down would do.
  entries = [Entry.range(at(1, 1), at(2, 3), at(1, 1)), Entry.range(at(3, 1), at(4, 3), at(2, 1))]
  expect described(stage_of("a\nb\n", "\n\n(\na)\n(\nb)\n", entries))
    == ["4:1-6:2 output 3,0 fixes 2"]
}
