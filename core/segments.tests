import ../tests/helpers { at, encoded }

test "segments of four, one and five numbers" {
  expect decode("AAAA,E,ICEGI") == [
    Entry.point(at(0, 0), at(0, 0)),
    Entry.sourceless(at(0, 2)),
    Entry { start: at(0, 6), source: at(2, 3), input: 1, name: 4 },
  ]
}

test "only the output column starts again on a new line, and empty lines are fine" {
  expect decode(";CCCCC;;C,CAAA,CCCCC;") == [
    Entry { start: at(1, 1), source: at(1, 1), input: 1, name: 1 },
    Entry.sourceless(at(3, 1)),
    Entry { start: at(3, 2), source: at(1, 1), input: 1 },
    Entry { start: at(3, 3), source: at(2, 2), input: 2, name: 2 },
  ]

  expect decode(each("", ";;")) == []
}

test "segments keep their order, and any position is read" {
  expect decode("E,HDDDD") == [
    Entry.sourceless(at(0, 2)),
    Entry { start: at(0, -1), source: at(-1, -1), input: -1, name: -1 },
  ]
}

fn column_of(mappings: Str) -> Int? {
  (decode(mappings) catch _ { return none }).last()?.start.column
}

test column_of {
  "B"                  => 0
  "gB"                 => 16
  "2H"                 => 123
  "qxmvrH"             => 123456789
  "+/////D"            => 2147483647
  "//////D"            => -2147483647
  "+/////D,+/////D"    => 4294967294
  "iggggggggggggggggA" => 1
}

fn failure_of(mappings: Str) -> Text {
  _ = decode(mappings) catch bad { return bad.text() }
  "none"
}

test failure_of {
  "AAAA,KA"            => "line 0, segment 1 has 2 numbers, and not 1, 4 or 5"
  "AAAA,K!AM"          => "line 0, segment 1 has a character that isn't Base64"
  "AAAA,KAAg"          => "line 0, segment 1 has an unfinished number"
  "AAAA,,CAAE"         => "line 0, segment 1 has 0 numbers, and not 1, 4 or 5"
  "AAAA,ggggggEAAM"    => "line 0, segment 1 has a number of size 2^31 or more"
  "hgggggE"            => "line 0, segment 0 has a number of size 2^31 or more"
  "gggggggggggggggggB" => "line 0, segment 0 has a number of size 2^31 or more"
  "A;;A,A,;!"          => "line 2, segment 2 has 0 numbers, and not 1, 4 or 5"
  ";AAA"               => "line 1, segment 0 has 3 numbers, and not 1, 4 or 5"
  "AAAAAA"             => "line 0, segment 0 has 6 numbers, and not 1, 4 or 5"
  "g;A"                => "line 0, segment 0 has an unfinished number"
  "AAAA="              => "line 0, segment 0 has a character that isn't Base64"
  "gé"                 => "line 0, segment 0 has a character that isn't Base64"
}

// The difference of any two of these can be written.
type Number = Int where -(1 << 30) < it <= 1 << 30
type Point { column: Number, source: (Number, Number, Number, Number?)? }

test "entries that are written out read back" (lines: List<List<Point>>) {
  var entries = List<Entry>()
  for line, points in lines {
    for point in points {
      start = at(line, point.column)
      entries.push(match point.source {
        some((input, row, column, name)) => Entry { start, source: at(row, column), input, name }
        none => Entry.sourceless(start)
      })
    }
  }

  expect decode(encoded(entries)) == entries
}
