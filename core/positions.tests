import ../tests/helpers { at }

test "a column counts the unit that the numbering names" {
  text = "a\né😀x"
  expect Document(text, Numbering {}).position_of(8) == at(2, 3)
  expect Document(text, Numbering { unit: :bytes }).position_of(8) == at(2, 7)
  expect Document(text, Numbering.source_map()).position_of(8) == at(1, 3)
  expect Document(text, Numbering.offsets()).position_of(8) == at(0, 8)
  expect Document(text, Numbering.offsets(:chars)).position_of(8) == at(0, 4)
}

test "a lone CR, U+2028 or U+2029 ends no line in the other numberings" {
  text = "a{each("\r", "\u{2028}", "\u{2029}")}b"
  expect Document(text, Numbering {}).position_of(text.size - 1) == at(1, 3)
  expect Document(text, Numbering.offsets(:chars)).position_of(text.size - 1) == at(0, 2)
}

test "a position outside the text has no offset" {
  document = Document("ab\r\n😀", Numbering.source_map())
  expect document.offset_of(at(1, 2)) == 8
  expect document.offset_of(each(at(-1, 0), at(0, -1), at(0, 4), at(1, 1), at(1, 3), at(2, 0)))
    is none

  extreme = each(Int.min_value(), Int.max_value())
  expect document.offset_of(each(at(extreme, 0), at(0, extreme))) is none
}

test "an empty text has one position" { expect Document("", Numbering {}).offset_of(at(1, 1)) == 0 }

table Piece       | text: Str  | chars: Int | utf16: Int {
  letter          | "a"        | 1          | 1
  line_feed       | "\n"       | 1          | 1
  carriage_return | "\r"       | 1          | 1
  accent          | "é"        | 1          | 1
  euro            | "€"        | 1          | 1
  separator       | "\u{2028}" | 1          | 1
  paragraph       | "\u{2029}" | 1          | 1
  hyphen          | "\u{2027}" | 1          | 1
  emoji           | "😀"       | 1          | 2
}

test "conversions agree with counting from the start" (pieces: List<Piece>, numbering: Numbering) {
  var text = "", position = at(numbering.first_line, numbering.first_column)
  var offsets = Map.of_pairs([(position, 0)])
  for index, piece in pieces {
    text.add(piece.text)
    position.column += match numbering.unit {
      :bytes => piece.text.size
      :chars => piece.chars
      :utf16 => piece.utf16
    }

    ends_line = match piece {
      :line_feed => true
      :carriage_return =>
        numbering.has_javascript_line_ends and pieces.get(index + 1) is not some(:line_feed)
      :separator | :paragraph => numbering.has_javascript_line_ends
      else => false
    }

    if ends_line and numbering.has_lines {
      position = at(position.line + 1, numbering.first_column)
    }

    offsets[position] = text.size
  }

  document = Document(text, numbering)
  for known, offset in offsets { expect document.position_of(offset) == known }
  for line in -1..position.line + 2 {
    for column in -1..text.size + 3 {
      expect document.offset_of(at(line, column)) == offsets.get(at(line, column))
    }
  }
}
