// Why a Document's index gives the same answers as counting from the start.

part of positions

spec fn units_to(text: [u8], unit: Unit, offset: Int) -> Int {
  claim 0 <= result <= 2 * max(offset, 0)

  if offset <= 0 {
    0
  } else {
    units_to(text, unit, offset - 1) + units_at(text, unit, offset - 1)
  }
}

// Whether these are the starts of the lines in the text up to `end`.
spec fn are_line_starts(starts: [Int], text: [u8], numbering: Numbering, end: Int) -> Bool {
  starts.size == lines_to(text, numbering, end) + 1
    and starts[0] == 0
    and every line, start in starts {
      text.is_boundary(start)
        and lines_to(text, numbering, start) == line
        and (line == 0 or starts_line(text, numbering, start))
    }
}

// Whether each checkpoint is right, and each byte from there to the next one, or `end`, is a unit.
spec fn are_checkpoints(checkpoints: [Checkpoint], text: [u8], unit: Unit, end: Int) -> Bool {
  checkpoints.size > 0 and checkpoints[0].offset == 0 and every index, checkpoint in checkpoints {
    next = if index + 1 < checkpoints.size { checkpoints[index + 1].offset } else { end + 1 }
    text.is_boundary(checkpoint.offset)
      and checkpoint.offset <= end
      and checkpoint.units == units_to(text, unit, checkpoint.offset)
      and every offset in checkpoint.offset..next {
        if text.is_boundary(offset) {
          units_to(text, unit, offset) == checkpoint.units + offset - checkpoint.offset
        }
      }
  }
}

// What one character adds to the counts.
proof fn across_char(text: Str, numbering: Numbering, offset: Int) {
  require is_utf8(text), text.is_boundary(offset), offset < text.size

  spec end = offset + utf8_width(text[offset])

  claim text.is_boundary(end) and every inside in offset + 1..end { not text.is_boundary(inside) }
  claim lines_to(text, numbering, end)
    == lines_to(text, numbering, offset) + Int(starts_line(text, numbering, end))
  claim units_to(text, numbering.unit, end) - units_to(text, numbering.unit, offset)
    == if numbering.unit is :bytes { end - offset } else { units_at(text, numbering.unit, offset) }
}

// Each character is at least one unit, and no more units than bytes.
proof fn units_rise(text: Str, unit: Unit) {
  require is_utf8(text)
  claim every later in 0..text.size + 1 {
    every earlier in 0..later {
      if text.is_boundary(earlier) {
        units_to(text, unit, earlier) < units_to(text, unit, later)
          and if text.is_boundary(later) {
            units_to(text, unit, later) - units_to(text, unit, earlier) <= later - earlier
          }
      }
    }
  }
}

// Which offsets are on a line, and what their columns are.
proof fn line_columns(document: Document, line: Int) {
  spec starts = document.line_starts
  spec text = document.text
  spec numbering = document.numbering

  claim every offset in 0..text.size + 1 {
    not 0 <= line < starts.size
      or (lines_to(text, numbering, offset) == line)
        == (starts[line] <= offset and (line + 1 == starts.size or offset < starts[line + 1]))
  }

  claim every offset in 0..text.size + 1 {
    if lines_to(text, numbering, offset) == line {
      column_of(text, numbering, offset)
        == units_to(text, numbering.unit, offset) - units_to(text, numbering.unit, starts[line])
    }
  }
}
