// Converts between byte offsets and the lines and columns that a translator records.

// A place in a text, as some Numbering counts it. It may be out of bounds, or even negative.
pub data Position { line: Int, column: Int }

pub Position is Ordered

pub Position is Shown {
  fn text(self) -> Text { "{@line}:{@column}" }
}

// The bytes of a text from `start` up to, but not including, `end`.
pub data Span { start: Int, end: Int }

pub spec fn Span.holds(self, offset: Int) -> Bool { @start <= offset < @end }

pub spec fn Span.overlaps(self, other: Span) -> Bool {
  max(@start, other.start) < min(@end, other.end)
}

pub Span is Shown {
  fn text(self) -> Text { "bytes {@start}..{@end}" }
}

// A stretch of a text, as a finding names it. The preview is its first few characters.
pub data Excerpt { span: Span, start: Position, end: Position, preview: Text }

// The preview is escaped, so that a finding stays on one line and can't control a terminal.
pub Excerpt is Shown {
  fn text(self) -> Text {
    var shown = ""
    for char in @preview.chars {
      if char == '\n' {
        shown.add("\\n")
      } else if char.is_unsafe_to_print() {
        shown.add("\\u\{{Int(char).hex(1)}}")
      } else {
        shown.push_char(char)
      }
    }

    "`{shown}` at {@start}"
  }
}

// Many findings may quote one huge token, so none of them keeps all of it.
const preview_chars = 40

// What a column counts.
pub type Unit = bytes | chars | utf16

// The number of the first line or column.
pub type Base = Int where 0 <= it <= 1

// How a translator counts positions. The default is how most editors do.
pub data Numbering {
  first_line: Base = 1,
  first_column: Base = 1,
  unit: Unit = :chars,
  // If this is false, the whole text is one line, so a column is an offset from its start.
  has_lines: Bool = true,
}

// The numbering of JavaScript's source maps.
pub fn Numbering.source_map() -> Numbering {
  Numbering { first_line: 0, first_column: 0, unit: :utf16 }
}

// For a translator that records plain offsets. Each is a column of line 0.
pub fn Numbering.offsets(unit: Unit = :bytes) -> Numbering {
  Numbering { first_line: 0, first_column: 0, unit, has_lines: false }
}

// A text, with an index that converts a position in logarithmic time, even on a very long line.
pub type Document {
  pub readonly text: Text,
  numbering: Numbering,
  line_starts: List<Int>,
  // The text's start, and the end of each character that has more bytes than units.
  checkpoints: List<Checkpoint>,
}

// Says how many units come before a byte offset.
type Checkpoint { offset: Int, units: Int }

pub fn Document.new(take text: Text, numbering: Numbering) -> Document {
  claim result.text == old text

  var line_starts: List<Int> = [0]
  var checkpoints: List<Checkpoint> = [Checkpoint { offset: 0, units: 0 }]
  var offset = 0, units = 0
  for char in text.chars {
    width = width_of(char, numbering.unit)
    offset += char.utf8_size()
    units += width
    if width != char.utf8_size() { checkpoints.push(Checkpoint { offset, units }) }
    if char == '\n' and numbering.has_lines { line_starts.push(offset) }
  }

  Document { text, numbering, line_starts, checkpoints }
}

fn width_of(char: Char, unit: Unit) -> Int {
  match unit {
    :bytes => char.utf8_size()
    :chars => 1
    :utf16 => if Int(char) > 0xffff { 2 } else { 1 }
  }
}

// Returns the position of a byte offset, which has to be at the edge of a character.
pub fn Document.position_of(self, offset: Int) -> Position {
  line = @line_starts.partition_point(start => start <= offset) - 1
  column = @units_before(offset) - @units_before(@line_starts[line])
  Position { line: @numbering.first_line + line, column: @numbering.first_column + column }
}

// Returns the byte offset of a position, or none if the text has no such position. The end of each
// line is a position, and so is the end of the text. The middle of a character isn't.
pub fn Document.offset_of(self, position: Position) -> Int? {
  claim if result is some(offset) { 0 <= offset <= @text.size }

  if position.line < @numbering.first_line or position.column < @numbering.first_column {
    return none
  }

  line = position.line - @numbering.first_line
  column = position.column - @numbering.first_column
  line_start = try @line_starts.get(line)
  line_end = if @line_starts.get(line + 1) is some(next) { next - 1 } else { @text.size }
  if column > line_end - line_start { return none }

  units = @units_before(line_start) + column
  checkpoint = @checkpoints[@checkpoints.partition_point(each => each.units <= units) - 1]
  offset = checkpoint.offset + (units - checkpoint.units)
  if offset <= line_end and @text.is_boundary(offset) { offset } else { none }
}

pub fn Document.excerpt(self, span: Span) -> Excerpt {
  claim result.span == span

  whole = @text[span.start..span.end]
  head = whole.first_chars(preview_chars)
  preview: Text = if head.size < whole.size { "{head}…" } else { head }
  Excerpt { span, start: @position_of(span.start), end: @position_of(span.end), preview }
}

// Whether an offset is the first or the last position of a line.
pub fn Document.is_line_edge(self, offset: Int) -> Bool {
  @text.get(offset - 1) == '\n'
    or @text.get(offset) == '\n'
    or (@text.get(offset) == '\r' and @text.get(offset + 1) == '\n')
}

fn Document.units_before(self, offset: Int) -> Int {
  checkpoint = @checkpoints[@checkpoints.partition_point(each => each.offset <= offset) - 1]
  checkpoint.units + (offset - checkpoint.offset)
}
