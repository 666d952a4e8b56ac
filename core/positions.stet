// Converts between byte offsets and the lines and columns that a translator records.

part proofs/positions

import ./rules

// A place in a text, as some Numbering counts it. It may be out of bounds, or even negative.
pub data Position { line: Int, column: Int }

pub Position is Ordered

pub Position is Shown {
  fn text(self) -> Text { "{@line}:{@column}" }
}

// The bytes of a text from `start` up to, but not including, `end`.
pub data Span { start: Int, end: Int }

pub spec fn Span.holds(self, offset: Int) -> Bool { @start <= offset < @end }

pub spec fn Span.overlaps(self, other: Span) -> Bool {
  max(@start, other.start) < min(@end, other.end)
}

pub Span is Shown {
  fn text(self) -> Text { "bytes {@start}..{@end}" }
}

// A stretch of a text, as a finding names it. The preview is its first few characters.
pub data Excerpt { span: Span, start: Position, end: Position, preview: Text }

pub Excerpt is Shown {
  fn text(self) -> Text { "`{escaped(@preview)}` at {@start}" }
}

// What a finding quotes is escaped, so that it stays on one line and can't control a terminal. So
// is a byte order mark, which couldn't be seen.
pub fn escaped(text: Str) -> Text {
  var shown = ""
  for char in text.chars {
    if char == '\n' {
      shown.add("\\n")
    } else if char.is_unsafe_to_print() or char == '\u{feff}' {
      shown.add("\\u\{{Int(char).hex(1)}}")
    } else {
      shown.push_char(char)
    }
  }

  shown
}

// Many findings may quote one huge token, so none of them keeps all of it.
const preview_chars = 40

pub fn preview_of(text: Str) -> Text {
  head = text.first_chars(preview_chars)
  if head.size < text.size { "{head}…" } else { head }
}

// What a column counts.
pub type Unit = bytes | chars | utf16

// The number of the first line or column.
pub type Base = Int where 0 <= it <= 1

// How a translator counts positions. The default is how most editors do.
pub data Numbering {
  first_line: Base = 1,
  first_column: Base = 1,
  unit: Unit = :chars,
  // If this is false, the whole text is one line, so a column is an offset from its start.
  has_lines: Bool = true,
  // If this is true, a lone CR, U+2028 and U+2029 count as an LF does, as they do in JavaScript.
  has_javascript_line_ends: Bool = false,
}

// The numbering of JavaScript's source maps.
pub fn Numbering.source_map() -> Numbering {
  Numbering { first_line: 0, first_column: 0, unit: :utf16, has_javascript_line_ends: true }
}

// For a translator that records plain offsets. Each is a column of line 0.
pub fn Numbering.offsets(unit: Unit = :bytes) -> Numbering {
  Numbering { first_line: 0, first_column: 0, unit, has_lines: false }
}

// No Text can be longer, but a proof's strings have no limit unless it states one.
const max_text_size = 1 << 48

// What a position means: count the lines before an offset, and the units since the last of them.
pub spec fn position_at(text: Str, numbering: Numbering, offset: Int) -> Position {
  opaque

  require 0 <= offset <= text.size <= max_text_size

  Position {
    line: numbering.first_line + lines_to(text, numbering, offset),
    column: numbering.first_column + column_of(text, numbering, offset),
  }
}

// The edge of a character that has this position, if there is one.
pub spec fn offset_at(text: Str, numbering: Numbering, position: Position) -> Int? {
  opaque

  require text.size <= max_text_size

  claim if result is some(offset) {
    text.is_boundary(offset) and position_at(text, numbering, offset) == position
  }

  claim result is not none
    or every offset in 0..text.size + 1 { not is_at(text, numbering, offset, position) }

  range_list(0, text.size + 1).find_where(offset => is_at(text, numbering, offset, position))
}

spec fn is_at(text: Str, numbering: Numbering, offset: Int, position: Position) -> Bool {
  require text.size <= max_text_size

  text.is_boundary(offset) and position_at(text, numbering, offset) == position
}

spec fn lines_to(text: [u8], numbering: Numbering, offset: Int) -> Int {
  claim 0 <= result <= max(offset, 0)

  if offset <= 0 { return 0 }
  lines_to(text, numbering, offset - 1) + Int(starts_line(text, numbering, offset))
}

spec fn column_of(text: [u8], numbering: Numbering, offset: Int) -> Int {
  claim 0 <= result <= 2 * max(offset, 0)

  if offset <= 0 or starts_line(text, numbering, offset) { return 0 }
  column_of(text, numbering, offset - 1) + units_at(text, numbering.unit, offset - 1)
}

spec fn starts_line(text: [u8], numbering: Numbering, offset: Int) -> Bool {
  numbering.has_lines and rules.is_after_line_end(text, numbering, offset)
}

// A character is counted at its first byte. One of four bytes takes two units of UTF-16.
spec fn units_at(text: [u8], unit: Unit, offset: Int) -> Int {
  if not 0 <= offset < text.size { return 0 }
  if unit is :bytes { return 1 }
  if not text.is_boundary(offset) { return 0 }
  if unit is :utf16 and utf8_width(text[offset]) == 4 { 2 } else { 1 }
}

// A text, with an index that converts a position in logarithmic time, even on a very long line.
pub type Document {
  pub readonly text: Text,
  pub readonly numbering: Numbering,
  line_starts: List<Int>,
  // The text's start, and the end of each character that has more bytes than units.
  checkpoints: List<Checkpoint>,
}
  claim are_line_starts(@line_starts, @text, @numbering, @text.size)
  claim are_checkpoints(@checkpoints, @text, @numbering.unit, @text.size)

// Says how many units come before a byte offset.
type Checkpoint { offset: Int, units: Int }

pub fn Document.new(take text: Text, numbering: Numbering) -> Document {
  claim result.text == old text and result.numbering == numbering

  var line_starts: List<Int> = [0]
  var checkpoints: List<Checkpoint> = [Checkpoint { offset: 0, units: 0 }]
  var offset = 0, units = 0
  for char in text.chars {
    invariant text.is_boundary(offset) and _rest == text[offset..]
    invariant units == units_to(text, numbering.unit, offset)
    invariant are_line_starts(line_starts, text, numbering, offset)
    invariant are_checkpoints(checkpoints, text, numbering.unit, offset)

    // The rules count bytes, so this says what the character is in those terms.
    prove char.utf8_size() == utf8_width(text[offset])
    proof across_char(text, numbering, offset)
    width = width_of(char, numbering.unit)
    offset += char.utf8_size()
    units += width
    if width != char.utf8_size() { checkpoints.push(Checkpoint { offset, units }) }
    if numbering.has_lines and follows_line_end(text, numbering, offset) {
      line_starts.push(offset)
    }
  }

  Document { text, numbering, line_starts, checkpoints }
}

fn follows_line_end(text: Str, numbering: Numbering, offset: Size) -> Bool {
  claim result == rules.is_after_line_end(text, numbering, offset)

  match text.get(offset - 1) {
    some('\n') => true
    some('\r') => numbering.has_javascript_line_ends and text.get(offset) != '\n'
    else => numbering.has_javascript_line_ends and has_separator_at(text, offset - 3)
  }
}

// Whether U+2028 or U+2029 starts at an offset.
fn has_separator_at(text: Str, offset: Int) -> Bool {
  text.get(offset) == 0xe2
    and text.get(offset + 1) == 0x80
    and text.get(offset + 2) is some(0xa8 | 0xa9)
}

fn width_of(char: Char, unit: Unit) -> Int {
  match unit {
    :bytes => char.utf8_size()
    :chars => 1
    :utf16 => if Int(char) > 0xffff { 2 } else { 1 }
  }
}

// Returns the position of a byte offset.
pub fn Document.position_of(self, offset: Int) -> Position {
  proved require @text.is_boundary(offset)
  claim result == position_at(@text, @numbering, offset)

  line = @line_starts.partition_point(start => start <= offset) - 1
  proof line_columns(self, line)
  column = @units_before(offset) - @units_before(@line_starts[line])
  Position { line: @numbering.first_line + line, column: @numbering.first_column + column }
}

// Returns the byte offset of a position, or none if the text has no such position. The end of each
// line is a position, and so is the end of the text. The middle of a character isn't.
pub fn Document.offset_of(self, position: Position) -> Int? {
  claim result == offset_at(@text, @numbering, position)

  proof units_rise(@text, @numbering.unit)
  if position.line < @numbering.first_line or position.column < @numbering.first_column {
    return none
  }

  line = position.line - @numbering.first_line
  column = position.column - @numbering.first_column
  line_start = try @line_starts.get(line)
  line_end = if @line_starts.get(line + 1) is some(next) { next - 1 } else { @text.size }
  proof line_columns(self, line)
  if column > line_end - line_start { return none }

  units = @units_before(line_start) + column
  checkpoint = @checkpoints[@checkpoints.partition_point(each => each.units <= units) - 1]
  offset = checkpoint.offset + (units - checkpoint.units)
  if offset <= line_end and @text.is_boundary(offset) { offset } else { none }
}

pub fn Document.excerpt(self, span: Span) -> Excerpt {
  proved require rules.fits(span, @text)
  claim result.span == span
  claim result.start == position_at(@text, @numbering, span.start)
  claim result.end == position_at(@text, @numbering, span.end)

  preview = preview_of(@text[span.start..span.end])
  Excerpt { span, start: @position_of(span.start), end: @position_of(span.end), preview }
}

// Whether an offset is the first or the last position of a line.
pub fn Document.is_line_edge(self, offset: Size) -> Bool {
  follows_line_end(@text, @numbering, offset) or match @text.get(offset) {
    some('\n') => true
    some('\r') => @numbering.has_javascript_line_ends or @text.get(offset + 1) == '\n'
    else => @numbering.has_javascript_line_ends and has_separator_at(@text, offset)
  }
}

// Whether the byte at an offset is ASCII white space, or part of a line end.
pub fn Document.is_white_space(self, offset: Int) -> Bool {
  proved require 0 <= offset < @text.size
  claim result == rules.is_white_space(@text, @numbering, offset)

  @text[offset].is_space()
    or (@numbering.has_javascript_line_ends
      and [0, 1, 2].any(back => has_separator_at(@text, offset - back)))
}

fn Document.units_before(self, offset: Int) -> Int {
  proved require @text.is_boundary(offset)
  claim result == units_to(@text, @numbering.unit, offset)

  checkpoint = @checkpoints[@checkpoints.partition_point(each => each.offset <= offset) - 1]
  checkpoint.units + (offset - checkpoint.offset)
}
