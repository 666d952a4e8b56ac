// Decodes the `mappings` of a version 3 source map.

import ./encoding
import ./mapping { Entry }
import ./positions { Position }

// A segment that can't be read. Its line, and its place in that line, count from 0.
pub data BadSegment { line: Int, place: Int, problem: SegmentProblem }

pub type SegmentProblem = not_base64 | unfinished_number | number_too_large | wrong_count(Int)

pub BadSegment is Shown {
  fn text(self) -> Text {
    problem: Text = match @problem {
      :not_base64 => "a character that isn't Base64"
      :unfinished_number => "an unfinished number"
      :number_too_large => "a number of size 2^31 or more"
      :wrong_count(count) => "{count} numbers, and not 1, 4 or 5"
    }

    "line {@line}, segment {@place} has {problem}"
  }
}

// A segment as it's written.
data Written { line: Int, place: Int, text: [u8] }

// Returns a point for each segment, in order.
pub fn decode(mappings: [u8]) -> List<Entry> fails BadSegment {
  spec written = encoding.segments_in(mappings)

  proved require mappings.size <= 1 << 31
  claim if succeeds { encoding.encodes(mappings, result) }
  claim if fails bad { encoding.is_first_unreadable(mappings, bad.line, bad.place) }

  var entries = List<Entry>(), start = Position { line: 0, column: 0 }
  var input = 0, source = Position { line: 0, column: 0 }, name = 0
  for done, segment in segments_of(mappings) {
    invariant entries.size == done and encoding.are_readable(written[..done])
    invariant every index, entry in entries { encoding.is_point_of(entry, written[..index + 1]) }
    invariant input == encoding.total(written[..done], 1)
      and name == encoding.total(written[..done], 4)
    invariant source.line == encoding.total(written[..done], 2)
    invariant source.column == encoding.total(written[..done], 3)
    invariant start.column == encoding.column_on(written[..done], start.line)
    invariant every earlier in written[..done] { earlier.line <= start.line }
    invariant start.line == if done == 0 { 0 } else { written[done - 1].line }
    invariant every sum in [start.column, input, source.line, source.column, name] {
      -(done << 31) <= sum <= done << 31
    }

    numbers = numbers_of(segment.text) catch problem {
      fail BadSegment { line: segment.line, place: segment.place, problem }
    }

    // Each number is added to the one before of its kind. Only the output column starts again.
    if segment.line != start.line { start = Position { line: segment.line, column: 0 } }
    start.column += numbers[0]
    if numbers.size == 1 {
      entries.push(Entry.sourceless(start))
      continue
    }

    input += numbers[1]
    source = Position { line: source.line + numbers[2], column: source.column + numbers[3] }
    if numbers.size == 5 { name += numbers[4] }
    entries.push(Entry { start, source, input, name: if numbers.size == 5 { name } else { none } })
  }

  entries
}

spec fn are_same(segments: [Written], written: [encoding.Written]) -> Bool {
  segments.size == written.size and every index, segment in segments {
    segment.line == written[index].line
      and segment.place == written[index].place
      and segment.text == written[index].text
  }
}

fn segments_of(mappings: [u8]) -> List<Written> {
  claim are_same(result, encoding.segments_in(mappings))
  claim result.size <= mappings.size + 1
  claim every index, segment in result {
    0 <= segment.line and every earlier in result[..index] { earlier.line <= segment.line }
  }

  var segments = List<Written>()
  lines = mappings.split(';').list()
  proof parts_fill(mappings, ';')
  for line, written in lines {
    invariant are_same(segments, encoding.segments_of_lines(lines[..line]))
    invariant segments.size <= lines[..line].sum(each => each.size + 1)

    proof parts_fill(written, ',')
    if written.is_empty() { continue }
    for place, text in written.split(',').list() { segments.push(Written { line, place, text }) }
  }

  segments
}

// Each part but the last is followed by a separator.
proof fn parts_fill(text: [u8], separator: u8) {
  decreases text.size
  claim text.parts(separator).sum(part => part.size + 1) == text.size + 1
  claim text.parts(separator).size <= text.size + 1

  if text.find(separator) is some(at) { parts_fill(text[at + 1..], separator) }
}

fn numbers_of(segment: [u8]) -> List<Int> fails SegmentProblem {
  claim succeeds == encoding.is_readable(segment)
  claim if succeeds { encoding.numbers_from(segment, 0) == result }
  claim if succeeds {
    every number in result { -(1 << 31) < number < 1 << 31 }
  }

  var numbers = List<Int>(), start = 0
  while start < segment.size {
    decreases segment.size - start
    invariant match encoding.numbers_from(segment, start) {
      some(rest) => encoding.numbers_from(segment, 0) is some(all) and all == numbers + rest
      none => encoding.numbers_from(segment, 0) is none
    }

    end = number_end(segment, start)
    numbers.push(number_of(segment, start, end))
    start = end
  }

  if numbers.size is not 1 | 4 | 5 { fail :wrong_count(numbers.size) }
  numbers
}

// A digit has five bits of a number, and a sixth that says that another digit follows.
const base = 32

fn number_end(segment: [u8], start: Size) -> Int fails SegmentProblem {
  claim encoding.number_end(segment, start) == if succeeds { some(result) } else { none }
  claim if succeeds {
    every offset in start..result { encoding.digit_at(segment, offset) is not none }
  }

  for offset in start..segment.size {
    invariant encoding.number_end(segment, start) == encoding.number_end(segment, offset)

    if digit_at(segment, offset) < base { return offset + 1 }
  }

  fail :unfinished_number
}

// The lowest digit comes first, and the lowest bit is the sign.
fn number_of(segment: [u8], start: Int, end: Int) -> Int fails SegmentProblem {
  spec whole = encoding.bits_of(segment, start, end)

  proved require 0 <= start <= end <= segment.size
  proved require every offset in start..end { encoding.digit_at(segment, offset) is not none }
  claim succeeds == (whole / 2 < 1 << 31)
  claim if succeeds {
    result == if whole % 2 == 0 { whole / 2 } else { -(whole / 2) }
  }

  var bits = 0
  for offset in reverse start..end {
    invariant bits == encoding.bits_of(segment, offset, end) and bits / 2 < 1 << 31

    bits = bits * base + digit_at(segment, offset) % base
    if bits / 2 >= 1 << 31 { fail :number_too_large }
  }

  if bits % 2 == 0 { bits / 2 } else { -(bits / 2) }
}

fn digit_at(segment: [u8], offset: Int) -> Int fails SegmentProblem {
  proved require 0 <= offset < segment.size
  claim encoding.digit_at(segment, offset) == if succeeds { some(result) } else { none }

  byte = segment[offset]
  match byte {
    'A'..='Z' => Int(byte - 'A')
    'a'..='z' => Int(byte - 'a') + 26
    '0'..='9' => Int(byte - '0') + 52
    '+' => 62
    '/' => 63
    else => fail :not_base64
  }
}
