// Decodes the `mappings` of a version 3 source map.

import ./mapping { Entry }
import ./positions { Position }

// A segment that can't be read. Its line, and its place in that line, count from 0.
pub data BadSegment { line: Int, place: Int, problem: SegmentProblem }

pub type SegmentProblem = not_base64 | unfinished_number | number_too_large | wrong_count(Int)

pub BadSegment is Shown {
  fn text(self) -> Text {
    problem: Text = match @problem {
      :not_base64 => "a character that isn't Base64"
      :unfinished_number => "an unfinished number"
      :number_too_large => "a number of size 2^31 or more"
      :wrong_count(count) => "{count} numbers, and not 1, 4 or 5"
    }

    "line {@line}, segment {@place} has {problem}"
  }
}

// A segment as it's written.
data Written { line: Int, place: Int, text: [u8] }

// Returns a point for each segment, in order.
pub fn decode(mappings: [u8]) -> List<Entry> fails BadSegment {
  var entries = List<Entry>(), start = Position { line: 0, column: 0 }
  var input = 0, source = Position { line: 0, column: 0 }, name = 0
  for segment in segments_of(mappings) {
    numbers = numbers_of(segment.text) catch problem {
      fail BadSegment { line: segment.line, place: segment.place, problem }
    }

    // Each number is added to the one before of its kind. Only the output column starts again.
    if segment.place == 0 { start = Position { line: segment.line, column: 0 } }
    start.column += numbers[0]
    if numbers.size == 1 {
      entries.push(Entry.sourceless(start))
      continue
    }

    input += numbers[1]
    source = Position { line: source.line + numbers[2], column: source.column + numbers[3] }
    if numbers.size == 5 { name += numbers[4] }
    entries.push(Entry { start, source, input, name: if numbers.size == 5 { name } else { none } })
  }

  entries
}

fn segments_of(mappings: [u8]) -> List<Written> {
  var segments = List<Written>()
  for line, written in mappings.split(';').list() {
    if written.is_empty() { continue }
    for place, text in written.split(',').list() { segments.push(Written { line, place, text }) }
  }

  segments
}

fn numbers_of(segment: [u8]) -> List<Int> fails SegmentProblem {
  var numbers = List<Int>(), start = 0
  while start < segment.size {
    end = number_end(segment, start)
    numbers.push(number_of(segment[start..end]))
    start = end
  }

  if numbers.size is not 1 | 4 | 5 { fail :wrong_count(numbers.size) }
  numbers
}

// A digit has five bits of a number, and a sixth that says that another digit follows.
const base = 32

fn number_end(segment: [u8], start: Size) -> Int fails SegmentProblem {
  for offset in start..segment.size {
    if digit_of(segment[offset]) < base { return offset + 1 }
  }

  fail :unfinished_number
}

// The lowest digit comes first, and the lowest bit is the sign.
fn number_of(digits: [u8]) -> Int fails SegmentProblem {
  var bits = 0
  for byte in reverse digits {
    bits = bits * base + digit_of(byte) % base
    if bits / 2 >= 1 << 31 { fail :number_too_large }
  }

  if bits % 2 == 0 { bits / 2 } else { -(bits / 2) }
}

fn digit_of(byte: u8) -> Int fails SegmentProblem {
  match byte {
    'A'..='Z' => Int(byte - 'A')
    'a'..='z' => Int(byte - 'a') + 26
    '0'..='9' => Int(byte - '0') + 52
    '+' => 62
    '/' => 63
    else => fail :not_base64
  }
}
