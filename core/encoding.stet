// What a source map's `mappings` mean. This shares no code with the decoder, and isn't compiled.

import ./mapping { Entry }

const alphabet = "ABCDEFGHIJKLMNOPQRSTUVWXYZabcdefghijklmnopqrstuvwxyz0123456789+/"

pub spec fn digit_at(text: [u8], offset: Int) -> Int? {
  claim if result is some(digit) { 0 <= digit < 64 and 0 <= offset < text.size }

  alphabet.bytes.find(try text.get(offset))
}

// A number ends with its first digit that's under 32.
pub spec fn number_end(text: [u8], start: Int) -> Int? {
  decreases text.size - start
  claim if result is some(end) { start < end <= text.size }

  if (try digit_at(text, start)) < 32 { start + 1 } else { number_end(text, start + 1) }
}

// Each digit gives five bits, and the lowest come first.
pub spec fn bits_of(text: [u8], start: Int, end: Int) -> Int {
  decreases end - start
  claim result >= 0

  if start >= end { return 0 }
  (digit_at(text, start) else 0) % 32 + 32 * bits_of(text, start + 1, end)
}

// The numbers from `start` to the end of a segment, if they can all be read. The lowest bit of each
// is its sign.
pub spec fn numbers_from(text: [u8], start: Int) -> List<Int>? {
  decreases text.size - start

  if start >= text.size { return [] }
  end = try number_end(text, start)
  bits = bits_of(text, start, end)
  if bits / 2 >= 1 << 31 { return none }
  [if bits % 2 == 0 { bits / 2 } else { -(bits / 2) }] + try numbers_from(text, end)
}

pub spec fn is_readable(text: [u8]) -> Bool {
  numbers_from(text, 0) is some(numbers)
    and (numbers.size == 1 or numbers.size == 4 or numbers.size == 5)
}

pub spec data Written { line: Int, place: Int, text: [u8] }

// The segments in order. Semicolons part the lines, and commas part any line that isn't empty.
pub spec fn segments_in(mappings: [u8]) -> [Written] { segments_of_lines(mappings.parts(';')) }

pub spec fn segments_of_lines(lines: [[u8]]) -> [Written] {
  last = lines.last() else return []
  earlier = segments_of_lines(lines[..lines.size - 1])
  if last.size == 0 { return earlier }
  texts = last.parts(',')
  earlier + range_list(0, texts.size)
    .map(place => Written { line: lines.size - 1, place, text: texts[place] })
}

// A segment's number of some kind, from 0 to 4. One that it doesn't have adds nothing.
pub spec fn number_in(segment: Written, kind: Int) -> Int {
  (numbers_from(segment.text, 0) else []).get(kind) else 0
}

pub spec fn total(segments: [Written], kind: Int) -> Int {
  segments.sum(segment => number_in(segment, kind))
}

pub spec fn column_on(segments: [Written], line: Int) -> Int {
  segments.sum(segment => if segment.line == line { number_in(segment, 0) } else { 0 })
}

// Whether an entry is the point that the last of these segments stands for.
pub spec fn is_point_of(entry: Entry, segments: [Written]) -> Bool {
  opaque

  last = segments.last() else return false
  numbers = numbers_from(last.text, 0) else return false
  count = numbers.size
  entry.start.line == last.line
    and entry.start.column == column_on(segments, last.line)
    and entry.end is none
    and not entry.is_copy
    and entry.input == (if count == 1 { none } else { some(total(segments, 1)) })
    and (count == 1
      or (entry.source.line == total(segments, 2) and entry.source.column == total(segments, 3)))
    and entry.name == if count == 5 { some(total(segments, 4)) } else { none }
}

pub spec fn are_readable(segments: [Written]) -> Bool {
  every segment in segments { is_readable(segment.text) }
}

pub spec fn encodes(mappings: [u8], entries: [Entry]) -> Bool {
  segments = segments_in(mappings)
  are_readable(segments)
    and entries.size == segments.size
    and every index, entry in entries { is_point_of(entry, segments[..index + 1]) }
}

// Whether the segment at this line and place is the first that can't be read.
pub spec fn is_first_unreadable(mappings: [u8], line: Int, place: Int) -> Bool {
  segments = segments_in(mappings)
  any index, segment in segments {
    segment.line == line
      and segment.place == place
      and not is_readable(segment.text)
      and are_readable(segments[..index])
  }
}
