// Looks positions up in a translator's entries. It never consults the texts, so entries that are
// out of bounds still work here, which is what lets a drift be measured.

import ./positions { Position }

// Says where a stretch of output came from.
pub data Entry {
  start: Position,
  // The first output position that isn't covered. If it's none, the entry runs to the start of the
  // next one, or to the end of its line.
  end: Position? = none,
  // The input position that `start` leads to.
  source: Position,
  // If this is true, later positions keep their distance from the start. Otherwise they all lead to
  // `source`.
  is_copy: Bool = false,
}

// An entry like a segment of a JavaScript source map.
pub fn Entry.point(start: Position, source: Position) -> Entry { Entry { start, source } }

// An entry for a stretch that all leads to one place.
pub fn Entry.range(start: Position, end: Position, source: Position) -> Entry {
  Entry { start, end, source }
}

// An entry for a stretch that keeps the layout that it had in the input. It may span lines.
pub fn Entry.copied(start: Position, end: Position, source: Position) -> Entry {
  Entry { start, end, source, is_copy: true }
}

// An entry whose end has been worked out. The index is its place in the translator's list.
pub data Segment { index: Int, start: Position, end: Position, source: Position, is_copy: Bool }

pub fn Segment.source_of(self, position: Position) -> Position? {
  if @is_copy { carried(position, @start, @source) } else { @source }
}

// Returns where a position ends up when the text that begins at `before` is moved to `after`. Only
// the first line's columns change. Returns none if the answer doesn't fit in an Int.
pub fn carried(position: Position, before: Position, after: Position) -> Position? {
  if position.line == before.line {
    column = try Int.of(i128(position.column) - before.column + after.column)
    return Position { line: after.line, column }
  }

  line = try Int.of(i128(position.line) - before.line + after.line)
  Position { line, column: position.column }
}

pub type Mapping {
  // These are sorted so that where two overlap, the later one wins. None is empty.
  pub readonly segments: List<Segment>,
  // The places where the winning segment changes, in order.
  handovers: List<Handover>,
}

type Handover { position: Position, segment: Int? }

// Entries may come in any order, and may nest. Where they overlap, the one that starts last wins,
// then the one that ends first, and then the one that's listed first.
pub fn Mapping.new(entries: [Entry]) -> Mapping {
  starts = entries.map(entry => entry.start).sorted()
  var segments = List<Segment>()
  for index, entry in entries {
    Entry { start, source, is_copy, .. } = entry
    end = entry.end else implied_end(start, starts)
    if start < end {
      segments.push(Segment { index, start, end, source, is_copy })
    }
  }

  segments.sort_with((a, b) => (a.start, b.end, b.index) < (b.start, a.end, a.index))
  handovers = handovers_of(segments)
  Mapping { segments, handovers }
}

fn implied_end(start: Position, starts: [Position]) -> Position {
  line_end = Position { line: start.line, column: Int.max_value() }
  next = starts.get(starts.partition_point(each => each <= start)) else return line_end
  if next.line == start.line { next } else { line_end }
}

// Sweeps the output with a stack of the segments that have begun, whose top is the winner.
fn handovers_of(segments: [Segment]) -> List<Handover> {
  var handovers = List<Handover>(), begun = List<Int>()
  for index, segment in segments {
    handovers.push(Handover { position: segment.start, segment: index })
    begun.push(index)

    next = segments.get(index + 1)
    var position = segment.start
    while begun.last() is some(top) {
      position = max(position, segments[top].end)
      if next is some(following) and following.start < position { break }
      _ = begun.pop()
      handovers.push(Handover { position, segment: begun.last() })
    }
  }

  handovers
}

// Returns the input position that an output position leads to, or none if no entry covers it.
pub fn Mapping.source_of(self, position: Position) -> Position? {
  handover = try @handovers.get(@handovers.partition_point(each => each.position <= position) - 1)
  @segments[try handover.segment].source_of(position)
}
