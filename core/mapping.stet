// Looks positions up in a translator's entries. It never consults the texts, so entries that are
// out of bounds still work here, which is what lets a drift be measured.

part proofs/mapping

import ./positions { Position }

// Says where a stretch of output came from.
pub data Entry {
  start: Position,
  // The first output position that isn't covered. If it's none, the entry runs to the start of the
  // next one, or to the end of its line.
  end: Position? = none,
  // The input position that `start` leads to.
  source: Position,
  // If this is true, later positions keep their distance from the start. Otherwise they all lead to
  // `source`.
  is_copy: Bool = false,
  // The index of the stage's input that `source` is in. If it's none, the entry leads nowhere,
  // and `source` means nothing.
  input: Int? = 0,
  // The index in the stage's `names` of what the token at `source` is called. If that fits, the
  // output token at `start` may be spelled in any way.
  name: Int? = none,
}

// Where an entry says that an output position came from. The input and the position may not exist.
pub data Lead {
  input: Int,
  position: Position,
  // The entry's name, if the output position is the entry's start.
  name: Int?,
}

// An entry like a segment of a JavaScript source map.
pub fn Entry.point(start: Position, source: Position) -> Entry { Entry { start, source } }

// An entry for a stretch that all leads to one place.
pub fn Entry.range(start: Position, end: Position, source: Position) -> Entry {
  Entry { start, end, source }
}

// An entry for a stretch that keeps the layout that it had in the input. It may span lines.
pub fn Entry.copied(start: Position, end: Position, source: Position) -> Entry {
  Entry { start, end, source, is_copy: true }
}

// A point for output that has no source, like a source map's segment of one number.
pub fn Entry.sourceless(start: Position) -> Entry {
  Entry { start, source: Position { line: 0, column: 0 }, input: none }
}

// What the entries mean: where an output position leads.
pub spec fn source_by(entries: [Entry], position: Position) -> Lead? {
  opaque

  entries[try winner_at(entries, position)].leads_to(position)
}

// The index of the entry that says where an output position leads.
pub spec fn winner_at(entries: [Entry], position: Position) -> Int? {
  opaque

  claim if result is some(index) { 0 <= index < entries.size }

  range_list(0, entries.size).find_where(index => wins(entries, index, position))
}

internal spec fn Entry.leads_to(self, position: Position) -> Lead? {
  source = if @is_copy { try counterpart(position, @start, @source) } else { @source }
  Lead { input: try @input, position: source, name: if position == @start { @name } else { none } }
}

// Of the entries that cover a position, the one that starts last wins, then the one that ends
// first, then a copy, and then the one that's listed first.
spec fn wins(entries: [Entry], index: Int, position: Position) -> Bool {
  covers(entries, index, position) and every other in 0..entries.size {
    if covers(entries, other, position) {
      (entries[other].start, end_of(entries, entries[index]), entries[other].is_copy, index)
        <= (entries[index].start, end_of(entries, entries[other]), entries[index].is_copy, other)
    }
  }
}

spec fn covers(entries: [Entry], index: Int, position: Position) -> Bool {
  0 <= index < entries.size and entries[index].start <= position < end_of(entries, entries[index])
}

pub spec fn end_of(entries: [Entry], entry: Entry) -> Position {
  opaque

  entry.end else next_start(entries, entry.start)
}

// The first start after this one, or else the end of its line.
spec fn next_start(entries: [Entry], start: Position) -> Position {
  claim result.line == start.line and start <= result
  claim every entry in entries { not start < entry.start < result }
  claim result.column == Int.max_value()
    or (start < result and any entry in entries { entry.start == result })

  last = entries.last() else return Position { line: start.line, column: Int.max_value() }
  nearest = next_start(entries[..entries.size - 1], start)
  if start < last.start < nearest { last.start } else { nearest }
}

// Where a position in a copy that begins at `start` is, in the original that begins at `source`.
pub spec fn counterpart(position: Position, start: Position, source: Position) -> Position? {
  if position.line == start.line {
    position_if_fits(source.line, source.column + (position.column - start.column))
  } else {
    position_if_fits(source.line + (position.line - start.line), position.column)
  }
}

// A position that would overflow an Int leads nowhere.
pub spec fn position_if_fits(line: Int, column: Int) -> Position? {
  if min(line, column) < Int.min_value() or max(line, column) > Int.max_value() { return none }
  Position { line, column }
}

// An entry whose end has been worked out. The index is its place in the translator's list.
pub data Segment {
  index: Int,
  start: Position,
  end: Position,
  source: Position,
  is_copy: Bool,
  input: Int?,
  name: Int?,
}

pub fn Segment.source_of(self, position: Position) -> Lead? {
  source = if @is_copy { try carried(position, @start, @source) } else { @source }
  Lead { input: try @input, position: source, name: if position == @start { @name } else { none } }
}

pub fn Segment.has_same_source_as(self, other: Segment) -> Bool {
  @input == other.input and (@input is none or @source == other.source)
}

pub fn Segment.covers_same_as(self, other: Segment) -> Bool {
  @start == other.start and @end == other.end
}

// Returns where a position ends up when the text that begins at `before` is moved to `after`. Only
// the first line's columns change. Returns none if the answer doesn't fit in an Int.
pub fn carried(position: Position, before: Position, after: Position) -> Position? {
  claim result == counterpart(position, before, after)

  if position.line == before.line {
    column = try Int.of(i128(position.column) - before.column + after.column)
    return Position { line: after.line, column }
  }

  line = try Int.of(i128(position.line) - before.line + after.line)
  Position { line, column: position.column }
}

pub type Mapping {
  pub readonly entries: ProofOnly<List<Entry>>,
  // These are sorted so that where two overlap, the later one wins. None is empty.
  pub readonly segments: List<Segment>,
  // The places where the winning segment changes, in order.
  handovers: List<Handover>,
}
  claim are_segments_of(@segments, @entries) and are_ranked(@segments)
  claim are_handovers(@handovers, @segments)

type Handover { position: Position, segment: Int? }

// Entries may come in any order, and may nest.
pub fn Mapping.new(entries: [Entry]) -> Mapping {
  claim result.entries == entries

  starts = entries.map(entry => entry.start).sorted()
  var segments = List<Segment>()
  for index, entry in entries {
    invariant every segment in segments {
      segment.index < index and is_segment_of(segment, entries)
    }

    Entry { start, source, is_copy, input, name, .. } = entry
    end = entry.end else implied_end(start, starts)
    if start < end {
      segments.push(Segment { index, start, end, source, is_copy, input, name })
    }
  }

  segments.sort_with(
    (a, b) => (a.start, b.end, a.is_copy, b.index) < (b.start, a.end, b.is_copy, a.index)
  )
  handovers = handovers_of(segments)
  Mapping { entries: proof_only(entries), segments, handovers }
}

fn implied_end(start: Position, starts: [Position]) -> Position {
  proved require starts.sorted((a, b) => a < b)
  claim result.line == start.line and start <= result
  claim every each in starts { not start < each < result }
  claim result.column == Int.max_value() or (start < result and starts.has(result))

  line_end = Position { line: start.line, column: Int.max_value() }
  next = starts.get(starts.partition_point(each => each <= start)) else return line_end
  if next.line == start.line { next } else { line_end }
}

// Sweeps the output with a stack of the segments that have begun, whose top is the winner.
fn handovers_of(segments: [Segment]) -> List<Handover> {
  proved require every i, segment in segments {
    segment.start < segment.end and every j in 0..i { segments[j].start <= segment.start }
  }

  claim are_handovers(result, segments)

  var handovers = List<Handover>(), begun = List<Int>()
  for index, segment in segments {
    invariant (handovers.size == 0) == (index == 0)
    invariant if index == 0 { begun.size == 0 } else { is_swept(handovers, begun, segments, index) }
    invariant if 0 < index < segments.size {
      handovers[handovers.size - 1].position <= segments[index].start
        and (begun.size == 0
          or segments[index].start
            <= max(handovers[handovers.size - 1].position, segments[begun[begun.size - 1]].end))
    }

    handovers.push(Handover { position: segment.start, segment: index })
    begun.push(index)

    next = segments.get(index + 1)
    var position = segment.start
    while begun.last() is some(top) {
      invariant is_swept(handovers, begun, segments, index + 1)
      invariant position == handovers[handovers.size - 1].position
      invariant if next is some(following) { position <= following.start }

      position = max(position, segments[top].end)
      if next is some(following) and following.start < position { break }
      _ = begun.pop()
      handovers.push(Handover { position, segment: begun.last() })
    }
  }

  handovers
}

// Returns where an output position leads, or none if no entry gives it a source.
pub fn Mapping.source_of(self, position: Position) -> Lead? {
  claim result == source_by(@entries, position)

  (try @segment_for(position)).source_of(position)
}

// Returns the segment that wins at an output position.
pub fn Mapping.segment_for(self, position: Position) -> Segment? {
  claim result?.index == winner_at(@entries, position)
  claim if result is some(segment) { is_segment_of(segment, @entries) }

  count = @handovers.partition_point(each => each.position <= position)
  proof last_cover_wins(
    @segments,
    @entries,
    position,
    if count == 0 { none } else { @handovers[count - 1].segment },
  )
  handover = try @handovers.get(count - 1)
  @segments[try handover.segment]
}

// The part of a segment's output from `start` up to `end`.
pub data Stretch { segment: Segment, start: Position, end: Position }

// Returns the stretches in which a segment wins, in order.
pub fn Mapping.winning_stretches(self) -> List<Stretch> {
  var stretches = List<Stretch>()
  for next in 1..@handovers.size {
    Handover { position: start, segment } = @handovers[next - 1]
    end = @handovers[next].position
    if start < end and segment is some(index) {
      stretches.push(Stretch { segment: @segments[index], start, end })
    }
  }

  stretches
}

// Segments for the same output are neighbors. Given the place of the last of them, this returns the
// place of the one whose entry is listed first.
pub fn Mapping.first_rival(self, last: Int) -> Int {
  proved require 0 <= last < @segments.size
  proved require last + 1 == @segments.size
    or not @segments[last].covers_same_as(@segments[last + 1])

  claim 0 <= result <= last and @segments[result].covers_same_as(@segments[last])
  claim @is_listed_first(@segments[result])

  var first = last
  for place, rival in reverse @segments[..last] {
    if not rival.covers_same_as(@segments[last]) { break }
    if rival.index < @segments[first].index { first = place }
  }

  prove every segment in @segments {
    if segment.covers_same_as(@segments[last]) { @segments[first].index <= segment.index }
  }

  first
}

// Whether no earlier entry covers just the same output as a segment.
pub spec fn Mapping.is_listed_first(self, segment: Segment) -> Bool {
  0 <= segment.index < @entries.size and every entry in @entries[..segment.index] {
    entry.start != segment.start or end_of(@entries, entry) != segment.end
  }
}
