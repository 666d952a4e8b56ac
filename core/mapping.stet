// Looks positions up in a translator's entries. It never consults the texts, so entries that are
// out of bounds still work here, which is what lets a drift be measured.

part proofs/mapping

import ./positions { Position }

// Says where some output came from.
pub data Entry {
  start: Position,
  // The first output position that isn't covered. If it's none, the entry runs to the start of the
  // next one, or to the end of its line.
  end: Position? = none,
  // The input position that `start` leads to.
  source: Position,
  // If this is true, later positions keep their distance from the start. Otherwise they all lead to
  // `source`.
  is_copy: Bool = false,
  // The index of the stage's input that `source` is in. If it's none, the entry leads nowhere,
  // and `source` means nothing.
  input: Int? = 0,
  // The index in the stage's `names` of what the token at `source` is called. If that fits, the
  // output token at `start` may be spelled in any way.
  name: Int? = none,
}

// Where an entry says that an output position came from. The input and the position may not exist.
pub data Lead {
  input: Int,
  position: Position,
  // The entry's name, if the output position is the entry's start.
  name: Int?,
}

// An entry like a segment of a JavaScript source map.
pub fn Entry.point(start: Position, source: Position) -> Entry { Entry { start, source } }

// An entry for output that all leads to one place.
pub fn Entry.range(start: Position, end: Position, source: Position) -> Entry {
  Entry { start, end, source }
}

// An entry for output that keeps the layout that it had in the input. It may span lines.
pub fn Entry.copied(start: Position, end: Position, source: Position) -> Entry {
  Entry { start, end, source, is_copy: true }
}

// A point for output that has no source, like a source map's segment of one number.
pub fn Entry.sourceless(start: Position) -> Entry {
  Entry { start, source: Position { line: 0, column: 0 }, input: none }
}

// What the entries mean: where an output position leads.
pub spec fn source_by(entries: [Entry], position: Position) -> Lead? {
  opaque

  entries[try winner_at(entries, position)].leads_to(position)
}

// The index of the entry that says where an output position leads.
pub spec fn winner_at(entries: [Entry], position: Position) -> Int? {
  opaque

  claim if result is some(index) { 0 <= index < entries.size }

  range_list(0, entries.size).find_where(index => wins(entries, index, position))
}

internal spec fn Entry.leads_to(self, position: Position) -> Lead? {
  source = if @is_copy { try counterpart(position, @start, @source) } else { @source }
  Lead { input: try @input, position: source, name: if position == @start { @name } else { none } }
}

// Of the entries that cover a position, the one that starts last wins, then the one that ends
// first, then a copy, and then the one that's listed first.
spec fn wins(entries: [Entry], index: Int, position: Position) -> Bool {
  covers(entries, index, position) and every other in 0..entries.size {
    if covers(entries, other, position) {
      (entries[other].start, end_of(entries, entries[index]), entries[other].is_copy, index)
        <= (entries[index].start, end_of(entries, entries[other]), entries[index].is_copy, other)
    }
  }
}

spec fn covers(entries: [Entry], index: Int, position: Position) -> Bool {
  0 <= index < entries.size and entries[index].start <= position < end_of(entries, entries[index])
}

pub spec fn end_of(entries: [Entry], entry: Entry) -> Position {
  opaque

  entry.end else next_start(entries, entry.start)
}

// The first start after this one, or else the end of its line.
spec fn next_start(entries: [Entry], start: Position) -> Position {
  claim result.line == start.line and start <= result
  claim every entry in entries { not start < entry.start < result }
  claim result.column == Int.max_value()
    or (start < result and any entry in entries { entry.start == result })

  last = entries.last() else return Position { line: start.line, column: Int.max_value() }
  nearest = next_start(entries[..entries.size - 1], start)
  if start < last.start < nearest { last.start } else { nearest }
}

// Where a position in a copy that begins at `start` is, in the original that begins at `source`.
pub spec fn counterpart(position: Position, start: Position, source: Position) -> Position? {
  if position.line == start.line {
    position_if_fits(source.line, source.column + (position.column - start.column))
  } else {
    position_if_fits(source.line + (position.line - start.line), position.column)
  }
}

// A position that would overflow an Int leads nowhere.
pub spec fn position_if_fits(line: Int, column: Int) -> Position? {
  if min(line, column) < Int.min_value() or max(line, column) > Int.max_value() { return none }
  Position { line, column }
}

// An entry with its end worked out, so that it says just which output it covers. The index is the
// entry's place in the translator's list.
pub data Extent {
  index: Int,
  start: Position,
  end: Position,
  source: Position,
  is_copy: Bool,
  input: Int?,
  name: Int?,
}

pub fn Extent.source_of(self, position: Position) -> Lead? {
  source = if @is_copy { try carried(position, @start, @source) } else { @source }
  Lead { input: try @input, position: source, name: if position == @start { @name } else { none } }
}

pub fn Extent.has_same_source_as(self, other: Extent) -> Bool {
  @input == other.input and (@input is none or @source == other.source)
}

pub fn Extent.covers_same_as(self, other: Extent) -> Bool {
  @start == other.start and @end == other.end
}

// Returns where a position ends up when the text that begins at `before` is moved to `after`. Only
// the first line's columns change. Returns none if the answer doesn't fit in an Int.
pub fn carried(position: Position, before: Position, after: Position) -> Position? {
  claim result == counterpart(position, before, after)

  if position.line == before.line {
    column = try Int.of(i128(position.column) - before.column + after.column)
    return Position { line: after.line, column }
  }

  line = try Int.of(i128(position.line) - before.line + after.line)
  Position { line, column: position.column }
}

pub type Mapping {
  pub readonly entries: ProofOnly<List<Entry>>,
  // These are sorted so that where two overlap, the later one wins. None is empty.
  pub readonly extents: List<Extent>,
  // The places where the winning extent changes, in order.
  handovers: List<Handover>,
}
  claim are_extents_of(@extents, @entries) and are_ranked(@extents)
  claim are_handovers(@handovers, @extents)

type Handover { position: Position, extent: Int? }

// Entries may come in any order, and may nest.
pub fn Mapping.new(entries: [Entry]) -> Mapping {
  claim result.entries == entries

  starts = entries.map(entry => entry.start).sorted()
  var extents = List<Extent>()
  for index, entry in entries {
    invariant every extent in extents { extent.index < index and is_extent_of(extent, entries) }

    Entry { start, source, is_copy, input, name, .. } = entry
    end = entry.end else implied_end(start, starts)
    if start < end {
      extents.push(Extent { index, start, end, source, is_copy, input, name })
    }
  }

  extents.sort_with(
    (a, b) => (a.start, b.end, a.is_copy, b.index) < (b.start, a.end, b.is_copy, a.index)
  )
  handovers = handovers_of(extents)
  Mapping { entries: proof_only(entries), extents, handovers }
}

fn implied_end(start: Position, starts: [Position]) -> Position {
  proved require starts.sorted((a, b) => a < b)
  claim result.line == start.line and start <= result
  claim every each in starts { not start < each < result }
  claim result.column == Int.max_value() or (start < result and starts.has(result))

  line_end = Position { line: start.line, column: Int.max_value() }
  next = starts.get(starts.partition_point(each => each <= start)) else return line_end
  if next.line == start.line { next } else { line_end }
}

// Sweeps the output with a stack of the extents that have begun, whose top is the winner.
fn handovers_of(extents: [Extent]) -> List<Handover> {
  proved require every i, extent in extents {
    extent.start < extent.end and every j in 0..i { extents[j].start <= extent.start }
  }

  claim are_handovers(result, extents)

  var handovers = List<Handover>(), begun = List<Int>()
  for index, extent in extents {
    invariant (handovers.size == 0) == (index == 0)
    invariant if index == 0 { begun.size == 0 } else { is_swept(handovers, begun, extents, index) }
    invariant if 0 < index < extents.size {
      handovers[handovers.size - 1].position <= extents[index].start
        and (begun.size == 0
          or extents[index].start
            <= max(handovers[handovers.size - 1].position, extents[begun[begun.size - 1]].end))
    }

    handovers.push(Handover { position: extent.start, extent: index })
    begun.push(index)

    next = extents.get(index + 1)
    var position = extent.start
    while begun.last() is some(top) {
      invariant is_swept(handovers, begun, extents, index + 1)
      invariant position == handovers[handovers.size - 1].position
      invariant if next is some(following) { position <= following.start }

      position = max(position, extents[top].end)
      if next is some(following) and following.start < position { break }
      _ = begun.pop()
      handovers.push(Handover { position, extent: begun.last() })
    }
  }

  handovers
}

// Returns where an output position leads, or none if no entry gives it a source.
pub fn Mapping.source_of(self, position: Position) -> Lead? {
  claim result == source_by(@entries, position)

  (try @extent_at(position)).source_of(position)
}

// Returns the extent that wins at an output position.
pub fn Mapping.extent_at(self, position: Position) -> Extent? {
  claim result?.index == winner_at(@entries, position)
  claim if result is some(extent) { is_extent_of(extent, @entries) }

  count = @handovers.partition_point(each => each.position <= position)
  proof last_cover_wins(
    @extents,
    @entries,
    position,
    if count == 0 { none } else { @handovers[count - 1].extent },
  )
  handover = try @handovers.get(count - 1)
  @extents[try handover.extent]
}

// The part of an extent's output from `start` up to `end`.
pub data ExtentPart { extent: Extent, start: Position, end: Position }

// Returns each part of an extent in which it wins, in the order of the output.
pub fn Mapping.winning_parts(self) -> List<ExtentPart> {
  var parts = List<ExtentPart>()
  for next in 1..@handovers.size {
    Handover { position: start, extent } = @handovers[next - 1]
    end = @handovers[next].position
    if start < end and extent is some(index) {
      parts.push(ExtentPart { extent: @extents[index], start, end })
    }
  }

  parts
}

// Extents for the same output are neighbors. Given the place of the last of them, this returns the
// place of the one whose entry is listed first.
pub fn Mapping.first_rival(self, last: Int) -> Int {
  proved require 0 <= last < @extents.size
  proved require last + 1 == @extents.size or not @extents[last].covers_same_as(@extents[last + 1])

  claim 0 <= result <= last and @extents[result].covers_same_as(@extents[last])
  claim @is_listed_first(@extents[result])

  var first = last
  for place, rival in reverse @extents[..last] {
    if not rival.covers_same_as(@extents[last]) { break }
    if rival.index < @extents[first].index { first = place }
  }

  prove every extent in @extents {
    if extent.covers_same_as(@extents[last]) { @extents[first].index <= extent.index }
  }

  first
}

// Whether no earlier entry covers just the same output as an extent.
pub spec fn Mapping.is_listed_first(self, extent: Extent) -> Bool {
  0 <= extent.index < @entries.size and every entry in @entries[..extent.index] {
    entry.start != extent.start or end_of(@entries, entry) != extent.end
  }
}
