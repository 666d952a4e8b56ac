// Why a Mapping's index gives the same answers as trying every entry.

part of mapping

spec fn is_extent_of(extent: Extent, entries: [Entry]) -> Bool {
  entries.get(extent.index) is some(entry)
    and extent.start == entry.start
    and extent.end == end_of(entries, entry)
    and extent.source == entry.source
    and extent.is_copy == entry.is_copy
    and extent.input == entry.input
    and extent.name == entry.name
    and extent.start < extent.end
}

spec fn has_extent(extents: [Extent], entries: [Entry], index: Int) -> Bool {
  if entries.get(index) is some(entry) and entry.start < end_of(entries, entry) {
    any extent in extents { extent.index == index }
  } else {
    true
  }
}

spec fn are_extents_of(extents: [Extent], entries: [Entry]) -> Bool {
  (every extent in extents { is_extent_of(extent, entries) })
    and every index in 0..entries.size { has_extent(extents, entries, index) }
}

spec fn are_ranked(extents: [Extent]) -> Bool {
  every i, later in extents {
    every earlier in extents[..i] {
      (earlier.start, later.end, earlier.is_copy, later.index)
        <= (later.start, earlier.end, later.is_copy, earlier.index)
    }
  }
}

// Whether `winner` is the last extent that covers each position from `start` up to `end`.
spec fn wins_between(extents: [Extent], winner: Int?, start: Position, end: Position) -> Bool {
  start >= end
    or ((if winner is some(index) {
      0 <= index < extents.size and extents[index].start <= start and end <= extents[index].end
    } else {
      true
    })
      and every index, extent in extents {
        index <= (winner else -1) or extent.end <= start or end <= extent.start
      })
}

// Whether no extent starts before the first handover, and each is right until the next.
spec fn are_right_so_far(handovers: [Handover], extents: [Extent]) -> Bool {
  handovers.size > 0
    and (every extent in extents { handovers[0].position <= extent.start })
    and every index in 1..handovers.size {
      wins_between(
        extents,
        handovers[index - 1].extent,
        handovers[index - 1].position,
        handovers[index].position,
      )
    }
}

spec fn are_handovers(handovers: [Handover], extents: [Extent]) -> Bool {
  last = handovers.last() else return extents.size == 0
  are_right_so_far(handovers, extents)
    and last.extent is none
    and every extent in extents { extent.end <= last.position }
}

// Whether the first `count` extents have begun by the last handover, which is to the top of the
// stack, and those that aren't on the stack have ended.
spec fn is_swept(handovers: [Handover], begun: [Int], extents: [Extent], count: Int) -> Bool {
  last = handovers.last() else return false
  are_right_so_far(handovers, extents)
    and last.extent == begun.last()
    and 0 <= count <= extents.size
    and (every i, index in begun {
      0 <= index < count and every j in 0..i { begun[j] < index }
    })
    and every index in 0..count {
      extents[index].start <= last.position
        and (begun.has(index) or extents[index].end <= last.position)
    }
}

proof fn last_cover_wins(extents: [Extent], entries: [Entry], position: Position, winner: Int?) {
  require are_extents_of(extents, entries), are_ranked(extents)
  require if winner is some(index) {
    0 <= index < extents.size and extents[index].start <= position < extents[index].end
  }

  require every index, extent in extents {
    index <= (winner else -1) or not extent.start <= position < extent.end
  }

  claim winner_at(entries, position)
    == if winner is some(index) { extents[index].index } else { none }

  if winner is some(index) {
    prove range_list(0, entries.size)[extents[index].index] == extents[index].index
  }
}

// Whether one position is these lines and columns on from another.
pub spec fn is_moved(after: Position, before: Position, lines: Int, columns: Int) -> Bool {
  after.line == before.line + lines
    and after.column == before.column + columns
    and max(after.column, before.column) < Int.max_value()
}

// Whether the output positions of some entries have all been moved alike.
pub spec fn are_moved(after: [Entry], before: [Entry], lines: Int, columns: Int) -> Bool {
  after.size == before.size and every index, entry in before {
    after[index].is_copy == entry.is_copy
      and is_moved(after[index].start, entry.start, lines, columns)
      and match after[index].end {
        some(moved) => entry.end is some(end) and is_moved(moved, end, lines, columns)
        none => entry.end is none
      }
  }
}

// Moving every entry doesn't change which one wins, at a position that moves with them.
pub proof fn same_entry_wins(
  after: [Entry],
  before: [Entry],
  lines: Int,
  columns: Int,
  moved: Position,
  position: Position,
) {
  require are_moved(after, before, lines, columns), is_moved(moved, position, lines, columns)
  claim winner_at(after, moved) == winner_at(before, position)

  prove every index in 0..before.size { wins(after, index, moved) == wins(before, index, position) }
}
