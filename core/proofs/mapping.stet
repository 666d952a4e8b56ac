// Why a Mapping's index gives the same answers as trying every entry.

part of mapping

spec fn is_segment_of(segment: Segment, entries: [Entry]) -> Bool {
  entries.get(segment.index) is some(entry)
    and segment.start == entry.start
    and segment.end == end_of(entries, entry)
    and segment.source == entry.source
    and segment.is_copy == entry.is_copy
    and segment.input == entry.input
    and segment.name == entry.name
    and segment.start < segment.end
}

spec fn has_segment(segments: [Segment], entries: [Entry], index: Int) -> Bool {
  if entries.get(index) is some(entry) and entry.start < end_of(entries, entry) {
    any segment in segments { segment.index == index }
  } else {
    true
  }
}

spec fn are_segments_of(segments: [Segment], entries: [Entry]) -> Bool {
  (every segment in segments { is_segment_of(segment, entries) })
    and every index in 0..entries.size { has_segment(segments, entries, index) }
}

spec fn are_ranked(segments: [Segment]) -> Bool {
  every i, later in segments {
    every earlier in segments[..i] {
      (earlier.start, later.end, earlier.is_copy, later.index)
        <= (later.start, earlier.end, later.is_copy, earlier.index)
    }
  }
}

// Whether `winner` is the last segment that covers each position from `start` up to `end`.
spec fn wins_between(segments: [Segment], winner: Int?, start: Position, end: Position) -> Bool {
  start >= end
    or ((if winner is some(index) {
      0 <= index < segments.size and segments[index].start <= start and end <= segments[index].end
    } else {
      true
    })
      and every index, segment in segments {
        index <= (winner else -1) or segment.end <= start or end <= segment.start
      })
}

// Whether no segment starts before the first handover, and each is right until the next.
spec fn are_right_so_far(handovers: [Handover], segments: [Segment]) -> Bool {
  handovers.size > 0
    and (every segment in segments { handovers[0].position <= segment.start })
    and every index in 1..handovers.size {
      wins_between(
        segments,
        handovers[index - 1].segment,
        handovers[index - 1].position,
        handovers[index].position,
      )
    }
}

spec fn are_handovers(handovers: [Handover], segments: [Segment]) -> Bool {
  last = handovers.last() else return segments.size == 0
  are_right_so_far(handovers, segments)
    and last.segment is none
    and every segment in segments { segment.end <= last.position }
}

// Whether the first `count` segments have begun by the last handover, which is to the top of the
// stack, and those that aren't on the stack have ended.
spec fn is_swept(handovers: [Handover], begun: [Int], segments: [Segment], count: Int) -> Bool {
  last = handovers.last() else return false
  are_right_so_far(handovers, segments)
    and last.segment == begun.last()
    and 0 <= count <= segments.size
    and (every i, index in begun {
      0 <= index < count and every j in 0..i { begun[j] < index }
    })
    and every index in 0..count {
      segments[index].start <= last.position
        and (begun.has(index) or segments[index].end <= last.position)
    }
}

proof fn last_cover_wins(segments: [Segment], entries: [Entry], position: Position, winner: Int?) {
  require are_segments_of(segments, entries), are_ranked(segments)
  require if winner is some(index) {
    0 <= index < segments.size and segments[index].start <= position < segments[index].end
  }

  require every index, segment in segments {
    index <= (winner else -1) or not segment.start <= position < segment.end
  }

  claim winner_at(entries, position)
    == if winner is some(index) { segments[index].index } else { none }

  if winner is some(index) {
    prove range_list(0, entries.size)[segments[index].index] == segments[index].index
  }
}

// Whether one position is these lines and columns on from another.
pub spec fn is_moved(after: Position, before: Position, lines: Int, columns: Int) -> Bool {
  after.line == before.line + lines
    and after.column == before.column + columns
    and max(after.column, before.column) < Int.max_value()
}

// Whether the output positions of some entries have all been moved alike.
pub spec fn are_moved(after: [Entry], before: [Entry], lines: Int, columns: Int) -> Bool {
  after.size == before.size and every index, entry in before {
    after[index].is_copy == entry.is_copy
      and is_moved(after[index].start, entry.start, lines, columns)
      and match after[index].end {
        some(moved) => entry.end is some(end) and is_moved(moved, end, lines, columns)
        none => entry.end is none
      }
  }
}

// Moving every entry doesn't change which one wins, at a position that moves with them.
pub proof fn same_entry_wins(
  after: [Entry],
  before: [Entry],
  lines: Int,
  columns: Int,
  moved: Position,
  position: Position,
) {
  require are_moved(after, before, lines, columns), is_moved(moved, position, lines, columns)
  claim winner_at(after, moved) == winner_at(before, position)

  prove every index in 0..before.size { wins(after, index, moved) == wins(before, index, position) }
}
