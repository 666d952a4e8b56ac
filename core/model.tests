// A slow, plain version of the rules in README.md, for tests to compare the package with.

import ./mapping { Entry }
import ./positions { Position }

// Tries every entry.
pub fn plain_source_of(entries: [Entry], position: Position) -> Position? {
  var best: Entry? = none
  for entry in entries {
    end = plain_end(entries, entry)
    if position < entry.start or position >= end { continue }
    if best is some(other) {
      if other.start > entry.start { continue }
      if other.start == entry.start and plain_end(entries, other) <= end { continue }
    }

    best = entry
  }

  Entry { start, source, is_copy, .. } = try best
  if not is_copy { return source }
  if position.line == start.line {
    Position { line: source.line, column: source.column + position.column - start.column }
  } else {
    Position { line: source.line + position.line - start.line, column: position.column }
  }
}

fn plain_end(entries: [Entry], entry: Entry) -> Position {
  if entry.end is some(end) { return end }
  var end = Position { line: entry.start.line, column: Int.max_value() }
  for other in entries {
    if entry.start < other.start < end { end = other.start }
  }

  end
}
