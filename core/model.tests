// A slow, plain version of the rules in README.md, for tests to compare the package with.

import ./corrections { Correction }
import ./mapping { Entry }
import ./positions { Numbering, Position, Span }
import ./renames { Rename }
import ./stages { Stage }

// Tries every entry.
pub fn plain_source_of(entries: [Entry], position: Position) -> Position? {
  var best: Entry? = none
  for entry in entries {
    end = plain_end(entries, entry)
    if position < entry.start or position >= end { continue }
    if best is some(other) {
      if other.start > entry.start { continue }
      if other.start == entry.start and plain_end(entries, other) <= end { continue }
    }

    best = entry
  }

  Entry { start, source, is_copy, .. } = try best
  if not is_copy { return source }
  if position.line == start.line {
    Position { line: source.line, column: source.column + position.column - start.column }
  } else {
    Position { line: source.line + position.line - start.line, column: position.column }
  }
}

fn plain_end(entries: [Entry], entry: Entry) -> Position {
  if entry.end is some(end) { return end }
  var end = Position { line: entry.start.line, column: Int.max_value() }
  for other in entries {
    if entry.start < other.start < end { end = other.start }
  }

  end
}

// Counts from the start of the text.
pub fn plain_position(text: Str, numbering: Numbering, offset: Int) -> Position {
  lines: List<Str> = if numbering.has_lines {
    text[..offset].split('\n').list()
  } else {
    [text[..offset]]
  }

  before = lines[lines.size - 1]
  units = match numbering.unit {
    :bytes => before.size
    :chars => before.char_count()
    :utf16 => before.char_list().sum(char => if Int(char) > 0xffff { 2 } else { 1 })
  }

  Position { line: numbering.first_line + lines.size - 1, column: numbering.first_column + units }
}

// Tries every offset.
pub fn plain_offset(text: Str, numbering: Numbering, position: Position) -> Int? {
  for offset in 0..=text.size {
    if text.is_boundary(offset) and plain_position(text, numbering, offset) == position {
      return offset
    }
  }

  none
}

pub fn is_declared_generated(stage: Stage, offset: Int) -> Bool {
  stage.generated.any(span => span.start <= offset < span.end)
}

pub fn plain_anchors(stage: Stage) -> List<Span> {
  var anchors = List<Span>()
  for token in stage.output_tokens {
    var is_anchor = token.kind != :other
    for offset in token.span.start..token.span.end {
      if is_declared_generated(stage, offset) { is_anchor = false }
    }

    if is_anchor { anchors.push(token.span) }
  }

  anchors
}

// Whether an anchor passes with a correction, which may be of nothing.
pub fn plain_passes(stage: Stage, anchor: Span, correction: Correction) -> Bool {
  var position = plain_position(stage.output, stage.numbering, anchor.start)
  if correction.side is :output {
    position.line -= correction.lines
    position.column -= correction.columns
  }

  var source = plain_source_of(stage.entries, position) else return false
  if correction.side is :source {
    source.line += correction.lines
    source.column += correction.columns
  }

  renamed = stage.output[anchor.start..anchor.end]
  stage.input_tokens.any(token => {
    original = stage.input[token.span.start..token.span.end]
    plain_position(stage.input, stage.numbering, token.span.start) == source
      and (original == renamed or stage.renames.has(Rename { original, renamed }))
  })
}

pub fn plain_origin(stage: Stage, offset: Int) -> Int? {
  position = plain_position(stage.output, stage.numbering, offset)
  plain_offset(stage.input, stage.numbering, try plain_source_of(stage.entries, position))
}
