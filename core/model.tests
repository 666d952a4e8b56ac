// A slow, plain version of the rules in README.md, for tests to compare the package with.

import ./corrections { Correction }
import ./entry_checks { Edge }
import ./inputs { Input, InputLabel }
import ./mapping { Entry }
import ./positions { Numbering, Position, Span }
import ./renames { Rename }
import ./stages { Stage }
import ./traces { Origin }

// Tries every entry.
fn plain_winner(entries: [Entry], position: Position) -> Entry? {
  var best: Entry? = none
  for entry in entries {
    end = plain_end(entries, entry)
    if position < entry.start or position >= end { continue }
    if best is some(other) {
      if other.start > entry.start { continue }
      if other.start == entry.start {
        other_end = plain_end(entries, other)
        if other_end < end { continue }
        if other_end == end and (other.is_copy or not entry.is_copy) { continue }
      }
    }

    best = entry
  }

  best
}

pub fn plain_source_of(entries: [Entry], position: Position) -> Position? {
  entry = try plain_winner(entries, position)
  if entry.input is none { return none }
  if entry.is_copy { plain_counterpart(entry, position) } else { entry.source }
}

fn plain_counterpart(entry: Entry, position: Position) -> Position {
  Entry { start, source, .. } = entry
  if position.line == start.line {
    Position { line: source.line, column: source.column + position.column - start.column }
  } else {
    Position { line: source.line + position.line - start.line, column: position.column }
  }
}

fn plain_end(entries: [Entry], entry: Entry) -> Position {
  if entry.end is some(end) { return end }
  var end = Position { line: entry.start.line, column: Int.max_value() }
  for other in entries {
    if entry.start < other.start < end { end = other.start }
  }

  end
}

// Writes each line end of a text as an LF, for a numbering that has others.
fn with_lfs(text: Str, numbering: Numbering) -> Text {
  if not numbering.has_javascript_line_ends { return text }
  text.replace("\r\n", "\n").replace("\r", "\n").replace("\u{2028}", "\n").replace("\u{2029}", "\n")
}

// The text before an offset, with LFs for its line ends. Half of a CR LF hasn't ended a line yet.
pub fn plain_head(text: Str, numbering: Numbering, offset: Int) -> Text {
  if text[..offset].ends_with("\r") and text[offset..].starts_with("\n") {
    return with_lfs(text[..offset - 1], numbering) + "\r"
  }

  with_lfs(text[..offset], numbering)
}

// Whether a text has nothing but ASCII white space and line ends.
pub fn plain_is_blank(text: Str, numbering: Numbering) -> Bool {
  with_lfs(text, numbering).trim().is_empty()
}

// Counts from the start of the text.
pub fn plain_position(text: Str, numbering: Numbering, offset: Int) -> Position {
  head = plain_head(text, numbering, offset)
  lines: List<Str> = if numbering.has_lines { head.split('\n').list() } else { [text[..offset]] }
  before = lines[lines.size - 1]
  units = match numbering.unit {
    :bytes => before.size
    :chars => before.char_count()
    :utf16 => before.char_list().sum(char => if Int(char) > 0xffff { 2 } else { 1 })
  }

  Position { line: numbering.first_line + lines.size - 1, column: numbering.first_column + units }
}

// Tries every offset.
pub fn plain_offset(text: Str, numbering: Numbering, position: Position) -> Int? {
  for offset in 0..=text.size {
    if text.is_boundary(offset) and plain_position(text, numbering, offset) == position {
      return offset
    }
  }

  none
}

fn plain_input(stage: Stage, entry: Entry) -> Input? {
  inputs = stage.inputs else [Input { name: "", text: stage.input, tokens: stage.input_tokens }]
  inputs.get(try entry.input)
}

// The entry that wins at an output offset.
pub fn entry_at(stage: Stage, offset: Int) -> Entry? {
  plain_winner(stage.entries, plain_position(stage.output, stage.numbering, offset))
}

pub fn is_declared_generated(stage: Stage, offset: Int) -> Bool {
  stage.generated.any(span => span.start <= offset < span.end)
}

pub fn plain_anchors(stage: Stage) -> List<Span> {
  var anchors = List<Span>()
  for token in stage.output_tokens {
    var is_anchor = token.kind != :other and token.span.start < token.span.end
    for offset in token.span.start..token.span.end {
      if is_declared_generated(stage, offset) { is_anchor = false }
    }

    if is_anchor { anchors.push(token.span) }
  }

  anchors
}

// Does what a correction says, as the translator's author would.
pub fn with_correction(take stage: Stage, correction: Correction) -> Stage {
  for edit entry in stage.entries {
    if correction.side is :source {
      entry.source = plain_moved(entry.source, correction)
    } else {
      entry.start = plain_moved(entry.start, correction)
      entry.end = entry.end.map(end => plain_moved(end, correction))
    }
  }

  stage
}

fn plain_moved(position: Position, correction: Correction) -> Position {
  Position { line: position.line + correction.lines, column: position.column + correction.columns }
}

pub fn plain_passes(stage: Stage, anchor: Span) -> Bool {
  position = plain_position(stage.output, stage.numbering, anchor.start)
  source = plain_source_of(stage.entries, position) else return false
  entry = entry_at(stage, anchor.start) else return false
  input = plain_input(stage, entry) else return false
  input.tokens.any(token => {
    original = input.text[token.span.start..token.span.end]
    plain_position(input.text, stage.numbering, token.span.start) == source
      and plain_allows(stage, entry, original, anchor)
  })
}

// Whether the input token that an entry leads some output to may be spelled as that output is.
fn plain_allows(stage: Stage, entry: Entry, original: Str, output: Span) -> Bool {
  renamed = stage.output[output.start..output.end]
  original == renamed
    or stage.renames.has(Rename { original, renamed })
    or (plain_name_fits(stage, entry)
      and entry.start == plain_position(stage.output, stage.numbering, output.start)
      and stage.output_tokens.any(token => token.span == output))
}

fn plain_name_fits(stage: Stage, entry: Entry) -> Bool {
  name = stage.names.get(entry.name else return false) else return false
  input = plain_input(stage, entry) else return false
  input.tokens.any(token => {
    spelling = input.text[token.span.start..token.span.end]
    unquoted = ["'", "\""].filter_map(quote => spelling.strip_prefix(quote)?.strip_suffix(quote))
    not spelling.is_empty()
      and plain_position(input.text, stage.numbering, token.span.start) == entry.source
      and (spelling == name or unquoted.has(name))
  })
}

pub fn plain_origin(stage: Stage, offset: Int) -> Int? {
  position = plain_position(stage.output, stage.numbering, offset)
  input = try plain_input(stage, try entry_at(stage, offset))
  plain_offset(input.text, stage.numbering, try plain_source_of(stage.entries, position))
}

// Names each fault of one entry.
pub fn plain_faults(stage: Stage, index: Int) -> List<Text> {
  entry = stage.entries[index]
  is_generated = plain_offset(stage.output, stage.numbering, entry.start) is some(start)
    and is_declared_generated(stage, start)

  var faults = plain_edge_faults(stage, entry, :start, entry.start)
  if not is_generated and entry.input is some(input) and plain_input(stage, entry) is none {
    faults.push("unknown input {input}")
  }

  if not is_generated {
    faults += plain_edge_faults(stage, entry, :source, entry.source)
  }

  if not is_generated and entry.name is some(name) and not plain_name_fits(stage, entry) {
    faults.push(if 0 <= name < stage.names.size { "unfitting name" } else { "unknown name {name}" })
  }

  if entry.end is some(end) and end < entry.start { return faults + ["backward"] }
  if entry.end is some(end) {
    faults += plain_edge_faults(stage, entry, :end, end)
    ends_in_generated = plain_offset(stage.output, stage.numbering, end) is some(offset)
      and is_declared_generated(stage, offset - 1)

    if entry.is_copy and entry.start < end and not is_generated and not ends_in_generated {
      faults += plain_edge_faults(stage, entry, :source_end, plain_counterpart(entry, end))
    }
  }

  covered_to = plain_end(stage.entries, entry)
  first = stage.entries.find_where(other => {
    other.start == entry.start and plain_end(stage.entries, other) == covered_to
  }) else panic("the entry itself is one")

  rival = stage.entries[first]
  is_same_source = rival.input.map(input => (input, rival.source))
    == entry.input.map(input => (input, entry.source))
  if not is_generated and entry.start < covered_to and not is_same_source {
    faults.push("conflicts with {first}")
  }

  faults
}

fn plain_edge_faults(stage: Stage, entry: Entry, edge: Edge, position: Position) -> List<Text> {
  is_output = edge is :start | :end
  output = Input { name: "", text: stage.output, tokens: stage.output_tokens }
  Input { text, tokens, .. } = if is_output {
    output
  } else {
    plain_input(stage, entry) else return []
  }

  offset = plain_offset(text, stage.numbering, position) else return ["{edge.name} out of bounds"]
  rest = with_lfs(text[offset..], stage.numbering)
  if plain_head(text, stage.numbering, offset).ends_with("\n") { return [] }
  if rest.starts_with("\n") or rest.starts_with("\r\n") { return [] }
  if is_output and [offset - 1, offset].any(each => is_declared_generated(stage, each)) {
    return []
  }

  tokens
    .filter(token => token.span.start < offset < token.span.end)
    .map(token => "{edge.name} inside {token.span}")
}

pub fn plain_trace(chain: [Stage], offset: Int) -> Origin {
  index = chain.size - 1
  stage = chain[index]
  position = plain_position(stage.output, stage.numbering, offset)
  if is_declared_generated(stage, offset) { return :generated(index, position) }
  origin = plain_origin(stage, offset) else return :lost(index, position)
  if index > 0 { return plain_trace(chain[..index], origin) }
  entry = entry_at(stage, offset) else panic("it has an origin")
  input = plain_input(stage, entry) else panic("it has an origin")
  source = plain_position(input.text, stage.numbering, origin)
  if plain_label(stage, entry) is some(label) { :source_in(label, source) } else { :source(source) }
}

pub fn plain_label(stage: Stage, entry: Entry) -> Frozen<InputLabel>? {
  if (try stage.inputs).size < 2 { return none }
  Frozen.of(InputLabel { index: try entry.input, name: (try plain_input(stage, entry)).name })
}

pub fn plain_is_excused(stage: Stage, offset: Int) -> Bool {
  others = stage.output_tokens.filter(token => token.kind is :other)
  stage.allows_unmapped_others and others.any(token => token.span.start <= offset < token.span.end)
}

// Whether an offset of the final output is lost, having met only white space and excused text on
// its way back.
pub fn plain_leads_nowhere(chain: [Stage], offset: Int) -> Bool {
  origin = plain_origin(chain[chain.size - 1], offset) else return true
  earlier = chain[..chain.size - 1]
  earlier.last() is some(stage)
    and (plain_is_blank(stage.output[origin..].first_chars(1), stage.numbering)
      or plain_is_excused(stage, origin))
    and not is_declared_generated(stage, origin)
    and plain_leads_nowhere(earlier, origin)
}

// Finds the runs of lost characters in the final output, and trims the excused ones off their ends.
pub fn plain_unmapped(chain: [Stage]) -> List<Span> {
  stage = chain[chain.size - 1]
  var runs: List<List<Span>> = [[]]
  for start in 0..stage.output.size {
    if not stage.output.is_boundary(start) { continue }
    char = stage.output[start..].first_chars(1)
    if is_declared_generated(stage, start) {
      runs.push([])
    } else if plain_is_blank(char, stage.numbering) {
      continue
    } else if plain_leads_nowhere(chain, start) {
      runs[runs.size - 1].push(Span { start, end: start + char.size })
    } else {
      runs.push([])
    }
  }

  runs.filter_map(run => {
    needed = run.filter(char => not plain_is_excused(stage, char.start))
    Span { start: (try needed.first()).start, end: (try needed.last()).end }
  })
}

// Returns each piece that some final output is followed back through, with its stage.
pub fn plain_trail(chain: [Stage], span: Span) -> List<(Int, Span)> {
  stage = chain.last() else return []
  index = chain.size - 1
  var trail = List<(Int, Span)>()
  for piece in plain_pieces(stage, span) {
    trail.push_unique((index, piece))
    original = plain_original(stage, piece) else continue
    for step in plain_trail(chain[..index], original) { trail.push_unique(step) }
  }

  trail
}

fn plain_pieces(stage: Stage, span: Span) -> List<Span> {
  across = stage.output_tokens
    .map(token => token.span)
    .filter(token => token.start < token.end and token.start < span.end and span.start < token.end)
  if touches_generated(stage, span) {
    if across.size < 2 { return [] }
  } else if plain_original(stage, span) is not none or across.size < 2 {
    return [span]
  }

  var pieces = List<Span>(), start = span.start
  for end in span.start + 1..=span.end {
    if end < span.end and not across.any(token => token.start == end or token.end == end) {
      continue
    }

    if not plain_is_blank(stage.output[start..end], stage.numbering) {
      pieces.push(Span { start, end })
    }

    start = end
  }

  pieces.filter(piece => not touches_generated(stage, piece))
}

fn touches_generated(stage: Stage, span: Span) -> Bool {
  stage.generated.any(made_up => max(made_up.start, span.start) < min(made_up.end, span.end))
}

pub fn plain_original(stage: Stage, span: Span) -> Span? {
  start = try plain_origin(stage, span.start)
  renamed = stage.output[span.start..span.end]
  entry = try entry_at(stage, span.start)
  input = try plain_input(stage, entry)
  for token in input.tokens {
    original = input.text[token.span.start..token.span.end]
    if token.span.start == start and plain_allows(stage, entry, original, span) {
      return token.span
    }
  }

  if stage.output_tokens.any(token => token.span == span and token.kind != :other) { return none }
  if not input.text[start..].starts_with(renamed) { return none }
  edges = input.tokens
    .filter(token => token.span.start < token.span.end)
    .flat_map(token => [token.span.start, token.span.end])
  for distance in [0, renamed.size] {
    if edges.has(start + distance) { continue }
    if is_mid_word(input.text, stage.numbering, start + distance)
        and not is_mid_word(stage.output, stage.numbering, span.start + distance) {
      return none
    }
  }

  Span { start, end: start + renamed.size }
}

fn is_mid_word(text: Str, numbering: Numbering, offset: Int) -> Bool {
  before = with_lfs(text[..offset], numbering).bytes.last()
  [before, with_lfs(text[offset..], numbering).get(0)].all(byte => {
    byte is some('a'..='z' | 'A'..='Z' | '0'..='9' | '_' | '$' | 0x80..=0xff)
  })
}
