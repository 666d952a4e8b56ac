// Checks each entry by itself: its bounds, its token edges, its name, and whether another
// contradicts it.

import ./inputs { InputLabel, in_input }
import ./mapping { Entry, Lead, carried }
import ./positions { Excerpt, Position, escaped, offset_at, preview_of }
import ./rules
import ./stages { IndexedStage }
import ./tokens { Token, Tokenized }

// The index is the entry's place in the stage's list. An entry may have several faults.
pub data BadEntry {
  index: Int,
  entry: Entry,
  fault: EntryFault,
  // The input that the entry leads to, if it's one of several.
  input: Frozen<InputLabel>? = none,
}

pub type EntryFault =
  | ends_before_start
  | out_of_bounds(Edge)
  | splits_token(Edge, Excerpt)
  // The earlier entry with this index covers just the same output, but leads somewhere else.
  | conflicts_with(Int)
  // The stage has no input with this index.
  | unknown_input(Int)
  // The stage has no name with this index.
  | unknown_name(Int)
  // The source isn't the start of a token that the name fits. This has a preview of the name.
  | unfitting_name(Text)

// One of an entry's positions. Only a copy has a `source_end`.
pub type Edge = start | end | source | source_end

pub BadEntry is Shown {
  fn text(self) -> Text {
    problem = match @fault {
      :ends_before_start => "it ends before it starts"
      :out_of_bounds(edge) => "its {edge.name.replace("_", " ")} is out of bounds"
      :splits_token(edge, token) => "its {edge.name.replace("_", " ")} is inside {token}"
      :conflicts_with(other) => "entry {other} gives the same output another source"
      :unknown_input(index) => "there's no source {index}"
      :unknown_name(index) => "there's no name {index}"
      :unfitting_name(name) => "its name `{escaped(name)}` doesn't fit its source"
    }

    source: Text = if @entry.input is none {
      "no source"
    } else {
      "source {@entry.source}{in_input(@input)}"
    }

    "entry {@index}, from {@entry.start} to {source}: {problem}"
  }
}

// Returns the faults in the order of the entries.
pub fn bad_entries(stage: IndexedStage) -> List<BadEntry> {
  claim every bad in result {
    stage.declared.entries.get(bad.index) == bad.entry
      and rules.is_bad_entry(stage.declared, bad.index)
      and rules.says_which_input(stage.declared, bad.entry.input, bad.input)
  }

  claim every index in 0..stage.declared.entries.size {
    if rules.is_bad_entry(stage.declared, index) {
      any bad in result { bad.index == index }
    }
  }

  var found = List<BadEntry>()
  for index, entry in stage.entries {
    invariant every bad in found {
      stage.entries.get(bad.index) == bad.entry
        and not rules.is_good_alone(stage.declared, bad.entry)
    }

    invariant every done in 0..index {
      rules.is_good_alone(stage.declared, stage.entries[done])
        or any bad in found { bad.index == done }
    }

    found.append(faults_of(stage, entry).map(fault => bad_entry(stage, index, fault)))
  }

  found.append(conflicts(stage))
  found.sorted_by(bad => bad.index)
}

fn bad_entry(stage: IndexedStage, index: Int, take fault: EntryFault) -> BadEntry {
  proved require 0 <= index < stage.entries.size

  entry = stage.entries[index]
  BadEntry { index, entry, fault, input: stage.label_of(entry.input) }
}

fn faults_of(stage: IndexedStage, entry: Entry) -> List<EntryFault> {
  claim result.is_empty() == rules.is_good_alone(stage.declared, entry)

  proof empty_tokens_split_nothing(stage.output, stage.declared.output_tokens)
  var faults = List<EntryFault>()
  if output_fault(stage, :start, entry.start) is some(fault) { faults.push(fault) }

  // Translators give generated text placeholders for sources, such as line 0.
  needs_source = not is_generated_at(stage, entry.start)
  if needs_source and source_fault(stage, entry) is some(fault) { faults.push(fault) }

  if needs_source and name_fault(stage, entry) is some(fault) { faults.push(fault) }

  end = entry.end else return faults
  if end < entry.start { return faults + [EntryFault.ends_before_start] }
  if output_fault(stage, :end, end) is some(fault) { faults.push(fault) }
  if needs_source and entry.is_copy and source_end_fault(stage, entry, end) is some(fault) {
    faults.push(fault)
  }

  faults
}

proof fn empty_tokens_split_nothing(text: Tokenized, declared: [Token]) {
  require text.has_just(declared)
  claim every offset: Int {
    rules.may_split(text.document.text, text.document.numbering, text.tokens, offset)
      == rules.may_split(text.document.text, text.document.numbering, declared, offset)
  }
}

fn edge_fault(text: Tokenized, edge: Edge, position: Position) -> EntryFault? {
  claim (result is none)
    == (offset_at(text.document.text, text.document.numbering, position) is some(offset)
      and rules.may_split(text.document.text, text.document.numbering, text.tokens, offset))

  offset = text.document.offset_of(position) else return EntryFault.out_of_bounds(edge)
  token = try text.token_at(offset)

  // A token of several lines, such as a comment, is often given an entry for each line.
  if token.span.start == offset or text.document.is_line_edge(offset) { return none }
  EntryFault.splits_token(edge, text.document.excerpt(token.span))
}

// A token that's partly generated, such as a name with a prefix, can be split where that part is.
fn output_fault(stage: IndexedStage, edge: Edge, position: Position) -> EntryFault? {
  if stage.output.document.offset_of(position) is some(offset) {
    if stage.generated.has(offset - 1) or stage.generated.has(offset) { return none }
  }

  edge_fault(stage.output, edge, position)
}

fn source_fault(stage: IndexedStage, entry: Entry) -> EntryFault? {
  index = try entry.input
  input = stage.inputs.get(index) else return EntryFault.unknown_input(index)
  proof empty_tokens_split_nothing(input, rules.input_tokens(stage.declared, index))
  edge_fault(input, :source, entry.source)
}

fn name_fault(stage: IndexedStage, entry: Entry) -> EntryFault? {
  claim (result is none) == rules.has_good_name(stage.declared, entry)

  index = try entry.name
  name = stage.names.declared.get(index) else return EntryFault.unknown_name(index)
  fits = entry.input is some(input)
    and stage.has_fitting_name(Lead { input, position: entry.source, name: index })
  if fits { none } else { EntryFault.unfitting_name(preview_of(name)) }
}

fn source_end_fault(stage: IndexedStage, entry: Entry, end: Position) -> EntryFault? {
  // An empty copy has no source end apart from its source.
  if end == entry.start { return none }
  if stage.output.document.offset_of(end) is some(offset) and stage.generated.has(offset - 1) {
    return none
  }

  index = try entry.input
  input = try stage.inputs.get(index)
  source_end =
    carried(end, entry.start, entry.source) else return EntryFault.out_of_bounds(:source_end)

  edge_fault(input, :source_end, source_end)
}

fn is_generated_at(stage: IndexedStage, position: Position) -> Bool {
  stage.output.document.offset_of(position) is some(offset) and stage.generated.has(offset)
}

// Each entry has to agree with the first that's listed for its output, even if another one wins.
fn conflicts(stage: IndexedStage) -> List<BadEntry> {
  claim every bad in result {
    stage.entries.get(bad.index) == bad.entry and rules.is_overruled(stage.declared, bad.index)
  }

  claim every bad in result {
    rules.says_which_input(stage.declared, bad.entry.input, bad.input)
  }

  claim every index in 0..stage.entries.size {
    if rules.is_overruled(stage.declared, index) {
      any bad in result { bad.index == index }
    }
  }

  extents = stage.mapping.extents
  var found = List<BadEntry>(), first_place = 0
  for place, rival in reverse extents {
    invariant place == extents.size
      or (0 <= first_place < extents.size
        and extents[first_place].covers_same_as(extents[place])
        and stage.mapping.is_listed_first(extents[first_place]))

    invariant every bad in found {
      stage.entries.get(bad.index) == bad.entry and rules.is_overruled(stage.declared, bad.index)
    }

    invariant every done in place..extents.size {
      if rules.is_overruled(stage.declared, extents[done].index) {
        any bad in found { bad.index == extents[done].index }
      }
    }

    if place + 1 == extents.size or not rival.covers_same_as(extents[place + 1]) {
      first_place = stage.mapping.first_rival(place)
    }

    first = extents[first_place]
    if rival.has_same_source_as(first) or is_generated_at(stage, rival.start) { continue }
    found.push(bad_entry(stage, rival.index, :conflicts_with(first.index)))
  }

  found
}
