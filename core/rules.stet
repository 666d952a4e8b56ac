// The rules, in terms of just what the tester declared. They share no code with the checks, and
// nothing here is compiled. `position_at`, `offset_at` and `source_by` say what positions and
// entries mean.

import ./corrections { Correction }
import ./inputs { InputLabel }
import ./mapping { Entry, Lead, counterpart, end_of, position_if_fits, source_by, winner_at }
import ./positions { Excerpt, Numbering, Position, Span, offset_at, position_at }
import ./stages { Stage }
import ./tokens { Token }

// The chains that get a report. Their entries may be anything.
pub spec fn is_chain(stages: [Stage]) -> Bool {
  stages.size > 0
    and (every stage in stages { is_valid(stage) })
    and every index in 1..stages.size {
      input_count(stages[index]) == 1 and input_text(stages[index], 0) == stages[index - 1].output
    }
}

pub spec fn is_valid(stage: Stage) -> Bool {
  has_valid_inputs(stage)
    and are_tokens_of(stage.output_tokens, stage.output)
    and every span in stage.generated { fits(span, stage.output) }
}

pub spec fn has_valid_inputs(stage: Stage) -> Bool {
  inputs = stage.inputs else return are_tokens_of(stage.input_tokens, stage.input)
  stage.input.size == 0
    and stage.input_tokens.size == 0
    and every input in inputs { are_tokens_of(input.tokens, input.text) }
}

// A stage that lists no `inputs` has one, whose index is 0.
pub spec fn input_count(stage: Stage) -> Int {
  if stage.inputs is some(inputs) { inputs.size } else { 1 }
}

// An input that the stage doesn't have has no text and no tokens.
pub spec fn input_text(stage: Stage, index: Int) -> Str {
  if not 0 <= index < input_count(stage) { return "" }
  if stage.inputs is some(inputs) { inputs[index].text } else { stage.input }
}

pub spec fn input_tokens(stage: Stage, index: Int) -> [Token] {
  if not 0 <= index < input_count(stage) { return [] }
  if stage.inputs is some(inputs) { inputs[index].tokens } else { stage.input_tokens }
}

// Whether a label is given just if an input is one of several, and is then that input's.
pub spec fn says_which_input(stage: Stage, input: Int?, label: Frozen<InputLabel>?) -> Bool {
  if input is some(index) and 0 <= index < input_count(stage) and input_count(stage) > 1 {
    label is some(given) and is_label_of(stage, index, given)
  } else {
    label is none
  }
}

pub spec fn is_label_of(stage: Stage, index: Int, label: Frozen<InputLabel>) -> Bool {
  label.index == index
    and stage.inputs is some(inputs)
    and inputs.get(index) is some(input)
    and label.name == input.name
}

pub spec fn are_tokens_of(tokens: [Token], text: Str) -> Bool {
  (every token in tokens { fits(token.span, text) }) and are_apart(tokens)
}

pub spec fn are_apart(tokens: [Token]) -> Bool {
  opaque

  every i in 0..tokens.size {
    every j in 0..i { not tokens[i].span.overlaps(tokens[j].span) }
  }
}

// Whether a span runs forward, from one character's edge in the text to another's.
pub spec fn fits(span: Span, text: Str) -> Bool {
  span.start <= span.end and text.is_boundary(span.start) and text.is_boundary(span.end)
}

pub spec fn is_generated(stage: Stage, offset: Int) -> Bool {
  any span in stage.generated { span.holds(offset) }
}

pub spec fn avoids_generated(stage: Stage, span: Span) -> Bool {
  every offset in span.start..span.end { not is_generated(stage, offset) }
}

// Whether a line end finishes at this offset. A CR that has an LF after it doesn't end a line
// itself.
pub spec fn is_after_line_end(text: [u8], numbering: Numbering, offset: Int) -> Bool {
  text.get(offset - 1) == '\n'
    or (numbering.has_javascript_line_ends
      and text.get(offset - 1) == '\r'
      and text.get(offset) != '\n')
    or is_separator(text, numbering, offset - 3)
}

pub spec fn is_before_line_end(text: [u8], numbering: Numbering, offset: Int) -> Bool {
  text.get(offset) == '\n'
    or (text.get(offset) == '\r'
      and (numbering.has_javascript_line_ends or text.get(offset + 1) == '\n'))
    or is_separator(text, numbering, offset)
}

// Whether the three bytes of U+2028 or U+2029 start here, in a numbering for which they end a line.
pub spec fn is_separator(text: [u8], numbering: Numbering, offset: Int) -> Bool {
  numbering.has_javascript_line_ends
    and text.get(offset) == 0xe2
    and text.get(offset + 1) == 0x80
    and text.get(offset + 2) is some(0xa8 | 0xa9)
}

// Whether the byte at an offset is ASCII white space, or part of a line end.
pub spec fn is_white_space(text: [u8], numbering: Numbering, offset: Int) -> Bool {
  (text.get(offset) is some(byte) and byte.is_space())
    or is_separator(text, numbering, offset)
    or is_separator(text, numbering, offset - 1)
    or is_separator(text, numbering, offset - 2)
}

// Whether the byte at an offset is in a token that the stage may leave unmapped.
pub spec fn is_excused(stage: Stage, offset: Int) -> Bool {
  stage.allows_unmapped_others
    and any token in stage.output_tokens { token.kind == :other and token.span.holds(offset) }
}

pub spec fn needs_origin(stage: Stage, offset: Int) -> Bool {
  is_translated(stage, offset) and not is_excused(stage, offset)
}

// Whether a character starts at this offset, and is neither white space nor generated.
pub spec fn is_translated(stage: Stage, offset: Int) -> Bool {
  0 <= offset < stage.output.size
    and stage.output.is_boundary(offset)
    and not is_white_space(stage.output, stage.numbering, offset)
    and not is_generated(stage, offset)
}

pub spec fn output_position(stage: Stage, offset: Int) -> Position? {
  if not stage.output.is_boundary(offset) { return none }
  position_at(stage.output, stage.numbering, offset)
}

pub spec fn lead_at(stage: Stage, offset: Int) -> Lead? {
  source_by(stage.entries, try output_position(stage, offset))
}

// Whether the entry that wins at an output offset is one with no source.
pub spec fn has_no_source(stage: Stage, offset: Int) -> Bool {
  output_position(stage, offset) is some(position)
    and winner_at(stage.entries, position) is some(index)
    and stage.entries[index].input is none
}

// The offset of a lead, in the input that it names and no other.
pub spec fn offset_of(stage: Stage, lead: Lead) -> Int? {
  if not 0 <= lead.input < input_count(stage) { return none }
  offset_at(input_text(stage, lead.input), stage.numbering, lead.position)
}

// The input offset that an output offset leads to.
pub spec fn origin_at(stage: Stage, offset: Int) -> Int? {
  opaque

  offset_of(stage, try lead_at(stage, offset))
}

// Whether an offset of a stage's output has no origin, or leads only through white space and
// excused text to a place that has none. The end of a text counts as white space.
pub spec fn leads_nowhere(chain: [Stage], index: Int, offset: Int) -> Bool {
  decreases index

  stage = chain.get(index) else return false
  origin = origin_at(stage, offset) else return true
  index > 0
    and not needs_origin(chain[index - 1], origin)
    and not is_generated(chain[index - 1], origin)
    and leads_nowhere(chain, index - 1, origin)
}

// Where an output offset leads, once a correction has been added to its side of every entry.
pub spec fn corrected_lead_at(stage: Stage, offset: Int, correction: Correction) -> Lead? {
  opaque

  corrected_source(stage.entries, try output_position(stage, offset), correction)
}

// `promises.corrected_entries_pass` shows that the corrected entries do say this.
pub spec fn corrected_source(
  entries: [Entry],
  position: Position,
  correction: Correction,
) -> Lead? {
  Correction { side, lines, columns } = correction
  if side is :source {
    entry = entries[try winner_at(entries, position)]
    return Entry { ..entry, source: try shifted(entry.source, lines, columns) }.leads_to(position)
  }

  entry = entries[try winner_at(entries, try shifted(position, -lines, -columns))]
  Entry { ..entry, start: try shifted(entry.start, lines, columns) }.leads_to(position)
}

// Whether `corrected` is what some entries become when a correction is added to each of them.
pub spec fn are_corrected(corrected: [Entry], entries: [Entry], correction: Correction) -> Bool {
  corrected.size == entries.size
    and every index, entry in entries { is_corrected(corrected[index], entry, correction) }
}

spec fn is_corrected(corrected: Entry, entry: Entry, correction: Correction) -> Bool {
  Correction { side, lines, columns } = correction
  corrected.is_copy == entry.is_copy
    and corrected.input == entry.input
    and corrected.name == entry.name
    and match side {
      :source => corrected.start == entry.start
        and corrected.end == entry.end
        and shifted(entry.source, lines, columns) == corrected.source
      :output => corrected.source == entry.source
        and shifted(entry.start, lines, columns) == corrected.start
        and match corrected.end {
          some(moved) => entry.end is some(end) and shifted(end, lines, columns) == moved
          none => entry.end is none
        }
    }
}

// Whether the output columns are far from the largest Int, which stands for the end of a line.
pub spec fn have_modest_columns(entries: [Entry]) -> Bool {
  every entry in entries {
    is_modest(entry.start) and is_modest(entry.end else entry.start)
  }
}

spec fn is_modest(position: Position) -> Bool { -(1 << 60) <= position.column <= 1 << 60 }

spec fn shifted(position: Position, lines: Int, columns: Int) -> Position? {
  position_if_fits(position.line + lines, position.column + columns)
}

// Whether a span is a name or a literal of the output, none of which is generated.
pub spec fn is_anchor(stage: Stage, span: Span) -> Bool {
  span.start < span.end
    and (any token in stage.output_tokens { token.span == span and token.kind != :other })
    and avoids_generated(stage, span)
}

// Whether some of a lead's input is a token that's spelled like some output, or was declared as
// renamed to it. A name that fits the token renames it to a whole output token.
pub spec fn is_match(stage: Stage, lead: Lead, input: Span, output: Span) -> Bool {
  opaque

  input.start < input.end
    and (any token in input_tokens(stage, lead.input) { token.span == input })
    and input_text(stage, lead.input).slice(input.start, input.end) is some(original)
    and stage.output.slice(output.start, output.end) is some(renamed)
    and (original == renamed
      or (any rename in stage.renames { rename.original == original and rename.renamed == renamed })
      or (lead.name is some(name)
        and name_fits(stage.names, name, original)
        and is_output_token(stage, output)))
}

pub spec fn is_output_token(stage: Stage, span: Span) -> Bool {
  span.start < span.end and any token in stage.output_tokens { token.span == span }
}

// Whether the name with this index is listed, and is a spelling or what that has between quotes.
pub spec fn name_fits(names: [Text], index: Int, spelling: [u8]) -> Bool {
  names.get(index) is some(name)
    and (spelling == name.bytes
      or spelling == ['"'] + name.bytes + ['"']
      or spelling == ['\''] + name.bytes + ['\''])
}

pub spec fn has_fitting_name(stage: Stage, lead: Lead) -> Bool {
  opaque

  lead.name is some(name) and any token in input_tokens(stage, lead.input) {
    token.span.start < token.span.end
      and offset_of(stage, lead) == token.span.start
      and input_text(stage, lead.input).slice(token.span.start, token.span.end) is some(spelling)
      and name_fits(stage.names, name, spelling)
  }
}

pub spec fn has_match_at(stage: Stage, lead: Lead, output: Span) -> Bool {
  opaque

  any token in input_tokens(stage, lead.input) {
    offset_of(stage, lead) == token.span.start and is_match(stage, lead, token.span, output)
  }
}

pub spec fn passes(stage: Stage, anchor: Span) -> Bool {
  opaque

  lead_at(stage, anchor.start) is some(lead) and has_match_at(stage, lead, anchor)
}

pub spec fn passes_with(stage: Stage, anchor: Span, correction: Correction) -> Bool {
  opaque

  corrected_lead_at(stage, anchor.start, correction) is some(lead)
    and has_match_at(stage, lead, anchor)
}

// Whether the positions that a finding states are those of its span of the output.
pub spec fn is_placed(stage: Stage, excerpt: Excerpt) -> Bool {
  output_position(stage, excerpt.span.start) == excerpt.start
    and output_position(stage, excerpt.span.end) == excerpt.end
}

pub spec fn is_bad_entry(stage: Stage, index: Int) -> Bool {
  opaque

  stage.entries.get(index) is some(entry)
    and (not is_good_alone(stage, entry) or is_overruled(stage, index))
}

// Whether an entry is good, leaving aside any others for the same output.
pub spec fn is_good_alone(stage: Stage, entry: Entry) -> Bool {
  opaque

  has_good_edges(stage, entry)
    and (starts_in_generated(stage, entry) or has_good_name(stage, entry))
}

pub spec fn has_good_name(stage: Stage, entry: Entry) -> Bool {
  entry.name is none
    or (entry.input is some(input)
      and has_fitting_name(stage, Lead { input, position: entry.source, name: entry.name }))
}

spec fn has_good_edges(stage: Stage, entry: Entry) -> Bool {
  if not is_output_edge(stage, entry.start) { return false }
  if entry.end is some(end) and (end < entry.start or not is_output_edge(stage, end)) {
    return false
  }

  input = entry.input else return true
  if starts_in_generated(stage, entry) { return true }
  if not is_input_edge(stage, input, entry.source) { return false }
  end = entry.end else return true
  not entry.is_copy
    or (offset_at(stage.output, stage.numbering, end) is some(offset)
      and is_generated(stage, offset - 1))
    or (counterpart(end, entry.start, entry.source) is some(source_end)
      and is_input_edge(stage, input, source_end))
}

// Whether the first entry for just the same output has another source.
pub spec fn is_overruled(stage: Stage, index: Int) -> Bool {
  opaque

  entries = stage.entries
  entry = entries.get(index) else return false
  end = end_of(entries, entry)
  entry.start < end
    and not starts_in_generated(stage, entry)
    and entries.find_where(other => other.start == entry.start and end_of(entries, other) == end)
      is some(first)
    and (entries[first].input != entry.input
      or (entry.input is not none and entries[first].source != entry.source))
}

spec fn starts_in_generated(stage: Stage, entry: Entry) -> Bool {
  offset_at(stage.output, stage.numbering, entry.start) is some(offset)
    and is_generated(stage, offset)
}

spec fn is_input_edge(stage: Stage, input: Int, position: Position) -> Bool {
  0 <= input < input_count(stage)
    and offset_at(input_text(stage, input), stage.numbering, position) is some(offset)
    and may_split(input_text(stage, input), stage.numbering, input_tokens(stage, input), offset)
}

spec fn is_output_edge(stage: Stage, position: Position) -> Bool {
  offset_at(stage.output, stage.numbering, position) is some(offset)
    and (may_split(stage.output, stage.numbering, stage.output_tokens, offset)
      or is_generated(stage, offset - 1)
      or is_generated(stage, offset))
}

// Whether an offset is inside no token, or is next to a line end.
pub spec fn may_split(text: Str, numbering: Numbering, tokens: [Token], offset: Int) -> Bool {
  opaque

  (every token in tokens { not token.span.start < offset < token.span.end })
    or is_after_line_end(text, numbering, offset)
    or is_before_line_end(text, numbering, offset)
}

// Follows an offset of the final output back to the output of the stage with this index, or for -1,
// to the author's text. It's none if a later stage generated it or lost it.
pub spec fn traced_to(chain: [Stage], final_offset: Int, index: Int) -> Int? {
  decreases chain.size - index

  if index < -1 { return none }
  if index >= chain.size - 1 { return final_offset }
  offset = try traced_to(chain, final_offset, index + 1)
  if is_generated(chain[index + 1], offset) { none } else { origin_at(chain[index + 1], offset) }
}

// Whether the trail of an anchor of the stage `from` breaks at some output of an earlier stage.
pub spec fn breaks_at(chain: [Stage], from: Int, anchor: Span, index: Int, broken: Span) -> Bool {
  0 <= from < chain.size
    and original_of(chain[from], anchor) is some(original)
    and fails_at(chain, from - 1, original, index, broken)
}

// Whether some output of the stage `from` is followed back to a piece of the output of the stage
// `index`, which doesn't lead to matching input.
pub spec fn fails_at(chain: [Stage], from: Int, span: Span, index: Int, broken: Span) -> Bool {
  decreases from

  claim if result {
    0 <= index <= from < chain.size and avoids_generated(chain[index], broken)
  }

  0 <= from < chain.size and any piece: Span {
    is_piece(chain[from], span, piece) and match original_of(chain[from], piece) {
      some(original) => fails_at(chain, from - 1, original, index, broken)
      none => index == from and broken == piece
    }
  }
}

// Whether a piece is followed back by itself, when a trail comes to some whole text of the output.
// The whole is the only one unless it's cut, and none touches generated text.
pub spec fn is_piece(stage: Stage, whole: Span, piece: Span) -> Bool {
  opaque

  avoids_generated(stage, piece)
    and if is_cut(stage, whole) {
      runs_between_edges(stage, whole, piece) and has_text(stage, piece)
    } else {
      piece == whole
    }
}

pub spec fn is_cut(stage: Stage, whole: Span) -> Bool {
  lies_across_two(stage.output_tokens, whole)
    and (not avoids_generated(stage, whole) or original_of(stage, whole) is none)
}

pub spec fn lies_across_two(tokens: [Token], span: Span) -> Bool {
  opaque

  any first in tokens {
    any second in tokens {
      first.span != second.span and first.span.overlaps(span) and second.span.overlaps(span)
    }
  }
}

// Whether a piece is what's left between two neighboring cuts, or a cut and an end of the whole.
pub spec fn runs_between_edges(stage: Stage, whole: Span, piece: Span) -> Bool {
  whole.start <= piece.start < piece.end <= whole.end
    and (piece.start == whole.start or is_token_edge(stage.output_tokens, piece.start))
    and (piece.end == whole.end or is_token_edge(stage.output_tokens, piece.end))
    and every offset in piece.start + 1..piece.end {
      not is_token_edge(stage.output_tokens, offset)
    }
}

pub spec fn is_token_edge(tokens: [Token], offset: Int) -> Bool {
  opaque

  any token in tokens {
    token.span.start < token.span.end and (token.span.start == offset or token.span.end == offset)
  }
}

pub spec fn has_text(stage: Stage, span: Span) -> Bool {
  any offset in span.start..span.end { not is_white_space(stage.output, stage.numbering, offset) }
}

// The input that some output rightly leads to. That's a matching token, or if the output isn't a
// name or a literal of this stage, the same text.
pub spec fn original_of(stage: Stage, output: Span) -> Span? {
  opaque

  lead = try lead_at(stage, output.start)
  start = try offset_of(stage, lead)
  matching = input_tokens(stage, lead.input)
    .first_where(token => token.span.start == start and is_match(stage, lead, token.span, output))
  if matching is some(token) { return token.span }
  if any token in stage.output_tokens { token.span == output and token.kind != :other } {
    return none
  }

  same_text_at(stage, lead.input, start, output)
}

// What's at `start` in the input with this index, if it has the same text as some output and
// doesn't cut a word where that doesn't.
pub spec fn same_text_at(stage: Stage, index: Int, start: Int, output: Span) -> Span? {
  opaque

  input = input_text(stage, index)
  end = start + output.end - output.start
  if not 0 <= start <= end <= input.size { return none }
  is_same = (try input.slice(start, end)) == (try stage.output.slice(output.start, output.end))
    and (is_mid_word(stage.output, stage.numbering, output.start)
      or not is_mid_input_word(stage, index, start))
    and (is_mid_word(stage.output, stage.numbering, output.end)
      or not is_mid_input_word(stage, index, end))

  if is_same { Span { start, end } } else { none }
}

// A word of the input ends wherever one of its tokens begins or ends.
spec fn is_mid_input_word(stage: Stage, index: Int, offset: Int) -> Bool {
  is_mid_word(input_text(stage, index), stage.numbering, offset)
    and not is_token_edge(input_tokens(stage, index), offset)
}

pub spec fn is_mid_word(text: Str, numbering: Numbering, offset: Int) -> Bool {
  opaque

  is_word_byte(text, numbering, offset - 1) and is_word_byte(text, numbering, offset)
}

spec fn is_word_byte(text: Str, numbering: Numbering, offset: Int) -> Bool {
  text.get(offset) is some('a'..='z' | 'A'..='Z' | '0'..='9' | '_' | '$' | 0x80..=0xff)
    and not is_white_space(text, numbering, offset)
}

// Whether anything is wrong with the stage that has this index.
pub spec fn has_fault(chain: [Stage], index: Int) -> Bool {
  opaque

  stage = chain.get(index) else return false
  (any entry in 0..stage.entries.size { is_bad_entry(stage, entry) })
    or (any offset in 0..stage.output.size {
      needs_origin(stage, offset) and leads_nowhere(chain, index, offset)
    })
    or (any token in stage.output_tokens {
      is_anchor(stage, token.span) and not passes(stage, token.span)
    })
    or any from, later in chain {
      any token in later.output_tokens {
        is_anchor(later, token.span)
          and any broken: Span { breaks_at(chain, from, token.span, index, broken) }
      }
    }
}
