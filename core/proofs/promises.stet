// The steps by which the promises follow from the rules.

part of promises

proof fn token_beside_a_value_is_a_piece(stage: Stage, whole: Span, value: Token, other: Token) {
  require is_valid(stage), stage.output_tokens.has(value), stage.output_tokens.has(other)
  require is_generated(stage, value.span.start), value.span.start < value.span.end
  require avoids_generated(stage, other.span), has_text(stage, other.span)
  require whole.holds(value.span.start),
    whole.start <= other.span.start,
    other.span.end <= whole.end
  claim is_piece(stage, whole, other.span)
}

proof fn failing_piece_breaks_the_trail(chain: [Stage], index: Int, anchor: Span, piece: Span) {
  require 0 <= index < chain.size - 1
  require original_of(chain[index + 1], anchor) is some(whole)
    and is_piece(chain[index], whole, piece)
  claim if original_of(chain[index], piece) is none {
    breaks_at(chain, index + 1, anchor, index, piece)
  }
}

proof fn corrected_anchor_passes(
  stage: Stage,
  correction: Correction,
  entries: List<Entry>,
  anchor: Span,
) {
  require is_valid(stage), is_anchor(stage, anchor), passes_with(stage, anchor, correction)
  require are_corrected(entries, stage.entries, correction)
  require have_modest_columns(entries), have_modest_columns(stage.entries)
  claim passes(Stage { ..stage, entries }, anchor)

  corrected = Stage { ..stage, entries }
  if output_position(stage, anchor.start) is some(position) {
    corrected_entries_agree(entries, stage.entries, correction, position)
  }

  if lead_at(corrected, anchor.start) is some(lead) {
    prove every token in input_tokens(stage, lead.input) {
      is_match(corrected, lead, token.span, anchor) == is_match(stage, lead, token.span, anchor)
    }
  }
}

proof fn corrected_entries_agree(
  corrected: [Entry],
  entries: [Entry],
  correction: Correction,
  position: Position,
) {
  require are_corrected(corrected, entries, correction), 0 <= position.column <= 1 << 60
  require have_modest_columns(corrected), have_modest_columns(entries)
  require corrected_source(entries, position, correction) is not none
  claim source_by(corrected, position) == corrected_source(entries, position, correction)

  Correction { side, lines, columns } = correction
  if side is :source {
    same_entry_wins(corrected, entries, 0, 0, position, position)
  } else if position_if_fits(position.line - lines, position.column - columns) is some(recorded) {
    same_entry_wins(corrected, entries, lines, columns, position, recorded)
  }
}

proof fn later_stages_change_no_failure(chain: [Stage], count: Int, index: Int) {
  require 0 <= count <= chain.size
  claim every from in 0..count {
    every span: Span, broken: Span {
      fails_at(chain[..count], from, span, index, broken)
        == fails_at(chain, from, span, index, broken)
    }
  }
}

proof fn leads_somewhere(chain: [Stage], final_offset: Int, index: Int) {
  decreases chain.size - index
  require 0 <= index < chain.size, needs_origin(chain[chain.size - 1], final_offset)
  require every each in 0..chain.size { not has_fault(chain, each) }
  claim if traced_to(chain, final_offset, index) is some(offset) {
    is_generated(chain[index], offset) or not leads_nowhere(chain, index, offset)
  }

  if index < chain.size - 1 { leads_somewhere(chain, final_offset, index + 1) }
}

spec fn never_fails(chain: [Stage], from: Int, span: Span) -> Bool {
  every index in 0..chain.size {
    every broken: Span { not fails_at(chain, from, span, index, broken) }
  }
}

proof fn final_anchor_never_fails(chain: [Stage], anchor: Span) {
  require is_chain(chain), every index in 0..chain.size { not has_fault(chain, index) }
  require is_anchor(chain[chain.size - 1], anchor)
  claim never_fails(chain, chain.size - 1, anchor)

  prove original_of(chain[chain.size - 1], anchor) is not none
}

// Without renames, a piece of text that never fails leads to the same text, which never fails.
proof fn piece_steps_back(chain: [Stage], index: Int, span: Span, piece: Span) {
  require 0 <= index < chain.size, keeps_its_text(chain[index])
  require never_fails(chain, index, span), is_piece(chain[index], span, piece)
  claim original_of(chain[index], piece) is some(original)
    and same_text_of(chain[index], piece) == original
    and never_fails(chain, index - 1, original)

  prove not fails_at(chain, index, span, index, piece)
}

proof fn whole_keeps_its_text(chain: [Stage], final_offset: Int, index: Int, span: Span) {
  decreases index
  require is_chain(chain), 0 <= index < chain.size
  require every stage in chain { keeps_its_text(stage) }
  require never_fails(chain, index, span), is_never_cut(chain, index, span)
  require traced_to(chain, final_offset, index) == span.start
  claim traced_to(chain, final_offset, -1) is some(start)
    and author_input(chain, final_offset) is some(input)
    and input_text(chain[0], input).slice(start, start + span.end - span.start) is some(original)
    and chain[index].output.slice(span.start, span.end) == original

  piece_steps_back(chain, index, span, span)
  if index > 0 and original_of(chain[index], span) is some(original) {
    whole_keeps_its_text(chain, final_offset, index - 1, original)
  }
}

proof fn piece_keeps_its_text(chain: [Stage], index: Int, span: Span, offset: Int) {
  decreases index
  require 0 <= index < chain.size, never_fails(chain, index, span), span.holds(offset)
  require every stage in chain { keeps_its_text(stage) }
  claim is_kept(chain, index, span, offset)

  stage = chain[index]
  piece = if is_cut(stage, span) {
    Span { start: cut_before(stage, span, offset), end: cut_after(stage, span, offset + 1) }
  } else {
    span
  }

  if not is_white_space(stage.output, stage.numbering, offset) {
    piece_steps_back(chain, index, span, piece)
    if index > 0 and original_of(stage, piece) is some(original) {
      piece_keeps_its_text(chain, index - 1, original, original.start + (offset - piece.start))
    }
  }
}

spec fn cut_before(stage: Stage, whole: Span, offset: Int) -> Int {
  decreases offset - whole.start
  require whole.start <= offset
  claim whole.start <= result <= offset
  claim result == whole.start or is_token_edge(stage.output_tokens, result)
  claim every inside in result + 1..offset + 1 { not is_token_edge(stage.output_tokens, inside) }

  if offset == whole.start or is_token_edge(stage.output_tokens, offset) { return offset }
  cut_before(stage, whole, offset - 1)
}

spec fn cut_after(stage: Stage, whole: Span, offset: Int) -> Int {
  decreases whole.end - offset
  require offset <= whole.end
  claim offset <= result <= whole.end
  claim result == whole.end or is_token_edge(stage.output_tokens, result)
  claim every inside in offset..result { not is_token_edge(stage.output_tokens, inside) }

  if offset == whole.end or is_token_edge(stage.output_tokens, offset) { return offset }
  cut_after(stage, whole, offset + 1)
}
