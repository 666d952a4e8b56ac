// Why the promises about trails follow from the rules.

part of promises

spec fn never_fails(chain: [Stage], from: Int, span: Span) -> Bool {
  every index in 0..chain.size {
    every broken: Span { not fails_at(chain, from, span, index, broken) }
  }
}

proof fn final_anchor_never_fails(chain: [Stage], anchor: Span) {
  require is_chain(chain), every index in 0..chain.size { not has_fault(chain, index) }
  require is_anchor(chain[chain.size - 1], anchor)
  claim never_fails(chain, chain.size - 1, anchor)

  prove original_of(chain[chain.size - 1], anchor) is not none
}

// Without renames, a piece of text that never fails leads to the same text, which never fails.
proof fn piece_steps_back(chain: [Stage], index: Int, span: Span, piece: Span) {
  require 0 <= index < chain.size, keeps_its_text(chain[index])
  require never_fails(chain, index, span), is_piece(chain[index], span, piece)
  claim original_of(chain[index], piece) is some(original)
    and same_text_of(chain[index], piece) == original
    and never_fails(chain, index - 1, original)

  prove not fails_at(chain, index, span, index, piece)
}

proof fn whole_keeps_its_text(chain: [Stage], final_offset: Int, index: Int, span: Span) {
  decreases index
  require is_chain(chain), 0 <= index < chain.size
  require every stage in chain { keeps_its_text(stage) }
  require never_fails(chain, index, span), is_never_cut(chain, index, span)
  require traced_to(chain, final_offset, index) == span.start
  claim traced_to(chain, final_offset, -1) is some(start)
    and author_input(chain, final_offset) is some(input)
    and input_text(chain[0], input).slice(start, start + span.end - span.start) is some(original)
    and chain[index].output.slice(span.start, span.end) == original

  piece_steps_back(chain, index, span, span)
  if index > 0 and original_of(chain[index], span) is some(original) {
    whole_keeps_its_text(chain, final_offset, index - 1, original)
  }
}

proof fn piece_keeps_its_text(chain: [Stage], index: Int, span: Span, offset: Int) {
  decreases index
  require 0 <= index < chain.size, never_fails(chain, index, span), span.holds(offset)
  require every stage in chain { keeps_its_text(stage) }
  claim is_kept(chain, index, span, offset)

  stage = chain[index]
  piece = if is_cut(stage, span) {
    Span { start: cut_before(stage, span, offset), end: cut_after(stage, span, offset + 1) }
  } else {
    span
  }

  if not is_white_space(stage.output, stage.numbering, offset) {
    piece_steps_back(chain, index, span, piece)
    if index > 0 and original_of(stage, piece) is some(original) {
      piece_keeps_its_text(chain, index - 1, original, original.start + (offset - piece.start))
    }
  }
}

spec fn cut_before(stage: Stage, whole: Span, offset: Int) -> Int {
  decreases offset - whole.start
  require whole.start <= offset
  claim whole.start <= result <= offset
  claim result == whole.start or is_token_edge(stage.output_tokens, result)
  claim every inside in result + 1..offset + 1 { not is_token_edge(stage.output_tokens, inside) }

  if offset == whole.start or is_token_edge(stage.output_tokens, offset) { return offset }
  cut_before(stage, whole, offset - 1)
}

spec fn cut_after(stage: Stage, whole: Span, offset: Int) -> Int {
  decreases whole.end - offset
  require offset <= whole.end
  claim offset <= result <= whole.end
  claim result == whole.end or is_token_edge(stage.output_tokens, result)
  claim every inside in offset..result { not is_token_edge(stage.output_tokens, inside) }

  if offset == whole.end or is_token_edge(stage.output_tokens, offset) { return offset }
  cut_after(stage, whole, offset + 1)
}
