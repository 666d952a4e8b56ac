// Steps some output back through one stage, in pieces if it has to be cut.

import ./anchors { matching_token }
import ./positions { Span }
import ./rules
import ./stages { IndexedStage, Stage }
import ./tokens { Token, Tokenized }
import ./words { splits_input_word, splits_word }

pub spec fn is_text_of(span: Span, text: Str) -> Bool {
  span.start < span.end and rules.fits(span, text)
}

spec fn are_pieces_of(pieces: [Span], stage: Stage, whole: Span) -> Bool {
  (every piece in pieces {
    is_text_of(piece, stage.output) and rules.is_piece(stage, whole, piece)
  })
    and every piece: Span {
      if rules.is_piece(stage, whole, piece) { pieces.has(piece) }
    }
}

// Returns the pieces in which some output is followed back, in order. That's the whole of it,
// unless it's cut. A trail ends where it touches generated text, so such a piece is left out.
pub fn pieces_of(stage: IndexedStage, whole: Span) -> List<Span> {
  proved require is_text_of(whole, stage.declared.output)
  claim are_pieces_of(result, stage.declared, whole)

  if is_cut(stage, whole) { return cut_pieces(stage, whole) }
  if stage.generated.overlaps(whole) { [] } else { [whole] }
}

// Text that lies across several tokens, as a literal that a template put together does, is cut if
// it can't be followed back whole.
fn is_cut(stage: IndexedStage, whole: Span) -> Bool {
  proved require is_text_of(whole, stage.declared.output)
  claim result == rules.is_cut(stage.declared, whole)

  proof empty_tokens_cut_nothing(stage.output, stage.declared.output_tokens, whole)
  stage.output.has_two_in(whole)
    and (stage.generated.overlaps(whole) or step_back(stage, whole) is none)
}

// Cuts some output at the edges of its tokens. What's only white space isn't followed back either.
fn cut_pieces(stage: IndexedStage, whole: Span) -> List<Span> {
  proved require is_text_of(whole, stage.declared.output) and rules.is_cut(stage.declared, whole)
  claim are_pieces_of(result, stage.declared, whole)

  proof empty_tokens_cut_nothing(stage.output, stage.declared.output_tokens, whole)
  var pieces = List<Span>(), start = whole.start
  while start < whole.end {
    decreases whole.end - start
    invariant start == whole.start
      or start == whole.end
      or rules.is_token_edge(stage.declared.output_tokens, start)

    invariant every piece: Span {
      if rules.is_piece(stage.declared, whole, piece) and piece.start < start { pieces.has(piece) }
    }

    piece = Span { start, end: min(stage.output.edge_after(start) else whole.end, whole.end) }
    if has_text(stage, piece) and not stage.generated.overlaps(piece) { pieces.push(piece) }
    start = piece.end
  }

  pieces
}

fn has_text(stage: IndexedStage, span: Span) -> Bool {
  proved require rules.fits(span, stage.declared.output)
  claim result == rules.has_text(stage.declared, span)

  for offset in span.start..span.end {
    if not stage.output.document.is_white_space(offset) { return true }
  }

  false
}

// Returns the input that some output leads to, if that matches it.
pub fn step_back(stage: IndexedStage, span: Span) -> Span? {
  proved require span.start < span.end and rules.fits(span, stage.declared.output)
  claim result == rules.original_of(stage.declared, span)
  claim if result is some(original) {
    rules.lead_at(stage.declared, span.start) is some(lead)
      and 0 <= lead.input < stage.inputs.size
      and is_text_of(original, rules.input_text(stage.declared, lead.input))
  }

  lead = try stage.lead_at(span.start)
  if matching_token(stage, span, lead) is some(token) {
    // Tokens don't overlap, so no other one starts there.
    prove every other in rules.input_tokens(stage.declared, lead.input) {
      if other.span.start == token.span.start
          and rules.is_match(stage.declared, lead, other.span, span) {
        other.span == token.span
      }
    }

    return token.span
  }

  if stage.output.token_at(span.start) is some(token)
      and token.span == span
      and token.kind != :other {
    return none
  }

  // The stage saw no name or literal here, as when a template engine copies text that the next
  // stage parses.
  prove every token in stage.declared.output_tokens { token.span != span or token.kind == :other }
  same_text_at(stage, lead.input, try stage.offset_of(lead), span)
}

// The text itself has to match, and not be just part of a word.
fn same_text_at(stage: IndexedStage, index: Int, start: Size, span: Span) -> Span? {
  proved require 0 <= index < stage.inputs.size and rules.fits(span, stage.declared.output)
  claim result == rules.same_text_at(stage.declared, index, start, span)
  claim if result is some(original) {
    original.end - original.start == span.end - span.start
      and rules.fits(original, rules.input_text(stage.declared, index))
  }

  input = stage.inputs[index]
  output = stage.output.document
  end = start + (span.end - span.start)
  proof empty_tokens_cut_nothing(input, rules.input_tokens(stage.declared, index), span)
  if input.document.text.slice(start, end) != stage.output.spelling(span) { return none }
  if splits_input_word(input, start) and not splits_word(output, span.start) { return none }
  if splits_input_word(input, end) and not splits_word(output, span.end) { return none }
  Span { start, end }
}

proof fn empty_tokens_cut_nothing(text: Tokenized, declared: [Token], span: Span) {
  require text.has_just(declared)
  claim rules.lies_across_two(text.tokens, span) == rules.lies_across_two(declared, span)
  claim every offset: Int {
    rules.is_token_edge(text.tokens, offset) == rules.is_token_edge(declared, offset)
  }
}
