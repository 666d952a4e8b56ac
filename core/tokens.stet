// A text together with the tokens that the tester found in it.

import ./positions { Document, Span }
import ./rules

// In a stage's output, names and literals are the tokens that the translator has to preserve.
pub type Kind = name | literal | other

pub data Token { span: Span, kind: Kind }

// The tokens are in order, and none is empty or overlaps another.
pub type Tokenized { pub readonly document: Document, pub readonly tokens: List<Token> }
  claim are_in_order(@tokens)
  claim every token in @tokens { is_inside(token.span, @document.text) }

spec fn are_in_order(tokens: [Token]) -> Bool {
  every i, token in tokens {
    token.span.start < token.span.end and every j in 0..i { tokens[j].span.end <= token.span.start }
  }
}

// A token that's outside its text, cuts a character in two, or overlaps another token.
pub data BadToken { span: Span }

// The tokens may come in any order. Empty ones, such as a lexer's end-of-file, are left out.
pub fn Tokenized.new(take document: Document, tokens: [Token]) -> Tokenized fails BadToken {
  claim succeeds == rules.are_tokens_of(tokens, (old document).text)
  claim if succeeds { result.document == old document }
  claim if succeeds { result.has_just(tokens) }

  if tokens.first_where(token => not is_inside(token.span, document.text)) is some(token) {
    fail BadToken { span: token.span }
  }

  var sorted = tokens.filter(token => token.span.start < token.span.end)
  sorted.sort_by(token => token.span.start)
  for index in 1..sorted.size {
    invariant are_in_order(sorted[..min(index, sorted.size)])

    span = sorted[index].span
    if span.start < sorted[index - 1].span.end { fail BadToken { span } }
  }

  Tokenized { document, tokens: sorted }
}

// Whether a span runs forward, from one character's edge in the text to another's.
pub fn is_inside(span: Span, text: Str) -> Bool {
  span.start <= span.end and text.is_boundary(span.start) and text.is_boundary(span.end)
}

pub fn Tokenized.spelling(self, span: Span) -> Str {
  proved require rules.fits(span, @document.text)

  @document.text[span.start..span.end]
}

// Returns the token that holds the byte at an offset.
pub fn Tokenized.token_at(self, offset: Int) -> Token? {
  claim if result is some(token) { @tokens.has(token) and token.span.holds(offset) }
  claim every token in @tokens {
    if token.span.holds(offset) { result == token }
  }

  token = try @tokens.get(@tokens.partition_point(each => each.span.start <= offset) - 1)
  if offset < token.span.end { token } else { none }
}

// Whether a span overlaps two or more tokens.
pub fn Tokenized.has_two_in(self, span: Span) -> Bool {
  proved require span.start < span.end
  claim result == rules.lies_across_two(@tokens, span)

  first = @tokens.partition_point(each => each.span.end <= span.start)
  @tokens.get(first + 1) is some(second) and second.span.start < span.end
}

// Whether a token starts or ends at an offset.
pub fn Tokenized.has_edge_at(self, offset: Int) -> Bool {
  claim result == rules.is_token_edge(@tokens, offset)

  token = @tokens.get(@tokens.partition_point(each => each.span.end < offset)) else return false
  token.span.start == offset or token.span.end == offset
}

// Returns the first start or end of a token that's after an offset.
pub fn Tokenized.edge_after(self, offset: Int) -> Int? {
  claim if result is some(edge) {
    offset < edge and rules.is_token_edge(@tokens, edge) and @document.text.is_boundary(edge)
  }

  claim every between in offset + 1..(result else @document.text.size) {
    not rules.is_token_edge(@tokens, between)
  }

  token = try @tokens.get(@tokens.partition_point(each => each.span.end <= offset))
  if offset < token.span.start { token.span.start } else { token.span.end }
}

// Whether these are the tokens that were declared, apart from the empty ones.
pub spec fn Tokenized.has_just(self, declared: [Token]) -> Bool {
  every token: Token {
    @tokens.has(token) == (declared.has(token) and token.span.start < token.span.end)
  }
}
