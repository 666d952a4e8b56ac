// Checks that each name and literal in a stage's output leads to its own text in the input.

import ./positions { Excerpt, Position, Span }
import ./stages { IndexedStage }
import ./tokens { Token }

// An output token that has to lead to a matching input token.
pub data Anchor { span: Span, position: Position }

// An anchor that didn't pass, and what it leads to instead.
pub data WrongOrigin { anchor: Excerpt, found: Found }

pub type Found =
  | no_entry
  | out_of_bounds(Position)
  | between_tokens(Position)
  | inside_token(Position, Excerpt)
  | other_token(Excerpt)

pub WrongOrigin is Shown {
  fn text(self) -> Text {
    match @found {
      :no_entry => "{@anchor} has no entry"
      :out_of_bounds(source) => "{@anchor} leads to {source}, which is outside the input"
      :between_tokens(source) => "{@anchor} leads to {source}, where there's no token"
      :inside_token(source, token) => "{@anchor} leads to {source}, which is inside {token}"
      :other_token(token) => "{@anchor} leads to {token}"
    }
  }
}

// Returns the stage's anchors, in order.
pub fn anchors_of(stage: IndexedStage) -> List<Anchor> {
  claim are_in_order(result)
  claim every anchor in result {
    anchor.position == stage.output.document.position_of(anchor.span.start)
      and any token in stage.output.tokens { token.span == anchor.span and is_anchor(stage, token) }
  }

  claim every token in stage.output.tokens {
    if is_anchor(stage, token) {
      any anchor in result { anchor.span == token.span }
    }
  }

  stage.output.tokens.filter(token => is_anchor(stage, token)).map(token => Anchor {
    span: token.span,
    position: stage.output.document.position_of(token.span.start),
  })
}

pub spec fn are_in_order(anchors: [Anchor]) -> Bool {
  every i, anchor in anchors {
    anchor.span.start < anchor.span.end
      and every j in 0..i { anchors[j].span.end <= anchor.span.start }
  }
}

// A token that's even partly generated can't be expected to match anything.
fn is_anchor(stage: IndexedStage, token: Token) -> Bool {
  claim result
    == (token.kind != :other
      and every offset in token.span.start..token.span.end { not stage.generated.has(offset) })

  token.kind is :name | :literal and not stage.generated.overlaps(token.span)
}

pub fn passes(stage: IndexedStage, anchor: Anchor) -> Bool {
  claim result == leads_to_match(stage, anchor, stage.mapping.source_of(anchor.position))

  stage.mapping.source_of(anchor.position) is some(source) and matches_at(stage, anchor, source)
}

pub fn matches_at(stage: IndexedStage, anchor: Anchor, source: Position) -> Bool {
  stage.input.document.offset_of(source) is some(offset)
    and matching_token(stage, anchor.span, offset) is not none
}

// Returns the input token that starts at an offset, if it's spelled like the output in `span` or
// was renamed to it.
pub fn matching_token(stage: IndexedStage, span: Span, offset: Int) -> Token? {
  claim (result is not none) == has_match(stage, span, offset)

  token = try stage.input.token_at(offset)
  is_match = token.span.start == offset
    and stage.renames.allows(stage.input.spelling(token.span), stage.output.spelling(span))

  if is_match { token } else { none }
}

pub fn wrong_origins(stage: IndexedStage, anchors: [Anchor]) -> List<WrongOrigin> {
  claim every wrong in result {
    any anchor in anchors {
      anchor.span == wrong.anchor.span and not passes(stage, anchor)
    }
  }

  claim every anchor in anchors {
    passes(stage, anchor) or any wrong in result { wrong.anchor.span == anchor.span }
  }

  anchors
    .filter(anchor => not passes(stage, anchor))
    .map(anchor => wrong_origin(stage, anchor.span))
}

pub fn wrong_origin(stage: IndexedStage, span: Span) -> WrongOrigin {
  anchor = stage.output.document.excerpt(span)
  found = found_from(stage, anchor.start)
  WrongOrigin { anchor, found }
}

// Describes what an output position leads to.
fn found_from(stage: IndexedStage, position: Position) -> Found {
  source = stage.mapping.source_of(position) else return :no_entry
  offset = stage.input.document.offset_of(source) else return :out_of_bounds(source)
  token = stage.input.token_at(offset) else return :between_tokens(source)
  excerpt = stage.input.document.excerpt(token.span)
  if token.span.start == offset { :other_token(excerpt) } else { :inside_token(source, excerpt) }
}

// The rule for anchors: an input token starts just at the source, and has the anchor's spelling or
// was declared as renamed to it.
pub spec fn leads_to_match(stage: IndexedStage, anchor: Anchor, source: Position?) -> Bool {
  source is some(position)
    and stage.input.document.offset_of(position) is some(offset)
    and has_match(stage, anchor.span, offset)
}

spec fn has_match(stage: IndexedStage, span: Span, offset: Int) -> Bool {
  any token in stage.input.tokens {
    token.span.start == offset
      and stage.input.document.text.slice(token.span.start, token.span.end) is some(original)
      and stage.output.document.text.slice(span.start, span.end) is some(spelling)
      and stage.renames.allows(original, spelling)
  }
}
