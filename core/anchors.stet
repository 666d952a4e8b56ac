// Checks that each name and literal in a stage's output leads to its own text in the input.

import ./inputs { InputLabel, in_input }
import ./mapping { Lead }
import ./positions { Excerpt, Position, Span }
import ./promises { names_its_input }
import ./rules
import ./stages { IndexedStage, Stage }
import ./tokens { Token }

// An output token that has to lead to a matching input token.
pub data Anchor { span: Span, position: Position }

// An anchor that didn't pass, and what it leads to instead.
pub data WrongOrigin {
  anchor: Excerpt,
  found: Found,
  // The input that `found` is in, if it's one of several.
  input: Frozen<InputLabel>? = none,
}

pub type Found =
  | no_entry
  | out_of_bounds(Position)
  | between_tokens(Position)
  | inside_token(Position, Excerpt)
  | other_token(Excerpt)
  // The stage has no input with this index.
  | unknown_input(Int)
  | no_source

pub WrongOrigin is Shown {
  fn text(self) -> Text {
    place = in_input(@input)
    match @found {
      :no_entry => "{@anchor} has no entry"
      :out_of_bounds(source) => {
        input = @input.map(label => "{label}") else "the input"
        "{@anchor} leads to {source}, which is outside {input}"
      }
      :between_tokens(source) => "{@anchor} leads to {source}{place}, where there's no token"
      :inside_token(source, token) => "{@anchor} leads to {source}{place}, which is inside {token}"
      :other_token(token) => "{@anchor} leads to {token}{place}"
      :unknown_input(index) => "{@anchor} leads to source {index}, which isn't listed"
      :no_source => "{@anchor} has an entry with no source"
    }
  }
}

// Returns the stage's anchors, in order.
pub fn anchors_of(stage: IndexedStage) -> List<Anchor> {
  claim are_anchors_of(result, stage.declared)

  var anchors = List<Anchor>()
  for done, token in stage.output.tokens {
    invariant are_in_order(anchors)
    invariant every anchor in anchors {
      anchor.is_in(stage.declared)
        and rules.is_anchor(stage.declared, anchor.span)
        and done > 0
        and anchor.span.end <= stage.output.tokens[done - 1].span.end
    }

    invariant every earlier in stage.output.tokens[..done] {
      if earlier.kind != :other and rules.avoids_generated(stage.declared, earlier.span) {
        any anchor in anchors { anchor.span == earlier.span }
      }
    }

    if not is_anchor(stage, token) { continue }
    position = stage.output.document.position_of(token.span.start)
    anchors.push(Anchor { span: token.span, position })
  }

  anchors
}

pub spec fn are_anchors_of(anchors: [Anchor], stage: Stage) -> Bool {
  are_in_order(anchors)
    and (every anchor in anchors { anchor.is_in(stage) and rules.is_anchor(stage, anchor.span) })
    and every token in stage.output_tokens {
      if rules.is_anchor(stage, token.span) {
        any anchor in anchors { anchor.span == token.span }
      }
    }
}

pub spec fn Anchor.is_in(self, stage: Stage) -> Bool {
  rules.fits(@span, stage.output) and rules.output_position(stage, @span.start) == @position
}

spec fn are_in_order(anchors: [Anchor]) -> Bool {
  every i, anchor in anchors {
    anchor.span.start < anchor.span.end
      and every j in 0..i { anchors[j].span.end <= anchor.span.start }
  }
}

// A token that's even partly generated can't be expected to match anything.
fn is_anchor(stage: IndexedStage, token: Token) -> Bool {
  proved require rules.fits(token.span, stage.declared.output)
  claim result == (token.kind != :other and rules.avoids_generated(stage.declared, token.span))

  token.kind is :name | :literal and not stage.generated.overlaps(token.span)
}

// Returns whether each anchor fails.
pub fn failing(stage: IndexedStage, anchors: [Anchor]) -> List<Bool> {
  proved require every anchor in anchors { anchor.is_in(stage.declared) }
  claim marks_the_failing(result, anchors, stage.declared)

  anchors.map(anchor => not passes(stage, anchor))
}

pub spec fn marks_the_failing(is_failing: [Bool], anchors: [Anchor], stage: Stage) -> Bool {
  is_failing.size == anchors.size
    and every index, anchor in anchors { is_failing[index] != rules.passes(stage, anchor.span) }
}

fn passes(stage: IndexedStage, anchor: Anchor) -> Bool {
  proved require anchor.is_in(stage.declared)
  claim result == rules.passes(stage.declared, anchor.span)

  stage.mapping.source_of(anchor.position) is some(lead)
    and matching_token(stage, anchor.span, lead) is not none
}

// Returns the input token that starts at a lead, if it's spelled like the output in `span` or was
// renamed to it, by the tester or by the lead's name.
pub fn matching_token(stage: IndexedStage, span: Span, lead: Lead) -> Token? {
  proved require rules.fits(span, stage.declared.output)
  claim (result is not none) == rules.has_match_at(stage.declared, lead, span)
  claim if result is some(token) {
    rules.offset_of(stage.declared, lead) == token.span.start
      and rules.is_match(stage.declared, lead, token.span, span)
  }

  token = try stage.token_starting_at(lead)
  spelling = stage.output.spelling(span)
  is_match = stage.inputs[lead.input].spelling(token.span) == spelling
    or stage.renames.allows(lead.input, token, spelling)
    or (lead.name is some(name)
      and stage.names.fits(name, lead.input, token)
      and is_output_token(stage, span))

  if is_match { token } else { none }
}

fn is_output_token(stage: IndexedStage, span: Span) -> Bool {
  claim result == rules.is_output_token(stage.declared, span)

  stage.output.token_at(span.start)?.span == span
}

pub fn wrong_origins(
  stage: IndexedStage,
  anchors: [Anchor],
  is_failing: [Bool],
) -> List<WrongOrigin> {
  proved require marks_the_failing(is_failing, anchors, stage.declared)
  proved require every anchor in anchors { anchor.is_in(stage.declared) }
  claim every wrong in result {
    rules.is_placed(stage.declared, wrong.anchor)
      and names_its_input(wrong, stage.declared)
      and not rules.passes(stage.declared, wrong.anchor.span)
      and any anchor in anchors { anchor.span == wrong.anchor.span }
  }

  claim every anchor in anchors {
    rules.passes(stage.declared, anchor.span)
      or any wrong in result { wrong.anchor.span == anchor.span }
  }

  var found = List<WrongOrigin>()
  for index, anchor in anchors {
    if is_failing[index] { found.push(wrong_origin(stage, anchor.span)) }
  }

  found
}

pub fn wrong_origin(stage: IndexedStage, span: Span) -> WrongOrigin {
  proved require rules.fits(span, stage.declared.output)
  claim result.anchor.span == span and rules.is_placed(stage.declared, result.anchor)
  claim names_its_input(result, stage.declared)

  anchor = stage.output.document.excerpt(span)
  lead = stage.mapping.source_of(anchor.start) else {
    is_sourceless = stage.mapping.extent_at(anchor.start) is some(extent) and extent.input is none
    return WrongOrigin { anchor, found: if is_sourceless { :no_source } else { :no_entry } }
  }

  WrongOrigin { anchor, found: found_at(stage, lead), input: stage.label_of(lead.input) }
}

fn found_at(stage: IndexedStage, lead: Lead) -> Found {
  input = stage.inputs.get(lead.input) else return :unknown_input(lead.input)
  source = lead.position
  offset = input.document.offset_of(source) else return :out_of_bounds(source)
  token = input.token_at(offset) else return :between_tokens(source)
  excerpt = input.document.excerpt(token.span)
  if token.span.start == offset { :other_token(excerpt) } else { :inside_token(source, excerpt) }
}
