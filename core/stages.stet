// What the tester supplies for one stage, and the indexed form that the checks read.

import ./generated { Generated }
import ./inputs { InputLabel, Input }
import ./mapping { Entry, Lead, Mapping }
import ./names { Names }
import ./positions { Document, Numbering, Span }
import ./renames { Rename, Renames }
import ./rules
import ./sourceless
import ./tokens { Token, Tokenized, is_inside }

// One run of one translator. Tokens and generated text are given in byte offsets, and entries in
// the translator's own numbering.
pub data Stage {
  name: Text,
  input: Text = "",
  output: Text,
  input_tokens: List<Token> = [],
  output_tokens: List<Token>,
  entries: List<Entry>,
  // The parts of the output that the translator made up.
  generated: List<Span> = [],
  renames: List<Rename> = [],
  numbering: Numbering = Numbering {},
  // Named inputs, in place of `input` and `input_tokens`. Only the first stage of a chain may have
  // more or fewer than one.
  inputs: List<Input>? = none,
  // The names that entries give by index.
  names: List<Text> = [],
  // Whether the output tokens of the kind `:other` need no origin.
  allows_unmapped_others: Bool = false,
}

// Returns the spans of output where an entry with no source wins. If the translator made that text
// up, add them to `generated`.
pub fn Stage.sourceless_spans(self) -> List<Span> { sourceless.spans_of(self) }

// A mistake in what the tester supplied. A mistake in the entries is a finding instead.
pub data InvalidStage { name: Text, mistake: Mistake }

pub type Mistake =
  | input_token(Span)
  | output_token(Span)
  | generated_span(Span)
  | not_previous_output
  | not_one_input
  // As `input_token`, in a stage that has several inputs.
  | input_token_in(InputLabel, Span)
  | input_and_inputs

pub InvalidStage is Shown {
  fn text(self) -> Text {
    bad_token = "is out of bounds, splits a character or overlaps another token"
    problem = match @mistake {
      :input_token(span) => "the input token at {span} {bad_token}"
      :input_token_in(input, span) => "the input token at {span} in {input} {bad_token}"
      :output_token(span) => "the output token at {span} {bad_token}"
      :generated_span(span) => "the generated text at {span} is out of bounds or splits a character"
      :not_previous_output => "its input isn't the output of the stage before it"
      :not_one_input => "it needs exactly one input, since it isn't the first stage"
      :input_and_inputs => "it has `inputs`, so it can't have an `input` or `input_tokens` too"
    }

    "stage {@name}: {problem}"
  }
}

pub type IndexedStage {
  pub readonly declared: ProofOnly<Stage>,
  pub readonly name: Text,
  pub readonly inputs: List<Tokenized>,
  // This has a label for each input if there are several, and is empty otherwise.
  labels: List<Frozen<InputLabel>>,
  pub readonly output: Tokenized,
  pub readonly entries: List<Entry>,
  pub readonly mapping: Mapping,
  pub readonly generated: Generated,
  pub readonly renames: Renames,
  pub readonly names: Names,
  allows_unmapped_others: Bool,
}
  // The checks read just what the tester gave.
  claim rules.is_valid(@declared)
  claim are_inputs_of(@inputs, @declared) and are_labels_of(@labels, @declared)
  claim @output.document.text == @declared.output
  claim @output.document.numbering == @declared.numbering
  claim @output.has_just(@declared.output_tokens)
  claim @entries == @declared.entries and @mapping.entries == @declared.entries
  claim @generated.has_just(@declared.generated)
    and @generated.output_size() == @declared.output.size
  claim @renames.has_just(@declared.renames, @inputs)
  claim @names.declared == @declared.names and @names.is_right_for(@inputs)
  claim @allows_unmapped_others == @declared.allows_unmapped_others

spec fn are_inputs_of(inputs: [Tokenized], stage: Stage) -> Bool {
  inputs.size == rules.input_count(stage)
    and every index, input in inputs { is_input_of(input, stage, index) }
}

spec fn is_input_of(input: Tokenized, stage: Stage, index: Int) -> Bool {
  input.document.text == rules.input_text(stage, index)
    and input.document.numbering == stage.numbering
    and input.has_just(rules.input_tokens(stage, index))
}

spec fn are_labels_of(labels: [Frozen<InputLabel>], stage: Stage) -> Bool {
  labels.size == (if rules.input_count(stage) > 1 { rules.input_count(stage) } else { 0 })
    and every index, label in labels { rules.is_label_of(stage, index, label) }
}

pub spec fn declared(stages: [IndexedStage]) -> List<Stage> { stages.map(stage => stage.declared) }

pub fn IndexedStage.new(stage: Stage) -> IndexedStage fails InvalidStage {
  claim succeeds == rules.is_valid(stage)
  claim if succeeds { result.declared == stage }

  name = stage.name
  labels = labels_of(stage)
  inputs = inputs_of(stage, labels)
  output = Tokenized(Document(stage.output, stage.numbering), stage.output_tokens) catch bad {
    fail InvalidStage { name, mistake: :output_token(bad.span) }
  }

  if stage.generated.first_where(span => not is_inside(span, stage.output)) is some(span) {
    fail InvalidStage { name, mistake: :generated_span(span) }
  }

  renames = Renames(stage.renames, inputs)
  names = Names(stage.names, inputs)
  IndexedStage {
    declared: proof_only(stage),
    name,
    inputs,
    labels,
    output,
    entries: stage.entries,
    mapping: Mapping(stage.entries),
    generated: Generated(stage.generated, stage.output.size),
    renames,
    names,
    allows_unmapped_others: stage.allows_unmapped_others,
  }
}

fn labels_of(stage: Stage) -> List<Frozen<InputLabel>> {
  claim are_labels_of(result, stage)

  inputs = stage.inputs else return []
  if inputs.size == 1 { return [] }
  List.filled_by(inputs.size, index => Frozen.of(InputLabel { index, name: inputs[index].name }))
}

fn inputs_of(stage: Stage, labels: [Frozen<InputLabel>]) -> List<Tokenized> fails InvalidStage {
  claim succeeds == rules.has_valid_inputs(stage)
  claim if succeeds { are_inputs_of(result, stage) }

  inputs = stage.inputs else return [tokenized(stage, stage.input, stage.input_tokens, none)]
  if not stage.input.is_empty() or not stage.input_tokens.is_empty() {
    fail InvalidStage { name: stage.name, mistake: :input_and_inputs }
  }

  var indexed = List<Tokenized>()
  for index, input in inputs {
    indexed.push(tokenized(stage, input.text, input.tokens, labels.get(index)))
  }

  indexed
}

fn tokenized(stage: Stage, text: Str, tokens: [Token], label: Frozen<InputLabel>?) -> Tokenized
    fails InvalidStage {
  Tokenized(Document(text, stage.numbering), tokens) catch bad {
    input = label else fail InvalidStage { name: stage.name, mistake: :input_token(bad.span) }
    fail InvalidStage { name: stage.name, mistake: :input_token_in(input.value, bad.span) }
  }
}

// Returns the text of the stage's input, unless it has more or fewer than one.
pub fn only_input(stage: Stage) -> Str? {
  claim result
    == if rules.input_count(stage) == 1 { some(rules.input_text(stage, 0)) } else { none }

  inputs = stage.inputs else return stage.input
  if inputs.size == 1 { inputs[0].text } else { none }
}

// Returns the label of the input with this index, if it's one of several.
pub fn IndexedStage.label_of(self, input: Int?) -> Frozen<InputLabel>? {
  claim rules.says_which_input(@declared, input, result)

  @labels.get(try input)
}

// Whether the byte at an output offset is in a token that the stage may leave unmapped.
pub fn IndexedStage.is_excused(self, offset: Int) -> Bool {
  claim result == rules.is_excused(@declared, offset)

  @allows_unmapped_others and @output.token_at(offset)?.kind == :other
}

// Returns where the entries say that an output offset came from.
pub fn IndexedStage.lead_at(self, offset: Int) -> Lead? {
  proved require @declared.output.is_boundary(offset)
  claim result == rules.lead_at(@declared, offset)

  @mapping.source_of(@output.document.position_of(offset))
}

// Returns the offset of a lead in its own input, or none if there's no such input or position.
pub fn IndexedStage.offset_of(self, lead: Lead) -> Int? {
  claim result == rules.offset_of(@declared, lead)

  (try @inputs.get(lead.input)).document.offset_of(lead.position)
}

// Returns the token of a lead's input that starts just there.
pub fn IndexedStage.token_starting_at(self, lead: Lead) -> Token? {
  claim if result is some(token) {
    0 <= lead.input < @inputs.size
      and @inputs[lead.input].tokens.has(token)
      and rules.offset_of(@declared, lead) == token.span.start
  }

  claim every token in rules.input_tokens(@declared, lead.input) {
    if token.span.start < token.span.end and rules.offset_of(@declared, lead) == token.span.start {
      result == token
    }
  }

  offset = try @offset_of(lead)
  token = try @inputs[lead.input].token_at(offset)
  if token.span.start == offset { token } else { none }
}

// Whether a lead has a name, and is the start of a token that it fits.
pub fn IndexedStage.has_fitting_name(self, lead: Lead) -> Bool {
  claim result == rules.has_fitting_name(@declared, lead)

  lead.name is some(name)
    and @token_starting_at(lead) is some(token)
    and @names.fits(name, lead.input, token)
}

// Returns the offset that an output offset leads to, in its entry's input. It's none if no entry
// covers it, or the one that wins has no source, names an input that isn't listed, or leads out of
// bounds.
pub fn IndexedStage.origin_of(self, offset: Int) -> Int? {
  proved require @declared.output.is_boundary(offset)
  claim result == rules.origin_at(@declared, offset)

  @offset_of(try @lead_at(offset))
}
