// What the tester supplies for one stage, and the indexed form that the checks read.

import ./generated { Generated }
import ./mapping { Entry, Mapping }
import ./positions { Document, Numbering, Span }
import ./renames { Rename, Renames }
import ./rules
import ./tokens { Token, Tokenized, is_inside }

// One run of one translator. Tokens and generated text are given in byte offsets, and entries in
// the translator's own numbering.
pub data Stage {
  name: Text,
  input: Text,
  output: Text,
  input_tokens: List<Token>,
  output_tokens: List<Token>,
  entries: List<Entry>,
  // The parts of the output that the translator made up.
  generated: List<Span> = [],
  renames: List<Rename> = [],
  numbering: Numbering = Numbering {},
}

// A mistake in what the tester supplied. A mistake in the entries is a finding instead.
pub data InvalidStage { name: Text, mistake: Mistake }

pub type Mistake =
  | input_token(Span)
  | output_token(Span)
  | generated_span(Span)
  | not_previous_output

pub InvalidStage is Shown {
  fn text(self) -> Text {
    bad_token = "is out of bounds, splits a character or overlaps another token"
    problem = match @mistake {
      :input_token(span) => "the input token at {span} {bad_token}"
      :output_token(span) => "the output token at {span} {bad_token}"
      :generated_span(span) => "the generated text at {span} is out of bounds or splits a character"
      :not_previous_output => "its input isn't the output of the stage before it"
    }

    "stage {@name}: {problem}"
  }
}

pub type IndexedStage {
  pub readonly declared: ProofOnly<Stage>,
  pub readonly name: Text,
  pub readonly input: Tokenized,
  pub readonly output: Tokenized,
  pub readonly entries: List<Entry>,
  pub readonly mapping: Mapping,
  pub readonly generated: Generated,
  pub readonly renames: Renames,
}
  // The checks read just what the tester gave.
  claim rules.is_valid(@declared)
  claim @input.document.text == @declared.input and @output.document.text == @declared.output
  claim @input.document.numbering == @declared.numbering
  claim @output.document.numbering == @declared.numbering
  claim @input.has_just(@declared.input_tokens) and @output.has_just(@declared.output_tokens)
  claim @entries == @declared.entries and @mapping.entries == @declared.entries
  claim @generated.has_just(@declared.generated)
    and @generated.output_size() == @declared.output.size
  claim @renames.has_just(@declared.renames, @input)

pub spec fn declared(stages: [IndexedStage]) -> List<Stage> { stages.map(stage => stage.declared) }

pub fn IndexedStage.new(stage: Stage) -> IndexedStage fails InvalidStage {
  claim succeeds == rules.is_valid(stage)
  claim if succeeds { result.declared == stage }

  name = stage.name
  input = Tokenized(Document(stage.input, stage.numbering), stage.input_tokens) catch bad {
    fail InvalidStage { name, mistake: :input_token(bad.span) }
  }

  output = Tokenized(Document(stage.output, stage.numbering), stage.output_tokens) catch bad {
    fail InvalidStage { name, mistake: :output_token(bad.span) }
  }

  if stage.generated.first_where(span => not is_inside(span, stage.output)) is some(span) {
    fail InvalidStage { name, mistake: :generated_span(span) }
  }

  renames = Renames(stage.renames, input)
  IndexedStage {
    declared: proof_only(stage),
    name,
    input,
    output,
    entries: stage.entries,
    mapping: Mapping(stage.entries),
    generated: Generated(stage.generated, stage.output.size),
    renames,
  }
}

// Returns the input offset that an output offset leads to, or none if no entry covers it or its
// source is out of bounds.
pub fn IndexedStage.origin_of(self, offset: Int) -> Int? {
  proved require @declared.output.is_boundary(offset)
  claim result == rules.origin_at(@declared, offset)

  @input.document.offset_of(try @mapping.source_of(@output.document.position_of(offset)))
}
