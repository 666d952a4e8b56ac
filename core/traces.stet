// Traces one position of the final output back to the author's text, without judging what it finds.

import ./inputs { InputLabel }
import ./positions { Position }
import ./promises { is_right_origin }
import ./rules
import ./stages { IndexedStage, declared }

// Where a position in the final output leads. A stage is given by its index, and the position
// beside it is in that stage's output.
pub type Origin =
  // A position in the first stage's input, if it has just one.
  | source(Position)
  | generated(Int, Position)
  // That stage has no entry for it, or the one that wins there has no source, names an input that
  // isn't listed, or leads out of bounds.
  | lost(Int, Position)
  // A position in one of the first stage's several inputs.
  | source_in(Frozen<InputLabel>, Position)

pub fn Origin.in_words(self) -> Text {
  match self {
    :source(position) => "{position} in the input"
    :source_in(input, position) => "{position} in {input}"
    :generated(stage, position) => "generated at {position} by stage {stage}"
    :lost(stage, position) => "lost at {position} by stage {stage}"
  }
}

// Stages are joined by byte offsets, so each may have its own numbering.
pub fn trace_back(stages: [IndexedStage], final_offset: Int) -> Origin {
  proved require rules.is_chain(declared(stages))
  proved require stages[stages.size - 1].declared.output.is_boundary(final_offset)
  claim is_right_origin(result, declared(stages), final_offset)

  var index = stages.size - 1, offset = final_offset
  loop {
    decreases index
    invariant 0 <= index < stages.size and stages[index].declared.output.is_boundary(offset)
    invariant rules.traced_to(declared(stages), final_offset, index) == offset

    stage = stages[index]
    position = stage.output.document.position_of(offset)
    if stage.generated.has(offset) { return :generated(index, position) }
    lead = stage.mapping.source_of(position) else return :lost(index, position)
    offset = stage.offset_of(lead) else return :lost(index, position)
    if index == 0 {
      input = stage.label_of(lead.input) else return :source(lead.position)
      return :source_in(input, lead.position)
    }

    index -= 1
  }
}
