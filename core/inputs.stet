// The inputs of a stage that may read several, such as a bundler.

import ./positions { escaped }
import ./tokens { Token }

// Its positions count from its own start. The name is only for findings, and needn't be unique.
pub data Input { name: Text, text: Text, tokens: List<Token> }

// Says which of a stage's several inputs a position is in. The findings in one input share a label.
pub data InputLabel { index: Int, name: Text }

pub InputLabel is Shown {
  fn text(self) -> Text {
    if @name.is_empty() { "source {@index}" } else { escaped(@name) }
  }
}

// The words that follow a position, which are none if the stage has just one input.
pub fn in_input(label: Frozen<InputLabel>?) -> Text {
  if label is some(input) { " in {input}" } else { "" }
}
