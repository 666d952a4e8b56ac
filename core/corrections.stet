// Offset corrections, and whether one fixes an anchor.

import ./anchors { Anchor, matching_token }
import ./mapping { Extent, Lead }
import ./positions { Position }
import ./rules
import ./stages { IndexedStage }

// Which positions of the entries are off: their sources, or their starts and ends.
pub type Side = source | output

// Says to add these lines and columns to one side of every entry.
pub data Correction { side: Side, lines: Int, columns: Int }

pub Correction is Shown {
  fn text(self) -> Text {
    var steps = List<Text>()
    if @lines != 0 { steps.push(movement(@lines, "line", "up", "down")) }
    if @columns != 0 { steps.push(movement(@columns, "column", "left", "right")) }
    "move the {@side.name} positions {steps.join(" and ")}"
  }
}

fn movement(count: Int, unit: Str, backward: Str, forward: Str) -> Text {
  distance = i128(count).abs()
  plural = if distance == 1 { "" } else { "s" }
  "{distance} {unit}{plural} {if count < 0 { backward } else { forward }}"
}

pub fn Correction.lines_alone(self) -> Correction { Correction { ..self, columns: 0 } }

// Whether an anchor passes once the correction is made.
pub fn fixes(correction: Correction, stage: IndexedStage, anchor: Anchor) -> Bool {
  proved require anchor.is_in(stage.declared)
  claim result == rules.passes_with(stage.declared, anchor.span, correction)

  correction.source_of(stage, anchor.position) is some(lead)
    and matching_token(stage, anchor.span, lead) is not none
}

// It's the entry that moves, and not the answer, since a copy's later lines keep their columns.
fn Correction.source_of(self, stage: IndexedStage, position: Position) -> Lead? {
  match @side {
    :source => {
      extent = try stage.mapping.extent_at(position)
      Extent { ..extent, source: try moved(extent.source, @lines, @columns) }.source_of(position)
    }
    :output => {
      extent = try stage.mapping.extent_at(try moved(position, -i128(@lines), -i128(@columns)))
      Extent { ..extent, start: try moved(extent.start, @lines, @columns) }.source_of(position)
    }
  }
}

// An Int, or the opposite of one.
type Distance = i128 where -(1 << 63) <= it <= 1 << 63

fn moved(position: Position, lines: Distance, columns: Distance) -> Position? {
  line = try Int.of(position.line + lines)
  Position { line, column: try Int.of(position.column + columns) }
}
