// Checks that a translator's position mappings lead back to the right original text, and finds the
// stage at which a chain of mappings first goes wrong.

pub module

import ./core/mapping
import ./core/positions

pub type Base = positions.Base

pub type Position = positions.Position
pub type Span = positions.Span
pub type Numbering = positions.Numbering
pub type Unit = positions.Unit
pub type Entry = mapping.Entry
