// Checks that a translator's position mappings lead back to the right original text, and finds the
// stage at which a chain of mappings first goes wrong.

pub module

import ./core/lexer
import ./core/mapping
import ./core/positions
import ./core/stages
import ./core/tokens
import ./core/renames

pub type Rename = renames.Rename

pub type Base = positions.Base

pub type Position = positions.Position
pub type Span = positions.Span
pub type Numbering = positions.Numbering
pub type Unit = positions.Unit
pub type Entry = mapping.Entry
pub type Token = tokens.Token
pub type Kind = tokens.Kind
pub type Stage = stages.Stage

// Splits a text into names, numbers, quoted strings and single marks, for a quick test of a
// language that looks like C. The keywords get the kind `:other`. It doesn't know about comments.
pub fn simple_tokens(text: Str, keywords: [Str] = []) -> List<Token> {
  lexer.simple_tokens(text, keywords)
}
