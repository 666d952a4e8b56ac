import ./positions { Position, Span }
import ./tokens { Token }

pub fn at(line: Int, column: Int) -> Position { Position { line, column } }

pub fn span(start: Int, end: Int) -> Span { Span { start, end } }

pub fn name_token(start: Int, end: Int) -> Token { Token { span: span(start, end), kind: :name } }
