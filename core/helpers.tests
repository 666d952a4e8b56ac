import ./lexer { simple_tokens }
import ./mapping { Entry }
import ./positions { Position, Span }
import ./stages { Stage }
import ./tokens { Token }

pub fn at(line: Int, column: Int) -> Position { Position { line, column } }

pub fn span(start: Int, end: Int) -> Span { Span { start, end } }

pub fn name_token(start: Int, end: Int) -> Token { Token { span: span(start, end), kind: :name } }

// A stage whose tokens come from the simple lexer.
pub fn stage_of(input: Str, output: Str, entries: [Entry], generated: [Span] = []) -> Stage {
  Stage {
    name: "test",
    input,
    output,
    input_tokens: simple_tokens(input),
    output_tokens: simple_tokens(output),
    entries,
    generated,
  }
}
