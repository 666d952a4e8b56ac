// README.md's first example: one stage, whose entry doesn't allow for a header of two lines.

import ../mapcheck { Entry, Position, Span, Stage, simple_tokens, verify }

fn at(line: Int, column: Int) -> Position { Position { line, column } }

fn main() {
  input = "total = price * 2\n"
  header = "// Generated\n\n"
  output = header + input
  stage = Stage {
    name: "compile",
    input,
    output,
    input_tokens: simple_tokens(input),
    output_tokens: simple_tokens(output),
    // The translator forgot its header: this should run from 3:1 to 4:1.
    entries: [Entry.copied(at(1, 1), at(2, 1), at(1, 1))],
    generated: [Span { start: 0, end: header.size }],
  }

  Console.print(verify([stage]).text())
}
