// Checks a chain of two stages. A compiler adds a header of two lines, and a minifier then shortens
// the result. The first run has a common bug: the compiler's entries don't allow for the header.

import ../mapcheck { Chain, Entry, Numbering, Position, Rename, Span, Stage, simple_tokens }

const keywords: List<Str> = ["let", "var"]

const source = "let total = price * 2\nshow(total)\n"
const header = "// Generated by the demo\n'use strict'\n"
const compiled = header + "var total = price * 2\nshow(total)\n"
const minified = "'use strict';var t=price*2;show(t)"

fn at(line: Int, column: Int) -> Position { Position { line, column } }

// The compiler keeps the layout, so one entry covers all that it read.
fn compile_stage(first_line: Int) -> Stage {
  Stage {
    name: "compile",
    input: source,
    output: compiled,
    input_tokens: simple_tokens(source, keywords),
    output_tokens: simple_tokens(compiled, keywords),
    entries: [Entry.copied(at(first_line, 1), at(first_line + 2, 1), at(1, 1))],
    generated: [Span { start: 0, end: header.size }],
  }
}

// The minifier writes a JavaScript source map, which counts from 0.
fn minify_stage() -> Stage {
  // Each is a column of the output, and then a line and a column of the input.
  segments = [(0, 1, 0), (13, 2, 0), (17, 2, 4), (19, 2, 12), (25, 2, 20), (27, 3, 0), (32, 3, 5)]
  Stage {
    name: "minify",
    input: compiled,
    output: minified,
    input_tokens: simple_tokens(compiled, keywords),
    output_tokens: simple_tokens(minified, keywords),
    entries: segments.map(((start, line, column)) => Entry.point(at(0, start), at(line, column))),
    renames: [Rename { original: "total", renamed: "t" }],
    numbering: Numbering.source_map(),
  }
}

fn main() {
  buggy = Chain([compile_stage(first_line: 1), minify_stage()])
  Console.print(buggy.verify().summary(max_per_kind: 2))

  mended = Chain([compile_stage(first_line: 3), minify_stage()])
  Console.print("\nWith the correction made:\n{mended.verify()}")
  if mended.trace(at(0, 32)) is some(:source(position)) {
    Console.print("The last `t` comes from {position} in the author's text.")
  }
}
