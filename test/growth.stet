// Checks that no shape of input takes time that grows with the square of its size. Each case needs
// about a tenth of its limit or less, and would need several times the limit if it did grow so.

import tasks
import ../mapcheck { Entry, Position, Rename, Span, Stage, simple_tokens, verify }

const cpu_limit = 5s

data TooSlow { cases: Int }

fn at(line: Int, column: Int) -> Position { Position { line, column } }

fn stage_of(input: Str, output: Str, entries: [Entry]) -> Stage {
  Stage {
    name: "growth",
    input,
    output,
    input_tokens: simple_tokens(input),
    output_tokens: simple_tokens(output),
    entries,
  }
}

fn is_quick(title: Str, build: concurrent fn() -> Stage) -> Bool {
  started = Clock.monotonic()
  tasks.isolated(limits: tasks.Limits { cpu: :total(cpu_limit) }, () => {
    _ = verify([build()])
  }) catch tasks.StopReport(_) {
    Console.print("{title}: TOO SLOW")
    return false
  }

  Console.print("{title}: {Clock.monotonic() - started}")
  true
}

fn table_of_zeros() -> Stage {
  zeros = "0, ".repeat(30_000)
  stage_of(zeros, " " + zeros, [Entry.copied(at(1, 1), at(1, zeros.size + 1), at(1, 1))])
}

fn overlapping_generated_spans() -> Stage {
  text = " ".repeat(4_000_000)
  generated = List.filled_by(200_000, start => Span { start, end: text.size })
  Stage { ..stage_of("", text, []), generated }
}

fn names_that_lead_to_a_huge_token() -> Stage {
  huge = "'{"a".repeat(4_000_000)}'"
  renames = List.filled_by(50, n => Rename { original: "v{n}", renamed: "x" })
  Stage { ..stage_of(huge, "x ".repeat(30_000), [Entry.point(at(1, 1), at(1, 1))]), renames }
}

fn quotes_that_never_close() -> Stage { stage_of(`\"\'`.repeat(200_000), "", []) }

fn main() {
  var results: List<Bool> = [
    is_quick("a table of zeros", table_of_zeros),
    is_quick("overlapping generated spans", overlapping_generated_spans),
    is_quick("names that lead to a huge token", names_that_lead_to_a_huge_token),
    is_quick("quotes that never close", quotes_that_never_close),
  ]

  if results.has(false) { fail TooSlow { cases: results.count(each => not each) } }
}
