// Verifies large stages of the shapes that could take quadratic time, and prints how long each
// took. An argument sets the number of lines.

import random
import ../mapcheck { Entry, Rename, Stage, StageReport, verify }
import ../tests/helpers { at, has_one_drift, stage_of }
import ./timing { argument_or, expect_report }

fn check(shape: Str, chain: [Stage], is_expected: fn(StageReport) -> Bool) {
  started = Clock.monotonic()
  expect_report(shape, verify(chain), started, is_expected)
}

fn main() {
  lines = argument_or(20_000)

  // Each line has five tokens, which start in the same columns.
  varied = List.filled_by(lines, line => "v{(line % 5000).zero_pad(4)} = é + {line}\n").join("")
  uniform = "xxxxx = é + 1\n".repeat(lines)
  var entries = List<Entry>()
  for line in 1..=lines {
    for column in [1, 7, 9, 11, 13] {
      entries.push(Entry.point(at(line, column), at(line, column)))
    }
  }

  right = stage_of(varied, varied, entries)
  check("three right stages", [right, right, right], report => report.is_clean())
  check("a header", [stage_of(varied, "\n\n" + varied, entries)], has_one_drift)

  shifted =
    entries.map(entry => Entry { ..entry, source: at(entry.source.line, entry.source.column + 1) })
  check("a drift in identical lines", [stage_of(uniform, uniform, shifted)], has_one_drift)

  var rng = random.new(1)
  scattered = entries.map(entry => Entry { ..entry, source: at(rng.below(lines), rng.below(14)) })
  check("random sources", [stage_of(uniform, uniform, scattered)], report => not report.is_clean())

  one_line = varied.replace("\n", " ")
  copy_all = Entry.copied(at(1, 2), at(1, one_line.char_count()), at(1, 1))
  check("one long line", [stage_of(one_line, "  " + one_line, [copy_all])], has_one_drift)

  nested =
    List.filled_by(lines, line => Entry.copied(at(line + 1, 1), at(lines + 1, 1), at(line + 1, 1)))
  check("deeply nested entries", [stage_of(varied, "\n" + varied, nested)], has_one_drift)

  // A minifier gives one short name to thousands of long ones.
  short = List.filled_by(lines, line => "xxxxx = é + {line}\n").join("")
  renames = List.filled_by(5000, n => Rename { original: "v{n.zero_pad(4)}", renamed: "xxxxx" })
  check(
    "many renames",
    [Stage { ..stage_of(varied, "\n\n" + short, entries), renames }],
    has_one_drift,
  )
}
