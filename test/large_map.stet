// Reads and checks the map of a minified bundle, of a million segments and 5,000 sources, and then
// smaller ones that are wrong. Each has to end within a limit.

import tasks
import ../mapcheck { Report, StageReport, read_source_map, simple_tokens, verify }
import ../tests/helpers { add_number, has_one_drift, map_of }
import ./timing { argument_or, expect_report }

// A right map needs a tenth of this or less.
const cpu_limit = 30s

const source_count = 5000

// Each line of a source, such as `v0042 = price + 1`, becomes `a=b+1 `, with five segments.
data Bundle { map: Text, output: Text }

fn minified_bundle(lines: Size, source_header: Str, output_header: Str) -> Bundle {
  var contents = List<Text>(), names: List<Text> = ["price"]
  var mappings = ""
  for index in 0..source_count {
    names.push("v{index.zero_pad(4)}")
    contents.push(source_header + "{names[index + 1]} = price + 1\n".repeat(lines))
    for line in 0..lines {
      if index > 0 or line > 0 { mappings.push(',') }
      first: [Int; 4] = if line > 0 {
        [2, 0, 1, -16]
      } else if index > 0 {
        [2, 1, 1 - lines, -16]
      } else {
        [0, 0, 0, 0]
      }

      for step in first { add_number(edit mappings, step) }
      add_number(edit mappings, index + 1)
      mappings.add(",CAAM,CAAE")
      add_number(edit mappings, -(index + 1))
      mappings.add(",CAAM,CAAE")
    }
  }

  map = map_of(contents, mappings, names)
  Bundle { map, output: output_header + "a=b+1 ".repeat(lines * source_count) }
}

fn read_and_verify(bundle: Bundle) -> Report {
  map = read_source_map(bundle.map)
  stage = map.stage(
    "bundle",
    bundle.output,
    simple_tokens(bundle.output),
    source => simple_tokens(source.text),
  )
  verify([stage])
}

fn check(shape: Str, bundle: Bundle, is_expected: fn(StageReport) -> Bool) {
  started = Clock.monotonic()
  report =
    tasks.isolated(limits: tasks.Limits { cpu: :total(cpu_limit) }, () => read_and_verify(bundle))
  expect_report(shape, report, started, is_expected)
}

// An argument sets the lines of each source in the wrong maps, where 40 make a million segments.
fn main() {
  lines = argument_or(4)

  check(
    "a right map",
    minified_bundle(40, "", ""),
    report => report.is_clean() and report.anchor_count == 600_000,
  )
  check("a header in the output", minified_bundle(lines, "", "\n\n"), has_one_drift)
  check("a header in each source", minified_bundle(lines, "\n\n", ""), has_one_drift)
}
