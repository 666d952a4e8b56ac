// Reads and checks the map of a minified bundle, of a million segments and 5,000 sources, and then
// smaller ones that are wrong. Each has to end within a limit.

import json
import tasks
import ../mapcheck { StageReport, read_source_map, simple_tokens, verify }

// A right map needs a tenth of this or less.
const cpu_limit = 30s

const source_count = 5000

data Unexpected { shape: Text }

// Each line of a source, such as `v0042 = price + 1`, becomes `a=b+1 `, with five segments.
data Bundle { map: Text, output: Text }

fn bundle_of(lines: Size, source_header: Str, output_header: Str) -> Bundle {
  var sources = List<Text>(), contents = List<Text>(), names: List<Text> = ["price"]
  var mappings = ""
  for index in 0..source_count {
    sources.push("src/{index}.js")
    names.push("v{index.zero_pad(4)}")
    contents.push(source_header + "{names[index + 1]} = price + 1\n".repeat(lines))
    for line in 0..lines {
      if index > 0 or line > 0 { mappings.push(',') }
      first: [Int; 4] = if line > 0 {
        [2, 0, 1, -16]
      } else if index > 0 {
        [2, 1, 1 - lines, -16]
      } else {
        [0, 0, 0, 0]
      }

      for step in first { add_number(edit mappings, step) }
      add_number(edit mappings, index + 1)
      mappings.add(",CAAM,CAAE")
      add_number(edit mappings, -(index + 1))
      mappings.add(",CAAM,CAAE")
    }
  }

  map = json.object()
    .int("version", 3)
    .texts("sources", sources)
    .texts("sourcesContent", contents)
    .texts("names", names)
    .text("mappings", mappings)
    .finish()
  Bundle { map, output: output_header + "a=b+1 ".repeat(lines * source_count) }
}

fn add_number(edit mappings: Text, number: Int) {
  alphabet = "ABCDEFGHIJKLMNOPQRSTUVWXYZabcdefghijklmnopqrstuvwxyz0123456789+/"
  var bits = 2 * number.abs() + Int(number < 0)
  while bits >= 32 {
    mappings.push(alphabet[32 + bits % 32])
    bits /= 32
  }

  mappings.push(alphabet[bits])
}

fn report_of(bundle: Bundle) -> StageReport {
  map = read_source_map(bundle.map)
  stage = map.stage(
    "bundle",
    bundle.output,
    simple_tokens(bundle.output),
    source => simple_tokens(source.text),
  )
  verify([stage]).stages[0]
}

fn check(shape: Str, bundle: Bundle, is_expected: fn(StageReport) -> Bool) {
  started = Clock.monotonic()
  report = tasks.isolated(limits: tasks.Limits { cpu: :total(cpu_limit) }, () => report_of(bundle))
  Console.print("{shape}: {report.anchor_count} anchors, {Clock.monotonic() - started}")
  if not is_expected(report) { fail Unexpected { shape } }
}

fn has_one_drift(report: StageReport) -> Bool {
  report.drifts.size == 1 and report.unexplained().is_empty()
}

// An argument sets the lines of each source in the wrong maps, where 40 make a million segments.
fn main() {
  lines = Env.args().first().map(arg => arg.to_int() else panic("expected a number")) else 4

  check(
    "a right map",
    bundle_of(40, "", ""),
    report => report.is_clean() and report.anchor_count == 600_000,
  )
  check("a header in the output", bundle_of(lines, "", "\n\n"), has_one_drift)
  check("a header in each source", bundle_of(lines, "\n\n", ""), has_one_drift)
}
