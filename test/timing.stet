// What large.stet and large_map.stet share. It has no `main`, so it isn't run as a script.

import ../mapcheck { Report, StageReport }

pub data Unexpected { shape: Text }

// Returns the number that the script was given, or else its usual one.
pub fn argument_or(usual: Int) -> Int {
  Env.args().first().map(arg => arg.to_int() else panic("expected a number")) else usual
}

// Prints how long a report took to make, and fails unless its first stage is as expected.
pub fn expect_report(
  shape: Str,
  report: Report,
  started: MonotonicTime,
  is_expected: fn(StageReport) -> Bool,
) {
  Console.print("{shape}: {report.stages[0].anchor_count} anchors, {Clock.monotonic() - started}")
  if not is_expected(report.stages[0]) {
    Console.print(report.text())
    fail Unexpected { shape }
  }
}
