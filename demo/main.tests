import system { FakeLog, FakeStdout }

test "the demo finds the header's drift, and is clean once that's corrected" {
  var stdout = FakeStdout.new()
  code = with Console = edit stdout, Log = FakeLog.new() { main() }
  expect code == 0
  expect stdout.out.utf8_lossy() == """
    The mappings first go wrong at stage 0, compile.
    Stage 0, compile: wrong, 5 anchors checked
      drift: 5 anchors fail from 3:5 to 4:11. To fix them, move the output positions 2 lines down
      unmapped: `var total = price * 2\\nshow(total)` at 3:1
      broken trail: `t` at 0:17 in the output of stage 1, since `total` at 3:5 has no entry
      broken trail: `price` at 0:19 in the output of stage 1, since `price` at 3:13 has no entry
      broken trail: 3 not shown
    Stage 1, minify: clean, 6 anchors checked

    With the correction made:
    No faults were found.
    Stage 0, compile: clean, 5 anchors checked
    Stage 1, minify: clean, 6 anchors checked
    The last `t` comes from 2:6 in the author's text.

    """
}
