import system { FakeLog, FakeStdout }

test "the forgotten header is one drift" {
  var stdout = FakeStdout.new()
  code = with Console = edit stdout, Log = FakeLog.new() { main() }
  expect code == 0
  expect stdout.out.utf8_lossy() == """
    The mappings first go wrong at stage 0, compile.
    Stage 0, compile: wrong, 3 anchors checked
      drift: 3 anchors fail from 3:1 to 3:18. To fix them, move the output positions 2 lines down
      unmapped: `total = price * 2` at 3:1

    """
}
