import system { FakeLog, FakeStdout }

test "the bundle's wrong name is found in its own source" {
  var stdout = FakeStdout.new()
  code = with Console = edit stdout, Log = FakeLog.new() { main() }
  expect code == 0
  expect stdout.out.utf8_lossy() == """
    The mappings first go wrong at stage 0, bundle.
    Stage 0, bundle: wrong, 4 anchors checked
      wrong origin: `t` at 0:16 leads to `total` at 0:5 in b.js
      bad entry: entry 5, from 0:16 to source 0:5 in b.js: its name `price` doesn't fit its source
    `show` comes from 0:0 in b.js.

    """
}
