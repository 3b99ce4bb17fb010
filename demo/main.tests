import system { FakeLog, FakeStdout }

test "the demo goes from 1.4.2 to 2.0.0" {
  var stdout = FakeStdout.new()
  code = with Console = edit stdout, Log = FakeLog.new() { main() }
  expect code == 0
  expect stdout.out.utf8_lossy().lines() == [
    "1.4.2+ci.88 stays: internal changes alone can only make a pre-release",
    "1.4.2+ci.88 -> 2.0.0-beta.1 (breaking: Remove --xml)",
    "2.0.0-beta.1 -> 2.0.0-rc.1 (fix: Handle empty files)",
    "2.0.0-rc.1 stays: starting that channel would give a version below the last one",
    "2.0.0-rc.1 -> 2.0.0-rc.2 (internal: Tidy the tests)",
    "2.0.0-rc.2 -> 2.0.0+ci.97 (breaking: Remove --xml)",
  ]
}
