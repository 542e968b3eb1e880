import system { FakeLog, FakeStdout }

test "the demo finds a clear string, one that can move, and one that can't" {
  var stdout = FakeStdout.new()
  code = with Console = edit stdout, Log = FakeLog.new() { main() }
  expect code == 0
  expect stdout.out.utf8_lossy().lines() == [
    "4 strings take 64 bytes.",
    "Setting from (20, 100) to (80, 400):",
    "  It's clear.",
    "Setting from (130, 120) to (220, 380):",
    "  It would cross string 1, set by Miss Ellie.",
    "  Move 20 m to port: (111, 127) to (201, 387).",
    "Setting from (50, 260) to (400, 260):",
    "  It would cross string 0, set by Miss Ellie.",
    "  It would cross string 1, set by Miss Ellie.",
    "  It would cross string 2, set by Osprey.",
    "  No shift of up to 100 m is clear.",
  ]
}
