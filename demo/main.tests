import system { FakeLog, FakeStdout }

test "the secret reaches the header and not the log" {
  var stdout = FakeStdout.new()
  code = with Console = edit stdout, Log = FakeLog.new() { main() }
  expect code == 0
  expect stdout.out.utf8_lossy().lines() == [
    "The secret doesn't reach the log.",
    "The secret reaches the header:",
    "  secret -> text (call on line 2)",
    "  text -> trimmed",
    "  trimmed -> key (return to line 2)",
    "  key -> header",
    "The secret affects: secret, text, trimmed, key, header",
    "The log depends on: log, name, trimmed, text, form",
  ]
}
