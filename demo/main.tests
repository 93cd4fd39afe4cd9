import system { FakeLog, FakeStdout }

test "the oldest jobs are built, and the stop request goes ahead of them" {
  var stdout = FakeStdout.new()
  code = with Console = edit stdout, Log = FakeLog.new() { main() }
  expect code == 0
  expect stdout.out.utf8_lossy().lines()
    == ["Ada builds lexer", "Ben goes home", "Ada builds parser", `still waiting: [job("linker")]`]
}
