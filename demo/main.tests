import system { FakeLog, FakeStdout }

test "the dump has the backtrace and the report's text, and not the key" {
  var stdout = FakeStdout.new()
  code = with Console = edit stdout, Log = FakeLog.new() { main() }
  expect code == 0

  printed = stdout.out.utf8_lossy()
  expect printed.contains("Backtrace:\n  08001a3c\n  08000f12\n  08000764\n  08000120\n")
  expect printed.contains("text: humidity=-273\n")
  expect printed.contains("key:  memory at 20000400 is missing (private)\n")

  var out = [u8(0); 1024]
  _ = write_dump(crashed_sensor(), edit out)
  expect not out.contains("secret")
}
