import system { FakeLog, FakeStdout }

test "the demo shows a merge, an extension and expiry" {
  var stdout = FakeStdout.new()
  code = with Console = edit stdout, Log = FakeLog.new() { main() }
  expect code == 0
  expect stdout.out.utf8_lossy().trim_end() == """
    Three forms and a sign-in code: 32 bytes free
      64 in 31s
      128 in 603s
    Bob submits his form: 64 bytes free
      96 in 31s
      128 in 603s
    name=Ann
    After 5 minutes, Cyd asks for an hour: 64 bytes free
      96 in 303s
      128 in 3726s
    After 15 minutes: 96 bytes free
      128 in 3126s
    (gone)
    (gone)
    name=Cyd
    (gone)
    """
}
