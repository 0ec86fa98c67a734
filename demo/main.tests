import system { FakeLog, FakeStdout }

test "the demo reports the reservoir's episodes, rises and fall" {
  var stdout = FakeStdout.new()
  code = with Console = edit stdout, Log = FakeLog.new() { main() }
  expect code == 0
  expect stdout.out.utf8_lossy().trim_end() == """
    Below the all-time high, deepest first:
      12.1 m from 2025-03-01 to 2025-08-01, recovered after 426 days
      5.4 m from 2026-05-01 to 2026-09-01, still open after 214 days
    Below the six-month high, longest first:
      12.1 m from 2025-03-01 to 2025-08-01, partly recovered after 245 days
      5.4 m from 2026-05-01 to 2026-09-01, still open after 214 days
      1.1 m from 2026-01-01 to 2026-02-01, recovered after 59 days
    The best two rises:
      12.3 m from 2025-08-01 to 2026-05-01
      3.3 m from 2026-09-01 to 2026-12-01
    The worst fall:
      12.1 m from 2025-03-01 to 2025-08-01
    """
}
