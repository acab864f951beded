import system { FakeLog, FakeStdout }

test "the demo scores the usable weeks, and says why it skips the others" {
  var stdout = FakeStdout.new()
  code = with Console = edit stdout, Log = FakeLog.new() { main() }
  expect code == 0
  expect stdout.out.utf8_lossy().trim_end() == """
    Week of 2026-02-02: fitted on 44, tested on 14, off by 2.34 days
      purged 4: began_in_gap
      purged 6: unknown_at_test_start
      purged 2: known_in_gap
    Week of 2026-02-09: fitted on 41, tested on 14, off by 1.93 days
      purged 4: began_in_gap
      purged 6: unknown_at_test_start
      purged 5: known_in_gap
    Week of 2026-02-23: fitted on 41, tested on 14, off by 2.39 days
      purged 1: unknown_at_test_start
    Week of 2026-02-16: skipped, too_small(Shortage \{ training: 0, test: 1 })
    Week of 2026-03-02: skipped, outcomes_pending
    Week of 2026-03-09: skipped, outcomes_pending
    Week of 2026-03-16: skipped, test_period_open
    """
}
