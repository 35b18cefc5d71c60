import system { FakeLog, FakeStdout }

test "the demo finds each slip, and none once they're mended" {
  var stdout = FakeStdout.new()
  code = with Console = edit stdout, Log = FakeLog.new() { main() }
  expect code == 0
  expect stdout.out.utf8_lossy() == """
    show_size: 2,002 labels, 2 offending (late rollover: 1, misleading precision: 1)
    "1000 KB" for 999500 to 999999
      late rollover: the number is too large for its unit
    "1.0 MB" for 1000000 to 1999999
      misleading precision: 1999999 doesn't round to these digits

    show_wait: 132 labels, 2 offending (late rollover: 1, wrong form: 1)
    "60 minutes" for 3570 to 3599
      late rollover: the number is too large for its unit
    "1 hours" for 3600 to 5399
      wrong form: "hours" doesn't go with its number

    show_wait_mended: 131 labels, 0 offending
    "0 seconds" becomes "1 second" at 1
    "59 seconds" becomes "1 minute" at 60
    "59 minutes" becomes "1 hour" at 3570

    """
}
