// What passes though a person might not expect it to, and what a tester can do about it.

import labelcheck {
  Accuracy, Options, Quantity, Scheme, Share, Unfinished, Unit, check, read_label,
}
import ./helpers { faults_of, is_right, only_misleads }

test "1 MB passes for 500,000, unless the error has a limit" {
  var scheme = Scheme.decimal_bytes()
  expect is_right(scheme, "1 MB", 500_000)
  expect only_misleads(scheme, "1 MB", 499_999)

  scheme.accuracy.max_relative_error = Share { parts: 10, per: 100 }
  input = each(500_000, 909_090)
  expect faults_of(scheme, "1 MB", input) == [:inaccurate(input)]
  expect is_right(scheme, "1 MB", 909_091)
}

test "a label that drops its last part passes, unless the error has a limit" {
  var scheme = Scheme { ..Scheme.durations(), accuracy: Accuracy { rounding: :toward_zero } }
  expect is_right(scheme, "1 hour", 4140)
  expect only_misleads(scheme, "1 hour 0 minutes", 4140)

  scheme.accuracy.max_error = 59
  expect is_right(scheme, "1 hour", 3659)
  expect faults_of(scheme, "1 hour", 3660) == [:inaccurate(3660)]
}

test "1K5 reads as 1005, unless a separator has to stand between its parts" {
  expect read_label(Scheme.counts(), "1K5") == Quantity.from_int(1005)
  expect is_right(Scheme.counts(), "1K5", 1005)
  expect only_misleads(Scheme.counts(), "1K5", 1500)

  spaced = Scheme { ..Scheme.counts(), separators: [" "] }
  expect faults_of(spaced, "1K5", 1005) == [:unreadable(:unknown_word("K"))]
}

test "a large radius finds more changes than max_transitions" {
  scheme = Scheme { units: [Unit.symbol("B", 1)] }
  options = Options { to: 1000, radius: 0, max_transitions: 4 }
  expect check(scheme, bytes => "{bytes} B", options) fails Unfinished(stop)
    and "{stop}"
      == "the label changes more than 4 times: narrow the range, or raise max_transitions"

  report = check(scheme, bytes => "{bytes} B", Options { ..options, radius: 500 })
  expect "{report}" == "1,001 labels, 0 offending"
}
