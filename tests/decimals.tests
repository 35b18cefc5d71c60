// Labels that are promised some trimmed decimals, such as "1.2 KB" and "2 KB".

import labelcheck { Accuracy, Options, Qualifier, Scheme, Unit, check }
import ./helpers { is_right, only_misleads }

fn trimming(scheme: Scheme, decimals: u8) -> Scheme {
  Scheme { ..scheme, accuracy: Accuracy { decimals } }
}

test "decimals beyond those promised have to be zeros that the input bears out" {
  scheme = trimming(Scheme.decimal_bytes(), 1)
  expect only_misleads(scheme, each("1.234 KB", "1.23 KB", "1.230 KB", "1.20 KB"), 1234)
  expect only_misleads(scheme, "1.204 KB", 1204)
  expect is_right(scheme, "1.2 KB", 1234)
  expect is_right(scheme, "1.20 KB", 1204)
}

test "a formatter that forgets to round is found" {
  options = Options { from: 1000, to: 1999 }
  report = check(trimming(Scheme.decimal_bytes(), 1), bytes => "{F64(bytes) / 1000.0} KB", options)
  expect report.runs.size == 1000
  expect report.findings.size == 990
  expect report.findings.all(found => found.faults == [:misleading_precision(found.run.first)])
}

test "the last part of a clock or of a label of several parts is held to them too" {
  scheme = Scheme { ..trimming(Scheme.durations(), 1), clock_ends_in: "minutes" }
  expect only_misleads(scheme, each("1 hour 1.25 minutes", "1:01.25"), 3675)
  expect is_right(scheme, each("1 hour 1.2 minutes", "1 hour 1.3 minutes", "1:01.2"), 3675)
}

test "it's the decimals of the last number that count, even if units don't divide evenly" {
  scheme = trimming(Scheme { units: [Unit.symbol("m", 30), Unit.symbol("y", 365)] }, 1)
  expect is_right(scheme, each("1y 1.5m", "1y 1.50m"), 410)
  expect only_misleads(scheme, "1y 1.53m", 411)
}

test "there's no limit with no trimmed decimals, with no rounding, or for a bound" {
  expect is_right(Scheme.decimal_bytes(), "1.234 KB", 1234)

  var scheme = trimming(Scheme.decimal_bytes(), 1)
  scheme.qualifiers = [Qualifier { after: "+", means: :at_least }]
  expect is_right(scheme, "1.234 KB+", 1234)

  scheme.accuracy.rounding = none
  expect is_right(scheme, "1.234 KB", 1234)
}
