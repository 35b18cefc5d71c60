// Labels that are promised some significant digits, such as "1.2K", "12K" and "120K".

import labelcheck {
  Accuracy, BadScheme, Direction, Finding, Options, Phrase, Qualifier, Scheme, Share, Unit, check,
}
import ./helpers { faults_of, is_right, only_misleads, promising }

// For counts from 10,000 to 990,000.
fn two_digits(count: Int) -> Text {
  if count < 99_500 { "{(count + 500) / 1000}K" } else { "{(count + 5000) / 10_000 * 10}K" }
}

test "a formatter that shows two significant digits is clean only if that's promised" {
  options = Options { from: 10_000, to: 990_000 }
  report = check(promising(Scheme.counts(), 2), two_digits, options)
  expect report.runs.size == 180
  expect report.is_clean()

  findings = check(Scheme.counts(), two_digits, options).findings
  expect findings.size == 90
  expect findings.all(found => found.faults is [:misleading_precision(_)])
}

test "rounding down is found where the nearest was promised" {
  options = Options { from: 200_000, to: 299_999 }
  report = check(promising(Scheme.counts(), 2), count => "{count / 10_000 * 10}K", options)
  expect report.runs.size == 10
  expect report.findings
    == report.runs.map(run => Finding { run, faults: [:misleading_precision(run.last)] })
}

test "a tie may go either way, and a digit too many is misleading" {
  scheme = promising(Scheme.counts(), 2)
  expect is_right(scheme, "120K", each(115_000, 125_000))
  expect only_misleads(scheme, "120K", each(114_999, 125_001, -120_000))
  expect only_misleads(scheme, "123K", 123_000)
}

test "zeros at the end of the decimals may be left out, but those shown must be borne out" {
  scheme = promising(Scheme.counts(), 2)
  expect is_right(scheme, each("2K", "2.0K"), 2049)
  expect only_misleads(scheme, each("2K", "2.0K"), 2051)
  expect is_right(scheme, "1.20M", 1_204_000)
  expect only_misleads(scheme, "1.20M", 1_234_567)
  expect is_right(scheme, "1.2M", 1_234_567)
  expect is_right(scheme, "120.0K", 120_050)
  expect only_misleads(scheme, "120.0K", 120_051)
}

test "it's the number of units that's rounded" {
  scheme = promising(Scheme.binary_bytes(), 3)
  expect is_right(scheme, "121 KiB", 123_456)
  expect is_right(scheme, "1.5 KiB", 1541)
  expect only_misleads(scheme, "1.5 KiB", 1542)
  expect is_right(scheme, "5 B", 5)
  expect is_right(scheme, "0 B", 0)

  truncating = promising(Scheme.binary_bytes(), 3, :toward_zero)
  expect is_right(truncating, "120 KiB", 123_456)
  expect only_misleads(truncating, "121 KiB", 123_456)
}

test "limits on the error apply as well" {
  var scheme = promising(Scheme.counts(), 1)
  scheme.accuracy.max_relative_error = Share { parts: 10, per: 100 }
  expect is_right(scheme, "200K", 190_000)
  expect faults_of(scheme, "200K", 160_000) == [:inaccurate(160_000)]
}

fn rough_times() -> Scheme {
  Scheme {
    ..promising(Scheme.durations(), 1),
    directions: [Direction { after: " ago", side: :negative }],
    qualifiers: [
      Qualifier { before: "about ", means: :about },
      Qualifier { before: "over ", means: :more_than },
    ],
  }
}

test "a direction or about makes no difference" {
  expect is_right(rough_times(), "about 20 minutes ago", -1440)
  expect only_misleads(rough_times(), "about 20 minutes ago", -1560)
}

test "bounds, labels of several parts, clocks and phrases are judged as without the promise" {
  phrase = Phrase { label: "a while", amount: 1234, from: 1000, to: 2000 }
  scheme = Scheme { ..rough_times(), clock_ends_in: "minutes", phrases: [phrase] }
  expect is_right(scheme, "over 23 minutes ago", -1440)
  expect is_right(scheme, each("2 hours 23 minutes", "2:23"), 8580)
  expect only_misleads(scheme, each("2 hours 0 minutes", "2:00"), 8580)
  expect is_right(scheme, "a while", 1999)
}

test "a true rounding keeps its other faults" {
  expect faults_of(rough_times(), "60 minutes", 3400) == [:late_rollover("minutes")]
  expect faults_of(rough_times(), "0.9 hours", 3400) == [:early_rollover("hours")]
}

test "a unit's own accuracy takes the place of the scheme's" {
  var scheme = promising(Scheme.decimal_bytes(), 2)
  scheme.units[0].accuracy = Accuracy {}
  expect is_right(scheme, "123 B", 123)
  expect only_misleads(scheme, "120 B", 123)
  expect is_right(scheme, "120 KB", 123_000)

  scheme = Scheme.decimal_bytes()
  scheme.units[1].accuracy = Accuracy { significant_digits: 2 }
  expect is_right(scheme, "120 KB", 123_000)
  expect only_misleads(scheme, "120 MB", 123_000_000)
}

test "significant digits need a rounding and no trimmed decimals, before the formatter runs" {
  (promise, reason) = each(
    (Accuracy { significant_digits: 2, rounding: none }, BadScheme.significant_without_rounding),
    (Accuracy { significant_digits: 2, decimals: 1 }, BadScheme.significant_with_decimals),
  )

  var scheme = Scheme.counts()
  if each(true, false) { scheme.accuracy = promise } else { scheme.units[4].accuracy = promise }
  expect check(scheme, _ => panic("formatted")) fails BadScheme(why) and why == reason
}

test "a scheme's own accuracy can get it refused, even if every unit has another" {
  scheme = Scheme {
    units: [Unit { ..Unit.symbol("B", 1), accuracy: Accuracy {} }],
    accuracy: Accuracy { significant_digits: 2, decimals: 1 },
  }

  expect check(scheme, _ => panic("formatted")) fails BadScheme(why)
    and "{why}" == "significant digits are promised with trimmed decimals"
}

test "one accuracy's significant digits don't limit what another may promise" {
  var scheme = promising(Scheme.counts(), 2)
  scheme.units[1].accuracy = Accuracy { rounding: none, decimals: 1 }
  expect is_right(scheme, "123K", 5)
}

test "twenty digits are exact at both extremes of an Int" {
  scheme = promising(Scheme { units: [Unit.symbol("", Int.max_value())] }, 20)

  // One part in 2^63 - 1 is 1.08420217248550443412... / 10^19.
  start = "0." + "0".repeat(18) + "10842021724855044"
  expect is_right(scheme, start + "341", 1)
  expect only_misleads(scheme, start + each("340", "342", "3412"), 1)
  expect is_right(scheme, "-1.0000000000000000001", Int.min_value())
  expect only_misleads(scheme, "-1", Int.min_value())

  plain = Scheme.powers(10, [""])
  expect is_right(promising(plain, 20), "{Int.min_value()}", Int.min_value())
  expect is_right(promising(plain, 1, :away_from_zero), "1" + "0".repeat(19), Int.max_value())
}
