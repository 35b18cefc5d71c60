// Labels that read as the right quantity, but aren't written as they should be.

import labelcheck {
  Accuracy, Fault, Options, Phrase, Probe, Quantity, Report, Run, Scheme, Unit, Untidy, check,
}
import ./helpers { faults, faults_of }

fn clock_scheme() -> Scheme {
  Scheme {
    ..Scheme.durations(),
    clock_ends_in: "seconds",
    accuracy: Accuracy { rounding: :toward_zero },
  }
}

fn offenders(report: Report) -> List<Run> { report.findings.map(finding => finding.run) }

fn clock_that_pads_ten(input: Int) -> Text {
  seconds = input % 60
  "{input / 60}:{if seconds <= 10 { "0" } else { "" }}{seconds}"
}

test "a clock that pads ten is found" {
  report = check(clock_scheme(), clock_that_pads_ten, Options { to: 3599 })
  expect offenders(report) == List.filled_by(60, minutes => {
    Run { first: minutes * 60 + 10, last: minutes * 60 + 10, label: "{minutes}:010" }
  })

  expect faults(report) == List.filled(60, Fault.untidy(:clock_padding))
}

test "a clock's first field may be padded or not" {
  width = each(1, 2)
  expect check(
    clock_scheme(),
    input => "{(input / 60).zero_pad(width)}:{(input % 60).zero_pad(2)}",
    Options { to: 3599 },
  ).is_clean()
}

fn stopwatch(ms: Int, width: Int) -> Text { "{ms / 1000}:{(ms % 1000).zero_pad(width)}" }

test "milliseconds need three digits" {
  scheme = Scheme { ..Scheme.powers(1000, ["ms", "s"]), clock_ends_in: "ms" }
  options = Options { to: 1999 }
  expect check(scheme, ms => stopwatch(ms, 3), options).is_clean()

  report = check(scheme, ms => stopwatch(ms, 2), options)
  inputs = List.filled_by(100, ms => ms) + List.filled_by(100, ms => 1000 + ms)
  expect offenders(report) == inputs.map(ms => Run { first: ms, last: ms, label: stopwatch(ms, 2) })
  expect faults(report) == List.filled(200, Fault.untidy(:clock_padding))
}

// Takes its sign from the input, and not from the number that it shows.
fn signed_size(bytes: Int) -> Text {
  "{if bytes < 0 { "-" } else { "" }}{(bytes.abs() + 500) / 1000} KB"
}

test "minus zero is found" {
  scheme = Scheme { units: [Unit.symbol("KB", 1000)] }
  options = Options { from: -5000, to: 5000 }
  report = check(scheme, signed_size, options)
  expect offenders(report) == [Run { first: -499, last: -1, label: "-0 KB" }]
  expect faults(report) == [:untidy(:minus_zero)]
  expect check(Scheme { ..scheme, allows_untidy: [:minus_zero] }, signed_size, options).is_clean()
}

test "a grouped number that starts with 0 is found" {
  bytes = Scheme.decimal_bytes()
  expect faults_of(bytes, "0,500 KB", 500_000) == [:untidy(:zero_group)]
  expect faults_of(bytes, "0,500 KB", 500) == [:untidy(:zero_group), :misleading_precision(500)]
  expect faults_of(bytes, "1 MB 0,500 KB", 1_500_000) == [:untidy(:zero_group)]
  expect labelcheck.read_label(bytes, "0,500 KB") == Quantity.from_int(500_000)
}

test "other leading zeros are fine" {
  expect faults_of(Scheme.decimal_bytes(), each("007 KB", "0007 KB"), 7000) == []
  expect faults_of(clock_scheme(), each("05:09", "005:09", "5 minutes 009 seconds"), 309) == []
  expect faults_of(Scheme.powers(60, ["m", "h"]), "1h 05m", 65) == []
}

test "a long field is untidy only if it starts with 0" {
  late = Fault.late_rollover("second")
  expect faults_of(clock_scheme(), "0:60", 60) == [late]
  expect faults_of(clock_scheme(), "0:100", 100) == [late]
  expect faults_of(clock_scheme(), "0:060", 60) == [late, :untidy(:clock_padding)]
  expect faults_of(clock_scheme(), "1:5", 65) == [:unreadable(:bad_clock)]
  expect faults_of(clock_scheme(), "0:05.000", 5) == []
  expect faults_of(clock_scheme(), "-0:05", -5) == []
}

test "a field is as wide as its largest number, and its marks aren't counted" {
  (small, large, zeros) = each(
    (1, 7, "00"),
    (1, 100, "00"),
    (1, 101, "000"),
    (7, 700, "00"),
    (7, 701, "000"),
    (1, Int.max_value(), "0".repeat(19)),
  )

  scheme = Scheme { units: [Unit.symbol("a", small), Unit.symbol("b", large)], clock_ends_in: "a" }
  expect faults_of(scheme, "1:{zeros}", large) == []
  expect faults_of(scheme, "1:0{zeros}", large) == [:untidy(:clock_padding)]

  myriads = Scheme { ..Scheme.powers(10_000, ["a", "b"]), clock_ends_in: "a" }
  expect faults_of(myriads, "1:2,345", 12_345) == []
  expect faults_of(myriads, "1:0,345", 10_345) == [:untidy(:zero_group)]
}

test "a label is untidy once for each kind" {
  expect faults_of(clock_scheme(), each("-0:000", "-0:000:000"), 0)
    == [:untidy(:clock_padding), :untidy(:minus_zero)]
}

test "a player may show minus zero, and still has its padding checked" {
  player = Scheme { ..clock_scheme(), allows_untidy: [:minus_zero] }
  expect faults_of(player, "-0:000", 0) == [:untidy(:clock_padding)]
  expect faults_of(player, "-0:00", 0) == []
}

test "each kind is allowed separately" {
  allowed = Untidy.all.filter(_ => each(false, true))
  expect faults_of(Scheme { ..clock_scheme(), allows_untidy: allowed }, "-0,000:000", 0)
    == Untidy.all.filter(kind => not allowed.has(kind)).map(kind => Fault.untidy(kind))
}

test "no ready-made scheme allows any kind" {
  scheme = each(Scheme.decimal_bytes(), Scheme.binary_bytes(), Scheme.counts(), Scheme.durations())
  expect scheme.allows_untidy == []
}

test "a phrase or an unreadable label is never untidy" {
  label = each("-0:000", "0,000 seconds")
  scheme = Scheme { ..clock_scheme(), phrases: [Phrase { label, amount: 0, from: 0, to: 0 }] }
  expect faults_of(scheme, label, 0) == []
  expect faults_of(Scheme.decimal_bytes(), "-0,000 ZB", 0) == [:unreadable(:unknown_word("ZB"))]
}

fn drops_to_minus_zero(bytes: Int) -> Text {
  if bytes == 5 { "5 B" } else { "\u{2212}0 B" }
}

test "an untidy label keeps its other faults, whether or not it's allowed" {
  var scheme = Scheme.decimal_bytes()
  options = Options { from: 5, to: 6 }
  earlier = Probe { input: 5, label: "5 B" }
  others: List<Fault> = [:misleading_precision(6), :backward_step(earlier)]
  expect faults(check(scheme, drops_to_minus_zero, options)) == [Fault.untidy(:minus_zero)] + others

  scheme.allows_untidy = [:minus_zero]
  expect faults(check(scheme, drops_to_minus_zero, options)) == others
}

test "a report prints each kind" {
  expect "{check(clock_scheme(), _ => "-0,000:000", Options { to: 0 })}" == """
    1 label, 1 offending (untidy: 1)
    "-0,000:000" for 0
      untidy: clock padding, where a field has too few digits or too many zeros
      untidy: minus zero, where a label that reads as zero has a sign
      untidy: zero group, where a grouped number starts with 0
    """
}
