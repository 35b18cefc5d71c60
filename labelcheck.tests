import printf

// Picks the unit before it rounds, which is the usual way to get "1000 KB".
fn hasty_size(bytes: Int) -> Text {
  if bytes < 1000 { return "{bytes} B" }
  if bytes < 1_000_000 { return "{(bytes + 500) / 1000} KB" }
  "{(bytes + 500_000) / 1_000_000} MB"
}

fn hasty_duration(seconds: Int) -> Text {
  if seconds < 60 { return seconds.with_noun("second", "seconds") }
  if seconds < 3600 { return ((seconds + 30) / 60).with_noun("minute", "minutes") }
  "{(seconds + 1800) / 3600} hours"
}

fn finding(first: Int, last: Int, label: Str, take faults: List<Fault>) -> Finding {
  Finding { run: Run { first, last, label }, faults }
}

test "1000 KB is found, with the inputs that produce it" {
  report = check(Scheme.decimal_bytes(), hasty_size, Options { to: 5_000_000 })
  expect report.findings == [finding(999_500, 999_999, "1000 KB", [:late_rollover("KB")])]
  expect report.transitions().size == 2004
  expect not report.is_clean()
}

test "60 minutes and 1 hours are found" {
  expect check(Scheme.durations(), hasty_duration, Options { to: 80_000 }).findings == [
    finding(3570, 3599, "60 minutes", [:late_rollover("minutes")]),
    finding(3600, 5399, "1 hours", [:wrong_form("hours")]),
  ]
}

test "a size that wraps at 32 bits steps backward" {
  options = Options { from: (1 << 32) - 1, to: 1 << 32 }
  report =
    check(Scheme.decimal_bytes(), bytes => printf.format_size(u32.wrap(bytes), :decimal), options)
  earlier = Probe { input: (1 << 32) - 1, label: "4.3 GB" }
  expect report.findings
    == [finding(1 << 32, 1 << 32, "0 B", [:misleading_precision(1 << 32), :backward_step(earlier)])]
}

test "a label that's unreadable for a single input at a boundary is found" {
  report = check(
    Scheme.decimal_bytes(),
    bytes => {
      if bytes == 1_000_000 { "undefined" } else { printf.format_size(bytes, :decimal) }
    },
    Options { to: 2_000_000 },
  )

  expect report.findings == [finding(1_000_000, 1_000_000, "undefined", [:unreadable(:no_number)])]
}

test "a label that comes back has a finding for each stretch, and is counted each time" {
  report = check(Scheme.counts(), count => if count == 1 { "1" } else { "NaN" }, Options { to: 2 })
  expect report.findings == [
    finding(0, 0, "NaN", [:unreadable(:no_number)]),
    finding(2, 2, "NaN", [:unreadable(:no_number)]),
  ]

  expect "{report}".lines()[0] == "3 labels, 2 offending (unreadable: 2)"
}

test "a careful formatter is clean, on both sides of zero" {
  options = Options { from: -3_000_000, to: 3_000_000 }
  report = check(Scheme.binary_bytes(), bytes => printf.format_size(bytes, :binary), options)
  expect report.findings == []
  expect report.is_clean()
}

test "a sweep that stops short fails, and keeps what it found at the boundaries" {
  options = Options { to: 5_000_000, max_transitions: 10 }
  report = check(Scheme.decimal_bytes(), hasty_size, options) catch Unfinished(stop) { stop.report }
  expect not report.is_finished()
  expect report.findings.map(found => found.run.label) == ["1000 KB"]
  expect not Report { ..report, findings: [] }.is_clean()
}

test "a sweep that stops short says that it never came near zero" {
  scheme = Scheme { units: [Unit.symbol("B", 1)] }
  options = Options { from: -1_000_000, to: 1_000_000, max_transitions: 500 }
  expect check(scheme, bytes => "{bytes} B", options) fails Unfinished(stop)
    and "{stop.report}" == "6,600 labels, 0 offending, and the sweep is unfinished after -999500"

  report = check(scheme, bytes => "{bytes} B", Options { ..options, from: 0, to: 100 })
  expect "{report}" == "101 labels, 0 offending"
}

test "max_transitions is exactly the number of changes that a sweep may need" {
  options = Options { from: 20_000, to: 25_000, max_transitions: 5 }
  expect check(Scheme.decimal_bytes(), hasty_size, options).is_clean()
  expect check(Scheme.decimal_bytes(), hasty_size, Options {
    ..options,
    max_transitions: 4,
  }) fails Unfinished { max_transitions: 4, .. }
}

test "max_transitions only limits bisecting, so a sweep that needs none finishes" {
  report = check(Scheme.decimal_bytes(), hasty_size, Options { to: 150, max_transitions: 5 })
  expect report.is_clean()
  expect report.transitions().size == 150
}

test "where units don't divide evenly, a limit is needed to catch 12 months" {
  var scheme = Scheme { units: [Unit.symbol("months", 30), Unit.symbol("years", 365)] }
  a_year = Options { from: 365, to: 370 }
  expect check(scheme, _ => "12 months", a_year).is_clean()

  scheme.units[0].limit = 13
  expect check(scheme, _ => "12 months", a_year).is_clean()

  scheme.units[0].limit = each(11, 12)
  expect check(scheme, _ => "12 months", a_year).findings
    == [finding(365, 370, "12 months", [:late_rollover("months")])]
}

test "a bad scheme is refused before the formatter runs" {
  expect check(Scheme { units: [] }, _ => panic("formatted")) fails BadScheme.no_units
  expect read_label(Scheme { units: [] }, "1") fails BadScheme.no_units
}

test "a list of units may run past the largest Int" {
  scheme = Scheme.powers(1024, ["B", "KB", "MB", "GB", "TB", "PB", "EB", "ZB", "YB"])
  expect scheme.units.map(unit => unit.forms[0].word) == ["B", "KB", "MB", "GB", "TB", "PB", "EB"]
  expect read_label(scheme, "1 EB") == Quantity.from_int(1_152_921_504_606_846_976)
  expect read_label(scheme, "1 ZB") fails Unreadable.unknown_word("ZB")
}

test "a label can be read on its own" {
  expect "{read_label(Scheme.binary_bytes(), "1.1 KiB")}" == "1126.4"
  expect read_label(Scheme.binary_bytes(), "KiB") fails Unreadable.no_number
}

test "a label's quantity equals the amount that it shows" {
  expect read_label(Scheme.decimal_bytes(), each("1.5 KB", "1500 B")) == Quantity.from_int(1500)
}

fn hasty_timer(ms: Int) -> Text { "{ms / 60_000}:{((ms % 60_000 + 500) / 1000).zero_pad(2)}" }

test "a timer that rounds its seconds without carrying is found" {
  scheme = Scheme { units: [Unit.symbol("s", 1000), Unit.symbol("m", 60_000)], clock_ends_in: "s" }
  report = check(scheme, hasty_timer, Options { to: 100_000 })
  expect report.findings == [finding(59_500, 59_999, "0:60", [:late_rollover("s")])]
}

// Rounds exactly, and picks the first unit whose rounded number is under 1000.
fn exact_size(bytes: Int) -> Text {
  for exponent, symbol in ["B", "KB", "MB", "GB", "TB", "PB", "EB"] {
    number = bytes.mul_div(1, 1000.pow(exponent), :half_even) else panic("a quotient fits")
    if -1000 < number < 1000 { return "{number} {symbol}" }
  }

  panic("an Int is under 1000 EB")
}

test "an exact formatter is clean over every Int" {
  report = check(Scheme.decimal_bytes(), exact_size, Options { from: Int.min_value() })
  expect report.findings == []
  expect report.transitions().size == 2 * (6 * 999 + 9)
}

test "a formatter that loses a few bytes to a float is found" {
  halfway = 1_500_000_000_000_000_000
  options = Options { from: halfway - 1000, to: halfway }
  report = check(Scheme.decimal_bytes(), bytes => "{(F64(bytes) / 1e18).round()} EB", options)
  first = halfway - 128
  expect report.findings == [finding(first, halfway, "2 EB", [:misleading_precision(first)])]
}
