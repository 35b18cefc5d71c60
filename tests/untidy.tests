// Labels that read as the right quantity, but aren't written as they should be.

import labelcheck { Accuracy, Fault, Options, Report, Run, Scheme, Unit, check }

fn clock_scheme() -> Scheme {
  Scheme {
    ..Scheme.durations(),
    clock_ends_in: "seconds",
    accuracy: Accuracy { rounding: :toward_zero },
  }
}

fn offenders(report: Report) -> List<Run> { report.findings.map(finding => finding.run) }

fn faults(report: Report) -> List<Fault> { report.findings.flat_map(finding => finding.faults) }

fn clock_that_pads_ten(input: Int) -> Text {
  seconds = input % 60
  "{input / 60}:{if seconds <= 10 { "0" } else { "" }}{seconds}"
}

test "a clock that pads ten is found" {
  report = check(clock_scheme(), clock_that_pads_ten, Options { to: 3599 })
  expect offenders(report) == List.filled_by(60, minutes => {
    Run { first: minutes * 60 + 10, last: minutes * 60 + 10, label: "{minutes}:010" }
  })

  expect faults(report) == List.filled(60, Fault.untidy(:clock_padding))
}

test "a clock's first field may be padded or not" {
  width = each(1, 2)
  expect check(
    clock_scheme(),
    input => "{(input / 60).zero_pad(width)}:{(input % 60).zero_pad(2)}",
    Options { to: 3599 },
  ).is_clean()
}

fn stopwatch(ms: Int, width: Int) -> Text { "{ms / 1000}:{(ms % 1000).zero_pad(width)}" }

test "milliseconds need three digits" {
  scheme = Scheme { ..Scheme.powers(1000, ["ms", "s"]), clock_ends_in: "ms" }
  options = Options { to: 1999 }
  expect check(scheme, ms => stopwatch(ms, 3), options).is_clean()

  report = check(scheme, ms => stopwatch(ms, 2), options)
  inputs = List.filled_by(100, ms => ms) + List.filled_by(100, ms => 1000 + ms)
  expect offenders(report) == inputs.map(ms => Run { first: ms, last: ms, label: stopwatch(ms, 2) })
  expect faults(report) == List.filled(200, Fault.untidy(:clock_padding))
}

// Takes its sign from the input, and not from the number that it shows.
fn signed_size(bytes: Int) -> Text {
  "{if bytes < 0 { "-" } else { "" }}{(bytes.abs() + 500) / 1000} KB"
}

test "minus zero is found" {
  scheme = Scheme { units: [Unit.symbol("KB", 1000)] }
  options = Options { from: -5000, to: 5000 }
  report = check(scheme, signed_size, options)
  expect offenders(report) == [Run { first: -499, last: -1, label: "-0 KB" }]
  expect faults(report) == [:untidy(:minus_zero)]
}

test "a grouped number that starts with 0 is found" {
  report = check(Scheme.decimal_bytes(), _ => "0,500 KB", Options { from: 500_000, to: 500_000 })
  expect faults(report) == [:untidy(:zero_group)]
}
