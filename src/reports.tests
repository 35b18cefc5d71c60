import ./accuracy { Accuracy }
import ./judging { judge }
import ./schemes { Scheme }

fn report_of(take runs: List<Run>) -> Report {
  Report { findings: judge(Scheme.counts(), runs), runs, probe_count: 0 }
}

test "a common fault doesn't hide a rare one" {
  report = report_of([
    Run { first: 0, last: 0, label: "none" },
    Run { first: 1, last: 999, label: "some" },
    Run { first: 1000, last: 1000, label: "1000" },
  ])

  expect report.summary(1) == """
    3 labels, 3 offending (unreadable: 2, late rollover: 1)
    "none" for 0
      unreadable: it doesn't start with a number
    "1000" for 1000
      late rollover: the number is too large for its unit
    1 not listed
    """
}

test "an unfinished report says so, and how far it got" {
  runs = [Run { first: 0, last: 0, label: "0" }, Run { first: 9, last: 9, label: "9" }]
  expect "{report_of(runs[..1])}" == "1 label, 0 offending"
  expect "{report_of(runs[..])}" == "2 labels, 0 offending, and the sweep is unfinished after 0"
}

test "a finding prints each of its faults, with the inputs that they name" {
  scheme = Scheme { ..Scheme.counts(), accuracy: Accuracy { rounding: none, max_error: 0 } }
  runs: List<Run> = [
    Run { first: 999, last: 999, label: "999" },
    Run { first: 1000, last: 1001, label: "0.9K" },
  ]
  expect "{Report { findings: judge(scheme, runs), runs, probe_count: 0 }}" == """
    2 labels, 1 offending (early rollover: 1, inaccurate: 1, backward step: 1)
    "0.9K" for 1000 to 1001
      early rollover: the number is less than one
      inaccurate: it's further from 1000 than was promised
      backward step: 999 already gave "999"
    """
}

test "a label's hidden characters are shown" {
  report = report_of([
    Run { first: 0, last: 0, label: "\u{200e}0" },
    Run { first: 1, last: 1, label: "1K\r" },
  ])

  expect "{report}".lines()[1..] == [
    `"\u{200e}0" for 0`,
    `  unreadable: it doesn't start with a number`,
    `"1K\u{d}" for 1`,
    `  unreadable: no unit is called "K\u{d}"`,
  ]
}
