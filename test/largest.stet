// Runs the built package at sizes that would be too slow in a test.

import labelcheck { Accuracy, Direction, Options, Qualifier, Scheme }

// A formatter that shows every digit uses up the default million transitions.
fn stops_at_a_million_changes() -> Bool {
  report = labelcheck.check(
    Scheme.decimal_bytes(),
    bytes => "{bytes} B",
  ) catch labelcheck.Unfinished(stop) {
    stop.report
  }

  // Every label from "1000 B" on is late, and past the limit only the landmarks are probed.
  not report.is_finished()
    and report.runs[1_000_000].first == 1_000_000
    and report.runs.size < 1_020_000
    and report.runs.last()?.last == Int.max_value()
    and report.findings.size == report.runs.size - 1000
}

// Long numbers are read by recursion, and no proof says that the stack is deep enough.
fn reads_a_million_digits() -> Bool {
  scheme = Scheme.counts()
  nines = labelcheck.read_label(scheme, "0." + "9".repeat(1_000_000) + "K")
  labelcheck.read_label(scheme, "999").is_less_than(nines)
    and nines.is_less_than(labelcheck.read_label(scheme, "1K"))
}

// Every label is read at the last of four tries, and is a bound that's false of its input.
fn judges_a_million_bounds() -> Bool {
  scheme = Scheme {
    ..Scheme.powers(10, ["s"]),
    directions: [Direction { after: " ago", side: :negative }],
    qualifiers: [Qualifier { before: "over ", means: :more_than }],
  }

  options = Options { from: -1_000_000, to: -1 }
  report = labelcheck.check(scheme, seconds => "over {-seconds}s ago", options)
  report.findings.size == 1_000_000
    and report.findings.all(found => found.faults == [:false_bound(found.run.first)])
}

// Shows all 19 digits of the smallest Ints, where 18 are promised, so nine labels in ten mislead.
fn judges_a_million_roundings() -> Bool {
  scheme = Scheme { ..Scheme.powers(10, [""]), accuracy: Accuracy { significant_digits: 18 } }
  options = Options { from: Int.min_value(), to: Int.min_value() + 999_999 }
  report = labelcheck.check(scheme, count => "{count}", options)
  report.findings.size == 900_000 and report.findings.all(found => {
    found.run.first % 10 != 0 and found.faults == [:misleading_precision(found.run.first)]
  })
}

fn rounds_a_million_digits() -> Bool {
  scheme = Scheme { ..Scheme.counts(), accuracy: Accuracy { significant_digits: 20 } }
  start = "1.2" + "0".repeat(1_000_000)
  options = Options { from: 1200, to: 1200 }
  labelcheck.check(scheme, _ => start + "K", options).is_clean()
    and not labelcheck.check(scheme, _ => start + "1K", options).is_clean()
}

// Shows six decimals where five are promised, so nine labels in ten mislead.
fn judges_a_million_unrounded_labels() -> Bool {
  scheme = Scheme { ..Scheme.counts(), accuracy: Accuracy { decimals: 5 } }
  options = Options { from: 1_000_000, to: 1_999_999 }
  report = labelcheck.check(scheme, count => "1.{(count % 1_000_000).zero_pad(6)}M", options)
  report.findings.size == 900_000 and report.findings.all(found => {
    found.run.first % 10 != 0 and found.faults == [:misleading_precision(found.run.first)]
  })
}

// Every input has a run of its own. With the limit, only those from 745,000 on round to 750K or
// more.
fn judges_a_million_carries() -> Bool {
  var scheme = Scheme { ..Scheme.counts(), accuracy: Accuracy { significant_digits: 2 } }
  scheme.units[1].limit = 750
  options = Options { from: 1, to: 1_000_000, radius: 500_000 }
  report = labelcheck.check(scheme, count => if count % 2 == 0 { "1M" } else { "1 M" }, options)
  report.findings.size == 744_999 and report.findings.last()?.run.last == 744_999
}

fn main() {
  if not stops_at_a_million_changes() {
    panic("a sweep that ran out of transitions gave the wrong report")
  }

  if not reads_a_million_digits() { panic("a label with a million digits was misread") }
  if not judges_a_million_bounds() { panic("a million false bounds gave the wrong report") }
  if not judges_a_million_roundings() { panic("a million roundings gave the wrong report") }
  if not rounds_a_million_digits() { panic("a rounding with a million digits was misjudged") }
  if not judges_a_million_unrounded_labels() { panic("a million unrounded labels were misjudged") }
  if not judges_a_million_carries() { panic("a million carries gave the wrong report") }
}
