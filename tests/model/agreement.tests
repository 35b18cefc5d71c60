// Compares the package's whole report on a drawn formatter with the model's.

import labelcheck { Options }
import ../labels { Minus }
import ./formatter { Formatter, Framing, Window, width }
import ./model { model_findings, model_runs }
import ./rules { Count, Rules }

// What a formatter and its rules may use, beyond plain labels.
type Feature = frames | listed_minus | significant_digits

// Drops whatever was drawn for a feature that isn't listed.
fn with_only(features: [Feature], take formatter: Formatter, rules: Rules) -> (Formatter, Rules) {
  var kept = formatter
  if not features.has(:frames) { kept.framing = none }
  if not features.has(:listed_minus) and edit kept.framing is some(framing) {
    framing.listed_minus = none
  }

  if features.has(:significant_digits) {
    return (kept, rules.with_digits(rules.promise.significant))
  }

  kept.significant = none
  (kept, rules.with_digits(none))
}

fn expect_agreement(features: [Feature], drawn_formatter: Formatter, drawn_rules: Rules) {
  (formatter, rules) = with_only(features, drawn_formatter, drawn_rules)

  // Bisecting has to find everything by itself, unless some label comes back.
  runs = model_runs(formatter)
  has_repeat = Set.of(runs.map(run => run.label)).size < runs.size
  from = formatter.first_input()
  options = Options { from, to: from + width, radius: if has_repeat { width / 2 } else { 0 } }
  report = labelcheck.check(formatter.scheme(rules), input => formatter.label(input), options)

  expect report.runs == runs
  expect report.transitions().map(change => change.after.input) == runs[1..].map(run => run.first)
  expect report.findings == model_findings(formatter, rules, runs)
}

test "plain labels get the model's report" (formatter: Formatter, rules: Rules) {
  expect_agreement([], formatter, rules)
}

test "labels with directions and qualifiers get the model's report" (
  formatter: Formatter,
  framing: Framing,
  rules: Rules,
) {
  expect_agreement([:frames], Formatter { ..formatter, framing }, rules)
}

test "labels whose scheme lists a minus sign as a direction get the model's report" (
  formatter: Formatter,
  framing: Framing,
  listed_minus: Minus,
  rules: Rules,
) {
  signed = Framing { ..framing, listed_minus, pointing: each(framing.pointing, :by_minus_sign) }
  expect_agreement(Feature.all, Formatter { ..formatter, framing: signed }, rules)
}

test "labels that are promised significant digits get the model's report" (
  formatter: Formatter,
  rules: Rules,
  count: Count,
) {
  expect_agreement(Feature.all, formatter, rules.with_digits(count))

  // Most labels of this one are right, or nearly.
  careful = Formatter { ..formatter, layout: :one_part, significant: count, wraps_at: none }
  expect_agreement(Feature.all, careful, rules.with_digits(count))
}

test "labels around the point where a unit takes over get the model's report" (
  formatter: Formatter,
  rules: Rules,
) {
  window = Window.around_halves(each(-2, 2), each(1, 2))
  expect_agreement(
    Feature.all,
    Formatter { ..formatter, window, layout: :one_part, wraps_at: none },
    rules,
  )
}
