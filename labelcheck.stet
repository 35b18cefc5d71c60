// Sweeps a function that displays sizes, counts or durations. It locates the inputs where the label
// changes, and catches bad rollovers, wrong word forms, backward steps, misleading precision, wrong
// directions and false bounds.
//
//     report = labelcheck.check(Scheme.decimal_bytes(), show_size)
//     expect report.findings == []

pub module

import ./src/accuracy
import ./src/faults
import ./src/framing
import ./src/guarantees
import ./src/judging
import ./src/quantity
import ./src/reading
import ./src/reports
import ./src/rounding
import ./src/schemes
import ./src/seeding
import ./src/significance
import ./src/sweeping
import ./src/tidiness
import ./src/units
import ./src/verdicts { meaning }

// What the tester supplies.
pub type Scheme = schemes.Scheme
pub type Phrase = schemes.Phrase
pub type Direction = framing.Direction
pub type Side = framing.Side
pub type Qualifier = framing.Qualifier
pub type Relation = framing.Relation
pub type Unit = units.Unit
pub type Form = units.Form
pub type Numeral = units.Numeral
pub type Positive = units.Positive
pub type Accuracy = accuracy.Accuracy
pub type Rounding = rounding.Rounding
pub type SignificantDigits = significance.SignificantDigits
pub type Share = accuracy.Share
pub type Distance = accuracy.Distance
pub type Options = seeding.Options

// What comes back.
pub type Report = reports.Report
pub type Finding = judging.Finding
pub type Fault = faults.Fault
pub type Run = sweeping.Run
pub type Transition = sweeping.Transition
pub type Probe = sweeping.Probe
pub type Quantity = quantity.Quantity
pub type Unreadable = reading.Unreadable
pub type Untidy = tidiness.Untidy
pub type BadScheme = schemes.BadScheme

// The formatter has more label changes than the options allow. This is a failure so that it can't
// be taken for a pass. Its report still judges every probe, including those around each unit
// boundary.
pub data Unfinished { report: Report, max_transitions: Size }

pub Unfinished is Shown {
  fn text(self) -> Text {
    "the label changes more than {@max_transitions} times: narrow the range, or raise max_transitions"
  }
}

// Sweeps the formatter over the range in the options, and judges its labels by the scheme. No input
// is formatted twice. If the formatter fails, so does the check.
pub fn check<E>(
  scheme: Scheme,
  format: fn(Int) -> Text fails E,
  options: Options = Options {},
) -> Report fails BadScheme | Unfinished | E {
  claim (fails BadScheme) == not scheme.is_valid()
  claim before sweeping.call_formatter(input, _) { options.from <= input <= options.to }
  claim if succeeds or fails Unfinished(_) { guarantees.probes_around_landmarks(scheme, options) }
  claim if succeeds { guarantees.is_faithful(scheme, result) }
  claim if fails Unfinished(stop) { guarantees.is_faithful(scheme, stop.report) }
  claim if succeeds {
    every change in result.transitions() { guarantees.is_real(change) }
  }

  claim if fails Unfinished(stop) {
    every change in stop.report.transitions() { guarantees.is_real(change) }
  }

  // This one is only about a formatter that has no effects.
  claim if succeeds or fails Unfinished(_) {
    every sweeping.call_formatter(input, _) returned label { label == format(input) }
  }

  claim if succeeds { guarantees.fills(result.runs, options.from, options.to) }
  claim if fails Unfinished(stop) { stop.report.runs.size - 1 > options.max_transitions }
  claim if fails Unfinished(stop) { not stop.report.is_clean() }
  claim if succeeds { result.is_clean() == (result.findings.size == 0) }

  scheme.validate()
  seeds = seeding.choose_seeds(scheme, options)
  sweeping.Sweep { runs, probe_count } = sweeping.sweep(seeds, options.max_transitions, format)
  findings = judging.judge(scheme, runs)
  report = Report { runs, findings, probe_count }
  proof guarantees.runs_stand_for_their_inputs(scheme, report)
  proof guarantees.runs_stand_for_their_steps(scheme, report)
  if not report.is_finished() {
    fail Unfinished { report, max_transitions: options.max_transitions }
  }

  report
}

// Returns the exact quantity that a check would read this label as.
pub fn read_label(scheme: Scheme, label: Str) -> Quantity fails BadScheme | Unreadable {
  claim (fails BadScheme) == not scheme.is_valid()
  claim if succeeds { identical(result, meaning(scheme, label)?.quantity) }
  claim if fails Unreadable(_) { meaning(scheme, label) is none }
  claim terminates
  claim never panics except ["deep recursion"]

  scheme.validate()
  reading.read_label(scheme, label).quantity
}
