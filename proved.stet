// This file is only here for its proofs. A function that takes a closure is proved for the closures
// that the package gives it, so this gives check one that may return anything, or fail. It
// calls Scheme.powers with any list of symbols too.

import ./labelcheck { Options, Report, Scheme, Transition }
import ./src/guarantees
import ./src/sweeping { are_in_order, covers, spans }

pub data Refused {}

pub port AnyFormatter {
  format(input: Int) -> Text fails Refused
}

pub fn check_any_formatter(scheme: Scheme, options: Options) -> Report {
  claim terminates

  // Only the package big recurses, by halving a long number.
  claim never panics except ["deep recursion"]

  // The claims of check are about call_formatter, so no call may go around it.
  claim if succeeds or fails labelcheck.Unfinished(_) {
    AnyFormatter.format.calls.size == sweeping.call_formatter.calls.size
  }

  claim (fails Refused) == (AnyFormatter.format failed Refused)

  labelcheck.check(scheme, input => AnyFormatter.format(input), options)
}

// What those claims see is just what the formatter did, even if it has effects.
pub fn call_any_formatter(input: Int) -> Text {
  claim AnyFormatter.format.calls.size == 1
  claim if succeeds {
    last AnyFormatter.format(input) returned label and label == result
  }

  sweeping.call_formatter(input, given => AnyFormatter.format(given))
}

// A require that refused some lists would leave the claims of Scheme.powers true, but not this one.
pub fn powers_of_any_list(base: Int, symbols: [Str]) -> Scheme {
  require base >= 2
  claim terminates
  claim never panics

  Scheme.powers(base, symbols)
}

// Any formatter whose label depends only on its input, so that a claim can speak of the inputs that
// weren't probed.
pub port PureFormatter {
  format(input: Int) pure -> Text
}

pub fn check_pure_formatter(scheme: Scheme, options: Options) -> Report {
  spec probes_everything = options.radius >= (options.to - options.from) / 2

  claim if succeeds and (never_returns_to_a_label(options) or probes_everything) {
    labels_every_input(result) and has_every_change(options, result.transitions())
  }

  report = labelcheck.check(scheme, input => PureFormatter.format(input), options)
  prove has_true_ends(report)
  proof if never_returns_to_a_label(options) { ends_label_the_rest(options, report) }
  prove if probes_everything {
    every input in options.from..=options.to {
      covers(report.runs, input, PureFormatter.format(input))
    }
  }

  proof if probes_everything { probes_label_every_input(options, report) }
  proof if labels_every_input(report) { every_change_ends_a_run(options, report) }
  report
}

proof fn ends_label_the_rest(options: Options, report: Report) {
  require are_in_order(report.runs), spans(report.runs, options.from, options.to)
  require never_returns_to_a_label(options), has_true_ends(report)
  claim labels_every_input(report)
}

proof fn probes_label_every_input(options: Options, report: Report) {
  require are_in_order(report.runs), spans(report.runs, options.from, options.to)
  require every input in options.from..=options.to {
    covers(report.runs, input, PureFormatter.format(input))
  }

  claim labels_every_input(report)
}

proof fn every_change_ends_a_run(options: Options, report: Report) {
  require guarantees.fills(report.runs, options.from, options.to), labels_every_input(report)
  claim has_every_change(options, report.transitions())

  runs = report.runs

  // The input is in some run, and the next one has another label, so it can't be in the same run.
  prove every input in options.from..options.to {
    if PureFormatter.format(input) != PureFormatter.format(input + 1) {
      any at in 0..runs.size - 1 { runs[at].last == input and runs[at + 1].first == input + 1 }
    }
  } by {
    // The runs leave no gap for the input to fall in.
    guarantees.some_run_has(runs, options.from, options.to, input)
  }
}

spec fn has_true_ends(report: Report) -> Bool {
  opaque
  every run in report.runs {
    PureFormatter.format(run.first) == run.label and PureFormatter.format(run.last) == run.label
  }
}

spec fn never_returns_to_a_label(options: Options) -> Bool {
  opaque
  every first in options.from..=options.to {
    every last in first..=options.to {
      if PureFormatter.format(first) == PureFormatter.format(last) {
        every input in first..=last { PureFormatter.format(input) == PureFormatter.format(first) }
      }
    }
  }
}

spec fn labels_every_input(report: Report) -> Bool {
  opaque
  every run in report.runs {
    every input in run.first..=run.last { PureFormatter.format(input) == run.label }
  }
}

spec fn has_every_change(options: Options, transitions: [Transition]) -> Bool {
  opaque
  every input in options.from..options.to {
    if PureFormatter.format(input) != PureFormatter.format(input + 1) {
      any change in transitions { change.before.input == input }
    }
  }
}
