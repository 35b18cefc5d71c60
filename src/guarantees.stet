// What a check guarantees, in terms of the calls that it made to the formatter. None of this runs.

import ./judging { Finding, flags_backward, flags_own_faults }
import ./reports { Report }
import ./schemes { Scheme }
import ./seeding { Options, is_near_landmark }
import ./sweeping {
  Run, Transition, are_in_order, call_formatter, covers, spans, was_given, was_probed,
}
import ./verdicts {
  has_false_bound, has_wrong_direction, is_deserved, is_inaccurate, is_misleading, meaning,
  reads_as_less,
}

pub spec fn is_real(change: Transition) -> Bool {
  change.before.input + 1 == change.after.input
    and change.before.label != change.after.label
    and was_given(change.before.input, change.before.label)
    and was_given(change.after.input, change.after.label)
}

// The runs go from one end of the range to the other, with no gap.
pub spec fn fills(runs: [Run], from: Int, to: Int) -> Bool {
  spans(runs, from, to) and every at in 1..runs.size { runs[at - 1].last + 1 == runs[at].first }
}

pub proof fn some_run_has(runs: [Run], from: Int, to: Int, input: Int) {
  require fills(runs, from, to), from <= input <= to
  claim any run in runs { run.first <= input <= run.last }

  last = runs[runs.size - 1]
  if input < last.first {
    some_run_has(runs[..runs.size - 1], from, last.first - 1, input)
  }
}

// Every input near a landmark was probed, which is all of them if the radius is half the range.
pub spec fn probes_around_landmarks(scheme: Scheme, options: Options) -> Bool {
  every input in options.from..=options.to {
    if is_near_landmark(scheme, options, input)
        or options.radius >= (options.to - options.from) / 2 {
      was_probed(input)
    }
  }
}

pub spec fn is_faithful(scheme: Scheme, report: Report) -> Bool {
  are_in_order(report.runs)
    and has_every_probe(report)
    and flags_every_unreadable(scheme, report)
    and flags_every_backward_step(scheme, report)
    and flags_every_input_fault(scheme, report)
    and (every run in report.runs { flags_own_faults(scheme, report.findings, run) })
    and names_real_inputs(report)
    and has_only_true_faults(scheme, report)
}

spec fn has_every_probe(report: Report) -> Bool {
  every call_formatter(input, _) returned label { covers(report.runs, input, label) }
}

spec fn flags_every_unreadable(scheme: Scheme, report: Report) -> Bool {
  every call_formatter(input, _) returned label {
    if meaning(scheme, label) is none {
      any finding in report.findings {
        is_about(finding, input, label) and finding.faults.any(fault => fault is :unreadable(_))
      }
    }
  }
}

spec fn flags_every_backward_step(scheme: Scheme, report: Report) -> Bool {
  every call_formatter(larger, _) returned label {
    every call_formatter(smaller, _) returned earlier_label {
      if smaller < larger {
        flags_step_from(scheme, report, earlier_label, larger, label)
      }
    }
  }
}

spec fn flags_step_from(
  scheme: Scheme,
  report: Report,
  earlier: Str,
  input: Int,
  label: Str,
) -> Bool {
  opaque
  if reads_as_less(scheme, label, earlier) {
    any finding in report.findings {
      is_about(finding, input, label) and finding.faults.any(fault => fault is :backward_step(_))
    }
  }
}

pub proof fn runs_stand_for_their_steps(scheme: Scheme, report: Report) {
  spec runs = report.runs

  require are_in_order(runs)
  require every later in 0..runs.size {
    every earlier in 0..later {
      if reads_as_less(scheme, runs[later].label, runs[earlier].label) {
        flags_backward(report.findings, runs[later])
      }
    }
  }

  claim every later in runs {
    every earlier in runs {
      every input in later.first..=later.last {
        if earlier.first < input {
          flags_step_from(scheme, report, earlier.label, input, later.label)
        }
      }
    }
  }
}

spec fn flags_every_input_fault(scheme: Scheme, report: Report) -> Bool {
  every call_formatter(input, _) returned label { flags_input_faults(scheme, report, input, label) }
}

// These are the four faults that name an input.
spec fn flags_input_faults(scheme: Scheme, report: Report, input: Int, label: Str) -> Bool {
  opaque
  reading = meaning(scheme, label) else return true
  (if has_wrong_direction(scheme, reading, input) {
    any finding in report.findings {
      is_about(finding, input, label) and finding.faults.any(fault => fault is :wrong_direction(_))
    }
  })
    and (if has_false_bound(reading, input) {
      any finding in report.findings {
        is_about(finding, input, label) and finding.faults.any(fault => fault is :false_bound(_))
      }
    })
    and (if is_misleading(scheme, reading, input) {
      any finding in report.findings {
        is_about(finding, input, label)
          and finding.faults.any(fault => fault is :misleading_precision(_))
      }
    })
    and if is_inaccurate(scheme, reading, input) {
      any finding in report.findings {
        is_about(finding, input, label) and finding.faults.any(fault => fault is :inaccurate(_))
      }
    }
}

pub proof fn runs_stand_for_their_inputs(scheme: Scheme, report: Report) {
  require every run in report.runs { flags_own_faults(scheme, report.findings, run) }
  claim every run in report.runs {
    every input in run.first..=run.last { flags_input_faults(scheme, report, input, run.label) }
  }
}

spec fn names_real_inputs(report: Report) -> Bool {
  (every finding in report.findings { report.runs.has(finding.run) }) and every run in report.runs {
    was_given(run.first, run.label) and was_given(run.last, run.label)
  }
}

spec fn has_only_true_faults(scheme: Scheme, report: Report) -> Bool {
  every finding in report.findings {
    finding.faults.size > 0 and every fault in finding.faults {
      is_deserved(scheme, finding.run, fault)
        and if fault is :backward_step(earlier) { was_given(earlier.input, earlier.label) }
    }
  }
}

spec fn is_about(finding: Finding, input: Int, label: Str) -> Bool {
  finding.run.first <= input <= finding.run.last and finding.run.label == label
}
