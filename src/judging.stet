// Turns the runs of a sweep into findings. It gathers the faults that other modules find in each
// label, and tracks backward steps, which depend on the labels before.

import ./bounds { is_within_bound, nudge }
import ./directions { points_to }
import ./faults { Fault }
import ./grammar
import ./precision { is_true_rounding, promise_for }
import ./quoting { quoted }
import ./reading { Parts, Reading, read_label }
import ./schemes { Scheme }
import ./sweeping { Probe, Run, are_in_order }
import ./tidiness { Untidy, untidy_faults }
import ./verdicts {
  counts_as_less, has_own_faults, is_deserved, is_own_fault, meaning, reads_as_less,
}
import ./wording { wording_faults }

// An offending label, the inputs that produce it, and all that's wrong with it.
pub data Finding { run: Run, faults: List<Fault> }

pub Finding is Shown {
  fn text(self) -> Text {
    Run { first, last, label } = @run
    inputs = if first == last { "{first}" } else { "{first} to {last}" }
    "{quoted(label)} for {inputs}" + @faults.map(fault => "\n  {fault}").join("")
  }
}

// The label that has read as the most so far. Comparing with it, and not with the previous label,
// flags the whole of a dip, and sees past labels that can't be read.
data Peak { probe: Probe, reading: Reading }

// Returns a finding for each run that has a fault. The runs must be in the order of their inputs.
pub fn judge(scheme: Scheme, runs: [Run]) -> List<Finding> {
  claim every finding in result { runs.has(finding.run) }
  claim if are_in_order(runs) {
    every finding in result { is_fair(scheme, runs, finding) }
  }

  claim every run in runs {
    if meaning(scheme, run.label) is none { flags_unreadable(result, run) }
  }

  claim if scheme.has_sound_units() {
    every run in runs { flags_own_faults(scheme, result, run) }
  }

  claim every later in 0..runs.size {
    every earlier in 0..later {
      if reads_as_less(scheme, runs[later].label, runs[earlier].label) {
        flags_backward(result, runs[later])
      }
    }
  }

  var findings = List<Finding>(), peak: Peak? = none
  for done, run in runs {
    invariant if peak is some(highest) {
      highest.is_true(scheme) and ends_a_run(highest.probe, runs[..done])
    }

    invariant every at in 0..done { is_under(peak, meaning(scheme, runs[at].label)) }

    faults = judge_run(scheme, run, edit peak)
    if not faults.is_empty() { findings.push(Finding { run, faults }) }
  }

  findings
}

fn judge_run(scheme: Scheme, run: Run, edit peak: Peak?) -> List<Fault> {
  claim if meaning(scheme, run.label) is none { result.any(fault => fault is :unreadable(_)) }
  claim if scheme.has_sound_units() and meaning(scheme, run.label) is some(shown) {
    has_own_faults(scheme, shown, run, result)
  }

  spec is_peak_earlier = if old peak is some(highest) {
    highest.is_true(scheme) and highest.probe.input < run.first
  }

  claim if is_peak_earlier {
    every fault in result { is_deserved(scheme, run, fault) }
  }

  claim every fault in result {
    if fault is :backward_step(earlier) { earlier == (old peak)?.probe }
  }

  claim identical(peak, old peak)
    or (peak is some(highest) and highest.is_true(scheme) and ends_a_run(highest.probe, [run]))
  claim is_under(peak, meaning(scheme, run.label))
  claim every earlier: Reading {
    if is_under(old peak, earlier) { is_under(peak, earlier) }
  }

  claim every earlier: Reading {
    if is_under(old peak, earlier)
        and meaning(scheme, run.label) is some(shown)
        and counts_as_less(shown, earlier) {
      result.any(fault => fault is :backward_step(_))
    }
  }

  reading = read_label(scheme, run.label) catch reason { return [:unreadable(reason)] }
  var faults = own_faults(scheme, reading, run)
  if peak is some(highest) and is_lower(reading, highest.reading) {
    faults.push(:backward_step(highest.probe))
  } else {
    peak = Peak { probe: Probe { input: run.last, label: run.label }, reading }
  }

  faults
}

// Whether it would be a backward step to show this reading after the other.
fn is_lower(reading: Reading, other: Reading) -> Bool {
  claim result == counts_as_less(reading, other)

  if nudge(reading) < nudge(other) {
    not other.quantity.is_less_than(reading.quantity)
  } else {
    reading.quantity.is_less_than(other.quantity)
  }
}

// The faults that don't depend on any other run.
fn own_faults(scheme: Scheme, reading: Reading, run: Run) -> List<Fault> {
  claim every fault in result { is_own_fault(scheme, reading, run, fault) }
  claim if scheme.has_sound_units() and grammar.adds_up(scheme, reading) {
    has_own_faults(scheme, reading, run, result)
  } by {
    verdicts.ends_stand_for_the_run(scheme, reading, run)
  }

  match reading.shape {
    :parts(parts) => {
      wording = wording_faults(scheme, parts)
      of_inputs = input_faults(scheme, parts, reading, run)
      prove every kind: Untidy {
        wording.count(fault => fault == :untidy(kind)) == 0
          and of_inputs.count(fault => fault == :untidy(kind)) == 0
      }

      wording + untidy_faults(scheme, reading) + of_inputs
    }
    :phrase(phrase) if run.first < phrase.from => [:inaccurate(run.first)]
    :phrase(phrase) if run.last > phrase.to => [:inaccurate(run.last)]
    :phrase(_) => []
  }
}

// The faults that name an input.
fn input_faults(scheme: Scheme, parts: Parts, reading: Reading, run: Run) -> List<Fault> {
  quantity = reading.quantity
  promise = promise_for(scheme, reading, parts)
  ends = [run.first, run.last]
  var faults = List<Fault>()
  if ends.first_where(end => not points_to(scheme, reading, end)) is some(input) {
    faults.push(:wrong_direction(input))
  }

  if ends.first_where(end => not is_within_bound(reading, end)) is some(input) {
    faults.push(:false_bound(input))
  }

  if ends.first_where(end => not is_true_rounding(scheme, promise, parts, quantity, end))
      is some(input) {
    faults.push(:misleading_precision(input))
  }

  if ends.first_where(end => not promise.allows_error(quantity, end)) is some(input) {
    faults.push(:inaccurate(input))
  }

  faults
}

// The claims are written in terms of these definitions.

pub spec fn flags_unreadable(findings: [Finding], run: Run) -> Bool {
  any finding in findings {
    finding.run == run and finding.faults.any(fault => fault is :unreadable(_))
  }
}

pub spec fn flags_own_faults(scheme: Scheme, findings: [Finding], run: Run) -> Bool {
  opaque
  reading = meaning(scheme, run.label) else return true
  has_own_faults(scheme, reading, run, []) or any finding in findings {
    finding.run == run and has_own_faults(scheme, reading, run, finding.faults)
  }
}

pub spec fn flags_backward(findings: [Finding], run: Run) -> Bool {
  any finding in findings {
    finding.run == run and finding.faults.any(fault => fault is :backward_step(_))
  }
}

// The reading, if there is one, is no more than the peak.
spec fn is_under(peak: Peak?, reading: Reading?) -> Bool {
  if reading is some(shown) {
    peak is some(highest) and not counts_as_less(highest.reading, shown)
  }
}

spec fn Peak.is_true(self, scheme: Scheme) -> Bool {
  meaning(scheme, @probe.label) is some(reading) and identical(reading, @reading)
}

// The finding has a fault, each one is deserved, and any earlier probe that it names ends a run.
pub spec fn is_fair(scheme: Scheme, runs: [Run], finding: Finding) -> Bool {
  finding.faults.size > 0 and every fault in finding.faults {
    is_deserved(scheme, finding.run, fault)
      and if fault is :backward_step(earlier) { ends_a_run(earlier, runs) }
  }
}

spec fn ends_a_run(probe: Probe, runs: [Run]) -> Bool {
  any run in runs { run.last == probe.input and run.label == probe.label }
}
