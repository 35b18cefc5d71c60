// Turns the runs of a sweep into findings.

import ./faults { Fault }
import ./quantity { Quantity }
import ./reading { Parts, Reading, read_label }
import ./schemes { Scheme }
import ./sweeping { Probe, Run }
import ./wording { wording_faults }

// An offending label, the inputs that produce it, and all that's wrong with it.
pub data Finding { run: Run, faults: List<Fault> }

pub Finding is Shown {
  fn text(self) -> Text {
    Run { first, last, label } = @run
    inputs = if first == last { "{first}" } else { "{first} to {last}" }
    "\"{label}\" for {inputs}" + @faults.map(fault => "\n  {fault}").join("")
  }
}

// The label that has read as the most so far. Comparing with it, and not with the previous label,
// flags the whole of a dip, and sees past labels that can't be read.
data Peak { probe: Probe, quantity: Quantity }

// Returns a finding for each run that has a fault. The runs must be in the order of their inputs.
pub fn judge(scheme: Scheme, runs: [Run]) -> List<Finding> {
  var findings = List<Finding>(), peak: Peak? = none
  for run in runs {
    faults = judge_run(scheme, run, edit peak)
    if not faults.is_empty() { findings.push(Finding { run, faults }) }
  }

  findings
}

fn judge_run(scheme: Scheme, run: Run, edit peak: Peak?) -> List<Fault> {
  reading = read_label(scheme, run.label) catch reason { return [:unreadable(reason)] }
  var faults = own_faults(scheme, reading, run)
  if peak is some(highest) and reading.quantity.is_less_than(highest.quantity) {
    faults.push(:backward_step(highest.probe))
  } else {
    peak = Peak { probe: Probe { input: run.last, label: run.label }, quantity: reading.quantity }
  }

  faults
}

// The faults that don't depend on any other run.
fn own_faults(scheme: Scheme, reading: Reading, run: Run) -> List<Fault> {
  match reading.shape {
    :parts(parts) =>
      wording_faults(scheme, parts) + accuracy_faults(scheme, parts, reading.quantity, run)
    :phrase(phrase) if run.first < phrase.from => [:inaccurate(run.first)]
    :phrase(phrase) if run.last > phrase.to => [:inaccurate(run.last)]
    :phrase(_) => []
  }
}

fn accuracy_faults(scheme: Scheme, parts: Parts, quantity: Quantity, run: Run) -> List<Fault> {
  promise = scheme.units[parts[0].rank].accuracy else scheme.accuracy
  unit_size = scheme.units[parts[parts.size - 1].rank].size
  ends = [run.first, run.last]
  var faults = List<Fault>()
  if ends.first_where(end => not promise.allows_digits(quantity, unit_size, end)) is some(input) {
    faults.push(:misleading_precision(input))
  }

  if ends.first_where(end => not promise.allows_error(quantity, end)) is some(input) {
    faults.push(:inaccurate(input))
  }

  faults
}
