// Turns the runs of a sweep into findings.

import ./accuracy { Accuracy }
import ./carrying { carries }
import ./faults { Fault }
import ./framing { Direction, Side }
import ./grammar
import ./quantity { Quantity }
import ./quoting { quoted }
import ./reading { Parts, Reading, read_label }
import ./schemes { Scheme }
import ./sweeping { Probe, Run, are_in_order }
import ./tidiness { Untidy, untidy_faults }
import ./verdicts {
  counts_as_less, has_own_faults, is_deserved, is_own_fault, meaning, reads_as_less,
}
import ./wording { wording_faults }

// An offending label, the inputs that produce it, and all that's wrong with it.
pub data Finding { run: Run, faults: List<Fault> }

pub Finding is Shown {
  fn text(self) -> Text {
    Run { first, last, label } = @run
    inputs = if first == last { "{first}" } else { "{first} to {last}" }
    "{quoted(label)} for {inputs}" + @faults.map(fault => "\n  {fault}").join("")
  }
}

// The label that has read as the most so far. Comparing with it, and not with the previous label,
// flags the whole of a dip, and sees past labels that can't be read.
data Peak { probe: Probe, reading: Reading }

// Returns a finding for each run that has a fault. The runs must be in the order of their inputs.
pub fn judge(scheme: Scheme, runs: [Run]) -> List<Finding> {
  claim every finding in result { runs.has(finding.run) }
  claim if are_in_order(runs) {
    every finding in result { is_fair(scheme, runs, finding) }
  }

  claim every run in runs {
    if meaning(scheme, run.label) is none { flags_unreadable(result, run) }
  }

  claim if scheme.has_sound_units() {
    every run in runs { flags_own_faults(scheme, result, run) }
  }

  claim every later in 0..runs.size {
    every earlier in 0..later {
      if reads_as_less(scheme, runs[later].label, runs[earlier].label) {
        flags_backward(result, runs[later])
      }
    }
  }

  var findings = List<Finding>(), peak: Peak? = none
  for done, run in runs {
    invariant if peak is some(highest) {
      highest.is_true(scheme) and ends_a_run(highest.probe, runs[..done])
    }

    invariant every at in 0..done { is_under(peak, meaning(scheme, runs[at].label)) }

    faults = judge_run(scheme, run, edit peak)
    if not faults.is_empty() { findings.push(Finding { run, faults }) }
  }

  findings
}

fn judge_run(scheme: Scheme, run: Run, edit peak: Peak?) -> List<Fault> {
  claim if meaning(scheme, run.label) is none { result.any(fault => fault is :unreadable(_)) }
  claim if scheme.has_sound_units() and meaning(scheme, run.label) is some(shown) {
    has_own_faults(scheme, shown, run, result)
  }

  spec is_peak_earlier = if old peak is some(highest) {
    highest.is_true(scheme) and highest.probe.input < run.first
  }

  claim if is_peak_earlier {
    every fault in result { is_deserved(scheme, run, fault) }
  }

  claim every fault in result {
    if fault is :backward_step(earlier) { earlier == (old peak)?.probe }
  }

  claim identical(peak, old peak)
    or (peak is some(highest) and highest.is_true(scheme) and ends_a_run(highest.probe, [run]))
  claim is_under(peak, meaning(scheme, run.label))
  claim every earlier: Reading {
    if is_under(old peak, earlier) { is_under(peak, earlier) }
  }

  claim every earlier: Reading {
    if is_under(old peak, earlier)
        and meaning(scheme, run.label) is some(shown)
        and counts_as_less(shown, earlier) {
      result.any(fault => fault is :backward_step(_))
    }
  }

  reading = read_label(scheme, run.label) catch reason { return [:unreadable(reason)] }
  var faults = own_faults(scheme, reading, run)
  if peak is some(highest) and is_lower(reading, highest.reading) {
    faults.push(:backward_step(highest.probe))
  } else {
    peak = Peak { probe: Probe { input: run.last, label: run.label }, reading }
  }

  faults
}

// Whether it would be a backward step to show this reading after the other.
fn is_lower(reading: Reading, other: Reading) -> Bool {
  claim result == counts_as_less(reading, other)

  if nudge(reading) < nudge(other) {
    not other.quantity.is_less_than(reading.quantity)
  } else {
    reading.quantity.is_less_than(other.quantity)
  }
}

// Whether the label counts as just under its quantity (-1), just over it (1) or neither.
fn nudge(reading: Reading) -> Int {
  claim result == verdicts.nudge(reading)

  inside = match reading.qualifier?.means {
    some(:less_than) => -1
    some(:more_than) => 1
    else => 0
  }

  if reading.is_negated() { -inside } else { inside }
}

// The faults that don't depend on any other run.
fn own_faults(scheme: Scheme, reading: Reading, run: Run) -> List<Fault> {
  claim every fault in result { is_own_fault(scheme, reading, run, fault) }
  claim if scheme.has_sound_units() and grammar.adds_up(scheme, reading) {
    has_own_faults(scheme, reading, run, result)
  } by {
    verdicts.ends_stand_for_the_run(scheme, reading, run)
  }

  match reading.shape {
    :parts(parts) => {
      wording = wording_faults(scheme, parts)
      accuracy = input_faults(scheme, parts, reading, run)
      prove every kind: Untidy {
        wording.count(fault => fault == :untidy(kind)) == 0
          and accuracy.count(fault => fault == :untidy(kind)) == 0
      }

      wording + untidy_faults(scheme, reading) + accuracy
    }
    :phrase(phrase) if run.first < phrase.from => [:inaccurate(run.first)]
    :phrase(phrase) if run.last > phrase.to => [:inaccurate(run.last)]
    :phrase(_) => []
  }
}

// The faults that name an input.
fn input_faults(scheme: Scheme, parts: Parts, reading: Reading, run: Run) -> List<Fault> {
  quantity = reading.quantity
  promise = promise_for(scheme, reading, parts)
  ends = [run.first, run.last]
  var faults = List<Fault>()
  if ends.first_where(end => not points_to(scheme, reading, end)) is some(input) {
    faults.push(:wrong_direction(input))
  }

  if ends.first_where(end => not is_within_bound(reading, end)) is some(input) {
    faults.push(:false_bound(input))
  }

  if ends.first_where(end => not is_true_rounding(scheme, promise, parts, quantity, end))
      is some(input) {
    faults.push(:misleading_precision(input))
  }

  if ends.first_where(end => not promise.allows_error(quantity, end)) is some(input) {
    faults.push(:inaccurate(input))
  }

  faults
}

fn promise_for(scheme: Scheme, reading: Reading, parts: Parts) -> Accuracy {
  claim result == verdicts.promise_for(scheme, reading, parts)

  if reading.qualifier is some(bound) and bound.is_bound() {
    Accuracy {
      rounding: none,
      max_error: bound.max_error,
      max_relative_error: bound.max_relative_error,
    }
  } else {
    promise = scheme.units[parts[0].rank].accuracy else scheme.accuracy
    if parts.size == 1 { promise } else { Accuracy { ..promise, significant_digits: none } }
  }
}

// Whether the label is the promised rounding of the input, or a carry.
fn is_true_rounding(
  scheme: Scheme,
  promise: Accuracy,
  parts: Parts,
  shown: Quantity,
  input: Int,
) -> Bool {
  claim result == verdicts.is_true_rounding(scheme, promise, parts, shown, input)

  last = parts[parts.size - 1]
  unit_size = scheme.units[last.rank].size
  (promise.allows_decimals(last.numeral) and promise.allows_digits(shown, unit_size, input))
    or (parts.size == 1 and carries(scheme, promise, last.rank, shown, input))
}

// Whether the label's direction, or its lack of one, suits the input.
fn points_to(scheme: Scheme, reading: Reading, input: Int) -> Bool {
  claim if reading.shape is :parts(_) {
    result == not verdicts.has_wrong_direction(scheme, reading, input)
  }

  if input == 0 { return true }
  side: Side = if input < 0 { :negative } else { :positive }
  if reading.direction is some(direction) { return direction.side == side }
  if has_listed_minus(scheme, reading) { return side is :negative }
  reading.quantity.digits.is_zero() or scheme.directions.all(direction => direction.side != side)
}

// "-5" reads with no direction, since that's tried first, even if the scheme lists "-…" as one.
fn has_listed_minus(scheme: Scheme, reading: Reading) -> Bool {
  claim result == verdicts.has_listed_minus(scheme, reading)

  reading.has_minus()
    and scheme.directions.has(Direction { before: reading.minus, side: :negative })
}

// Whether the label's bound, if it has one, is true of the input.
fn is_within_bound(reading: Reading, input: Int) -> Bool {
  qualifier = reading.qualifier else return true
  truth = Quantity.from_int(input)
  var is_below = truth.is_less_than(reading.quantity)
  var is_above = reading.quantity.is_less_than(truth)

  // The quantity is already negated, and the smallest Int can't be, so the order is turned around.
  if reading.is_negated() { swap(edit is_below, edit is_above) }
  match qualifier.means {
    :at_least => not is_below
    :more_than => is_above
    :at_most => not is_above
    :less_than => is_below
    :about => true
  }
}

// The claims are written in terms of these definitions.

pub spec fn flags_unreadable(findings: [Finding], run: Run) -> Bool {
  any finding in findings {
    finding.run == run and finding.faults.any(fault => fault is :unreadable(_))
  }
}

pub spec fn flags_own_faults(scheme: Scheme, findings: [Finding], run: Run) -> Bool {
  opaque
  reading = meaning(scheme, run.label) else return true
  has_own_faults(scheme, reading, run, []) or any finding in findings {
    finding.run == run and has_own_faults(scheme, reading, run, finding.faults)
  }
}

pub spec fn flags_backward(findings: [Finding], run: Run) -> Bool {
  any finding in findings {
    finding.run == run and finding.faults.any(fault => fault is :backward_step(_))
  }
}

// The reading, if there is one, is no more than the peak.
spec fn is_under(peak: Peak?, reading: Reading?) -> Bool {
  if reading is some(shown) {
    peak is some(highest) and not counts_as_less(highest.reading, shown)
  }
}

spec fn Peak.is_true(self, scheme: Scheme) -> Bool {
  meaning(scheme, @probe.label) is some(reading) and identical(reading, @reading)
}

// The finding has a fault, each one is deserved, and any earlier probe that it names ends a run.
pub spec fn is_fair(scheme: Scheme, runs: [Run], finding: Finding) -> Bool {
  finding.faults.size > 0 and every fault in finding.faults {
    is_deserved(scheme, finding.run, fault)
      and if fault is :backward_step(earlier) { ends_a_run(earlier, runs) }
  }
}

spec fn ends_a_run(probe: Probe, runs: [Run]) -> Bool {
  any run in runs { run.last == probe.input and run.label == probe.label }
}
