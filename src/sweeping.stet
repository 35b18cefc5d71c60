// Finds where a formatter's label changes. It only compares labels, and knows nothing of what they
// mean, so it maps unreadable ones like any other.

import ./seeding { Seeds }

// The inputs first and last both give this label, as did every probe between them.
pub data Run { first: Int, last: Int, label: Text }

pub data Probe { input: Int, label: Text }

// Two adjacent inputs with different labels.
pub data Transition { before: Probe, after: Probe }

// Bisecting takes up to 64 probes for each label, so probes that agree are merged into runs as they
// come, and memory grows only with the labels.
pub data Sweep { runs: List<Run> = [], probe_count: i128 = 0 }

// Probes every seed, and bisects between neighbors whose labels differ. Once it has located
// max_transitions changes it stops bisecting, but still probes the other seeds.
pub fn sweep<E>(seeds: Seeds, max_transitions: Size, format: fn(Int) -> Text fails E) -> Sweep
    fails E {
  claim before call_formatter(input, _) { seeds.from <= input <= seeds.to }
  claim if succeeds {
    are_in_order(result.runs) and touch(result.runs, max_transitions)
  }

  claim if succeeds { spans(result.runs, seeds.from, seeds.to) }
  claim if succeeds {
    every input in seeds.from..=seeds.to {
      if seeds.is_near(input) { was_probed(input) }
    }
  }

  claim if succeeds {
    every run in result.runs {
      was_given(run.first, run.label) and was_given(run.last, run.label)
    }
  }

  claim if succeeds {
    every call_formatter(input, _) returned label { covers(result.runs, input, label) }
  }

  claim if succeeds {
    every call_formatter(input, _) returned label { label == format(input) }
  }

  claim if succeeds { result.probe_count == call_formatter.calls.size }
  claim if succeeds {
    result.probe_count <= seeds.count_from(seeds.from) + most_bisections(result.runs)
  }

  var found = Sweep {}, seed = seeds.from
  spec var at = 0
  loop {
    decreases seeds.to - seed
    invariant seeds.from <= seed <= seeds.to
    invariant at >= 0 and at + seeds.count_from(seed) == seeds.count_from(seeds.from)
    invariant every input in seeds.from..seed {
      if seeds.is_near(input) { was_probed(input) }
    }

    invariant are_in_order(found.runs) and touch(found.runs, max_transitions)
    invariant found.probe_count == call_formatter.calls.size
    invariant found.probe_count <= at + most_bisections(found.runs)
    invariant if found.runs.last() is some(run) {
      found.runs[0].first == seeds.from and run.last < seed
    } else {
      seed == seeds.from
    }

    invariant every run in found.runs {
      was_given(run.first, run.label) and was_given(run.last, run.label)
    }

    // The probes that lie beyond the last run, with the nearest on top.
    var ahead: List<Probe> = [found.probe(seed, format)]
    spec var halvings = 0
    while ahead.last() is some(next) {
      // Each pass either moves the runs on toward the seed, or narrows the gap that follows them.
      spec reached = found.runs.last()?.last else (seed - 1)

      decreases (seed - reached, (ahead.last()?.input else seed) - reached)

      invariant are_in_order(found.runs) and touch(found.runs, max_transitions)
      invariant every i in 0..ahead.size {
        every j in 0..i { ahead[i].input < ahead[j].input }
      }

      invariant if found.runs.last() is some(run) {
        found.runs[0].first == seeds.from and every probe in ahead { run.last < probe.input }
      } else {
        seed == seeds.from and ahead.size == 1
      }

      invariant if ahead.size > 0 {
        ahead[0].input == seed
      } else {
        spans(found.runs, seeds.from, seed)
      }

      invariant every probe in ahead { was_given(probe.input, probe.label) }
      invariant every call_formatter(input, _) returned label {
        covers(found.runs, input, label)
          or any probe in ahead { probe.input == input and probe.label == label }
      }

      invariant found.probe_count <= at + 1 + most_bisections(found.runs) + halvings
      invariant halvings == 0
        or (0 < halvings <= 64 and has_change_within(found.runs, ahead, 1 << (64 - halvings)))

      if found.runs.size <= max_transitions and found.input_to_try_before(next) is some(input) {
        ahead.push(found.probe(input, format))
        spec halvings += 1
      } else {
        spec halvings = if found.runs.last()?.label == next.label { halvings } else { 0 }
        found.add(ahead.remove(ahead.size - 1))
      }
    }

    seed = seeds.after(seed) else return found
    spec at += 1
  }
}

// Returns the middle of the gap before this probe, if the label changes somewhere in that gap.
fn Sweep.input_to_try_before(self, next: Probe) -> Int? {
  run = try @runs.last()
  if run.label == next.label or i128(run.last) + 1 == next.input { return none }
  Int((i128(run.last) + next.input) / 2)
}

fn Sweep.probe<E>(edit self, input: Int, format: fn(Int) -> Text fails E) -> Probe fails E {
  @probe_count += 1
  Probe { input, label: call_formatter(input, format) }
}

// Every call of the formatter has to go through here, since this is what the claims see.
pub fn call_formatter<E>(input: Int, format: fn(Int) -> Text fails E) -> Text fails E {
  claim if succeeds { result == format(input) }

  format(input)
}

fn Sweep.add(edit self, take probe: Probe) {
  if @runs.last() is some(run) and run.label == probe.label {
    @runs[@runs.size - 1].last = probe.input
  } else {
    @runs.push(Run { first: probe.input, last: probe.input, label: probe.label })
  }
}

// Runs with a gap between them make no transition, since the change in that gap wasn't located.
pub fn transitions_between(runs: [Run]) -> List<Transition> {
  claim every change in result {
    any at in 1..runs.size { joins(change, runs[at - 1], runs[at]) }
  }

  claim every at in 1..runs.size {
    if runs[at - 1].last + 1 == runs[at].first {
      any change in result { joins(change, runs[at - 1], runs[at]) }
    }
  }

  var transitions = List<Transition>()
  for at in 1..runs.size {
    before = Probe { input: runs[at - 1].last, label: runs[at - 1].label }
    after = Probe { input: runs[at].first, label: runs[at].label }
    if i128(before.input) + 1 == after.input { transitions.push(Transition { before, after }) }
  }

  transitions
}

// The claims are written in terms of these definitions.

// The formatter was called with this input, and returned this label.
pub spec fn was_given(input: Int, label: Str) -> Bool {
  any call_formatter(probed, _) returned answer { probed == input and answer == label }
}

pub spec fn was_probed(input: Int) -> Bool {
  any call_formatter(probed, _) returned _ { probed == input }
}

// The runs rise without overlapping, and neighbors have different labels.
pub spec fn are_in_order(runs: [Run]) -> Bool {
  (every run in runs { run.first <= run.last })
    and (every i in 0..runs.size {
      every j in 0..i { runs[j].last < runs[i].first }
    })
    and every at in 1..runs.size { runs[at - 1].label != runs[at].label }
}

// There's no gap at any of the first so many changes.
pub spec fn touch(runs: [Run], changes: Int) -> Bool {
  every at in 1..min(runs.size, changes + 1) { runs[at - 1].last + 1 == runs[at].first }
}

// An Int's range can be halved 64 times for each change of label.
spec fn most_bisections(runs: [Run]) -> Int { 64 * max(runs.size - 1, 0) }

// A probe with another label lies this close to the furthest one that extends the last run.
spec fn has_change_within(runs: [Run], ahead: [Probe], distance: Int) -> Bool {
  run = runs.last() else return false
  next = ahead.last() else return false
  reached = if next.label == run.label { next.input } else { run.last }
  any probe in ahead {
    probe.label != run.label and probe.input - reached <= distance
  }
}

pub spec fn spans(runs: [Run], from: Int, to: Int) -> Bool {
  runs.size > 0 and runs[0].first == from and runs[runs.size - 1].last == to
}

pub spec fn covers(runs: [Run], input: Int, label: Str) -> Bool {
  any run in runs { run.first <= input <= run.last and run.label == label }
}

pub spec fn joins(change: Transition, earlier: Run, later: Run) -> Bool {
  change.before.input == earlier.last
    and change.before.label == earlier.label
    and change.after.input == later.first
    and change.after.label == later.label
    and change.before.input + 1 == change.after.input
}
