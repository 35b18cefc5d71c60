// Finds where a formatter's label changes. It only compares labels, and knows nothing of what they
// mean, so it maps unreadable ones like any other.

// The inputs first and last both give this label, as did every probe between them.
pub data Run { first: Int, last: Int, label: Text }

pub data Probe { input: Int, label: Text }

// Two adjacent inputs with different labels.
pub data Transition { before: Probe, after: Probe }

// Bisecting takes up to 64 probes for each label, so probes that agree are merged into runs as they
// come, and memory grows only with the labels.
pub data Sweep { runs: List<Run> = [], probe_count: Int = 0 }

// Probes every seed, and bisects between neighbors whose labels differ. Once it has located
// max_transitions changes it stops bisecting, but still probes the other seeds.
pub fn sweep<E>(seeds: [Int], max_transitions: Size, format: fn(Int) -> Text fails E) -> Sweep
    fails E {
  require every at in 1..seeds.size { seeds[at - 1] < seeds[at] }

  var found = Sweep {}
  for seed in seeds { found.advance_to(seed, max_transitions, format) }
  found
}

fn Sweep.advance_to<E>(edit self, seed: Int, max_transitions: Size, format: fn(Int) -> Text fails E)
    fails E {
  // The probes that lie beyond the last run, with the nearest on top.
  var ahead: List<Probe> = [@probe(seed, format)]
  while ahead.last() is some(next) {
    if @runs.size <= max_transitions and @input_to_try_before(next) is some(input) {
      ahead.push(@probe(input, format))
    } else {
      @add(ahead.remove(ahead.size - 1))
    }
  }
}

// Returns the middle of the gap before this probe, if the label changes somewhere in that gap.
fn Sweep.input_to_try_before(self, next: Probe) -> Int? {
  run = try @runs.last()
  if run.label == next.label or run.last + 1 == next.input { return none }
  Int((i128(run.last) + next.input) / 2)
}

fn Sweep.probe<E>(edit self, input: Int, format: fn(Int) -> Text fails E) -> Probe fails E {
  @probe_count += 1
  Probe { input, label: format(input) }
}

fn Sweep.add(edit self, take probe: Probe) {
  if @runs.last() is some(run) and run.label == probe.label {
    @runs[@runs.size - 1].last = probe.input
  } else {
    @runs.push(Run { first: probe.input, last: probe.input, label: probe.label })
  }
}

// Runs with a gap between them make no transition, since the change in that gap wasn't located.
pub fn transitions_between(runs: [Run]) -> List<Transition> {
  var transitions = List<Transition>()
  for at in 1..runs.size {
    before = Probe { input: runs[at - 1].last, label: runs[at - 1].label }
    after = Probe { input: runs[at].first, label: runs[at].label }
    if before.input + 1 == after.input { transitions.push(Transition { before, after }) }
  }

  transitions
}
