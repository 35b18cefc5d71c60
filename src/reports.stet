// What a check found.

import ./judging { Finding }
import ./sweeping { Run, Transition, transitions_between }

// Both lists are in the order of their inputs.
pub data Report { runs: List<Run>, findings: List<Finding>, probe_count: Int }

pub fn Report.transitions(self) -> List<Transition> { transitions_between(@runs) }

// Whether every change between two probes was narrowed down to a transition.
pub fn Report.is_finished(self) -> Bool {
  every at in 1..@runs.size { @runs[at - 1].last + 1 == @runs[at].first }
}

pub fn Report.is_clean(self) -> Bool { @findings.is_empty() and @is_finished() }
