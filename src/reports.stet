// What a check found.

import ./judging { Finding }
import ./sweeping { Run, Transition, transitions_between }

// Both lists are in the order of their inputs. A range can have more inputs than an Int can count.
pub data Report { runs: List<Run>, findings: List<Finding>, probe_count: i128 }

pub fn Report.transitions(self) -> List<Transition> {
  claim never panics

  transitions_between(@runs)
}

// Whether every change between two probes was narrowed down to a transition.
pub fn Report.is_finished(self) -> Bool {
  claim result == every at in 1..@runs.size { @runs[at - 1].last + 1 == @runs[at].first }

  @unfinished_after() is none
}

// The last input that was probed before the first change that wasn't located.
fn Report.unfinished_after(self) -> Int? {
  for at in 1..@runs.size {
    last = @runs[at - 1].last
    if i128(last) + 1 != @runs[at].first { return last }
  }

  none
}

pub fn Report.is_clean(self) -> Bool { @findings.is_empty() and @is_finished() }

// One slip can spoil thousands of labels, which would bury a rarer fault. So this counts each sort
// of fault, and lists only the findings that are among the first few of some sort.
pub fn Report.summary(self, examples: Size) -> Text {
  var counts = Map<Text, Int>(), listed = List<Text>()
  for finding in @findings {
    titles = Set.of(finding.faults.map(fault => fault.title()))
    for title in titles { counts.increment(title) }
    if titles.any(title => counts[title] <= examples) { listed.push("{finding}") }
  }

  var headline = "{@runs.size.with_noun("label", "labels")}, {@findings.size} offending"
  if not counts.is_empty() {
    headline += " ({counts.map((title, count) => "{title}: {count}").join(", ")})"
  }

  if @unfinished_after() is some(input) {
    headline += ", and the sweep is unfinished after {input}"
  }

  if listed.size < @findings.size { listed.push("{@findings.size - listed.size} not listed") }
  listed.insert(0, headline)
  listed.join("\n")
}

pub Report is Shown {
  fn text(self) -> Text { @summary(3) }
}
