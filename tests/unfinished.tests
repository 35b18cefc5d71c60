// A sweep that stops short has to say how far it got.

import labelcheck { Accuracy, Options, Scheme, Unfinished, Unit, check }

type Few = Int where 0 <= it <= 5

// The label is the number of changes so far, so none comes back. A change follows each input
// listed.
test "an unfinished report names the last probe before the first change that it didn't locate" (
  inputs: List<Int>,
  ends: [Int; 2],
  radius: Few,
  max_transitions: Few,
) {
  (from, to) = (min(ends[0], ends[1]), max(ends[0], ends[1]))
  changes = Set.of(inputs.filter(input => from <= input < to)).keys().sorted()
  scheme = Scheme { units: [Unit.symbol("", 1)], accuracy: Accuracy { rounding: none } }

  var probed = Set<Int>()
  report = check(
    scheme,
    input => {
      probed.add(input)
      "{changes.count(change => change < input)}"
    },
    Options { from, to, radius, max_transitions },
  ) catch Unfinished(stop) {
    stop.report
  }

  var headline = "{report.runs.size.with_noun("label", "labels")}, 0 offending"
  missed = changes.first_where(change => not (probed.has(change) and probed.has(change + 1)))
  if missed is some(change) {
    last = probed.keys().filter(input => input <= change).max() else panic("the low end is probed")
    headline += ", and the sweep is unfinished after {last}"
  }

  expect "{report}" == headline
}
