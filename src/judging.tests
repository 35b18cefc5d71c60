import ./accuracy { Accuracy }
import ./schemes { Phrase }

fn faults_of_run(scheme: Scheme, first: Int, last: Int, label: Str) -> List<Fault> {
  judge(scheme, [Run { first, last, label }]).flat_map(finding => finding.faults)
}

// Gives the labels to the inputs 0, 1, 2 and so on, with no promise of accuracy.
fn judge_labels(labels: [Text]) -> List<(Int, List<Fault>)> {
  scheme = Scheme { ..Scheme.counts(), accuracy: Accuracy { rounding: none } }
  runs = List.filled_by(labels.size, at => Run { first: at, last: at, label: labels[at] })
  judge(scheme, runs).map(finding => (finding.run.first, finding.faults))
}

test "both ends of a run have to be accurate" {
  expect faults_of_run(Scheme.counts(), 1450, 1550, "1.5K") == []
  expect faults_of_run(Scheme.counts(), 1449, 1550, "1.5K") == [:misleading_precision(1449)]
  expect faults_of_run(Scheme.counts(), 1450, 1551, "1.5K") == [:misleading_precision(1551)]
}

test "a label's first unit chooses the promise, and its last sets the precision" {
  var scheme = Scheme.durations()
  scheme.units[2].accuracy = Accuracy { rounding: :toward_zero, max_error: 45 }
  expect faults_of_run(scheme, 60, 100, "1 minute") == [:misleading_precision(100)]
  expect faults_of_run(scheme, 3660, 3700, "1 hour 1 minute") == []
  expect faults_of_run(scheme, 3660, 3719, "1 hour 1 minute") == [:inaccurate(3719)]
  expect faults_of_run(scheme, 3660, 3720, "1 hour 1 minute")
    == [:misleading_precision(3720), :inaccurate(3720)]
}

test "all of a dip is flagged, even past an unreadable label, but a tie isn't" {
  step = Fault.backward_step(Probe { input: 0, label: "2K" })
  expect judge_labels(["2K", "?", "5", "6", "2.0K"])
    == [(1, [:unreadable(:no_number)]), (2, [step]), (3, [step])]
}

test "the findings are those of comparing every pair" (amounts: List<u8?>) {
  var expected = List<Int>()
  for at, amount in amounts {
    if amount is some(later) and amounts[..at].all(earlier => (earlier else 0) <= later) {
      continue
    }

    expected.push(at)
  }

  labels = amounts.map(amount => if amount is some(number) { "{number}" } else { "NaN" })
  expect judge_labels(labels).map(((input, _)) => input) == expected
}

test "a phrase is held to its range, and to the order of the other labels" {
  phrase = Phrase { label: "a minute", amount: 60, from: 45, to: 89 }
  scheme = Scheme { ..Scheme.durations(), phrases: [phrase] }
  expect faults_of_run(scheme, 45, 89, "a minute") == []
  expect faults_of_run(scheme, 44, 89, "a minute") == [:inaccurate(44)]
  expect faults_of_run(scheme, 45, 90, "a minute") == [:inaccurate(90)]
  expect faults_of_run(scheme, 45, 89, "a minutes") == [:unreadable(:no_number)]

  dip = Run { first: 51, last: 51, label: "51 seconds" }
  expect judge(scheme, [Run { first: 45, last: 50, label: "a minute" }, dip])
    == [Finding { run: dip, faults: [:backward_step(Probe { input: 50, label: "a minute" })] }]
}
