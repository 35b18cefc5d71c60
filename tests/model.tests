// Compares the package with a model that tries every input of a generated formatter. The model is
// told what each label shows, so it shares neither the reader nor the arithmetic.

import labelcheck { Accuracy, Fault, Finding, Options, Probe, Rounding, Run, Scheme, Unit }

const last_input = 400
const sizes = [1, 12, 60]
const words: List<Text> = ["egg", "carton", "crate"]

type Places = Int where 0 <= it <= 1
type Slip = Int where -3 <= it <= 3
type Input = Int where 1 <= it <= last_input

data Formatter {
  places: Places,
  rounding: Round,
  threshold_slip: Slip,
  is_always_plural: Bool,
  wraps_at: Input?,
  garbles: Input?,
}

// The number digits / scale, of the unit with that rank.
data Display { digits: Int, scale: Int, rank: Size, is_plural: Bool }

fn Formatter.display(self, input: Int) -> Display? {
  if input == @garbles { return none }
  amount = if @wraps_at is some(modulus) { input % modulus } else { input }
  rank = sizes[1..].count(size => amount >= size + @threshold_slip)
  scale = 10.pow(@places)
  digits = amount.mul_div(scale, sizes[rank], @rounding) else panic("the numbers are small")
  Display { digits, scale, rank, is_plural: @is_always_plural or digits != 1 or scale != 1 }
}

fn Formatter.label(self, input: Int) -> Text {
  Display { digits, scale, rank, is_plural } = @display(input) else return "NaN"
  number = if scale == 1 { "{digits}" } else { "{digits / 10}.{digits % 10}" }
  "{number} {words[rank]}{if is_plural { "s" } else { "" }}"
}

fn Display.tenths(self) -> Int { @digits * sizes[@rank] * 10 / @scale }

fn Display.is_rounding_of(self, input: Int, promise: Rounding) -> Bool {
  allowed: List<Round> = match promise {
    :nearest => [:half_up, :half_down]
    :toward_zero => [:down]
    :away_from_zero => [:up]
    :either_way => [:up, :down]
  }

  allowed.any(round => input.mul_div(@scale, sizes[@rank], round) == @digits)
}

fn model_runs(formatter: Formatter) -> List<Run> {
  var runs = List<Run>()
  for input in 0..=last_input {
    label = formatter.label(input)
    if input > 0 and label == formatter.label(input - 1) {
      runs[runs.size - 1].last = input
    } else {
      runs.push(Run { first: input, last: input, label })
    }
  }

  runs
}

fn model_faults(formatter: Formatter, promise: Rounding, run: Run) -> List<Fault> {
  shown = formatter.display(run.first) else return [:unreadable(:no_number)]
  word = run.label.cut(' ').1 else panic("a readable label has a word")
  var faults = List<Fault>()
  if shown.rank < 2 and shown.tenths() >= sizes[shown.rank + 1] * 10 {
    faults.push(:late_rollover(word))
  }

  if shown.is_plural and run.label.starts_with("1 ") { faults.push(:wrong_form(word)) }
  if shown.rank > 0 and run.label.starts_with("0") { faults.push(:early_rollover(word)) }

  // The inside of the run is tried too, to show that the package loses nothing by leaving it out.
  inputs = [run.first, run.last] + List.filled_by(run.last - run.first, at => run.first + at)
  if inputs.first_where(input => not shown.is_rounding_of(input, promise)) is some(input) {
    faults.push(:misleading_precision(input))
  }

  var most = shown.tenths() + 1, earlier: Int? = none
  for input in 0..run.first {
    if formatter.display(input) is some(other) and other.tenths() >= most {
      most = other.tenths()
      earlier = input
    }
  }

  if earlier is some(input) {
    faults.push(:backward_step(Probe { input, label: formatter.label(input) }))
  }

  faults
}

test "a check agrees with trying every input" (formatter: Formatter, promise: Rounding) {
  scheme = Scheme {
    units: List.filled_by(3, at => Unit.noun(words[at], "{words[at]}s", sizes[at])),
    accuracy: Accuracy { rounding: promise },
  }

  // Bisecting has to find everything by itself, unless some label comes back.
  runs = model_runs(formatter)
  has_repeat = Set.of(runs.map(run => run.label)).size < runs.size
  options = Options { to: last_input, radius: if has_repeat { last_input / 2 } else { 0 } }
  report = labelcheck.check(scheme, input => formatter.label(input), options)

  findings = runs.map(run => Finding { run, faults: model_faults(formatter, promise, run) })
  expect report.runs == runs
  expect report.transitions().map(change => change.after.input) == runs[1..].map(run => run.first)
  expect report.findings == findings.filter(finding => not finding.faults.is_empty())
}
