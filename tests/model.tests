// Compares the package with a model that tries every input of a generated formatter. The model is
// told what each label shows, so it shares neither the reader nor the arithmetic.

import labelcheck {
  Accuracy, Fault, Finding, Options, Phrase, Probe, Rounding, Run, Scheme, Share, Untidy,
}
import ./labels { Display, Field, Ladder, Places, Style, scheme_for }

// A sweep covers this many inputs after its first, and can lie anywhere in an Int.
const width = 400

type Rank = Int where 0 <= it <= 2
type Slip = Int where -3 <= it <= 3
type Offset = Int where 0 <= it <= width  // From the sweep's first input.
type Percent = Int where 0 <= it <= 100
type Limit = Int where 1 <= it <= 100

type Window = from_zero | around_halves(i8, Rank) | around(Int)

fn Window.first_input(self, ladder: Ladder) -> Int {
  middle: i128 = match self {
    :from_zero => width / 2
    :around_halves(count, rank) => i128(count) * ladder.sizes[rank] / 2
    :around(input) => input
  }

  Int(min(max(middle - width / 2, i128(Int.min_value())), i128(Int.max_value() - width)))
}

// What the tester promises. The numbers are small, so that labels fall on both sides of them.

data Promise { rounding: Rounding?, decimals: Places, max_error: u8?, max_percent: Percent? }
data UnitRule { limit: Limit?, promise: Promise? }

data Rules {
  promise: Promise,
  units: [UnitRule?; 3],
  allows_under_one: Bool,
  allows_untidy: List<Untidy>,
}

fn Promise.accuracy(self) -> Accuracy {
  Accuracy {
    rounding: @rounding,
    decimals: u8(@decimals),
    max_error: if @max_error is some(most) { Int(most) } else { none },
    max_relative_error: @max_percent.map(parts => Share { parts, per: 100 }),
  }
}

// The formatter, with the slips that it may make.

type Layout = one_part | with_smallest_unit | with_every_smaller_unit | clock | short_clock

// The phrase "a few" is promised for some inputs, and shown for those that are `slip` further on.
data Few { amount: Offset, from: Offset, more: u8, slip: Slip }

data Formatter {
  ladder: Ladder,
  window: Window,
  style: Style,
  layout: Layout,
  places: Places,
  rounding: Round,
  threshold_slip: Slip,
  is_always_plural: Bool,
  drops_sign: Bool,
  wraps_at: Offset?,
  garbles: Offset?,
  few: Few?,
}

type Output = garbage | phrase(Phrase) | numbers(Display)

fn Formatter.first_input(self) -> Int { @window.first_input(@ladder) }

fn Formatter.phrase(self, few: Few) -> Phrase {
  first = @first_input()
  to = first + min(few.from + few.more, width)
  Phrase { label: "a few", amount: first + few.amount, from: first + few.from, to }
}

fn Formatter.ranks(self, amount: i128) -> List<Size> {
  rank = @ladder.sizes[1..].count(size => amount >= size + @threshold_slip)
  match @layout {
    :one_part => [rank]
    :with_smallest_unit => if rank > 0 { [rank, 0] } else { [0] }
    :with_every_smaller_unit => List.filled_by(rank + 1, at => rank - at)
    :clock => if rank == 2 { [2, 1, 0] } else { [1, 0] }
    :short_clock => [2, 1]
  }
}

// Only the last field is rounded, and it never carries, so it may come to "1h 60m".
fn Formatter.output(self, input: Int) -> Output {
  offset = input - @first_input()
  if offset == @garbles { return :garbage }
  if @few is some(few) and few.from <= offset - few.slip <= few.from + few.more {
    return :phrase(@phrase(few))
  }

  amount = if @wraps_at is some(last) { @first_input() + offset % (last + 1) } else { input }
  ranks = @ranks(distance(amount, 0))
  var fields = List<Field>(), rest = amount
  for rank in ranks {
    (places, rounding) = if rank == ranks.last() { (@places, @rounding) } else { (0, Round.down) }
    size = @ladder.sizes[rank]
    fraction = (rest % size).mul_div(10.pow(places), size, rounding) else panic("it's at most 1000")
    digits = distance(i128(rest / size) * 10.pow(places) + fraction, 0)
    is_plural = @is_always_plural or digits != 1 or places > 0
    fields.push(Field { digits, places, rank, is_plural })
    rest %= size
  }

  is_clock = @layout is :clock | :short_clock
  :numbers(Display { is_negative: amount < 0 and not @drops_sign, fields, is_clock })
}

fn Formatter.label(self, input: Int) -> Text {
  match @output(input) {
    :garbage => "NaN"
    :phrase(phrase) => phrase.label
    :numbers(display) => @style.write(display)
  }
}

fn Formatter.scheme(self, rules: Rules) -> Scheme {
  clock_rank: Size? = match @layout {
    :clock => 0
    :short_clock => 1
    else => none
  }

  var scheme = scheme_for(@ladder, @style, clock_rank)
  scheme.accuracy = rules.promise.accuracy()
  scheme.allows_under_one = rules.allows_under_one
  scheme.allows_untidy = rules.allows_untidy
  if @few is some(few) { scheme.phrases.push(@phrase(few)) }
  for rank, rule in rules.units {
    scheme.units[rank].limit = rule?.limit
    scheme.units[rank].accuracy = (rule?.promise).map(promise => promise.accuracy())
  }

  scheme
}

// The model. It counts in thousandths of an input, since no label has more than three decimals.

fn distance(a: i128, b: i128) -> i128 { max(a - b, b - a) }

fn Output.thousandths(self, ladder: Ladder) -> i128? {
  match self {
    :garbage => none
    :phrase(phrase) => i128(phrase.amount) * 1000
    :numbers(display) => display.thousandths(ladder)
  }
}

// The step is how far it is to the next label, on either side.
fn Promise.rounds_to(self, shown: i128, step: i128, truth: i128) -> Bool {
  is_floor = shown <= truth < shown + step
  is_ceiling = shown - step < truth <= shown
  match @rounding else return true {
    :nearest =>
      distance(truth, shown) <= min(distance(truth, shown - step), distance(truth, shown + step))
    :toward_zero => if truth < 0 { is_ceiling } else { is_floor }
    :away_from_zero => if truth < 0 { is_floor } else { is_ceiling }
    :either_way => is_floor or is_ceiling
  }
}

fn Promise.is_close(self, shown: i128, truth: i128) -> Bool {
  error = distance(shown, truth)
  if @max_error is some(most) and error > i128(most) * 1000 { return false }
  percent = @max_percent else return true
  error <= distance(truth, 0) / 100 * percent
}

fn model_runs(formatter: Formatter) -> List<Run> {
  var runs = List<Run>()
  for offset in 0..=width {
    input = formatter.first_input() + offset
    label = formatter.label(input)
    if runs.last() is some(run) and run.label == label {
      runs[runs.size - 1].last = input
    } else {
      runs.push(Run { first: input, last: input, label })
    }
  }

  runs
}

fn wording_faults(ladder: Ladder, rules: Rules, display: Display) -> List<Fault> {
  var faults = List<Fault>()
  for at, field in display.fields {
    word = Field { ..field, is_plural: field.is_plural and not display.is_clock }.word()
    whole = field.digits / 10.pow(field.places)
    fills_unit = ladder.sizes.map(size => field.thousandths(ladder) / 1000 >= size)
    is_over_limit = if rules.units[field.rank]?.limit is some(limit) {
      whole >= limit
    } else {
      field.rank < 2 and fills_unit[field.rank + 1]
    }

    if is_over_limit or (at > 0 and fills_unit[display.fields[at - 1].rank]) {
      faults.push(:late_rollover(word))
    }

    if word.ends_with("s") and whole == 1 and field.places == 0 { faults.push(:wrong_form(word)) }
    if display.fields.size == 1 and field.rank > 0 and whole == 0 and not rules.allows_under_one {
      faults.push(:early_rollover(word))
    }
  }

  faults
}

fn untidy_faults(ladder: Ladder, style: Style, rules: Rules, display: Display) -> List<Fault> {
  var kinds = List<Untidy>()
  if display.is_negative and display.thousandths(ladder) == 0 { kinds.push(:minus_zero) }
  for at, field in display.fields {
    digits = style.digits_of(display, at)
    whole = digits[..digits.size - field.places]
    if style.is_grouped and whole.size > 3 and whole[0] == '0' { kinds.push(:zero_group) }
    if display.is_clock and at > 0 {
      largest = ladder.sizes[display.fields[at - 1].rank].ceil_div(ladder.sizes[field.rank]) - 1
      tidy = (field.digits / 10.pow(field.places)).text().pad_start(max("{largest}".size, 2), '0')
      if whole != tidy { kinds.push(:clock_padding) }
    }
  }

  kinds.retain(kind => not rules.allows_untidy.has(kind))
  Untidy.all.filter(kind => kinds.has(kind)).map(kind => Fault.untidy(kind))
}

fn accuracy_faults(ladder: Ladder, rules: Rules, display: Display, inputs: [Int]) -> List<Fault> {
  promise = rules.units[display.fields[0].rank]?.promise else rules.promise
  last = display.fields[display.fields.size - 1]
  step = Field { ..last, digits: 1, places: max(last.places, promise.decimals) }.thousandths(ladder)
  shown = display.thousandths(ladder)
  misled = inputs.first_where(input => not promise.rounds_to(shown, step, i128(input) * 1000))
  too_far = inputs.first_where(input => not promise.is_close(shown, i128(input) * 1000))

  var faults = List<Fault>()
  if misled is some(input) { faults.push(:misleading_precision(input)) }
  if too_far is some(input) { faults.push(:inaccurate(input)) }
  faults
}

fn own_faults(formatter: Formatter, rules: Rules, run: Run) -> List<Fault> {
  // The inside of the run is tried too, to show that the package loses nothing by leaving it out.
  inputs = [run.first, run.last] + List.filled_by(run.last - run.first, at => run.first + at)
  match formatter.output(run.first) {
    :garbage => [:unreadable(:no_number)]
    :phrase(phrase) => {
      furthest_under = inputs.filter(input => input < phrase.from).min()
      furthest_over = inputs.filter(input => input > phrase.to).max()
      if (furthest_under else furthest_over) is some(input) { [:inaccurate(input)] } else { [] }
    }
    :numbers(display) => wording_faults(formatter.ladder, rules, display)
      + untidy_faults(formatter.ladder, formatter.style, rules, display)
      + accuracy_faults(formatter.ladder, rules, display, inputs)
  }
}

fn model_findings(formatter: Formatter, rules: Rules, runs: [Run]) -> List<Finding> {
  first = formatter.first_input()
  amounts =
    List.filled_by(width + 1, at => formatter.output(first + at).thousandths(formatter.ladder))

  var findings = List<Finding>()
  for run in runs {
    var faults = own_faults(formatter, rules, run)
    if highest_above_last(amounts[..=run.first - first]) is some(at) {
      faults.push(:backward_step(Probe { input: first + at, label: formatter.label(first + at) }))
    }

    if not faults.is_empty() { findings.push(Finding { run, faults }) }
  }

  findings
}

// Returns where the latest of the highest amounts is, if that's more than the last amount.
fn highest_above_last(amounts: [i128?]) -> Size? {
  var most = (try amounts[amounts.size - 1]) + 1, highest: Size? = none
  for at, amount in amounts {
    if amount is some(other) and other >= most {
      most = other
      highest = at
    }
  }

  highest
}

test "a check agrees with trying every input" (formatter: Formatter, rules: Rules) {
  // Bisecting has to find everything by itself, unless some label comes back.
  runs = model_runs(formatter)
  has_repeat = Set.of(runs.map(run => run.label)).size < runs.size
  from = formatter.first_input()
  options = Options { from, to: from + width, radius: if has_repeat { width / 2 } else { 0 } }
  report = labelcheck.check(formatter.scheme(rules), input => formatter.label(input), options)

  expect report.runs == runs
  expect report.transitions().map(change => change.after.input) == runs[1..].map(run => run.first)
  expect report.findings == model_findings(formatter, rules, runs)
}
