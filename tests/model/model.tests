// Works out a drawn formatter's runs and findings by trying every input. It's told what each label
// shows, so it shares neither the reader nor the arithmetic with the package. It counts in
// thousandths of an input, since no label has more than three decimals.

import labelcheck { Fault, Finding, Probe, Run, Side, Untidy }
import ../division { Number, decimal_roundings, roundings }
import ../labels { Display, Field, Ladder, Style }
import ./formatter { Formatter, Frames, Output, distance, width }
import ./rules { Promise, Rules }

fn Frames.signed(self, amount: i128) -> i128 {
  if @direction?.side == :negative { -amount } else { amount }
}

fn Frames.refuses(self, display: Display) -> Bool {
  display.is_negative and (@direction is not none or @is_bound())
}

// Where the label stands for backward steps, in quarters of a thousandth.
fn Output.place(self, ladder: Ladder) -> i128? {
  match self {
    :garbage => none
    :phrase(phrase) => i128(phrase.amount) * 4000
    :numbers(display, frames) if frames.refuses(display) => none
    :numbers(display, frames) => {
      just = if frames.means == :less_than {
        -1
      } else if frames.means == :more_than {
        1
      } else {
        0
      }

      frames.signed(display.thousandths(ladder) * 4 + just)
    }
  }
}

// The step is how far it is to the next label, on either side.
fn Promise.rounds_to(self, shown: i128, step: i128, truth: i128) -> Bool {
  is_floor = shown <= truth < shown + step
  is_ceiling = shown - step < truth <= shown
  match @rounding else return true {
    :nearest =>
      distance(truth, shown) <= min(distance(truth, shown - step), distance(truth, shown + step))
    :toward_zero => if truth < 0 { is_ceiling } else { is_floor }
    :away_from_zero => if truth < 0 { is_floor } else { is_ceiling }
    :either_way => is_floor or is_ceiling
  }
}

// Any decimals beyond the trimmed ones are zeros. Significant digits are for a label of one number,
// and any zero that ends its decimals has to be borne out too.
fn Promise.has_right_digits(
  self,
  ladder: Ladder,
  fields: [Field],
  shown: i128,
  input: Int,
) -> Bool {
  last = fields[fields.size - 1]
  step = Field { ..last, digits: 1, places: max(last.places, @decimals) }.thousandths(ladder)
  is_borne_out = @rounds_to(shown, step, i128(input) * 1000)
  rounding = @rounding else return true
  needed_places = -Number { digits: last.digits, exponent: -last.places }.trimmed().exponent
  if 0 < @decimals < needed_places { return false }
  count = @significant else return is_borne_out
  if fields.size > 1 { return is_borne_out }
  if last.places > 0 and last.digits % 10 == 0 and not is_borne_out { return false }
  number = Number {
    digits: if shown < 0 { -last.digits } else { last.digits },
    exponent: -last.places,
  }

  roundings(input, ladder.sizes[last.rank], count, rounding)
    .any(answer => answer.trimmed() == number.trimmed())
}

// The label is exactly 1 of its unit, and the input may round to a late number of the unit before.
fn Promise.is_carry(
  self,
  ladder: Ladder,
  rules: Rules,
  fields: [Field],
  shown: i128,
  input: Int,
) -> Bool {
  [field] = fields else return false
  way = @rounding else return false
  truth = i128(input) * 1000
  is_nearer = 0 < truth < shown or shown < truth < 0
  if field.rank == 0 or field.digits != 10.pow(field.places) or not is_nearer { return false }

  step = Field { ..field, digits: 1 }.thousandths(ladder)
  if field.places > 0 and not @rounds_to(shown, step, truth) { return false }

  size = ladder.sizes[field.rank - 1]
  answers = if @significant is some(count) {
    roundings(input.abs(), size, count, way)
  } else {
    decimal_roundings(input.abs(), size, @decimals, way)
  }

  answers.any(answer => {
    digits = answer.digits * 10.pow(max(answer.exponent, 0))
    scale = 10.pow(max(-answer.exponent, 0))
    limit = rules.units[field.rank - 1]?.limit
      else return digits * size / scale >= ladder.sizes[field.rank]
    digits / scale >= limit
  })
}

fn Promise.is_close(self, shown: i128, truth: i128) -> Bool {
  error = distance(shown, truth)
  if @max_error is some(most) and error > i128(most) * 1000 { return false }
  percent = @max_percent else return true
  error <= distance(truth, 0) / 100 * percent
}

pub fn model_runs(formatter: Formatter) -> List<Run> {
  var runs = List<Run>()
  for offset in 0..=width {
    input = formatter.first_input() + offset
    label = formatter.label(input)
    if runs.last() is some(run) and run.label == label {
      runs[runs.size - 1].last = input
    } else {
      runs.push(Run { first: input, last: input, label })
    }
  }

  runs
}

fn wording_faults(ladder: Ladder, rules: Rules, display: Display) -> List<Fault> {
  var faults = List<Fault>()
  for at, field in display.fields {
    word = Field { ..field, is_plural: field.is_plural and not display.is_clock }.word()
    whole = field.digits / 10.pow(field.places)
    fills_unit = ladder.sizes.map(size => field.thousandths(ladder) / 1000 >= size)
    is_late_by_itself = if rules.units[field.rank]?.limit is some(limit) {
      whole >= limit
    } else {
      field.rank < 2 and fills_unit[field.rank + 1]
    }

    if is_late_by_itself or (at > 0 and fills_unit[display.fields[at - 1].rank]) {
      faults.push(:late_rollover(word))
    }

    if word.ends_with("s") and whole == 1 and field.places == 0 { faults.push(:wrong_form(word)) }
    if display.fields.size == 1 and field.rank > 0 and whole == 0 and not rules.allows_under_one {
      faults.push(:early_rollover(word))
    }
  }

  faults
}

fn untidy_faults(ladder: Ladder, style: Style, rules: Rules, display: Display) -> List<Fault> {
  var kinds = List<Untidy>()
  if display.is_negative and display.thousandths(ladder) == 0 { kinds.push(:minus_zero) }
  for at, field in display.fields {
    digits = style.digits_of(display, at)
    whole = digits[..digits.size - field.places]
    if style.is_grouped and whole.size > 3 and whole[0] == '0' { kinds.push(:zero_group) }
    if display.is_clock and at > 0 {
      largest = ladder.sizes[display.fields[at - 1].rank].ceil_div(ladder.sizes[field.rank]) - 1
      tidy = (field.digits / 10.pow(field.places)).text().pad_start(max("{largest}".size, 2), '0')
      if whole != tidy { kinds.push(:clock_padding) }
    }
  }

  kinds.retain(kind => not rules.allows_untidy.has(kind))
  Untidy.all.filter(kind => kinds.has(kind)).map(kind => Fault.untidy(kind))
}

fn points_away(side: Side?, listed: [Side], inside: i128, input: Int) -> Bool {
  if input == 0 { return false }
  own_side: Side = if input > 0 { :positive } else { :negative }
  if side is none { listed.has(own_side) and inside != 0 } else { side != own_side }
}

fn Frames.is_true_of(self, inside: i128, input: Int) -> Bool {
  truth = @signed(i128(input) * 1000)
  match @means else return true {
    :at_least => truth >= inside
    :more_than => truth > inside
    :at_most => truth <= inside
    :less_than => truth < inside
    :about => true
  }
}

fn frame_faults(
  formatter: Formatter,
  display: Display,
  frames: Frames,
  inputs: [Int],
) -> List<Fault> {
  framing = formatter.framing else return []
  var listed = framing.sides()
  if framing.listed_minus is not none { listed.push(:negative) }
  side: Side? = if formatter.has_listed_minus(display) { :negative } else { frames.direction?.side }
  inside = display.thousandths(formatter.ladder)
  misdirected = inputs.first_where(input => points_away(side, listed, inside, input))
  outside = inputs.first_where(input => not frames.is_true_of(inside, input))

  var faults = List<Fault>()
  if misdirected is some(input) { faults.push(:wrong_direction(input)) }
  if outside is some(input) { faults.push(:false_bound(input)) }
  faults
}

fn accuracy_faults(
  ladder: Ladder,
  rules: Rules,
  display: Display,
  frames: Frames,
  inputs: [Int],
) -> List<Fault> {
  promise = if frames.is_bound() {
    Promise { ..rules.bound_limits, rounding: none }
  } else {
    rules.units[display.fields[0].rank]?.promise else rules.promise
  }

  shown = frames.signed(display.thousandths(ladder))
  misled = inputs.first_where(input => {
    not promise.has_right_digits(ladder, display.fields, shown, input)
      and not promise.is_carry(ladder, rules, display.fields, shown, input)
  })

  too_far = inputs.first_where(input => not promise.is_close(shown, i128(input) * 1000))

  var faults = List<Fault>()
  if misled is some(input) { faults.push(:misleading_precision(input)) }
  if too_far is some(input) { faults.push(:inaccurate(input)) }
  faults
}

fn own_faults(formatter: Formatter, rules: Rules, run: Run) -> List<Fault> {
  // The inside of the run is tried too, to show that the package loses nothing by leaving it out.
  inputs = [run.first, run.last] + List.filled_by(run.last - run.first, at => run.first + at)
  match formatter.output(run.first) {
    :garbage => [:unreadable(:no_number)]
    :phrase(phrase) => {
      furthest_under = inputs.filter(input => input < phrase.from).min()
      furthest_over = inputs.filter(input => input > phrase.to).max()
      if (furthest_under else furthest_over) is some(input) { [:inaccurate(input)] } else { [] }
    }
    :numbers(display, frames) if frames.refuses(display) => [:unreadable(:minus_inside)]
    :numbers(display, frames) => wording_faults(formatter.ladder, rules, display)
      + untidy_faults(formatter.ladder, formatter.style, rules, display)
      + frame_faults(formatter, display, frames, inputs)
      + accuracy_faults(formatter.ladder, rules, display, frames, inputs)
  }
}

pub fn model_findings(formatter: Formatter, rules: Rules, runs: [Run]) -> List<Finding> {
  first = formatter.first_input()
  amounts = List.filled_by(width + 1, at => formatter.output(first + at).place(formatter.ladder))

  var findings = List<Finding>()
  for run in runs {
    var faults = own_faults(formatter, rules, run)
    if highest_above_last(amounts[..=run.first - first]) is some(at) {
      faults.push(:backward_step(Probe { input: first + at, label: formatter.label(first + at) }))
    }

    if not faults.is_empty() { findings.push(Finding { run, faults }) }
  }

  findings
}

// Returns where the latest of the highest amounts is, if that's more than the last amount.
fn highest_above_last(amounts: [i128?]) -> Size? {
  var most = (try amounts[amounts.size - 1]) + 1, highest: Size? = none
  for at, amount in amounts {
    if amount is some(other) and other >= most {
      most = other
      highest = at
    }
  }

  highest
}
