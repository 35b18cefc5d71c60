// Compares the package with a model that tries every input of a generated formatter. The model is
// told what each label shows, so it shares neither the reader nor the arithmetic.

import big { Integer }
import labelcheck {
  Accuracy, Direction, Fault, Finding, Options, Phrase, Probe, Qualifier, Relation, Rounding, Run,
  Scheme, Share, Side, Untidy,
}
import ./division { Number, decimal_roundings, roundings }
import ./labels { Display, Field, Ladder, Minus, Places, Style, scheme_for }

// A sweep covers this many inputs after its first, and can lie anywhere in an Int.
const width = 400

type Rank = Int where 0 <= it <= 2
type Slip = Int where -3 <= it <= 3
type Offset = Int where 0 <= it <= width  // From the sweep's first input.
type Percent = Int where 0 <= it <= 100
type Limit = Int where 1 <= it <= 100
type Count = Int where 1 <= it <= 4  // Of significant digits.

type Window = from_zero | around_halves(i8, Rank) | around(Int)

fn Window.first_input(self, ladder: Ladder) -> Int {
  middle: i128 = match self {
    :from_zero => width / 2
    :around_halves(count, rank) => i128(count) * ladder.sizes[rank] / 2
    :around(input) => input
  }

  Int(min(max(middle - width / 2, i128(Int.min_value())), i128(Int.max_value() - width)))
}

// What the tester promises. The numbers are small, so that labels fall on both sides of them.

data Promise {
  rounding: Rounding?,
  decimals: Places,
  max_error: u8?,
  max_percent: Percent?,
  significant: Count?,
}

data UnitRule { limit: Limit?, promise: Promise? }

data Rules {
  promise: Promise,
  units: [UnitRule?; 3],
  allows_under_one: Bool,
  allows_untidy: List<Untidy>,
  bound_limits: Promise,  // Only its limits on the error are used.
}

fn Promise.accuracy(self) -> Accuracy {
  Accuracy {
    rounding: @rounding,
    decimals: u8(@decimals),
    max_error: if @max_error is some(most) { Int(most) } else { none },
    max_relative_error: @max_percent.map(parts => Share { parts, per: 100 }),
    significant_digits: if @significant is some(count) { Int(count) } else { none },
  }
}

// A scheme is refused unless significant digits go with a rounding and no trimmed decimals.
fn Promise.with_digits(self, significant: Count?) -> Promise {
  if significant is none { return Promise { ..self, significant } }
  Promise { ..self, rounding: @rounding else :nearest, decimals: 0, significant }
}

// Gives the scheme that many significant digits. With none, no unit has any either.
fn Rules.with_digits(self, count: Count?) -> Rules {
  var rules = Rules { ..self, promise: @promise.with_digits(count) }
  for edit unit in rules.units {
    if edit unit is some(rule) and rule.promise is some(own) {
      rule.promise = own.with_digits(if count is none { none } else { own.significant })
    }
  }

  rules
}

// The formatter, with the slips that it may make.

type Layout = one_part | with_smallest_unit | with_every_smaller_unit | clock | short_clock

// The phrase "a few" is promised for some inputs, and shown for those that are `slip` further on.
data Few { amount: Offset, from: Offset, more: u8, slip: Slip }

type Pointing = by_input | by_number | swapped | fixed(Side) | by_minus_sign | as_well_as_minus_sign
type Stride = Int where 1 <= it <= width

// The formatter shows a direction only if the scheme has it, and takes the relations in turn.
data Framing {
  has_negative: Bool,
  has_positive: Bool,
  listed_minus: Minus?,  // The scheme also has this sign as a negative direction.
  pointing: Pointing,
  relations: [Relation?; 3],
  stride: Stride,
}

// What one label has around it.
data Frames { direction: Direction? = none, means: Relation? = none }

data Formatter {
  ladder: Ladder,
  window: Window,
  style: Style,
  layout: Layout,
  places: Places,
  rounding: Round,
  significant: Count?,  // It rounds again to these, in a label of one number.
  threshold_slip: Slip,
  is_always_plural: Bool,
  drops_sign: Bool,
  wraps_at: Offset?,
  garbles: Offset?,
  few: Few?,
  framing: Framing?,
}

type Output = garbage | phrase(Phrase) | numbers(Display, Frames)

table direction_for(side: Side) -> Direction {
  :negative => Direction { after: " ago", side }
  :positive => Direction { before: "in ", side }
}

fn minus_direction(minus: Minus) -> Direction { Direction { before: minus.sign, side: :negative } }

table qualifier_for(means: Relation) -> Qualifier {
  :at_least  => Qualifier { after: "+", means }
  :more_than => Qualifier { before: "over ", means }
  :at_most   => Qualifier { before: "(", after: " at most)", means }
  :less_than => Qualifier { before: "<", means }
  :about     => Qualifier { before: "\u{2248}", means }
}

fn Framing.sides(self) -> List<Side> {
  Side.all.filter(side => if side is :negative { @has_negative } else { @has_positive })
}

fn Framing.side_for(self, is_negative: Bool, is_zero: Bool) -> Side? {
  is_past = match @pointing {
    :by_input | :as_well_as_minus_sign => is_negative
    :by_number => is_negative and not is_zero
    :swapped => not is_negative
    :fixed(side) => side is :negative
    :by_minus_sign => return none
  }

  side: Side = if is_past { :negative } else { :positive }
  if @sides().has(side) { side } else { none }
}

fn Frames.is_bound(self) -> Bool { @means is not none and @means != :about }

fn Frames.around(self, inside: Str) -> Text {
  var label: Text = inside
  if @means.map(qualifier_for) is some(texts) { label = texts.before + label + texts.after }
  if @direction is some(texts) { label = texts.before + label + texts.after }
  label
}

fn Formatter.first_input(self) -> Int { @window.first_input(@ladder) }

fn Formatter.phrase(self, few: Few) -> Phrase {
  first = @first_input()
  to = first + min(few.from + few.more, width)
  Phrase { label: "a few", amount: first + few.amount, from: first + few.from, to }
}

fn Formatter.ranks(self, amount: i128) -> List<Size> {
  rank = @ladder.sizes[1..].count(size => amount >= size + @threshold_slip)
  match @layout {
    :one_part => [rank]
    :with_smallest_unit => if rank > 0 { [rank, 0] } else { [0] }
    :with_every_smaller_unit => List.filled_by(rank + 1, at => rank - at)
    :clock => if rank == 2 { [2, 1, 0] } else { [1, 0] }
    :short_clock => [2, 1]
  }
}

// What the input's label shows. The label is written from this, and the model is told it.
fn Formatter.output(self, input: Int) -> Output {
  offset = input - @first_input()
  if offset == @garbles { return :garbage }
  if @few is some(few) and few.from <= offset - few.slip <= few.from + few.more {
    return :phrase(@phrase(few))
  }

  amount = if @wraps_at is some(last) { @first_input() + offset % (last + 1) } else { input }
  var display = @display(amount)
  framing = @framing else return :numbers(display, Frames {})
  side = framing.side_for(amount < 0, display.thousandths(@ladder) == 0)
  var frames = Frames {
    direction: side.map(direction_for),
    means: framing.relations[offset / framing.stride % 3],
  }

  if side is not none {
    if framing.pointing is not :as_well_as_minus_sign { display.is_negative = false }
  } else if frames.means == :at_least and @has_listed_minus(display) {
    // A minus sign can't be read inside a bound, so that of "-5 eggs+" is its direction.
    frames.direction = minus_direction(@style.minus)
    display.is_negative = false
  }

  :numbers(display, frames)
}

fn Formatter.has_listed_minus(self, display: Display) -> Bool {
  display.is_negative and @framing?.listed_minus == @style.minus
}

// Only the last field is rounded, and the others aren't adjusted, so it may come to "1h 60m".
fn Formatter.display(self, amount: Int) -> Display {
  ranks = @ranks(distance(amount, 0))
  var fields = List<Field>(), rest = amount
  for rank in ranks {
    (places, rounding) = if rank == ranks.last() { (@places, @rounding) } else { (0, Round.down) }
    size = @ladder.sizes[rank]
    fraction = (rest % size).mul_div(10.pow(places), size, rounding) else panic("it's at most 1000")
    var digits = distance(i128(rest / size) * 10.pow(places) + fraction, 0)
    if @significant is some(count) and ranks.size == 1 { digits = @round_off(digits, count) }
    is_plural = @is_always_plural or digits != 1 or places > 0
    fields.push(Field { digits, places, rank, is_plural })
    rest %= size
  }

  is_clock = @layout is :clock | :short_clock
  Display { is_negative: amount < 0 and not @drops_sign, fields, is_clock }
}

fn Formatter.round_off(self, digits: i128, count: Count) -> i128 {
  var step = i128(1)
  while digits / step >= 10.pow(count) { step *= 10 }
  rounded = Integer.from_i128(digits).div_rounded(Integer.from_i128(step), @rounding)
  (rounded?.to_i128() else panic("it's no larger than the digits")) * step
}

fn Formatter.label(self, input: Int) -> Text {
  match @output(input) {
    :garbage => "NaN"
    :phrase(phrase) => phrase.label
    :numbers(display, frames) => frames.around(@style.write(display))
  }
}

fn Formatter.scheme(self, rules: Rules) -> Scheme {
  clock_rank: Size? = match @layout {
    :clock => 0
    :short_clock => 1
    else => none
  }

  var scheme = scheme_for(@ladder, @style, clock_rank)
  scheme.accuracy = rules.promise.accuracy()
  scheme.allows_under_one = rules.allows_under_one
  scheme.allows_untidy = rules.allows_untidy
  if @few is some(few) { scheme.phrases.push(@phrase(few)) }
  if @framing is some(framing) {
    Accuracy { max_error, max_relative_error, .. } = rules.bound_limits.accuracy()
    scheme.directions = framing.sides().map(direction_for)
    if framing.listed_minus is some(minus) { scheme.directions.insert(0, minus_direction(minus)) }

    scheme.qualifiers = Relation.all.map(means => {
      if means is :about { return qualifier_for(means) }
      Qualifier { ..qualifier_for(means), max_error, max_relative_error }
    })
  }

  for rank, rule in rules.units {
    scheme.units[rank].limit = rule?.limit
    scheme.units[rank].accuracy = (rule?.promise).map(promise => promise.accuracy())
  }

  scheme
}

// The model. It counts in thousandths of an input, since no label has more than three decimals.

fn distance(a: i128, b: i128) -> i128 { max(a - b, b - a) }

fn Frames.signed(self, amount: i128) -> i128 {
  if @direction?.side == :negative { -amount } else { amount }
}

fn Frames.refuses(self, display: Display) -> Bool {
  display.is_negative and (@direction is not none or @is_bound())
}

// Where the label stands for backward steps, in quarters of a thousandth.
fn Output.place(self, ladder: Ladder) -> i128? {
  match self {
    :garbage => none
    :phrase(phrase) => i128(phrase.amount) * 4000
    :numbers(display, frames) if frames.refuses(display) => none
    :numbers(display, frames) => {
      just = if frames.means == :less_than {
        -1
      } else if frames.means == :more_than {
        1
      } else {
        0
      }

      frames.signed(display.thousandths(ladder) * 4 + just)
    }
  }
}

// The step is how far it is to the next label, on either side.
fn Promise.rounds_to(self, shown: i128, step: i128, truth: i128) -> Bool {
  is_floor = shown <= truth < shown + step
  is_ceiling = shown - step < truth <= shown
  match @rounding else return true {
    :nearest =>
      distance(truth, shown) <= min(distance(truth, shown - step), distance(truth, shown + step))
    :toward_zero => if truth < 0 { is_ceiling } else { is_floor }
    :away_from_zero => if truth < 0 { is_floor } else { is_ceiling }
    :either_way => is_floor or is_ceiling
  }
}

// Any decimals beyond the trimmed ones are zeros. Significant digits are for a label of one number,
// and any zero that ends its decimals has to be borne out too.
fn Promise.has_right_digits(
  self,
  ladder: Ladder,
  fields: [Field],
  shown: i128,
  input: Int,
) -> Bool {
  last = fields[fields.size - 1]
  step = Field { ..last, digits: 1, places: max(last.places, @decimals) }.thousandths(ladder)
  is_borne_out = @rounds_to(shown, step, i128(input) * 1000)
  rounding = @rounding else return true
  needed_places = -Number { digits: last.digits, exponent: -last.places }.trimmed().exponent
  if 0 < @decimals < needed_places { return false }
  count = @significant else return is_borne_out
  if fields.size > 1 { return is_borne_out }
  if last.places > 0 and last.digits % 10 == 0 and not is_borne_out { return false }
  number = Number {
    digits: if shown < 0 { -last.digits } else { last.digits },
    exponent: -last.places,
  }

  roundings(input, ladder.sizes[last.rank], count, rounding)
    .any(answer => answer.trimmed() == number.trimmed())
}

// The label is exactly 1 of its unit, and the input may round to a late number of the unit before.
fn Promise.is_carry(
  self,
  ladder: Ladder,
  rules: Rules,
  fields: [Field],
  shown: i128,
  input: Int,
) -> Bool {
  [field] = fields else return false
  way = @rounding else return false
  truth = i128(input) * 1000
  is_nearer = 0 < truth < shown or shown < truth < 0
  if field.rank == 0 or field.digits != 10.pow(field.places) or not is_nearer { return false }

  step = Field { ..field, digits: 1 }.thousandths(ladder)
  if field.places > 0 and not @rounds_to(shown, step, truth) { return false }

  size = ladder.sizes[field.rank - 1]
  answers = if @significant is some(count) {
    roundings(input.abs(), size, count, way)
  } else {
    decimal_roundings(input.abs(), size, @decimals, way)
  }

  answers.any(answer => {
    digits = answer.digits * 10.pow(max(answer.exponent, 0))
    scale = 10.pow(max(-answer.exponent, 0))
    limit = rules.units[field.rank - 1]?.limit
      else return digits * size / scale >= ladder.sizes[field.rank]
    digits / scale >= limit
  })
}

fn Promise.is_close(self, shown: i128, truth: i128) -> Bool {
  error = distance(shown, truth)
  if @max_error is some(most) and error > i128(most) * 1000 { return false }
  percent = @max_percent else return true
  error <= distance(truth, 0) / 100 * percent
}

fn model_runs(formatter: Formatter) -> List<Run> {
  var runs = List<Run>()
  for offset in 0..=width {
    input = formatter.first_input() + offset
    label = formatter.label(input)
    if runs.last() is some(run) and run.label == label {
      runs[runs.size - 1].last = input
    } else {
      runs.push(Run { first: input, last: input, label })
    }
  }

  runs
}

fn wording_faults(ladder: Ladder, rules: Rules, display: Display) -> List<Fault> {
  var faults = List<Fault>()
  for at, field in display.fields {
    word = Field { ..field, is_plural: field.is_plural and not display.is_clock }.word()
    whole = field.digits / 10.pow(field.places)
    fills_unit = ladder.sizes.map(size => field.thousandths(ladder) / 1000 >= size)
    is_late_by_itself = if rules.units[field.rank]?.limit is some(limit) {
      whole >= limit
    } else {
      field.rank < 2 and fills_unit[field.rank + 1]
    }

    if is_late_by_itself or (at > 0 and fills_unit[display.fields[at - 1].rank]) {
      faults.push(:late_rollover(word))
    }

    if word.ends_with("s") and whole == 1 and field.places == 0 { faults.push(:wrong_form(word)) }
    if display.fields.size == 1 and field.rank > 0 and whole == 0 and not rules.allows_under_one {
      faults.push(:early_rollover(word))
    }
  }

  faults
}

fn untidy_faults(ladder: Ladder, style: Style, rules: Rules, display: Display) -> List<Fault> {
  var kinds = List<Untidy>()
  if display.is_negative and display.thousandths(ladder) == 0 { kinds.push(:minus_zero) }
  for at, field in display.fields {
    digits = style.digits_of(display, at)
    whole = digits[..digits.size - field.places]
    if style.is_grouped and whole.size > 3 and whole[0] == '0' { kinds.push(:zero_group) }
    if display.is_clock and at > 0 {
      largest = ladder.sizes[display.fields[at - 1].rank].ceil_div(ladder.sizes[field.rank]) - 1
      tidy = (field.digits / 10.pow(field.places)).text().pad_start(max("{largest}".size, 2), '0')
      if whole != tidy { kinds.push(:clock_padding) }
    }
  }

  kinds.retain(kind => not rules.allows_untidy.has(kind))
  Untidy.all.filter(kind => kinds.has(kind)).map(kind => Fault.untidy(kind))
}

fn points_away(side: Side?, listed: [Side], inside: i128, input: Int) -> Bool {
  if input == 0 { return false }
  own_side: Side = if input > 0 { :positive } else { :negative }
  if side is none { listed.has(own_side) and inside != 0 } else { side != own_side }
}

fn Frames.is_true_of(self, inside: i128, input: Int) -> Bool {
  truth = @signed(i128(input) * 1000)
  match @means else return true {
    :at_least => truth >= inside
    :more_than => truth > inside
    :at_most => truth <= inside
    :less_than => truth < inside
    :about => true
  }
}

fn frame_faults(
  formatter: Formatter,
  display: Display,
  frames: Frames,
  inputs: [Int],
) -> List<Fault> {
  framing = formatter.framing else return []
  var listed = framing.sides()
  if framing.listed_minus is not none { listed.push(:negative) }
  side: Side? = if formatter.has_listed_minus(display) { :negative } else { frames.direction?.side }
  inside = display.thousandths(formatter.ladder)
  misdirected = inputs.first_where(input => points_away(side, listed, inside, input))
  outside = inputs.first_where(input => not frames.is_true_of(inside, input))

  var faults = List<Fault>()
  if misdirected is some(input) { faults.push(:wrong_direction(input)) }
  if outside is some(input) { faults.push(:false_bound(input)) }
  faults
}

fn accuracy_faults(
  ladder: Ladder,
  rules: Rules,
  display: Display,
  frames: Frames,
  inputs: [Int],
) -> List<Fault> {
  promise = if frames.is_bound() {
    Promise { ..rules.bound_limits, rounding: none }
  } else {
    rules.units[display.fields[0].rank]?.promise else rules.promise
  }

  shown = frames.signed(display.thousandths(ladder))
  misled = inputs.first_where(input => {
    not promise.has_right_digits(ladder, display.fields, shown, input)
      and not promise.is_carry(ladder, rules, display.fields, shown, input)
  })

  too_far = inputs.first_where(input => not promise.is_close(shown, i128(input) * 1000))

  var faults = List<Fault>()
  if misled is some(input) { faults.push(:misleading_precision(input)) }
  if too_far is some(input) { faults.push(:inaccurate(input)) }
  faults
}

fn own_faults(formatter: Formatter, rules: Rules, run: Run) -> List<Fault> {
  // The inside of the run is tried too, to show that the package loses nothing by leaving it out.
  inputs = [run.first, run.last] + List.filled_by(run.last - run.first, at => run.first + at)
  match formatter.output(run.first) {
    :garbage => [:unreadable(:no_number)]
    :phrase(phrase) => {
      furthest_under = inputs.filter(input => input < phrase.from).min()
      furthest_over = inputs.filter(input => input > phrase.to).max()
      if (furthest_under else furthest_over) is some(input) { [:inaccurate(input)] } else { [] }
    }
    :numbers(display, frames) if frames.refuses(display) => [:unreadable(:minus_inside)]
    :numbers(display, frames) => wording_faults(formatter.ladder, rules, display)
      + untidy_faults(formatter.ladder, formatter.style, rules, display)
      + frame_faults(formatter, display, frames, inputs)
      + accuracy_faults(formatter.ladder, rules, display, frames, inputs)
  }
}

fn model_findings(formatter: Formatter, rules: Rules, runs: [Run]) -> List<Finding> {
  first = formatter.first_input()
  amounts = List.filled_by(width + 1, at => formatter.output(first + at).place(formatter.ladder))

  var findings = List<Finding>()
  for run in runs {
    var faults = own_faults(formatter, rules, run)
    if highest_above_last(amounts[..=run.first - first]) is some(at) {
      faults.push(:backward_step(Probe { input: first + at, label: formatter.label(first + at) }))
    }

    if not faults.is_empty() { findings.push(Finding { run, faults }) }
  }

  findings
}

// Returns where the latest of the highest amounts is, if that's more than the last amount.
fn highest_above_last(amounts: [i128?]) -> Size? {
  var most = (try amounts[amounts.size - 1]) + 1, highest: Size? = none
  for at, amount in amounts {
    if amount is some(other) and other >= most {
      most = other
      highest = at
    }
  }

  highest
}

// What a formatter and its rules may use, beyond plain labels.
type Feature = frames | listed_minus | significant_digits

// Drops whatever was drawn for a feature that isn't listed.
fn with_only(features: [Feature], take formatter: Formatter, rules: Rules) -> (Formatter, Rules) {
  var kept = formatter
  if not features.has(:frames) { kept.framing = none }
  if not features.has(:listed_minus) and edit kept.framing is some(framing) {
    framing.listed_minus = none
  }

  if features.has(:significant_digits) {
    return (kept, rules.with_digits(rules.promise.significant))
  }

  kept.significant = none
  (kept, rules.with_digits(none))
}

fn expect_agreement(features: [Feature], drawn_formatter: Formatter, drawn_rules: Rules) {
  (formatter, rules) = with_only(features, drawn_formatter, drawn_rules)

  // Bisecting has to find everything by itself, unless some label comes back.
  runs = model_runs(formatter)
  has_repeat = Set.of(runs.map(run => run.label)).size < runs.size
  from = formatter.first_input()
  options = Options { from, to: from + width, radius: if has_repeat { width / 2 } else { 0 } }
  report = labelcheck.check(formatter.scheme(rules), input => formatter.label(input), options)

  expect report.runs == runs
  expect report.transitions().map(change => change.after.input) == runs[1..].map(run => run.first)
  expect report.findings == model_findings(formatter, rules, runs)
}

test "plain labels get the model's report" (formatter: Formatter, rules: Rules) {
  expect_agreement([], formatter, rules)
}

test "labels with directions and qualifiers get the model's report" (
  formatter: Formatter,
  framing: Framing,
  rules: Rules,
) {
  expect_agreement([:frames], Formatter { ..formatter, framing }, rules)
}

test "labels whose scheme lists a minus sign as a direction get the model's report" (
  formatter: Formatter,
  framing: Framing,
  listed_minus: Minus,
  rules: Rules,
) {
  signed = Framing { ..framing, listed_minus, pointing: each(framing.pointing, :by_minus_sign) }
  expect_agreement(Feature.all, Formatter { ..formatter, framing: signed }, rules)
}

test "labels that are promised significant digits get the model's report" (
  formatter: Formatter,
  rules: Rules,
  count: Count,
) {
  expect_agreement(Feature.all, formatter, rules.with_digits(count))

  // Most labels of this one are right, or nearly.
  careful = Formatter { ..formatter, layout: :one_part, significant: count, wraps_at: none }
  expect_agreement(Feature.all, careful, rules.with_digits(count))
}

test "labels around the point where a unit takes over get the model's report" (
  formatter: Formatter,
  rules: Rules,
) {
  window = Window.around_halves(each(-2, 2), each(1, 2))
  expect_agreement(
    Feature.all,
    Formatter { ..formatter, window, layout: :one_part, wraps_at: none },
    rules,
  )
}
