// A formatter that a test can draw, with the slips that it may make, and the scheme for its labels.

import big { Integer }
import labelcheck { Accuracy, Direction, Phrase, Qualifier, Relation, Scheme, Side }
import ../labels { Display, Field, Ladder, Minus, Places, Style, scheme_for }
import ./rules { Count, Rules }

// A sweep covers this many inputs after its first, and can lie anywhere in an Int.
pub const width = 400

type Rank = Int where 0 <= it <= 2
type Slip = Int where -3 <= it <= 3
type Offset = Int where 0 <= it <= width  // From the sweep's first input.

pub type Window = from_zero | around_halves(i8, Rank) | around(Int)

fn Window.first_input(self, ladder: Ladder) -> Int {
  middle: i128 = match self {
    :from_zero => width / 2
    :around_halves(count, rank) => i128(count) * ladder.sizes[rank] / 2
    :around(input) => input
  }

  Int(min(max(middle - width / 2, i128(Int.min_value())), i128(Int.max_value() - width)))
}

pub type Layout = one_part | with_smallest_unit | with_every_smaller_unit | clock | short_clock

// The phrase "a few" is promised for some inputs, and shown for those that are `slip` further on.
data Few { amount: Offset, from: Offset, more: u8, slip: Slip }

pub type Pointing =
  | by_input
  | by_number
  | swapped
  | fixed(Side)
  | by_minus_sign
  | as_well_as_minus_sign

type Stride = Int where 1 <= it <= width

// The formatter shows a direction only if the scheme has it, and takes the relations in turn.
pub data Framing {
  has_negative: Bool,
  has_positive: Bool,
  listed_minus: Minus?,  // The scheme also has this sign as a negative direction.
  pointing: Pointing,
  relations: [Relation?; 3],
  stride: Stride,
}

// What one label has around it.
pub data Frames { direction: Direction? = none, means: Relation? = none }

pub data Formatter {
  ladder: Ladder,
  window: Window,
  style: Style,
  layout: Layout,
  places: Places,
  rounding: Round,
  significant: Count?,  // It rounds again to these, in a label of one number.
  threshold_slip: Slip,
  is_always_plural: Bool,
  drops_sign: Bool,
  wraps_at: Offset?,
  garbles: Offset?,
  few: Few?,
  framing: Framing?,
}

pub type Output = garbage | phrase(Phrase) | numbers(Display, Frames)

table direction_for(side: Side) -> Direction {
  :negative => Direction { after: " ago", side }
  :positive => Direction { before: "in ", side }
}

fn minus_direction(minus: Minus) -> Direction { Direction { before: minus.sign, side: :negative } }

table qualifier_for(means: Relation) -> Qualifier {
  :at_least  => Qualifier { after: "+", means }
  :more_than => Qualifier { before: "over ", means }
  :at_most   => Qualifier { before: "(", after: " at most)", means }
  :less_than => Qualifier { before: "<", means }
  :about     => Qualifier { before: "\u{2248}", means }
}

pub fn Framing.sides(self) -> List<Side> {
  Side.all.filter(side => if side is :negative { @has_negative } else { @has_positive })
}

fn Framing.side_for(self, is_negative: Bool, is_zero: Bool) -> Side? {
  is_past = match @pointing {
    :by_input | :as_well_as_minus_sign => is_negative
    :by_number => is_negative and not is_zero
    :swapped => not is_negative
    :fixed(side) => side is :negative
    :by_minus_sign => return none
  }

  side: Side = if is_past { :negative } else { :positive }
  if @sides().has(side) { side } else { none }
}

pub fn Frames.is_bound(self) -> Bool { @means is not none and @means != :about }

fn Frames.around(self, inside: Str) -> Text {
  var label: Text = inside
  if @means.map(qualifier_for) is some(texts) { label = texts.before + label + texts.after }
  if @direction is some(texts) { label = texts.before + label + texts.after }
  label
}

pub fn Formatter.first_input(self) -> Int { @window.first_input(@ladder) }

fn Formatter.phrase(self, few: Few) -> Phrase {
  first = @first_input()
  to = first + min(few.from + few.more, width)
  Phrase { label: "a few", amount: first + few.amount, from: first + few.from, to }
}

fn Formatter.ranks(self, amount: i128) -> List<Size> {
  rank = @ladder.sizes[1..].count(size => amount >= size + @threshold_slip)
  match @layout {
    :one_part => [rank]
    :with_smallest_unit => if rank > 0 { [rank, 0] } else { [0] }
    :with_every_smaller_unit => List.filled_by(rank + 1, at => rank - at)
    :clock => if rank == 2 { [2, 1, 0] } else { [1, 0] }
    :short_clock => [2, 1]
  }
}

// What the input's label shows. The label is written from this, and the model is told it.
pub fn Formatter.output(self, input: Int) -> Output {
  offset = input - @first_input()
  if offset == @garbles { return :garbage }
  if @few is some(few) and few.from <= offset - few.slip <= few.from + few.more {
    return :phrase(@phrase(few))
  }

  amount = if @wraps_at is some(last) { @first_input() + offset % (last + 1) } else { input }
  var display = @display(amount)
  framing = @framing else return :numbers(display, Frames {})
  side = framing.side_for(amount < 0, display.thousandths(@ladder) == 0)
  var frames = Frames {
    direction: side.map(direction_for),
    means: framing.relations[offset / framing.stride % 3],
  }

  if side is not none {
    if framing.pointing is not :as_well_as_minus_sign { display.is_negative = false }
  } else if frames.means == :at_least and @has_listed_minus(display) {
    // A minus sign can't be read inside a bound, so that of "-5 eggs+" is its direction.
    frames.direction = minus_direction(@style.minus)
    display.is_negative = false
  }

  :numbers(display, frames)
}

pub fn Formatter.has_listed_minus(self, display: Display) -> Bool {
  display.is_negative and @framing?.listed_minus == @style.minus
}

// Only the last field is rounded, and the others aren't adjusted, so it may come to "1h 60m".
fn Formatter.display(self, amount: Int) -> Display {
  ranks = @ranks(distance(amount, 0))
  var fields = List<Field>(), rest = amount
  for rank in ranks {
    (places, rounding) = if rank == ranks.last() { (@places, @rounding) } else { (0, Round.down) }
    size = @ladder.sizes[rank]
    fraction = (rest % size).mul_div(10.pow(places), size, rounding) else panic("it's at most 1000")
    var digits = distance(i128(rest / size) * 10.pow(places) + fraction, 0)
    if @significant is some(count) and ranks.size == 1 { digits = @round_off(digits, count) }
    is_plural = @is_always_plural or digits != 1 or places > 0
    fields.push(Field { digits, places, rank, is_plural })
    rest %= size
  }

  is_clock = @layout is :clock | :short_clock
  Display { is_negative: amount < 0 and not @drops_sign, fields, is_clock }
}

fn Formatter.round_off(self, digits: i128, count: Count) -> i128 {
  var step = i128(1)
  while digits / step >= 10.pow(count) { step *= 10 }
  rounded = Integer.from_i128(digits).div_rounded(Integer.from_i128(step), @rounding)
  (rounded?.to_i128() else panic("it's no larger than the digits")) * step
}

pub fn Formatter.label(self, input: Int) -> Text {
  match @output(input) {
    :garbage => "NaN"
    :phrase(phrase) => phrase.label
    :numbers(display, frames) => frames.around(@style.write(display))
  }
}

pub fn Formatter.scheme(self, rules: Rules) -> Scheme {
  clock_rank: Size? = match @layout {
    :clock => 0
    :short_clock => 1
    else => none
  }

  var scheme = scheme_for(@ladder, @style, clock_rank)
  scheme.accuracy = rules.promise.accuracy()
  scheme.allows_under_one = rules.allows_under_one
  scheme.allows_untidy = rules.allows_untidy
  if @few is some(few) { scheme.phrases.push(@phrase(few)) }
  if @framing is some(framing) {
    Accuracy { max_error, max_relative_error, .. } = rules.bound_limits.accuracy()
    scheme.directions = framing.sides().map(direction_for)
    if framing.listed_minus is some(minus) { scheme.directions.insert(0, minus_direction(minus)) }

    scheme.qualifiers = Relation.all.map(means => {
      if means is :about { return qualifier_for(means) }
      Qualifier { ..qualifier_for(means), max_error, max_relative_error }
    })
  }

  for rank, rule in rules.units {
    scheme.units[rank].limit = rule?.limit
    scheme.units[rank].accuracy = (rule?.promise).map(promise => promise.accuracy())
  }

  scheme
}

pub fn distance(a: i128, b: i128) -> i128 { max(a - b, b - a) }
