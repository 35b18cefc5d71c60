// Writes labels in every style that the package reads. A label is written from what it shows, so a
// test knows what it should read as without reading it.

import big { Integer }
import labelcheck { Quantity, Scheme, Unit, Unreadable }

// Three units. The third set has no unit of 1, and none of its sizes divides another.
pub table Ladder | sizes: [Int; 3] {
  dozens         | [1, 12, 60]
  time           | [1, 60, 3600]
  uneven         | [7, 30, 365]
  binary         | [1, 1 << 20, 1 << 60]
}

table Marks | decimal: Str | group: Str {
  english   | "."          | ","
  german    | ","          | "."
  polish    | ","          | " "
  french    | ","          | "\u{202f}"
  arabic    | "\u{66b}"    | "\u{66c}"
}

pub table Minus | sign: Str {
  hyphen        | "-"
  true_minus    | "\u{2212}"
}

table Space | gap: Str {
  plain     | " "
  tight     | ""
  no_break  | "\u{a0}"
  narrow    | "\u{202f}"
}

table Separator | gap: Str {
  space         | " "
  tight         | ""
  comma         | ", "
  word          | " and "
  both          | ", and "
}

// The widest field of a clock, on the binary ladder, has 13 digits.
type Padding = Int where 0 <= it <= 15

pub data Style {
  marks: Marks,
  is_grouped: Bool,
  minus: Minus,
  space: Space,
  separator: Separator,
  padding: [Padding?; 3],  // How many whole digits each unit's number is padded to.
}

pub type Places = Int where 0 <= it <= 3

// The number digits / 10^places, of the unit with that rank.
pub data Field { digits: i128, places: Places, rank: Size, is_plural: Bool }

pub data Display { is_negative: Bool, fields: List<Field>, is_clock: Bool }

const words: List<Text> = ["egg", "carton", "crate"]

pub fn scheme_for(ladder: Ladder, style: Style, clock_rank: Size?) -> Scheme {
  Scheme {
    units: List.filled_by(3, at => Unit.noun(words[at], "{words[at]}s", ladder.sizes[at])),
    decimal_mark: style.marks.decimal,
    group_mark: style.marks.group,
    clock_ends_in: clock_rank.map(rank => words[rank]),
  }
}

pub fn Field.word(self) -> Text {
  words[@rank] + if @is_plural { "s" } else { "" }
}

// What the field amounts to, in thousandths of an input.
pub fn Field.thousandths(self, ladder: Ladder) -> i128 {
  @digits * ladder.sizes[@rank] * 10.pow(3 - @places)
}

pub fn Display.thousandths(self, ladder: Ladder) -> i128 {
  var total = i128(0)
  for field in @fields { total += field.thousandths(ladder) }
  if @is_negative { -total } else { total }
}

pub fn Style.write(self, display: Display) -> Text {
  var label: Text = if display.is_negative { @minus.sign } else { "" }
  for at, field in display.fields {
    number = @write_number(display, at)
    if display.is_clock {
      label += if at == 0 { number } else { ":{number}" }
    } else {
      if at > 0 { label += @separator.gap }
      label += "{number}{@space.gap}{field.word()}"
    }
  }

  label
}

// The digits of the field at that position, with its padding and its decimals, but no marks.
pub fn Style.digits_of(self, display: Display, position: Size) -> Text {
  field = display.fields[position]
  fewest = if display.is_clock and position > 0 { 2 } else { 1 }
  "{field.digits}".pad_start(max(@padding[field.rank] else 0, fewest) + field.places, '0')
}

fn Style.write_number(self, display: Display, position: Size) -> Text {
  digits = @digits_of(display, position)
  point = digits.size - display.fields[position].places
  var number = ""
  for at in 0..digits.size {
    if at == point { number += @marks.decimal }
    if @is_grouped and 0 < at < point and (point - at) % 3 == 0 { number += @marks.group }
    number += digits[at..=at]
  }

  number
}

// Five groups of digits, whose thousandths still fit in an i128 in the largest unit.
type Digits = Int where 0 <= it < 1_000_000_000_000_000

// Shows a number for each of the ranks, with decimals on the last.
fn display_of(numbers: [Digits; 3], ranks: [Size], places: Places, is_clock: Bool) -> Display {
  is_plural = each(false, true)
  fields = ranks.map(rank => Field {
    digits: numbers[rank],
    places: if rank == ranks.last() { places } else { 0 },
    rank,
    is_plural,
  })

  Display { is_negative: each(false, true), fields, is_clock }
}

fn reads_back(scheme: Scheme, ladder: Ladder, style: Style, display: Display) -> Bool {
  shown = Quantity.new(Integer.from_i128(display.thousandths(ladder)), 3)
  quantity = labelcheck.read_label(scheme, style.write(display))
  quantity == shown and "{quantity}" == "{shown}"
}

const falling_ranks: List<List<Size>> = [[0], [1], [2], [1, 0], [2, 0], [2, 1], [2, 1, 0]]
const clock_ranks: List<List<Size>> = [[1, 0], [2, 1], [2, 1, 0]]

test "a label in any style reads as what it shows" (
  ladder: Ladder,
  style: Style,
  numbers: [Digits; 3],
  places: Places,
  has_clock: Bool,
) {
  scheme = scheme_for(ladder, style, if has_clock { 0 } else { none })
  display = display_of(numbers, falling_ranks[each(0..falling_ranks.size)], places, false)
  expect reads_back(scheme, ladder, style, display)
}

test "a clock in any style reads as what it shows" (
  ladder: Ladder,
  style: Style,
  numbers: [Digits; 3],
  places: Places,
) {
  ranks = clock_ranks[each(0..clock_ranks.size)]
  scheme = scheme_for(ladder, style, ranks.last())
  expect reads_back(scheme, ladder, style, display_of(numbers, ranks, places, true))
}

test "no style hides units out of order, or decimals that come too soon" (
  ladder: Ladder,
  style: Style,
  numbers: [Digits; 3],
) {
  scheme = scheme_for(ladder, style, 0)
  unordered = display_of(numbers, [1, each(1, 2)], 0, false)
  expect labelcheck.read_label(scheme, style.write(unordered)) fails Unreadable.units_out_of_order

  var early = Display { ..unordered, is_clock: each(false, true) }
  early.fields[0].places = 1
  early.fields[1].rank = 0
  expect labelcheck.read_label(
    scheme,
    style.write(early),
  ) fails Unreadable.decimals_before_last_unit
}
