// Reads a label back into the exact quantity that it shows. Reading doesn't judge, so "1 hours" and
// "1000 KB" both read.

import big { Nat }
import ./framing { Direction, Qualifier, between }
import ./grammar
import ./quantity { Quantity, shifted }
import ./quoting { quoted }
import ./schemes { Phrase, Scheme, gaps }
import ./units { Numeral }

// One number and its unit. "1h 30m" has two parts.
pub data Part {
  numeral: Numeral,
  is_grouped: Bool,  // Whether the number has a group mark.
  word: Text?,       // A field of a clock has none.
  rank: Size,        // The unit's position in the scheme.
}

// The parts go from larger units to smaller, and only the last has decimals.
pub type Parts = List<Part> where it.size > 0

pub type Shape = parts(Parts) | phrase(Phrase)

// A quantity of zero has no sign, though its label may. A phrase's text is never taken for a sign.
pub data Reading {
  quantity: Quantity,
  shape: Shape,
  minus: Text = "",  // The sign of its own number, inside any qualifier.
  direction: Direction? = none,
  qualifier: Qualifier? = none,
}

pub fn Reading.has_minus(self) -> Bool { not @minus.is_empty() }
pub fn Reading.is_negated(self) -> Bool { @direction?.side == :negative }
pub fn Reading.is_bound(self) -> Bool { @qualifier is some(qualifier) and qualifier.is_bound() }

pub type Unreadable =
  | no_number
  | bad_grouping
  | unknown_word(Text)
  | units_out_of_order
  | decimals_before_last_unit
  | bad_clock
  | phrase_inside
  | minus_inside

pub Unreadable is Shown {
  fn text(self) -> Text {
    match self {
      :no_number => "it doesn't start with a number"
      :bad_grouping => "its digits aren't grouped in threes"
      :unknown_word(word) => "no unit is called {quoted(word)}"
      :units_out_of_order => "its units don't go from larger to smaller"
      :decimals_before_last_unit => "it has decimals before its last unit"
      :bad_clock => "it has too many fields, or one that isn't a number padded to two digits"
      :phrase_inside => "it has a phrase inside a direction or a qualifier"
      :minus_inside => "it has a minus sign inside a direction or a bound"
    }
  }
}

// Formatters that follow a locale use a true minus sign.
const minus_signs: List<Text> = ["-", "\u{2212}"]
const no_separator: List<Text> = [""]

// Tries no direction and then each in order. If all fail, the reason is from the last that fit.
pub fn read_label(scheme: Scheme, label: Str) -> Reading fails Unreadable {
  claim if succeeds { grammar.adds_up(scheme, result) }
  claim if succeeds { grammar.is_first_reading(scheme, result, label) }
  claim if fails { grammar.has_no_reading(scheme, label) }

  // A try that succeeds returns from this function. One that fails never reaches its `return`, and
  // the `catch` makes its reason the value of the block.
  var reason = { return read_qualified(scheme, label, none) } catch why { why }
  for direction in scheme.directions {
    inside = between(direction.before, direction.after, label) else continue
    reason = { return read_qualified(scheme, inside, direction) } catch why { why }
  }

  fail reason
}

// Does the same for qualifiers, with what's left of a label once its direction is taken off.
fn read_qualified(scheme: Scheme, text: Str, direction: Direction?) -> Reading fails Unreadable {
  claim succeeds == grammar.fits_any(scheme, text, direction)
  claim if succeeds {
    grammar.adds_up(scheme, result) and result.direction == direction
  }

  claim if succeeds { grammar.has_first_qualifier(scheme, result, text) }

  // As in read_label, each try either returns its reading or leaves its reason.
  var reason = { return read_inside(scheme, text, direction, none) } catch why { why }
  for qualifier in scheme.qualifiers {
    inside = between(qualifier.before, qualifier.after, text) else continue
    reason = { return read_inside(scheme, inside, direction, qualifier) } catch why { why }
  }

  fail reason
}

// Reads what's left once both are taken off.
fn read_inside(scheme: Scheme, text: Str, direction: Direction?, qualifier: Qualifier?) -> Reading
    fails Unreadable {
  claim succeeds == grammar.fits(scheme, text, direction, qualifier)
  claim if succeeds {
    result.direction == direction and result.qualifier == qualifier
  }

  claim if succeeds {
    grammar.adds_up(scheme, result) and grammar.reads_as_inside(scheme, result, text)
  }

  var reading = Reading { ..read_bare(scheme, text), direction, qualifier }
  if direction is none and qualifier is none { return reading }
  if reading.shape is :phrase(_) { fail :phrase_inside }
  if reading.has_minus() and (direction is not none or reading.is_bound()) { fail :minus_inside }
  if reading.is_negated() { reading.quantity.digits = reading.quantity.digits.neg() }
  reading
}

// Reads a label that has nothing around it.
pub fn read_bare(scheme: Scheme, label: Str) -> Reading fails Unreadable {
  claim if succeeds { grammar.adds_up(scheme, result) }
  claim if succeeds { grammar.is_spelled_by(scheme, result, label) }
  claim if succeeds { result.direction is none and result.qualifier is none }

  if scheme.phrases.first_where(phrase => phrase.label == label) is some(phrase) {
    return Reading { quantity: Quantity.from_int(phrase.amount), shape: :phrase(phrase) }
  }

  unsigned = without_prefix(label, minus_signs)
  prove unsigned == label[grammar.sign_size(label)..]
  parts = read_unsigned(scheme, unsigned)
  var quantity = total(scheme, parts)
  minus = label[..label.size - unsigned.size]
  if not minus.is_empty() { quantity.digits = quantity.digits.neg() }
  Reading { quantity, shape: :parts(parts), minus }
}

fn read_unsigned(scheme: Scheme, text: Str) -> List<Part> fails Unreadable {
  claim if succeeds { result.size > 0 and grammar.are_parts(scheme, result) }
  claim if succeeds { grammar.spells(scheme, text, result) }

  if scheme.clock_ends_in is some(word) and text.has(':') {
    read_clock(scheme, text, scheme.rank_of(word) else panic("the scheme was validated"))
  } else {
    read_parts(scheme, text)
  }
}

// The number times its unit's size, whatever the label's sign.
pub fn Part.amount(self, scheme: Scheme) -> Quantity {
  claim result.digits.value() == grammar.scaled_amount(scheme, self)
  claim result.places == @numeral.decimals.size

  digits = @numeral.whole + @numeral.decimals
  number = Nat.parse_decimal(digits, digits.size) else panic("a numeral is made of digits")
  Quantity {
    digits: number.to_integer().mul_int(scheme.units[@rank].size),
    places: @numeral.decimals.size,
  }
}

fn total(scheme: Scheme, parts: [Part]) -> Quantity fails Unreadable {
  claim if succeeds {
    grammar.is_total(scheme, parts, result.digits.value(), result.places)
  }

  claim if succeeds { result.digits.value() >= 0 }

  var sum = Quantity.from_int(0)
  for at, part in parts {
    // The parts so far would make a whole label, which reads as the sum.
    invariant grammar.is_total(scheme, parts[..at], sum.digits.value(), sum.places)
    invariant sum.digits.value() >= 0

    // Otherwise "1 500" would read as 501, and "1.5h 30m" as two hours.
    if at > 0 and part.rank >= parts[at - 1].rank { fail :units_out_of_order }
    if sum.places > 0 { fail :decimals_before_last_unit }
    amount = part.amount(scheme)
    sum = Quantity { ..amount, digits: shifted(sum.digits, amount.places).add(amount.digits) }
  }

  sum
}

fn read_parts(scheme: Scheme, text: Str) -> List<Part> fails Unreadable {
  claim if succeeds { result.size > 0 and grammar.are_parts(scheme, result) }
  claim if succeeds { grammar.spells_parts(scheme, text, result, [""]) }

  var parts = List<Part>(), rest = text
  spec var done: [u8] = []
  loop {
    decreases rest.size
    invariant text == done + rest and grammar.spells_parts(scheme, done, parts, scheme.separators)

    (numeral, is_grouped, after) = read_numeral(scheme, rest)
    spec number = rest[..rest.size - after.size]
    end = after.find_in(digit_set) else after.size
    rest = after[end..]
    endings: [Text] = if rest.is_empty() { no_separator } else { scheme.separators }
    part = named_part(scheme, numeral, is_grouped, after[..end], endings)
    proof grammar.spells_one_more(scheme, done, parts, number, after[..end], part, endings)
    spec done = done + number + after[..end]
    parts.push(part)
    if rest.is_empty() { return parts }
  }
}

// The tail is all that lies between this number and the next: perhaps a space, then a word, and
// then one of the endings.
fn named_part(
  scheme: Scheme,
  numeral: Numeral,
  is_grouped: Bool,
  tail: Str,
  endings: [Text],
) -> Part fails Unreadable {
  claim if succeeds {
    result.numeral == numeral
      and result.is_grouped == is_grouped
      and grammar.spells_unit(scheme, tail, result, endings)
  }

  // The space may also be the start of a word such as " KB", or of the ending after an empty word.
  unspaced = without_prefix(tail, gaps)
  for text in [unspaced, tail] {
    for ending in endings {
      word = text.strip_suffix(ending) else continue
      rank = scheme.rank_of(word) else continue
      return Part { numeral, is_grouped, word, rank }
    }
  }

  fail :unknown_word(unspaced)
}

fn read_clock(scheme: Scheme, text: Str, last_rank: Size) -> List<Part> fails Unreadable {
  claim if succeeds { result.size > 0 and grammar.are_parts(scheme, result) }
  claim if succeeds {
    fields = text.parts(':')
    fields.size == result.size and every at, part in result {
      grammar.spells_number(scheme, fields[at], part.numeral, part.is_grouped)
        and (at == 0 or part.numeral.whole.size >= 2)
        and part.rank == last_rank + result.size - 1 - at
        and part.word is none
    }
  }

  fields = text.split(':').list()
  if last_rank + fields.size > scheme.units.size { fail :bad_clock }
  var parts = List<Part>()
  for at, field in fields {
    (numeral, is_grouped, rest) = read_numeral(scheme, field) catch _ { fail :bad_clock }

    // A person could take "1:5" for either 1:05 or 1:50.
    if not rest.is_empty() or (at > 0 and numeral.whole.size < 2) { fail :bad_clock }
    parts.push(Part { numeral, is_grouped, word: none, rank: last_rank + fields.size - 1 - at })
  }

  parts
}

// Returns the number at the start of the text, whether it has a group mark, and what follows it.
fn read_numeral(scheme: Scheme, text: Str) -> (Numeral, Bool, Str) fails Unreadable {
  claim if succeeds { grammar.is_numeral(result.0) }
  claim if succeeds {
    end = text.size - result.2.size
    end > 0
      and text[end..] == result.2
      and grammar.spells_number(scheme, text[..end], result.0, result.1)
  }

  (first_group, after) = digits_after("", text) else fail :no_number
  var numeral = Numeral { whole: first_group }, rest = after
  while digits_after(scheme.group_mark, rest) is some((group, after_group)) {
    // The digits so far are grouped in threes, unless there were too many to be a first group.
    invariant if first_group.size > 3 {
      text == numeral.whole + rest
    } else {
      text == grammar.in_threes(numeral.whole, scheme.group_mark) + rest
    }

    // Otherwise "1,5 KB", with the wrong decimal mark, would read as 15 KB.
    if first_group.size > 3 or group.size != 3 { fail :bad_grouping }
    numeral.whole += group
    rest = after_group
  }

  is_grouped = numeral.whole.size > first_group.size
  (decimals, after_decimals) =
    digits_after(scheme.decimal_mark, rest) else return (numeral, is_grouped, rest)
  (Numeral { ..numeral, decimals }, is_grouped, after_decimals)
}

const digit_set = ascii_set("0123456789")

// If the text starts with the mark and some digits, returns those digits and what follows them.
fn digits_after(mark: Str, text: Str) -> (Str, Str)? {
  claim if result is some((digits, after)) {
    digits.size > 0 and grammar.are_digits(digits) and text == mark + digits + after
  }

  rest = try text.strip_prefix(mark)
  end = rest.skip(0, digit_set)
  if end == 0 { none } else { (rest[..end], rest[end..]) }
}

fn without_prefix(text: Str, prefixes: [Text]) -> Str {
  for prefix in prefixes {
    if text.strip_prefix(prefix) is some(rest) { return rest }
  }

  text
}
