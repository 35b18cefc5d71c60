// What a label means, defined without the reader, which is proved against it. Only the choice of a
// direction and a qualifier relies on the reader, for what's inside them. None of this runs.

import big { power }
import ./framing { Direction, Qualifier, between }
import ./reading { Part, Reading, read_bare }
import ./schemes { Scheme }
import ./units { Numeral }

// The reading has the first direction that fits the label, where having none comes before any.
pub spec fn is_first_reading(scheme: Scheme, reading: Reading, label: Str) -> Bool {
  opaque
  direction = reading.direction else return has_first_qualifier(scheme, reading, label)
  not fits_any(scheme, label, none)
    and scheme.directions.first_where(other => fits_direction(scheme, label, other)) == direction
    and between(direction.before, direction.after, label) is some(text)
    and has_first_qualifier(scheme, reading, text)
}

pub spec fn has_no_reading(scheme: Scheme, label: Str) -> Bool {
  opaque
  not fits_any(scheme, label, none)
    and every direction in scheme.directions { not fits_direction(scheme, label, direction) }
}

pub spec fn fits_direction(scheme: Scheme, label: Str, direction: Direction) -> Bool {
  between(direction.before, direction.after, label) is some(text)
    and fits_any(scheme, text, direction)
}

// The same goes for its qualifier, and the text inside its direction.
pub spec fn has_first_qualifier(scheme: Scheme, reading: Reading, text: Str) -> Bool {
  opaque
  direction = reading.direction
  qualifier = reading.qualifier else return reads_as_inside(scheme, reading, text)
  not fits(scheme, text, direction, none)
    and scheme.qualifiers.first_where(other => fits_qualifier(scheme, text, direction, other))
      == qualifier
    and between(qualifier.before, qualifier.after, text) is some(inside)
    and reads_as_inside(scheme, reading, inside)
}

pub spec fn fits_any(scheme: Scheme, text: Str, direction: Direction?) -> Bool {
  opaque
  fits(scheme, text, direction, none)
    or any qualifier in scheme.qualifiers { fits_qualifier(scheme, text, direction, qualifier) }
}

pub spec fn fits_qualifier(
  scheme: Scheme,
  text: Str,
  direction: Direction?,
  qualifier: Qualifier,
) -> Bool {
  between(qualifier.before, qualifier.after, text) is some(inside)
    and fits(scheme, inside, direction, qualifier)
}

// The text reads by itself, and may stand inside this direction and this qualifier.
pub spec fn fits(
  scheme: Scheme,
  inside: Str,
  direction: Direction?,
  qualifier: Qualifier?,
) -> Bool {
  opaque
  bare = bare_meaning(scheme, inside) else return false
  (if bare.shape is :phrase(_) { direction is none and qualifier is none })
    and if bare.has_minus() {
      direction is none and (qualifier is none or qualifier?.means == :about)
    }
}

// The reading is that of the text by itself, negated if the direction is negative.
pub spec fn reads_as_inside(scheme: Scheme, reading: Reading, inside: Str) -> Bool {
  opaque
  bare = bare_meaning(scheme, inside) else return false
  fits(scheme, inside, reading.direction, reading.qualifier)
    and is_spelled_by(scheme, bare, inside)
    and identical(reading.shape, bare.shape)
    and reading.minus == bare.minus
    and reading.quantity.places == bare.quantity.places
    and reading.quantity.digits.value() == sign_of_direction(reading) * bare.quantity.digits.value()
}

pub spec fn sign_of_direction(reading: Reading) -> Int {
  if reading.direction?.side == :negative { -1 } else { 1 }
}

// What the text reads as with nothing around it, or none if it's unreadable.
pub fn bare_meaning(scheme: Scheme, text: Str) -> Reading? {
  read_bare(scheme, text) catch _ { return none }
}

// The reading accounts for every byte of a label that has nothing around it, and has its sign.
pub spec fn is_spelled_by(scheme: Scheme, reading: Reading, label: [u8]) -> Bool {
  digits = reading.quantity.digits.value()
  match reading.shape {
    :phrase(phrase) => scheme.phrases.has(phrase) and phrase.label == label
    :parts(parts) => (every phrase in scheme.phrases { phrase.label != label })
      and spells(scheme, label[sign_size(label)..], parts)
      and reading.minus == label[..sign_size(label)]
      and if sign_size(label) > 0 { digits <= 0 } else { digits >= 0 }
  }
}

pub spec fn sign_size(label: [u8]) -> Int {
  if label.starts_with("-") { 1 } else if label.starts_with("\u{2212}") { 3 } else { 0 }
}

// The reading's quantity is its phrase's amount, or the sum of its parts with either sign.
pub spec fn adds_up(scheme: Scheme, reading: Reading) -> Bool {
  digits = reading.quantity.digits.value()
  match reading.shape {
    :phrase(phrase) => digits == phrase.amount and reading.quantity.places == 0
    :parts(parts) =>
      are_parts(scheme, parts) and is_total(scheme, parts, digits.abs(), reading.quantity.places)
  }
}

pub spec fn are_parts(scheme: Scheme, parts: [Part]) -> Bool {
  every part in parts { part.rank < scheme.units.size and is_numeral(part.numeral) }
}

// The parts go from larger units to smaller, only the last has decimals, and together they come to
// digits / 10^places.
pub spec fn is_total(scheme: Scheme, parts: [Part], digits: Int, places: Int) -> Bool {
  last = parts.last() else return digits == 0 and places == 0
  others = parts[..parts.size - 1]
  (every at, part in others {
    part.rank > parts[at + 1].rank and part.numeral.decimals.size == 0
  })
    and places == last.numeral.decimals.size
    and digits
      == others.sum(part => scaled_amount(scheme, part)) * power(10, places)
        + scaled_amount(scheme, last)
}

// The part's number times its unit's size, as if it had no decimal mark.
pub spec fn scaled_amount(scheme: Scheme, part: Part) -> Int {
  claim result >= 0

  unit = scheme.units.get(part.rank) else return 0
  value_of_digits(part.numeral.whole + part.numeral.decimals, 10) * unit.size
}

pub spec fn is_numeral(numeral: Numeral) -> Bool {
  numeral.whole.size > 0 and are_digits(numeral.whole) and are_digits(numeral.decimals)
}

pub spec fn are_digits(text: [u8]) -> Bool {
  every byte in text { '0' <= byte <= '9' }
}

pub spec fn spells(scheme: Scheme, text: [u8], parts: [Part]) -> Bool {
  opaque
  spells_clock(scheme, text.parts(':'), parts) or spells_parts(scheme, text, parts, [""])
}

pub spec fn spells_clock(scheme: Scheme, fields: [[u8]], parts: [Part]) -> Bool {
  word = scheme.clock_ends_in else return false
  last = parts.last() else return false
  is_word_for(scheme, word, last.rank)
    and 2 <= fields.size
    and fields.size == parts.size
    and every at, part in parts {
      spells_number(scheme, fields[at], part.numeral, part.is_grouped)
        and (at == 0 or part.numeral.whole.size >= 2)
        and part.rank == last.rank + parts.size - 1 - at
        and part.word is none
    }
}

// A separator follows each part but the last, which has one of the endings.
pub spec fn spells_parts(scheme: Scheme, text: [u8], parts: [Part], endings: [Text]) -> Bool {
  decreases parts.size

  last = parts.last() else return text.size == 0
  any cut in 0..=text.size {
    spells_parts(scheme, text[..cut], parts[..parts.size - 1], scheme.separators)
      and spells_part(scheme, text[cut..], last, endings)
  }
}

spec fn spells_part(scheme: Scheme, text: [u8], part: Part, endings: [Text]) -> Bool {
  any cut in 0..=text.size {
    spells_number(scheme, text[..cut], part.numeral, part.is_grouped)
      and spells_unit(scheme, text[cut..], part, endings)
  }
}

pub spec fn spells_unit(scheme: Scheme, text: [u8], part: Part, endings: [Text]) -> Bool {
  word = part.word else return false
  is_word_for(scheme, word, part.rank) and any ending in endings {
    tail = word + ending
    text == tail or text == " " + tail or text == "\u{a0}" + tail or text == "\u{202f}" + tail
  }
}

pub spec fn is_word_for(scheme: Scheme, word: [u8], rank: Int) -> Bool {
  scheme.units.get(rank) is some(unit) and unit.is_called(word)
}

pub spec fn spells_number(scheme: Scheme, text: [u8], numeral: Numeral, is_grouped: Bool) -> Bool {
  fraction = if numeral.decimals.size > 0 { scheme.decimal_mark + numeral.decimals } else { "" }
  if is_grouped {
    numeral.whole.size > 3 and text == in_threes(numeral.whole, scheme.group_mark) + fraction
  } else {
    text == numeral.whole + fraction
  }
}

pub spec fn in_threes(digits: [u8], mark: [u8]) -> [u8] {
  decreases digits.size

  cut = digits.size - 3
  if cut <= 0 { digits } else { in_threes(digits[..cut], mark) + mark + digits[cut..] }
}

// In a valid scheme, what follows a number can't be the word of two units.
pub proof fn names_one_unit(scheme: Scheme, text: Text, a: Part, b: Part, endings: [Text]) {
  require scheme.is_valid(), endings == [""] or endings == scheme.separators
  require spells_unit(scheme, text, a, endings), spells_unit(scheme, text, b, endings)
  claim a.rank == b.rank

  is_a_spelling(scheme, text, a, endings)
  is_a_spelling(scheme, text, b, endings)
}

proof fn is_a_spelling(scheme: Scheme, text: Text, part: Part, endings: [Text]) {
  require endings == [""] or endings == scheme.separators, spells_unit(scheme, text, part, endings)
  claim scheme.is_spelling(text, scheme.units[part.rank])
}

pub proof fn spells_one_more(
  scheme: Scheme,
  done: [u8],
  parts: [Part],
  number: [u8],
  unit: [u8],
  part: Part,
  endings: [Text],
) {
  require spells_parts(scheme, done, parts, scheme.separators)
  require spells_number(scheme, number, part.numeral, part.is_grouped)
  require spells_unit(scheme, unit, part, endings)
  claim spells_parts(scheme, done + number + unit, parts + [part], endings)
}

// A label that doesn't read as zero comes to at least one step of its last digit.
pub proof fn is_zero_or_a_step(scheme: Scheme, parts: [Part], digits: Int, places: Int) {
  require scheme.has_sound_units(), parts.size > 0
  require are_parts(scheme, parts), is_total(scheme, parts, digits, places)
  claim digits == 0 or digits >= scheme.units[parts[parts.size - 1].rank].size

  last = parts[parts.size - 1]
  step = scheme.units[last.rank].size

  // The earlier parts have larger units, so each of them is zero or at least a step.
  sum_is_zero_or_a_step(scheme, parts[..parts.size - 1], step)
}

proof fn sum_is_zero_or_a_step(scheme: Scheme, parts: [Part], step: Int) {
  require every part in parts {
    scaled_amount(scheme, part) == 0 or scaled_amount(scheme, part) >= step
  }

  spec sum = parts.sum(part => scaled_amount(scheme, part))
  claim sum >= 0 and (sum == 0 or sum >= step)
}
