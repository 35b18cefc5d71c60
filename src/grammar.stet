// What a label means, defined without the reader, which is proved against it. None of this runs.

import big { power }
import ./reading { Part, Reading }
import ./schemes { Scheme }
import ./units { Numeral }

// The reading's quantity is its phrase's amount, or the sum of its parts with either sign.
pub spec fn adds_up(scheme: Scheme, reading: Reading) -> Bool {
  digits = reading.quantity.digits.value()
  match reading.shape {
    :phrase(phrase) => digits == phrase.amount and reading.quantity.places == 0
    :parts(parts) =>
      are_parts(scheme, parts) and is_total(scheme, parts, digits.abs(), reading.quantity.places)
  }
}

pub spec fn are_parts(scheme: Scheme, parts: [Part]) -> Bool {
  every part in parts { part.rank < scheme.units.size and is_numeral(part.numeral) }
}

// The parts go from larger units to smaller, only the last has decimals, and together they come to
// digits / 10^places.
pub spec fn is_total(scheme: Scheme, parts: [Part], digits: Int, places: Int) -> Bool {
  last = parts.last() else return digits == 0 and places == 0
  others = parts[..parts.size - 1]
  (every at, part in others {
    part.rank > parts[at + 1].rank and part.numeral.decimals.size == 0
  })
    and places == last.numeral.decimals.size
    and digits
      == others.sum(part => scaled_amount(scheme, part)) * power(10, places)
        + scaled_amount(scheme, last)
}

// The part's number times its unit's size, as if it had no decimal mark.
pub spec fn scaled_amount(scheme: Scheme, part: Part) -> Int {
  claim result >= 0

  unit = scheme.units.get(part.rank) else return 0
  value_of_digits(part.numeral.whole + part.numeral.decimals, 10) * unit.size
}

pub spec fn is_numeral(numeral: Numeral) -> Bool {
  numeral.whole.size > 0 and are_digits(numeral.whole) and are_digits(numeral.decimals)
}

pub spec fn are_digits(text: [u8]) -> Bool {
  every byte in text { '0' <= byte <= '9' }
}
