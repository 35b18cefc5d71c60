// Judges a label's choice of units and words, which is right or wrong whatever its input was.

import big { Integer }
import ./faults { Fault }
import ./quantity { Quantity }
import ./reading { Part }
import ./schemes { Scheme }
import ./verdicts

pub fn wording_faults(scheme: Scheme, parts: [Part]) -> List<Fault> {
  claim every fault in result { verdicts.is_wording_fault(scheme, parts, fault) }
  claim verdicts.has_wording_faults(scheme, parts, result)

  var found = List<Fault>()
  for at, part in parts {
    invariant every done in 0..at { verdicts.has_faults_of_part(scheme, parts, done, found) }

    should_carry = at > 0 and reaches(scheme, part, 1, parts[at - 1].rank)
    if should_carry or is_over_limit(scheme, part) {
      found.push(:late_rollover(unit_name(scheme, part)))
    }

    if not has_right_form(scheme, part) { found.push(:wrong_form(unit_name(scheme, part))) }
  }

  // In "0h 5m" the zero is only padding, so a label with several parts is never early.
  if parts is [only] and is_early(scheme, only) {
    found.push(:early_rollover(unit_name(scheme, only)))
  }

  found
}

fn is_over_limit(scheme: Scheme, part: Part) -> Bool {
  if scheme.units[part.rank].limit is some(limit) { return reaches(scheme, part, limit, part.rank) }
  part.rank + 1 < scheme.units.size and reaches(scheme, part, 1, part.rank + 1)
}

// Whether the part amounts to at least this many of the unit with that rank.
fn reaches(scheme: Scheme, part: Part, count: Int, rank: Size) -> Bool {
  claim rank < scheme.units.size
    and result == verdicts.part_reaches(scheme, part, count * scheme.units[rank].size)

  threshold = Quantity { digits: Integer.from_int(count).mul_int(scheme.units[rank].size) }
  not part.amount(scheme).is_less_than(threshold)
}

fn is_early(scheme: Scheme, part: Part) -> Bool {
  not scheme.allows_under_one and part.rank > 0 and not reaches(scheme, part, 1, part.rank)
}

fn has_right_form(scheme: Scheme, part: Part) -> Bool {
  word = part.word else return true
  scheme.units[part.rank].forms.any(form => form.word == word and form.suits(part.numeral))
}

// The label's own word for the unit, or the unit's first word for a field of a clock.
fn unit_name(scheme: Scheme, part: Part) -> Text {
  part.word else scheme.units[part.rank].forms[0].word
}
