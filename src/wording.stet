// Judges a label's choice of units and words, which is right or wrong whatever its input was.

import big { Integer }
import ./faults { Fault }
import ./quantity { Quantity }
import ./reading { Part }
import ./schemes { Scheme }
import ./verdicts

pub fn wording_faults(scheme: Scheme, parts: [Part]) -> List<Fault> {
  claim every fault in result { verdicts.is_wording_fault(scheme, parts, fault) }
  claim verdicts.has_wording_faults(scheme, parts, result)

  var found = List<Fault>()
  for at, part in parts {
    invariant every done in 0..at { verdicts.has_faults_of_part(scheme, parts, done, found) }

    fills_previous_unit = at > 0 and fills_unit(scheme, part, parts[at - 1].rank)
    if fills_previous_unit or is_late_by_itself(scheme, part) {
      found.push(:late_rollover(unit_name(scheme, part)))
    }

    if not has_right_form(scheme, part) { found.push(:wrong_form(unit_name(scheme, part))) }
  }

  // In "0h 5m" the zero is only padding, so a label with several parts is never early.
  if parts is [only] and is_early(scheme, only) {
    found.push(:early_rollover(unit_name(scheme, only)))
  }

  found
}

// The least amount that's a late rollover in the unit with that rank, if any is.
pub fn late_from(scheme: Scheme, rank: Size) -> i128? {
  claim result == verdicts.late_from(scheme, rank)

  unit = scheme.units[rank]
  if unit.limit is some(limit) { return i128(limit) * unit.size }
  next = try scheme.units.get(rank + 1)
  i128(next.size)
}

// The part is at its unit's limit or, if there's none, at the size of the next unit.
fn is_late_by_itself(scheme: Scheme, part: Part) -> Bool {
  late_from(scheme, part.rank) is some(amount) and comes_to_at_least(scheme, part, amount)
}

fn fills_unit(scheme: Scheme, part: Part, rank: Size) -> Bool {
  comes_to_at_least(scheme, part, scheme.units[rank].size)
}

fn comes_to_at_least(scheme: Scheme, part: Part, amount: i128) -> Bool {
  claim result == verdicts.comes_to_at_least(scheme, part, amount)

  not part.amount(scheme).is_less_than(Quantity { digits: Integer.from_i128(amount) })
}

fn is_early(scheme: Scheme, part: Part) -> Bool {
  not scheme.allows_under_one and part.rank > 0 and not fills_unit(scheme, part, part.rank)
}

fn has_right_form(scheme: Scheme, part: Part) -> Bool {
  word = part.word else return true
  scheme.units[part.rank].forms.any(form => form.word == word and form.suits(part.numeral))
}

// The label's own word for the unit, or the unit's first word for a field of a clock.
fn unit_name(scheme: Scheme, part: Part) -> Text {
  part.word else scheme.units[part.rank].forms[0].word
}
