// When a label deserves each fault, defined without the code that judges it. None of this runs.
// Where the code has a function of the same name, it's written separately, so that one slip can't
// change both.

import big { power }
import ./accuracy { Accuracy }
import ./carrying { is_carry }
import ./faults { Fault }
import ./framing { Qualifier, Side }
import ./grammar
import ./quantity { Quantity, is_less }
import ./reading { Part, Parts, Reading, read_label }
import ./schemes { Scheme }
import ./sweeping { Run }
import ./tidiness { Untidy }

part theorems, lemmas/verdicts

pub spec fn is_deserved(scheme: Scheme, run: Run, fault: Fault) -> Bool {
  match fault {
    :unreadable(_) => meaning(scheme, run.label) is none
    :backward_step(earlier) =>
      earlier.input < run.first and reads_as_less(scheme, run.label, earlier.label)
    else =>
      meaning(scheme, run.label) is some(reading) and is_own_fault(scheme, reading, run, fault)
  }
}

// What the label reads as, or none if it's unreadable.
pub fn meaning(scheme: Scheme, label: Str) -> Reading? {
  read_label(scheme, label) catch _ { return none }
}

// A fault that a readable label deserves whatever the other labels are.
pub spec fn is_own_fault(scheme: Scheme, reading: Reading, run: Run, fault: Fault) -> Bool {
  ends = [run.first, run.last]
  match fault {
    :wrong_direction(input) => ends.has(input) and has_wrong_direction(scheme, reading, input)
    :false_bound(input) => ends.has(input) and has_false_bound(reading, input)
    :misleading_precision(input) => ends.has(input) and is_misleading(scheme, reading, input)
    :inaccurate(input) => ends.has(input) and is_inaccurate(scheme, reading, input)
    :late_rollover(_) | :early_rollover(_) | :wrong_form(_) =>
      reading.shape is :parts(parts) and is_wording_fault(scheme, parts, fault)
    :untidy(kind) => is_untidy(scheme, reading, kind)
    :unreadable(_) | :backward_step(_) => false
  }
}

pub spec fn reads_as_less(scheme: Scheme, label: Str, other: Str) -> Bool {
  meaning(scheme, label) is some(a) and meaning(scheme, other) is some(b) and counts_as_less(a, b)
}

// A nudge is less than any difference between two quantities, so it only settles a tie.
pub spec fn counts_as_less(a: Reading, b: Reading) -> Bool {
  is_less(a.quantity, b.quantity) or (not is_less(b.quantity, a.quantity) and nudge(a) < nudge(b))
}

// "Less than" is just under the quantity inside it, and "more than" just over, before any negating.
pub spec fn nudge(reading: Reading) -> Int {
  means = reading.qualifier?.means
  sign = grammar.sign_of_direction(reading)
  if means == :less_than { -sign } else if means == :more_than { sign } else { 0 }
}

pub spec fn is_wording_fault(scheme: Scheme, parts: [Part], fault: Fault) -> Bool {
  any at, part in parts {
    match fault {
      :late_rollover(word) => is_late(scheme, parts, at) and names(scheme, word, part)
      :early_rollover(word) => is_early(scheme, parts) and names(scheme, word, part)
      :wrong_form(word) => has_wrong_form(scheme, part) and names(scheme, word, part)
      else => false
    }
  }
}

// The part fills one of the unit before it, or reaches its limit, or with no limit, the next unit.
spec fn is_late(scheme: Scheme, parts: [Part], at: Int) -> Bool {
  part = parts.get(at) else return false
  if parts.get(at - 1) is some(previous) and fills_unit(scheme, part, previous.rank) { return true }
  late_from(scheme, part.rank) is some(amount) and comes_to_at_least(scheme, part, amount)
}

pub spec fn late_from(scheme: Scheme, rank: Int) -> Int? {
  limit = scheme.units.get(rank)?.limit else return scheme.units.get(rank + 1)?.size
  limit * scheme.units[rank].size
}

spec fn is_early(scheme: Scheme, parts: [Part]) -> Bool {
  parts is [only]
    and only.rank > 0
    and not fills_unit(scheme, only, only.rank)
    and not scheme.allows_under_one
}

spec fn fills_unit(scheme: Scheme, part: Part, rank: Int) -> Bool {
  scheme.units.get(rank) is some(unit) and comes_to_at_least(scheme, part, unit.size)
}

pub spec fn comes_to_at_least(scheme: Scheme, part: Part, amount: Int) -> Bool {
  grammar.scaled_amount(scheme, part) >= amount * power(10, part.numeral.decimals.size)
}

spec fn has_wrong_form(scheme: Scheme, part: Part) -> Bool {
  part.word is some(word)
    and scheme.units.get(part.rank) is some(unit)
    and every form in unit.forms { form.word != word or not form.suits(part.numeral) }
}

// A field of a clock has no word, so any word for its unit names it.
spec fn names(scheme: Scheme, word: [u8], part: Part) -> Bool {
  if part.word is some(own) { word == own } else { grammar.is_word_for(scheme, word, part.rank) }
}

// The label is of this kind, and the scheme doesn't allow that.
pub spec fn is_untidy(scheme: Scheme, reading: Reading, kind: Untidy) -> Bool {
  not scheme.allows_untidy.has(kind) and reading.shape is :parts(parts) and match kind {
    :clock_padding => any at in 1..parts.size { is_badly_padded(scheme, parts[at]) }
    :minus_zero => reading.has_minus() and reading.quantity.digits.value() == 0
    :zero_group => any part in parts { part.is_grouped and part.numeral.whole.starts_with("0") }
  }
}

// The part is a field of a clock, and has too few digits, or a leading zero that it doesn't need.
spec fn is_badly_padded(scheme: Scheme, part: Part) -> Bool {
  digits = part.numeral.whole
  part.word is none
    and (is_wider_than(scheme, part.rank, digits.size)
      or (digits.starts_with("0") and not is_wider_than(scheme, part.rank, digits.size - 1)))
}

// A field of this rank needs more than that many digits. It needs at least two, and enough for any
// whole number of its unit that's less than one of the next unit up.
pub spec fn is_wider_than(scheme: Scheme, rank: Int, digits: Int) -> Bool {
  digits < 2
    or (scheme.units.get(rank) is some(unit)
      and scheme.units.get(rank + 1) is some(next)
      and power(10, digits) * unit.size < next.size)
}

// The label points to the other side, or it leaves out a direction that the scheme has for the
// input.
pub spec fn has_wrong_direction(scheme: Scheme, reading: Reading, input: Int) -> Bool {
  input != 0
    and reading.shape is :parts(_)
    and if reading.direction is some(direction) {
      not is_on_side(input, direction.side)
    } else if has_listed_minus(scheme, reading) {
      not is_on_side(input, :negative)
    } else {
      reading.quantity.digits.value() != 0
        and any direction in scheme.directions { is_on_side(input, direction.side) }
    }
}

// The label's own number has a minus sign, and the scheme lists just that sign as a negative
// direction.
pub spec fn has_listed_minus(scheme: Scheme, reading: Reading) -> Bool {
  opaque
  reading.has_minus() and any direction in scheme.directions {
    direction.before == reading.minus and direction.after == "" and direction.side == :negative
  }
}

spec fn is_on_side(input: Int, side: Side) -> Bool {
  match side {
    :negative => input < 0
    :positive => input > 0
  }
}

// The bound isn't true of the input, which is negated if the direction is negative.
pub spec fn has_false_bound(reading: Reading, input: Int) -> Bool {
  qualifier = reading.qualifier else return false
  sign = grammar.sign_of_direction(reading)
  inside = sign * reading.quantity.digits.value()
  truth = sign * input * power(10, reading.quantity.places)
  reading.shape is :parts(_) and match qualifier.means {
    :at_least => truth < inside
    :more_than => truth <= inside
    :at_most => truth > inside
    :less_than => truth >= inside
    :about => false
  }
}

pub spec fn is_misleading(scheme: Scheme, reading: Reading, input: Int) -> Bool {
  reading.shape is :parts(parts)
    and not is_true_rounding(
      scheme,
      promise_for(scheme, reading, parts),
      parts,
      reading.quantity,
      input,
    )
}

// The digits are the promised rounding of the input, or a carry. The label's last unit sets the
// precision.
pub spec fn is_true_rounding(
  scheme: Scheme,
  promise: Accuracy,
  parts: Parts,
  shown: Quantity,
  input: Int,
) -> Bool {
  opaque
  last = parts[parts.size - 1]
  unit = scheme.units.get(last.rank) else return true
  (promise.keeps_decimals(last.numeral) and promise.keeps_rounding(shown, unit.size, input))
    or (parts.size == 1 and is_carry(scheme, promise, last.rank, shown, input))
}

pub spec fn is_inaccurate(scheme: Scheme, reading: Reading, input: Int) -> Bool {
  match reading.shape {
    :parts(parts) => not promise_for(scheme, reading, parts).keeps_limits(reading.quantity, input)
    :phrase(phrase) => not phrase.from <= input <= phrase.to
  }
}

// A bound promises no rounding, and only its own limits on the error. Only a label of one number is
// promised significant digits, and a clock has at least two.
pub spec fn promise_for(scheme: Scheme, reading: Reading, parts: Parts) -> Accuracy {
  if reading.qualifier is some(Qualifier { means, max_error, max_relative_error, .. })
      and means != :about {
    return Accuracy { rounding: none, max_error, max_relative_error }
  }

  promise = scheme.units.get(parts[0].rank)?.accuracy else scheme.accuracy
  if parts is [_] { promise } else { Accuracy { ..promise, significant_digits: none } }
}

// The rest say when a list of faults is complete.

// The faults leave out none of the label's own, for any input in the run.
pub spec fn has_own_faults(scheme: Scheme, reading: Reading, run: Run, faults: [Fault]) -> Bool {
  (if reading.shape is :parts(parts) { has_wording_faults(scheme, parts, faults) })
    and has_untidy_faults(scheme, reading, faults)
    and has_input_faults(scheme, reading, run, faults)
}

pub spec fn has_wording_faults(scheme: Scheme, parts: [Part], faults: [Fault]) -> Bool {
  (every at in 0..parts.size { has_faults_of_part(scheme, parts, at, faults) })
    and if is_early(scheme, parts) { faults.any(fault => fault is :early_rollover(_)) }
}

pub spec fn has_faults_of_part(scheme: Scheme, parts: [Part], at: Int, faults: [Fault]) -> Bool {
  part = parts.get(at) else return true
  (if is_late(scheme, parts, at) {
    faults.any(fault => fault is :late_rollover(word) and names(scheme, word, part))
  })
    and if has_wrong_form(scheme, part) {
      faults.any(fault => fault is :wrong_form(word) and names(scheme, word, part))
    }
}

pub spec fn has_untidy_faults(scheme: Scheme, reading: Reading, faults: [Fault]) -> Bool {
  every kind: Untidy {
    if is_untidy(scheme, reading, kind) { faults.count(fault => fault == :untidy(kind)) == 1 }
  }
}

// These are the four faults that name an input.
spec fn has_input_faults(scheme: Scheme, reading: Reading, run: Run, faults: [Fault]) -> Bool {
  every input in run.first..=run.last {
    (if has_wrong_direction(scheme, reading, input) {
      faults.any(fault => fault is :wrong_direction(_))
    })
      and (if has_false_bound(reading, input) { faults.any(fault => fault is :false_bound(_)) })
      and (if is_misleading(scheme, reading, input) {
        faults.any(fault => fault is :misleading_precision(_))
      })
      and if is_inaccurate(scheme, reading, input) { faults.any(fault => fault is :inaccurate(_)) }
  }
}
