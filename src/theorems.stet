// What follows from the definitions in verdicts.stet, for any label. README.md quotes these, and no
// other proof needs them.

part of verdicts

import ./carrying { a_carry_never_misleads }
import ./significance { a_rounding_never_misleads }

pub proof fn allowing_keeps_the_meaning(scheme: Scheme, kinds: List<Untidy>, label: Str) {
  claim identical(meaning(Scheme { ..scheme, allows_untidy: kinds }, label), meaning(scheme, label))
}

// A label that reads without the scheme's directions and qualifiers reads the same with them.
pub proof fn framing_keeps_the_meaning(scheme: Scheme, label: Str) {
  spec plain = Scheme { ..scheme, directions: [], qualifiers: [] }

  claim if meaning(plain, label) returns without and meaning(scheme, label) returns framed {
    if without is some(bare) {
      framed is some(reading)
        and reading.direction is none
        and reading.qualifier is none
        and reading.quantity == bare.quantity
        and identical(reading.shape, bare.shape)
        and reading.minus == bare.minus
    }
  }

  prove if grammar.bare_meaning(plain, label) returns a
      and grammar.bare_meaning(scheme, label) returns b {
    identical(a, b)
  }
}

// With none of them, no label has a wrong direction or a false bound, and only quantities are
// ordered.
pub proof fn no_framing_adds_no_fault(scheme: Scheme, label: Str, other: Str, input: Int) {
  require scheme.directions.size == 0, scheme.qualifiers.size == 0
  claim if meaning(scheme, label) is some(a) {
    not has_wrong_direction(scheme, a, input)
      and not has_false_bound(a, input)
      and if meaning(scheme, other) is some(b) {
        counts_as_less(a, b) == is_less(a.quantity, b.quantity)
      }
  }
}

// These are about the harm, in terms of the signed quantity that a person would take from the
// label, and not of the rules.

// A label with a direction never passes if it's across zero from its input, and is never blamed if
// it's on the same side.
pub proof fn a_direction_never_misleads(scheme: Scheme, label: Str, input: Int) {
  claim if meaning(scheme, label) is some(reading) and reading.direction is not none {
    agreement = reading.quantity.digits.value() * input
    (if agreement < 0 { has_wrong_direction(scheme, reading, input) })
      and if agreement > 0 { not has_wrong_direction(scheme, reading, input) }
  }
}

// A negative label whose own minus sign is listed is blamed for just the positive inputs, whatever
// qualifier it has. A positive label is never blamed for one, unless the scheme has a positive
// direction to give it.
pub proof fn a_listed_minus_never_misleads(scheme: Scheme, label: Str, input: Int) {
  claim if meaning(scheme, label) is some(reading)
      and reading.shape is :parts(_)
      and reading.direction is none {
    digits = reading.quantity.digits.value()
    is_blamed = has_wrong_direction(scheme, reading, input)
    (if digits < 0 and has_listed_minus(scheme, reading) { is_blamed == (input > 0) })
      and if digits > 0 and input > 0 and is_blamed {
        any direction in scheme.directions { direction.side == :positive }
      }
  }
}

// For an input on the label's side of zero, a bound passes just when it's right about which of the
// two is further from zero.
pub proof fn a_bound_never_misleads(scheme: Scheme, label: Str, input: Int) {
  claim if meaning(scheme, label) is some(reading)
      and reading.quantity.digits.value() * input > 0
      and reading.qualifier is some(bound)
      and bound.means != :about {
    excess =
      input.abs() * power(10, reading.quantity.places) - reading.quantity.digits.value().abs()
    (not has_false_bound(reading, input))
      == if excess == 0 {
        bound.means is :at_least | :at_most
      } else {
        (excess > 0) == (bound.means is :at_least | :more_than)
      }
  }
}

// Under significant digits, a label of one number that passes is zero only for 0, and otherwise on
// its input's side of zero. It's off by less than one part in 10^(count - 1), unless it's a carry
// from a unit that has a limit of its own.
pub proof fn a_true_rounding_is_close(
  scheme: Scheme,
  promise: Accuracy,
  parts: Parts,
  shown: Quantity,
  input: Int,
) {
  require parts.size == 1, parts[0].rank < scheme.units.size, promise.rounding is not none

  spec rank = parts[0].rank
  spec digits = shown.digits.value()
  spec truth = input * power(10, shown.places)
  spec is_excused =
    is_carry(scheme, promise, rank, shown, input) and scheme.units.get(rank - 1)?.limit is not none

  claim if promise.significant_digits is some(count)
      and is_true_rounding(scheme, promise, parts, shown, input) {
    (digits < 0) == (input < 0)
      and (digits == 0) == (input == 0)
      and if input != 0 and not is_excused {
        (digits - truth).abs() * power(10, count - 1) < truth.abs()
      }
  }

  if promise.rounding is some(rounding) and promise.significant_digits is some(count) {
    a_rounding_never_misleads(rounding, count, shown, scheme.units[rank].size, input)
    a_carry_never_misleads(scheme, promise, rank, shown, input)
  }
}
