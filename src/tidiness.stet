// Judges how a label's numbers are written, which has no bearing on what they read as.

import big { power }
import ./arithmetic { has_more_digits }
import ./faults { Fault }
import ./reading { Part, Reading }
import ./schemes { Scheme }
import ./verdicts

pub type Untidy =
  | clock_padding  // "0:010", or "1:05" for 1 second and 5 milliseconds.
  | minus_zero     // "-0 KB".
  | zero_group     // "0,500 KB".

pub Untidy is Shown {
  fn text(self) -> Text {
    match self {
      :clock_padding => "clock padding, where a field has too few digits or too many zeros"
      :minus_zero => "minus zero, where a label that reads as zero has a sign"
      :zero_group => "zero group, where a grouped number starts with 0"
    }
  }
}

pub fn untidy_faults(scheme: Scheme, reading: Reading) -> List<Fault> {
  claim every fault in result {
    fault is :untidy(kind) and verdicts.is_untidy(scheme, reading, kind)
  }

  claim verdicts.has_untidy_faults(scheme, reading, result)

  Untidy.all
    .filter(kind => kind.applies_to(scheme, reading) and not scheme.allows_untidy.has(kind))
    .map(kind => Fault.untidy(kind))
}

fn Untidy.applies_to(self, scheme: Scheme, reading: Reading) -> Bool {
  :parts(parts) = reading.shape else return false
  match self {
    :clock_padding => parts[1..].any(part => part.word is none and not fits_field(scheme, part))
    :minus_zero => reading.has_minus() and reading.quantity.digits.is_zero()
    :zero_group => parts.any(part => part.is_grouped and part.numeral.whole.starts_with("0"))
  }
}

// A field that has outgrown its width, as in "0:100", is a late rollover and not bad padding.
fn fits_field(scheme: Scheme, field: Part) -> Bool {
  digits = field.numeral.whole
  width = field_width(scheme, field.rank)
  digits.size == width or (digits.size > width and not digits.starts_with("0"))
}

// How many digits a clock pads this unit to, after a field of the next unit up.
fn field_width(scheme: Scheme, rank: Size) -> Int {
  claim every digits: Int {
    (digits < result) == verdicts.is_wider_than(scheme, rank, digits)
  }

  size = scheme.units[rank].size
  next_size = scheme.units[rank + 1].size
  largest = (next_size - 1) / size
  prove every digits: Int {
    if digits >= 1 {
      (digits < decimal(largest).size) == (power(10, digits) * size < next_size)
    }
  } by {
    has_more_digits(largest, digits)
  }

  max("{largest}".size, 2)
}
