// When a label deserves each fault, defined without the code that judges it. None of this runs.

import ./accuracy { Accuracy, limits_have_no_gap, rounding_has_no_gap }
import ./faults { Fault }
import ./grammar
import ./quantity { is_less }
import ./reading { Parts, Reading, read_label }
import ./schemes { Scheme }
import ./sweeping { Run }

// What the label reads as, or none if it's unreadable.
pub fn meaning(scheme: Scheme, label: Str) -> Reading? {
  read_label(scheme, label) catch _ { return none }
}

pub spec fn is_deserved(scheme: Scheme, run: Run, fault: Fault) -> Bool {
  match fault {
    :unreadable(_) => meaning(scheme, run.label) is none
    :backward_step(earlier) =>
      earlier.input < run.first and reads_as_less(scheme, run.label, earlier.label)
    else => meaning(scheme, run.label) is not none
  }
}

pub spec fn reads_as_less(scheme: Scheme, label: Str, other: Str) -> Bool {
  meaning(scheme, label) is some(a)
    and meaning(scheme, other) is some(b)
    and is_less(a.quantity, b.quantity)
}

// The digits aren't the promised rounding of the input. The label's last unit sets the precision.
pub spec fn is_misleading(scheme: Scheme, reading: Reading, input: Int) -> Bool {
  reading.shape is :parts(parts)
    and scheme.units.get(parts[parts.size - 1].rank) is some(unit)
    and not promise_for(scheme, parts).keeps_rounding(reading.quantity, unit.size, input)
}

pub spec fn is_inaccurate(scheme: Scheme, reading: Reading, input: Int) -> Bool {
  match reading.shape {
    :parts(parts) => not promise_for(scheme, parts).keeps_limits(reading.quantity, input)
    :phrase(phrase) => not phrase.from <= input <= phrase.to
  }
}

spec fn promise_for(scheme: Scheme, parts: Parts) -> Accuracy {
  scheme.units.get(parts[0].rank)?.accuracy else scheme.accuracy
}

pub proof fn ends_stand_for_the_run(scheme: Scheme, reading: Reading, run: Run, input: Int) {
  require scheme.has_sound_units(), grammar.adds_up(scheme, reading), run.first <= input <= run.last
  claim if is_misleading(scheme, reading, input) {
    is_misleading(scheme, reading, run.first) or is_misleading(scheme, reading, run.last)
  }

  claim if is_inaccurate(scheme, reading, input) {
    is_inaccurate(scheme, reading, run.first) or is_inaccurate(scheme, reading, run.last)
  }

  if reading.shape is :parts(parts) {
    shown = reading.quantity
    promise = promise_for(scheme, parts)
    unit_size = scheme.units[parts[parts.size - 1].rank].size
    grammar.is_zero_or_a_step(scheme, parts, shown.digits.value().abs(), shown.places)
    rounding_has_no_gap(promise, shown, unit_size, run.first, input, run.last)
    limits_have_no_gap(promise, shown, run.first, input, run.last)
  }
}
