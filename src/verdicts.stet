// When a label deserves each fault, defined without the code that judges it. None of this runs.

import ./faults { Fault }
import ./quantity { is_less }
import ./reading { Reading, read_label }
import ./schemes { Scheme }
import ./sweeping { Run }

// What the label reads as, or none if it's unreadable.
pub fn meaning(scheme: Scheme, label: Str) -> Reading? {
  read_label(scheme, label) catch _ { return none }
}

pub spec fn is_deserved(scheme: Scheme, run: Run, fault: Fault) -> Bool {
  match fault {
    :unreadable(_) => meaning(scheme, run.label) is none
    :backward_step(earlier) =>
      earlier.input < run.first and reads_as_less(scheme, run.label, earlier.label)
    else => meaning(scheme, run.label) is not none
  }
}

pub spec fn reads_as_less(scheme: Scheme, label: Str, other: Str) -> Bool {
  meaning(scheme, label) is some(a)
    and meaning(scheme, other) is some(b)
    and is_less(a.quantity, b.quantity)
}
