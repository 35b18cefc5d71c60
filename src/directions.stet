// Judges whether a label points to its input's side of zero.

import ./framing { Direction, Side }
import ./reading { Reading }
import ./schemes { Scheme }
import ./verdicts

// Whether the label's direction, or its lack of one, suits the input.
pub fn points_to(scheme: Scheme, reading: Reading, input: Int) -> Bool {
  claim if reading.shape is :parts(_) {
    result == not verdicts.has_wrong_direction(scheme, reading, input)
  }

  if input == 0 { return true }
  side: Side = if input < 0 { :negative } else { :positive }
  if reading.direction is some(direction) { return direction.side == side }
  if has_listed_minus(scheme, reading) { return side is :negative }
  reading.quantity.digits.is_zero() or scheme.directions.all(direction => direction.side != side)
}

// "-5" reads with no direction, since that's tried first, even if the scheme lists "-…" as one.
fn has_listed_minus(scheme: Scheme, reading: Reading) -> Bool {
  claim result == verdicts.has_listed_minus(scheme, reading)

  reading.has_minus()
    and scheme.directions.has(Direction { before: reading.minus, side: :negative })
}
