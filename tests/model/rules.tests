// What the tester promises, in a form that a test can draw. The numbers are small, so that labels
// fall on both sides of them.

import labelcheck { Accuracy, Rounding, Share, Untidy }
import ../labels { Places }

type Percent = Int where 0 <= it <= 100
type Limit = Int where 1 <= it <= 100
pub type Count = Int where 1 <= it <= 4  // Of significant digits.

pub data Promise {
  rounding: Rounding?,
  decimals: Places,
  max_error: u8?,
  max_percent: Percent?,
  significant: Count?,
}

pub data UnitRule { limit: Limit?, promise: Promise? }

pub data Rules {
  promise: Promise,
  units: [UnitRule?; 3],
  allows_under_one: Bool,
  allows_untidy: List<Untidy>,
  bound_limits: Promise,  // Only its limits on the error are used.
}

pub fn Promise.accuracy(self) -> Accuracy {
  Accuracy {
    rounding: @rounding,
    decimals: u8(@decimals),
    max_error: if @max_error is some(most) { Int(most) } else { none },
    max_relative_error: @max_percent.map(parts => Share { parts, per: 100 }),
    significant_digits: if @significant is some(count) { Int(count) } else { none },
  }
}

// A scheme is refused unless significant digits go with a rounding and no trimmed decimals.
fn Promise.with_digits(self, significant: Count?) -> Promise {
  if significant is none { return Promise { ..self, significant } }
  Promise { ..self, rounding: @rounding else :nearest, decimals: 0, significant }
}

// Gives the scheme that many significant digits. With none, no unit has any either.
pub fn Rules.with_digits(self, count: Count?) -> Rules {
  var rules = Rules { ..self, promise: @promise.with_digits(count) }
  for edit unit in rules.units {
    if edit unit is some(rule) and rule.promise is some(own) {
      rule.promise = own.with_digits(if count is none { none } else { own.significant })
    }
  }

  rules
}
