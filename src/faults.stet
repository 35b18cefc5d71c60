// What can be wrong with a label.

import ./reading { Unreadable }
import ./sweeping { Probe }

pub type Fault =
  | unreadable(Unreadable)
  | late_rollover(Text)  // "1000 KB" or "1h 60m". Like the next two, it holds the word at fault.
  | early_rollover(Text)  // "0.9 MB" or "0 hours".
  | wrong_form(Text)  // "1 hours".
  | misleading_precision(Int)  // "1.0 MB" for 1,900,000. Like the next, it holds such an input.
  | inaccurate(Int)  // The label is beyond max_error or max_relative_error.
  | backward_step(Probe)  // It holds a smaller input whose label reads as more.

pub Fault is Shown {
  fn text(self) -> Text {
    match self {
      :unreadable(reason) => "unreadable: {reason}"
      :late_rollover(_) => "late rollover: the number is too large for its unit"
      :early_rollover(_) => "early rollover: the number is less than one"
      :wrong_form(word) => "wrong form: \"{word}\" doesn't go with its number"
      :misleading_precision(input) => "misleading precision: {input} doesn't round to these digits"
      :inaccurate(input) => "inaccurate: it's further from {input} than was promised"
      :backward_step(earlier) => "backward step: {earlier.input} already gave \"{earlier.label}\""
    }
  }
}
