// What can be wrong with a label.

import ./quoting { quoted }
import ./reading { Unreadable }
import ./sweeping { Probe }
import ./tidiness { Untidy }

pub type Fault =
  | unreadable(Unreadable)
  | late_rollover(Text)  // "1000 KB" or "1h 60m". Like the next two, it holds the word at fault.
  | early_rollover(Text)  // "0.9 MB" or "0 hours".
  | wrong_form(Text)  // "1 hours".
  | untidy(Untidy)  // "0:010", "-0 KB" or "0,500 KB".
  | wrong_direction(Int)  // "in 0 minutes" for -59. Like the next three, it holds such an input.
  | false_bound(Int)  // "20K+" for 15,000.
  | misleading_precision(Int)  // "1.0 MB" for 1,900,000.
  | inaccurate(Int)  // The label is beyond max_error, max_relative_error or its phrase's range.
  | backward_step(Probe)  // It holds a smaller input whose label reads as more.

// What sort of fault this is, without its details.
pub fn Fault.title(self) -> Text {
  match self {
    :unreadable(_) => "unreadable"
    :late_rollover(_) => "late rollover"
    :early_rollover(_) => "early rollover"
    :wrong_form(_) => "wrong form"
    :untidy(_) => "untidy"
    :wrong_direction(_) => "wrong direction"
    :false_bound(_) => "false bound"
    :misleading_precision(_) => "misleading precision"
    :inaccurate(_) => "inaccurate"
    :backward_step(_) => "backward step"
  }
}

pub Fault is Shown {
  fn text(self) -> Text {
    details: Text = match self {
      :unreadable(reason) => "{reason}"
      :late_rollover(_) => "the number is too large for its unit"
      :early_rollover(_) => "the number is less than one"
      :wrong_form(word) => "{quoted(word)} doesn't go with its number"
      :untidy(kind) => "{kind}"
      :wrong_direction(input) => "it doesn't give the direction of {input}"
      :false_bound(input) => "it isn't true of {input}"
      :misleading_precision(input) => "{input} doesn't round to these digits"
      :inaccurate(input) => "it's further from {input} than was promised"
      :backward_step(earlier) => "{earlier.input} already gave {quoted(earlier.label)}"
    }

    "{@title()}: {details}"
  }
}
