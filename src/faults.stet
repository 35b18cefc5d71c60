// What can be wrong with a label.

import ./reading { Unreadable }

pub type Fault =
  | unreadable(Unreadable)
  | late_rollover(Text)   // "1000 KB" or "1h 60m". Like the next two, it holds the word at fault.
  | early_rollover(Text)  // "0.9 MB" or "0 hours".
  | wrong_form(Text)      // "1 hours".

pub Fault is Shown {
  fn text(self) -> Text {
    match self {
      :unreadable(reason) => "unreadable: {reason}"
      :late_rollover(_) => "late rollover: the number is too large for its unit"
      :early_rollover(_) => "early rollover: the number is less than one"
      :wrong_form(word) => "wrong form: \"{word}\" doesn't go with its number"
    }
  }
}
