// Judges how a label's numbers are written, which has no bearing on what they read as.

pub type Untidy =
  | clock_padding  // "0:010", or "1:05" for 1 second and 5 milliseconds.
  | minus_zero     // "-0 KB".
  | zero_group     // "0,500 KB".

pub Untidy is Shown {
  fn text(self) -> Text {
    match self {
      :clock_padding => "clock padding, where a field has too few digits or too many zeros"
      :minus_zero => "minus zero, where a label that reads as zero has a sign"
      :zero_group => "zero group, where a grouped number starts with 0"
    }
  }
}
