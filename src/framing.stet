// A frame is a direction or a qualifier: the texts that may stand around a label, such as the "over
// " and " ago" of "over 2 hours ago".

import ./accuracy { Distance, Share }

pub type Side = negative | positive

// Says which side of zero the input is on. Both texts are matched exactly.
pub data Direction { before: Text = "", after: Text = "", side: Side }

// How the input compares with the quantity inside a qualifier. The first four are bounds.
pub type Relation = at_least | more_than | at_most | less_than | about

// Stands inside any direction. Both texts are matched exactly.
pub data Qualifier {
  before: Text = "",
  after: Text = "",
  means: Relation,

  // A bound isn't a rounding, so these take the place of the accuracy of the scheme and its units.
  // "About" is held to that accuracy, and has no limits of its own.
  max_error: Distance? = none,
  max_relative_error: Share? = none,  // As a share of the input.
} where means is not :about or (max_error is none and max_relative_error is none)

pub fn Qualifier.is_bound(self) -> Bool { @means is not :about }

// Returns what stands between the two texts, if the label starts with one and ends with the other.
pub fn between(before: Str, after: Str, label: Str) -> Str? {
  claim (result is not none)
    == (before.size + after.size <= label.size
      and label.starts_with(before)
      and label.ends_with(after))
  claim if result is some(inside) { label == before + inside + after }

  (try label.strip_prefix(before)).strip_suffix(after)
}
