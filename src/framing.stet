// The texts that may stand around a label, such as the "over " and " ago" of "over 2 hours ago".

pub type Side = negative | positive

// Says which side of zero the input is on. Both texts are matched exactly.
pub data Direction { before: Text = "", after: Text = "", side: Side }

// How the input compares with the quantity inside a qualifier. The first four are bounds.
pub type Relation = at_least | more_than | at_most | less_than | about

// Stands inside any direction. Both texts are matched exactly.
pub data Qualifier { before: Text = "", after: Text = "", means: Relation }

pub fn Qualifier.is_bound(self) -> Bool { @means is not :about }

// Returns what stands between the two texts, if the label starts with one and ends with the other.
pub fn between(before: Str, after: Str, label: Str) -> Str? {
  (try label.strip_prefix(before)).strip_suffix(after)
}
