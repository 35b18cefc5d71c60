// The texts that may stand around a label, such as the " ago" of "5 minutes ago".

pub type Side = negative | positive

// Says which side of zero the input is on. Both texts are matched exactly.
pub data Direction { before: Text = "", after: Text = "", side: Side }

// Returns what stands between the two texts, if the label starts with one and ends with the other.
pub fn between(before: Str, after: Str, label: Str) -> Str? {
  (try label.strip_prefix(before)).strip_suffix(after)
}
