// Checks two formatters that look right and aren't, and then a mended one.

import labelcheck { Options, Scheme }

// Picks its unit before it rounds, and drops the fraction of a megabyte before it prints one.
fn show_size(bytes: Int) -> Text {
  if bytes < 1000 { return "{bytes} B" }
  if bytes < 1_000_000 { return "{(bytes + 500) / 1000} KB" }
  "{F64(bytes / 1_000_000).to_fixed(1)} MB"
}

fn show_wait(seconds: Int) -> Text {
  if seconds < 60 { return seconds.with_noun("second", "seconds") }
  if seconds < 3600 { return ((seconds + 30) / 60).with_noun("minute", "minutes") }
  "{(seconds + 1800) / 3600} hours"
}

// Rounds first, and picks the unit and the word by the number that will be shown.
fn show_wait_mended(seconds: Int) -> Text {
  if seconds < 60 { return seconds.with_noun("second", "seconds") }
  minutes = (seconds + 30) / 60
  if minutes < 60 { return minutes.with_noun("minute", "minutes") }
  ((seconds + 1800) / 3600).with_noun("hour", "hours")
}

fn main() {
  sizes = labelcheck.check(Scheme.decimal_bytes(), show_size, Options { to: 2_000_000 })
  Console.print("show_size: {sizes}\n")

  half_a_day = Options { to: 12 * 3600 }
  waits = labelcheck.check(Scheme.durations(), show_wait, half_a_day)
  Console.print("show_wait: {waits}\n")

  mended = labelcheck.check(Scheme.durations(), show_wait_mended, half_a_day)
  Console.print("show_wait_mended: {mended}")
  for change in mended.transitions().filter(change => change.after.label.starts_with("1 ")) {
    Console.print(
      "\"{change.before.label}\" becomes \"{change.after.label}\" at {change.after.input}"
    )
  }
}
