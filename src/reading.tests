fn amount(scheme: Scheme, label: Str) -> Text { "{read_label(scheme, label).quantity}" }

test "a label reads as its number times its unit" {
  expect amount(Scheme.decimal_bytes(), each("1.5 KB", "1.5kB", "1.50\u{a0}KB")) == "1500"
  expect amount(Scheme.binary_bytes(), "1.1 KiB") == "1126.4"
  expect amount(Scheme.counts(), "999") == "999"
  expect amount(Scheme.counts(), "1,234,567.5K") == "1234567500"
  expect amount(Scheme.durations(), "1 hours") == "3600"
}

test "a label may show more than an Int or a float holds" {
  expect amount(Scheme.binary_bytes(), "16.0 EiB") == "18446744073709551616"
  long = "1." + "0".repeat(6000) + "1"
  expect amount(Scheme.counts(), long) == long
}

test "parts add up, and a sign covers them all" {
  between = each("", " ", ", ", " and ", ", and ")
  expect amount(Scheme.durations(), "1 hour{between}1.5 seconds") == "3601.5"
  expect amount(Scheme.durations(), "{each("-", "\u{2212}")}1 day 1 minute") == "-86460"
}

test "a reading keeps the sign of a zero, and which numbers were grouped" {
  expect read_label(Scheme.counts(), each("-0", "\u{2212}0")).has_minus()
  expect not read_label(Scheme.counts(), "0").has_minus()

  timer = Scheme { ..Scheme.durations(), clock_ends_in: "seconds" }
  reading = read_label(timer, each("1,000 minutes 1000 seconds", "1,000:1000"))
  expect reading.shape is :parts(parts) and parts.map(part => part.is_grouped) == [true, false]
}

test "a scheme chooses its marks" {
  french = Scheme { ..Scheme.decimal_bytes(), decimal_mark: ",", group_mark: " " }
  expect amount(french, "1 234,5 kB") == "1234500"
  expect amount(french, "1.5 kB") fails :unknown_word(".")
}

test "a space after a number may belong to a word or a separator" {
  expect amount(Scheme.powers(1000, [" B", " KB"]), "1 KB 5 B") == "1005"

  money = Scheme.powers(100, ["cents", ""])
  expect amount(money, "5 and 3 cents") == "503"
}

test "a mark between digits is part of the number, even if it could be a separator" {
  feet = Scheme { ..Scheme.powers(12, ["in", ""]), separators: ["."] }
  expect amount(feet, "1.5in") == "1.5"
}

test "a label that isn't understood in full is unreadable" {
  bytes = Scheme.decimal_bytes()
  expect amount(bytes, each("", "-", "NaN KB", ".5 KB", " 1 KB", "--1 KB")) fails :no_number
  expect amount(bytes, each("1,5 KB", "1234,567 B", "1,2345 B")) fails :bad_grouping
  expect amount(bytes, "1 undefined") fails :unknown_word("undefined")
  expect amount(bytes, "1 KB ") fails :unknown_word("KB ")
  expect amount(bytes, "1. KB") fails :unknown_word(". KB")
  expect amount(bytes, "1e+03 KB") fails :unknown_word("e+")
  expect amount(bytes, each("1", "1 KB 5")) fails :unknown_word("")
  expect amount(bytes, each("1 KB 1 MB", "1 KB 1 kB")) fails :units_out_of_order
  expect amount(bytes, "1.5 MB 1 KB") fails :decimals_before_last_unit
}

test "a clock's fields count up from its last unit" {
  timer = Scheme { ..Scheme.durations(), clock_ends_in: "seconds" }
  expect amount(timer, each("1:05", "0:01:05", "65 seconds")) == "65"
  expect amount(timer, "-1:00:00:00.25") == "-86400.25"
  expect amount(Scheme { ..timer, clock_ends_in: "minutes" }, "1:05") == "3900"
  expect amount(timer, each("1:5", "1:", ":05", "0:-05", "1:05s", "1:00:00:00:00")) fails :bad_clock
  expect amount(Scheme.durations(), "1:05") fails :unknown_word(":")
}

type Piece = Int where 0 <= it < 13

test "no text makes the reader panic" (pieces: List<Piece>, ending: Text, has_clock: Bool) {
  texts = ["0", "1", "234", ",", ".", " ", "-", ":", "K", "M", " and ", "\u{a0}", "é"]
  label = pieces.map(piece => texts[piece]).join("") + each("", ending)
  scheme = Scheme { ..Scheme.counts(), clock_ends_in: if has_clock { "K" } else { none } }
  _ = read_label(scheme, label) catch _ { return }
}
