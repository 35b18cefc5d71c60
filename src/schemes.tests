test "the ready-made schemes are valid" {
  each(Scheme.decimal_bytes(), Scheme.binary_bytes(), Scheme.counts(), Scheme.durations())
    .validate()
  expect Scheme.binary_bytes().units.last() == Unit.symbol("EiB", 1 << 60)
}

test "units have to exist, grow and have words" {
  expect Scheme { units: [] }.validate() fails :no_units
  expect Scheme { units: [Unit { size: 7, forms: [] }] }.validate() fails :no_words(7)
  unsorted = Scheme { units: [Unit.symbol("m", each(60, 61)), Unit.symbol("s", 60)] }
  expect unsorted.validate() fails :out_of_order(60)
}

test "a word may be repeated within a unit, but not across units" {
  Scheme { units: [Unit.noun("sheep", "sheep", 1)] }.validate()
  minutes_and_months = Scheme { units: [Unit.symbol("m", 60), Unit.symbol("m", 2_592_000)] }
  expect minutes_and_months.validate() fails :shared_word("m")
}

test "a space or a separator can't be all that tells two units apart" {
  // "1 m" could be either of these, and so could the first part of "1m, 5s".
  months = Unit.symbol(each(" m", "m,"), 2_592_000)
  expect Scheme {
    units: [Unit.symbol("s", 1), Unit.symbol("m", 60), months],
  }.validate() fails :unclear_word(_)
}

test "nothing may be mistaken for part of a number" {
  expect Scheme { units: [Unit.symbol("m2", 1)] }.validate() fails :has_digit("m2")
  expect Scheme { ..Scheme.counts(), separators: ["0"] }.validate() fails :has_digit("0")
  expect Scheme { ..Scheme.counts(), decimal_mark: each(",", "") }.validate() fails :unclear_marks
}

test "a phrase has only one meaning" {
  few = Phrase { label: "a few", amount: 3, from: 2, to: 5 }
  scheme = Scheme { ..Scheme.counts(), phrases: [few, Phrase { ..few, amount: 4 }] }
  expect scheme.validate() fails :repeated_phrase("a few")
}

test "a clock ends in one of the units" {
  expect Scheme { ..Scheme.durations(), clock_ends_in: "s" }.validate() fails :unknown_clock_unit(
    "s"
  )
}
