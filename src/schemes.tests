test "the ready-made schemes are valid" {
  each(Scheme.decimal_bytes(), Scheme.binary_bytes(), Scheme.counts(), Scheme.durations())
    .validate()
  expect Scheme.binary_bytes().units.last() == Unit.symbol("EiB", 1 << 60)
}

fn sizes_of(scheme: Scheme, words: Str) -> List<Int> {
  words.words().map(word => Int(scheme.units[scheme.rank_of(word) else panic("a known word")].size))
}

test "each ready-made word has its usual size" {
  thousands = [1000, 1_000_000, 1_000_000_000, 1_000_000_000_000]
  expect sizes_of(Scheme.counts(), "K M B T") == thousands
  expect sizes_of(Scheme.decimal_bytes(), "KB MB GB TB") == thousands
  expect sizes_of(Scheme.decimal_bytes(), "B kB PB EB") == [1, 1000, 10.pow(15), 10.pow(18)]
  expect sizes_of(Scheme.binary_bytes(), "B KiB MiB GiB TiB PiB EiB")
    == [1, 1 << 10, 1 << 20, 1 << 30, 1 << 40, 1 << 50, 1 << 60]
  expect sizes_of(Scheme.durations(), "second minute hour day") == [1, 60, 3600, 86_400]
}

test "units have to exist, grow and have words" {
  expect Scheme { units: [] }.validate() fails :no_units
  expect Scheme { units: [Unit { size: 7, forms: [] }] }.validate() fails :no_words(7)
  unsorted = Scheme { units: [Unit.symbol("m", each(60, 61)), Unit.symbol("s", 60)] }
  expect unsorted.validate() fails :out_of_order(60)
}

test "a word may be repeated within a unit, but not across units" {
  Scheme { units: [Unit.noun("sheep", "sheep", 1)] }.validate()
  minutes_and_months = Scheme { units: [Unit.symbol("m", 60), Unit.symbol("m", 2_592_000)] }
  expect minutes_and_months.validate() fails :shared_word("m")
}

test "a space or a separator can't be all that tells two units apart" {
  // "1 m" could be either of these, and so could the first part of "1m, 5s".
  months = Unit.symbol(each(" m", "m,"), 2_592_000)
  expect Scheme {
    units: [Unit.symbol("s", 1), Unit.symbol("m", 60), months],
  }.validate() fails :unclear_word(_)
}

test "nothing may be mistaken for part of a number" {
  expect Scheme { units: [Unit.symbol("m2", 1)] }.validate() fails :has_digit("m2")
  expect Scheme { ..Scheme.counts(), separators: ["0"] }.validate() fails :has_digit("0")
  expect Scheme { ..Scheme.counts(), decimal_mark: each(",", "") }.validate() fails :unclear_marks
}

test "a phrase has only one meaning" {
  few = Phrase { label: "a few", amount: 3, from: 2, to: 5 }
  scheme = Scheme { ..Scheme.counts(), phrases: [few, Phrase { ..few, amount: 4 }] }
  expect scheme.validate() fails :repeated_phrase("a few")
}

test "a clock ends in one of the units" {
  expect Scheme { ..Scheme.durations(), clock_ends_in: "s" }.validate() fails :unknown_clock_unit(
    "s"
  )
}
