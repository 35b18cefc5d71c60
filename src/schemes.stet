// The tester's table, which says how a formatter's labels are meant to be written.

import ./accuracy { Accuracy }
import ./framing { Direction, Qualifier }
import ./quoting { quoted }
import ./tidiness { Untidy }
import ./units { Form, Unit }

pub data Scheme {
  units: List<Unit>,  // From the smallest to the largest.
  accuracy: Accuracy = Accuracy {},
  allows_under_one: Bool = false,  // Whether "0.9 MB" is fine, though a smaller unit could say it.
  allows_untidy: List<Untidy> = [],  // The kinds that are on purpose, as "-0:00" is in a player.
  phrases: List<Phrase> = [],

  // What may stand around a label. If several fit, the first that can be read wins.
  directions: List<Direction> = [],
  qualifiers: List<Qualifier> = [],

  decimal_mark: Text = ".",
  group_mark: Text = ",",  // Between thousands. A label may leave it out.
  separators: List<Text> = ["", " ", ", ", " and ", ", and "],  // Between "1h" and "30m".

  // To read labels such as "1:05:09", give a word for the last field's unit. The fields before it
  // take the next units up.
  clock_ends_in: Text? = none,
}

// A whole label that has no number to read, such as "just now" or "a minute". It reads as its
// amount, and is accurate for the inputs from..=to, whatever the scheme's accuracy is.
pub data Phrase { label: Text, amount: Int, from: Int, to: Int } where from <= to

pub type BadScheme =
  | no_units
  | out_of_order(Int)  // The size of a unit that isn't larger than the one before it.
  | no_words(Int)      // The size of the unit.
  | shared_word(Text)
  | unclear_word(Text)  // A word, with its space and separator, that could be either of two units.
  | repeated_phrase(Text)
  | unknown_clock_unit(Text)
  | has_digit(Text)
  | unclear_marks
  | no_text               // A direction or a qualifier has none before the label or after it.
  | repeated_texts(Text)  // Those of a direction or a qualifier, with "…" for the label.
  | significant_without_rounding
  | significant_with_decimals

pub BadScheme is Shown {
  fn text(self) -> Text {
    match self {
      :no_units => "the scheme has no units"
      :out_of_order(size) => "the unit of size {size} isn't larger than the one before it"
      :no_words(size) => "the unit of size {size} has no words"
      :shared_word(word) => "two units have the word {quoted(word)}"
      :unclear_word(text) => "{quoted(text)} after a number could mean either of two units"
      :repeated_phrase(label) => "two phrases have the label {quoted(label)}"
      :unknown_clock_unit(word) => "the clock ends in {quoted(word)}, but no unit has that word"
      :has_digit(text) => "{quoted(text)} has a digit, which would be read as part of a number"
      :unclear_marks => "the decimal mark and the group mark must differ, and can't be empty"
      :no_text => "a direction or a qualifier has no text"
      :repeated_texts(texts) => "{quoted(texts)} is listed twice"
      :significant_without_rounding => "significant digits are promised with no rounding"
      :significant_with_decimals => "significant digits are promised with trimmed decimals"
    }
  }
}

// What may stand between a number and its word. Formatters that follow a locale use no-break
// spaces.
pub const gaps: List<Text> = [" ", "\u{a0}", "\u{202f}", ""]

// Returns the position of the unit that has this word.
pub fn Scheme.rank_of(self, word: Str) -> Size? { @units.find_where(unit => unit.has_word(word)) }

// Fails if the scheme leaves it unclear what a label means, which unit comes next, or how an input
// is rounded.
pub fn Scheme.validate(self) fails BadScheme {
  claim succeeds == @is_valid()

  if @units.is_empty() { fail :no_units }
  if @decimal_mark.is_empty() or @group_mark.is_empty() or @decimal_mark == @group_mark {
    fail :unclear_marks
  }

  refuse_digits(@decimal_mark)
  refuse_digits(@group_mark)
  for separator in @separators { refuse_digits(separator) }
  for at, unit in @units {
    if at > 0 and unit.size <= @units[at - 1].size { fail :out_of_order(unit.size) }
    if unit.forms.is_empty() { fail :no_words(unit.size) }
    for form in unit.forms {
      refuse_digits(form.word)
      if @units[..at].any(smaller => smaller.has_word(form.word)) { fail :shared_word(form.word) }
    }
  }

  @refuse_unclear_words()
  if @clock_ends_in is some(word) and @rank_of(word) is none { fail :unknown_clock_unit(word) }
  for at, phrase in @phrases {
    if @phrases[..at].any(other => other.label == phrase.label) {
      fail :repeated_phrase(phrase.label)
    }
  }

  @refuse_unclear_frames()
  @refuse_unclear_promises()
}

fn Scheme.refuse_unclear_promises(self) fails BadScheme {
  claim succeeds == @has_clear_promises()

  refuse_unclear_promise(@accuracy)
  for unit in @units {
    if unit.accuracy is some(promise) { refuse_unclear_promise(promise) }
  }
}

fn refuse_unclear_promise(promise: Accuracy) fails BadScheme {
  if promise.significant_digits is none { return }
  if promise.rounding is none { fail :significant_without_rounding }
  if promise.decimals > 0 { fail :significant_with_decimals }
}

fn Scheme.refuse_unclear_frames(self) fails BadScheme {
  claim succeeds == @has_clear_frames()

  frames = @directions.map(direction => (direction.before, direction.after))
    + @qualifiers.map(qualifier => (qualifier.before, qualifier.after))
  for at, (before, after) in frames {
    if before.is_empty() and after.is_empty() { fail :no_text }
    refuse_digits(before)
    refuse_digits(after)
    if frames[..at].has(frames[at]) { fail :repeated_texts("{before}…{after}") }
  }
}

// Words that differ can still be written alike, as "m" and " m" are in "1 m".
fn Scheme.refuse_unclear_words(self) fails BadScheme {
  claim succeeds == @has_distinct_spellings()

  var taken = Set<Text>()
  for at, unit in @units {
    invariant every text: Text {
      taken.has(text) == any smaller in 0..at { @is_spelling(text, @units[smaller]) }
    }

    spellings = @spellings_of(unit)
    if spellings.first_where(text => taken.has(text)) is some(text) { fail :unclear_word(text) }
    taken.extend(spellings)
  }
}

fn Scheme.spellings_of(self, unit: Unit) -> List<Text> {
  claim every text: Text { result.has(text) == @is_spelling(text, unit) }

  var spellings = List<Text>()
  for form in unit.forms {
    for gap in gaps {
      spellings.push(gap + form.word)
      for separator in @separators { spellings.push(gap + form.word + separator) }
    }
  }

  spellings
}

fn refuse_digits(text: Str) fails BadScheme {
  if text.bytes.any(byte => byte.is_digit()) { fail :has_digit(text) }
}

// Bytes in powers of 1000: B, KB or kB, MB, GB, TB, PB and EB.
pub fn Scheme.decimal_bytes() -> Scheme {
  var scheme = Scheme.powers(1000, ["B", "KB", "MB", "GB", "TB", "PB", "EB"])
  scheme.units[1].forms.push(Form { word: "kB" })
  scheme
}

// Bytes in powers of 1024: B, KiB, MiB, GiB, TiB, PiB and EiB.
pub fn Scheme.binary_bytes() -> Scheme {
  Scheme.powers(1024, ["B", "KiB", "MiB", "GiB", "TiB", "PiB", "EiB"])
}

// Counts such as 999, 1.2K, 34M, 5B and 6T.
pub fn Scheme.counts() -> Scheme { Scheme.powers(1000, ["", "K", "M", "B", "T"]) }

// Seconds, minutes, hours and days in English words, for an input in seconds.
pub fn Scheme.durations() -> Scheme {
  Scheme {
    units: [
      Unit.noun("second", "seconds", 1),
      Unit.noun("minute", "minutes", 60),
      Unit.noun("hour", "hours", 3600),
      Unit.noun("day", "days", 86_400),
    ],
  }
}

// Symbols for 1, base, base squared and so on. Each symbol whose size doesn't fit in an Int is left
// out, so a label that uses one is unreadable.
pub fn Scheme.powers(base: Int, symbols: [Str]) -> Scheme {
  require base >= 2
  claim every at in 0..symbols.size {
    (at < result.units.size) == (base.power(at) <= Int.max_value())
  }

  claim every at, unit in result.units {
    at < symbols.size and unit.size == base.power(at) and unit.is_called(symbols[at])
  }

  var units = List<Unit>()
  for at, symbol in symbols {
    size = base.checked_pow(at) else break
    units.push(Unit.symbol(symbol, size))
  }

  Scheme { units }
}

// The claims are written in terms of these definitions.

pub spec fn Scheme.is_valid(self) -> Bool {
  @has_sound_units()
    and @has_clear_marks()
    and @has_clear_words()
    and @has_distinct_spellings()
    and @has_clear_frames()
    and @has_clear_promises()
    and (if @clock_ends_in is some(word) {
      any unit in @units { unit.is_called(word) }
    })
    and every i in 0..@phrases.size {
      every j in 0..i { @phrases[j].label != @phrases[i].label }
    }
}

pub spec fn Scheme.has_sound_units(self) -> Bool {
  @units.size > 0 and (every unit in @units { unit.forms.size > 0 }) and every i in 0..@units.size {
    every j in 0..i { @units[j].size < @units[i].size }
  }
}

spec fn Scheme.has_clear_marks(self) -> Bool {
  @decimal_mark.size > 0
    and @group_mark.size > 0
    and @decimal_mark != @group_mark
    and has_no_digit(@decimal_mark)
    and has_no_digit(@group_mark)
    and every separator in @separators { has_no_digit(separator) }
}

spec fn Scheme.has_clear_words(self) -> Bool {
  every i, unit in @units {
    every form in unit.forms {
      has_no_digit(form.word) and every j in 0..i { not @units[j].is_called(form.word) }
    }
  }
}

spec fn Scheme.has_clear_frames(self) -> Bool {
  opaque
  frames = @directions.map(direction => (direction.before, direction.after))
    + @qualifiers.map(qualifier => (qualifier.before, qualifier.after))
  every i, (before, after) in frames {
    before.size + after.size > 0
      and has_no_digit(before)
      and has_no_digit(after)
      and every j in 0..i { frames[j] != frames[i] }
  }
}

spec fn Scheme.has_clear_promises(self) -> Bool {
  opaque
  is_clear_promise(@accuracy) and every unit in @units {
    if unit.accuracy is some(promise) { is_clear_promise(promise) }
  }
}

spec fn is_clear_promise(promise: Accuracy) -> Bool {
  if promise.significant_digits is not none {
    promise.rounding is not none and promise.decimals == 0
  }
}

spec fn Scheme.has_distinct_spellings(self) -> Bool {
  opaque
  every i in 0..@units.size {
    every j in 0..i { @are_spelled_apart(@units[i], @units[j]) }
  }
}

pub spec fn Scheme.are_spelled_apart(self, a: Unit, b: Unit) -> Bool {
  opaque
  every text: Text { not (@is_spelling(text, a) and @is_spelling(text, b)) }
}

// The text could be all that lies between a number of this unit and the next number, or the end.
pub spec fn Scheme.is_spelling(self, text: Text, unit: Unit) -> Bool {
  opaque
  any form in unit.forms {
    any gap in gaps {
      text == gap + form.word
        or any separator in @separators { text == gap + form.word + separator }
    }
  }
}

spec fn has_no_digit(text: [u8]) -> Bool {
  every byte in text { not '0' <= byte <= '9' }
}
