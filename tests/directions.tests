// Labels that say which side of zero they're on, such as "5 minutes ago" and "in 2 hours".

import labelcheck {
  Accuracy, BadScheme, Direction, Finding, Options, Phrase, Qualifier, Quantity, Report, Run,
  Scheme, Unit, Unreadable, check, read_label,
}
import ./helpers { faults, faults_of, time_scheme }
import ./labels { Minus }

fn relative_time(seconds: Int, is_past: Bool) -> Text {
  span = if seconds.abs() < 60 {
    seconds.abs().with_noun("second", "seconds")
  } else {
    (seconds.abs() / 60).with_noun("minute", "minutes")
  }

  if is_past { "{span} ago" } else { "in {span}" }
}

test "a correct formatter of relative times is clean" {
  options = Options { from: -3599, to: 3599 }
  report = check(time_scheme(), seconds => relative_time(seconds, seconds < 0), options)
  expect report.runs.size == 237
  expect report.is_clean()
}

test "a label reads as what's inside its direction, negated if that's negative" {
  expect read_label(time_scheme(), "5 minutes ago") == Quantity.from_int(-300)
  expect read_label(time_scheme(), "in 1 hour, 5 minutes") == Quantity.from_int(3900)
  expect "{read_label(time_scheme(), "0 minutes ago")}" == "0"
}

test "what's inside a direction is judged as any label is" {
  expect faults_of(time_scheme(), "1 minutes ago", -60) == [:wrong_form("minutes")]
  expect faults_of(time_scheme(), "in 60 minutes", 3600) == [:late_rollover("minutes")]
  expect faults_of(time_scheme(), "0,001 day ago", -86_400) == [:untidy(:zero_group)]
  expect faults_of(time_scheme(), "1 minute ago", -120) == [:misleading_precision(-120)]
  expect faults_of(time_scheme(), "0 seconds ago", 0) == []
}

test "a minus sign, a phrase or another direction can't be read inside a direction" {
  phrase = Phrase { label: each("just now", "0 seconds"), amount: 0, from: 0, to: 0 }
  scheme = Scheme { ..time_scheme(), phrases: [phrase] }
  expect faults_of(scheme, each("-5 minutes ago", "in \u{2212}5 minutes"), -300)
    == [:unreadable(:minus_inside)]
  expect faults_of(scheme, "in 5 minutes ago", -300) == [:unreadable(:unknown_word("minutes ago"))]
  expect faults_of(scheme, "{phrase.label} ago", 0) == [:unreadable(:phrase_inside)]
  expect faults_of(scheme, phrase.label, 0) == []
}

test "a direction's texts are matched exactly, and can't overlap" {
  var scheme = time_scheme()
  scheme.directions.push(Direction { before: "(", after: "(", side: :negative })
  expect read_label(scheme, "(1 second(") == Quantity.from_int(-1)
  expect read_label(scheme, each("(", "((", "(1 second", "In 1 second")) fails Unreadable.no_number
  expect read_label(scheme, "1 second\u{a0}ago") fails Unreadable.unknown_word("second\u{a0}ago")
}

test "no direction is tried first, and then each in order" {
  var scheme = Scheme.powers(1000, ["", "K", "Ks"])
  scheme.directions = [
    Direction { after: "s!", side: :negative },
    Direction { after: "!", side: :positive },
    Direction { after: "K", side: :negative },
  ]

  expect read_label(scheme, "2K") == Quantity.from_int(2000)
  expect read_label(scheme, "2Ks!") == Quantity.from_int(-2000)
  scheme.directions.reverse()
  expect read_label(scheme, "2Ks!") == Quantity.from_int(2_000_000)
  expect read_label(scheme, "2s!") == Quantity.from_int(-2)
}

test "a colon in a direction doesn't make a clock" {
  directions: List<Direction> = [Direction { before: "left: ", side: :positive }]
  scheme = Scheme { ..Scheme.durations(), clock_ends_in: "seconds", directions }
  expect read_label(scheme, each("left: 5 minutes", "left: 5:00")) == Quantity.from_int(300)
}

fn check_with_direction(direction: Direction) -> Report {
  var scheme = time_scheme()
  scheme.directions.push(direction)
  check(scheme, _ => panic("formatted"))
}

test "an unclear direction is refused before the formatter runs" {
  side = each(labelcheck.Side.all)
  expect check_with_direction(Direction { side }) fails BadScheme.no_text
  expect check_with_direction(Direction { before: "T0", side }) fails BadScheme.has_digit("T0")
  expect check_with_direction(Direction { after: "9", side }) fails BadScheme.has_digit("9")
  expect check_with_direction(Direction { after: " ago", side }) fails BadScheme.repeated_texts(
    "… ago"
  )
}

test "directions may share one of their texts" {
  var scheme = time_scheme()
  scheme.directions.push(Direction { before: "in ", after: " ago", side: :negative })
  scheme.directions.push(Direction { before: " ago", side: :negative })
  expect read_label(scheme, "in 5 minutes ago") == Quantity.from_int(-300)
}

test "swapped directions are found in every label but that of zero" {
  options = Options { from: -3599, to: 3599 }
  report = check(time_scheme(), seconds => relative_time(seconds, seconds >= 0), options)
  wrong = report.findings.filter(found => found.faults.has(:wrong_direction(found.run.first)))
  expect wrong.size == 236
  expect wrong.map(found => found.run) == report.runs.filter(run => run.label != "0 seconds ago")
}

// Takes its direction from the number that it shows, and not from the input.
fn relative_minutes(seconds: Int) -> Text {
  minutes = seconds / 60
  span = minutes.abs().with_noun("minute", "minutes")
  if minutes < 0 { "{span} ago" } else { "in {span}" }
}

test "in 0 minutes is found for something past" {
  scheme = Scheme { ..time_scheme(), units: [Unit.noun("minute", "minutes", 60)] }
  options = Options { from: -179, to: 179 }
  report = check(scheme, relative_minutes, options)
  run = Run { first: -59, last: 59, label: "in 0 minutes" }
  expect report.findings == [Finding { run, faults: [:wrong_direction(-59)] }]
  expect "{report}" == """
    5 labels, 1 offending (wrong direction: 1)
    "in 0 minutes" for -59 to 59
      wrong direction: it doesn't give the direction of -59
    """

  (last, label) = each((-1, "0 minutes ago"), (59, "0 minutes"))
  expect check(
    scheme,
    seconds => if -59 <= seconds <= last { label } else { relative_minutes(seconds) },
    options,
  ).is_clean()
}

test "a label needs a direction only if the scheme has one for its input's side" {
  expect faults_of(time_scheme(), "5 minutes", 300) == [:wrong_direction(300)]
  expect faults_of(time_scheme(), "-5 minutes", -300) == [:wrong_direction(-300)]
  expect faults_of(time_scheme(), "5 minutes", 0) == [:misleading_precision(0)]

  var past_only = time_scheme()
  past_only.directions.truncate(1)
  expect faults_of(past_only, "5 minutes", 300) == []
  expect faults_of(past_only, "-5 minutes", -300) == [:wrong_direction(-300)]
}

const plus = Direction { before: "+", side: :positive }
const minus = Direction { before: "-", side: :negative }

fn counts_with(take directions: List<Direction>) -> Scheme {
  Scheme { ..Scheme.counts(), directions }
}

test "a formatter that always shows a sign is clean, whether or not the minus is listed" {
  scheme = if each(true, false) { counts_with([plus, minus]) } else { counts_with([plus]) }
  options = Options { from: -999, to: 999 }
  report = check(scheme, count => if count < 0 { "{count}" } else { "+{count}" }, options)
  expect report.runs.size == 1999
  expect report.is_clean()
}

test "a minus sign that's listed points the negative way, and changes nothing else" {
  scheme = counts_with([plus, minus])
  expect faults_of(scheme, "-5", 5) == [:wrong_direction(5), :misleading_precision(5)]
  expect faults_of(scheme, "-0", 0) == [:untidy(:minus_zero)]
  expect faults_of(scheme, "-0K", 5).has(:wrong_direction(5))
  expect faults_of(counts_with([minus]), "-5", 5) == [:wrong_direction(5), :misleading_precision(5)]
}

test "only the sign that's listed counts, by itself and as a negative direction" {
  true_minus = Direction { ..minus, before: "\u{2212}" }
  expect faults_of(counts_with([plus, minus]), "\u{2212}5", -5) == [:wrong_direction(-5)]
  expect faults_of(counts_with([minus, true_minus]), each("-5", "\u{2212}5"), -5) == []

  other = each(
    true_minus,
    Direction { ..minus, after: "!" },
    Direction { ..minus, before: "- " },
    Direction { ..minus, side: :positive },
  )

  ago = Direction { after: " ago", side: :negative }
  expect faults_of(counts_with([ago, other]), "-5", -5) == [:wrong_direction(-5)]
}

fn rough_counts_with(take directions: List<Direction>) -> Scheme {
  var scheme = counts_with(directions)
  scheme.qualifiers = [
    Qualifier { before: "about ", means: :about },
    Qualifier { after: " or so", means: :about },
    Qualifier { before: "->", means: :about },
  ]

  scheme
}

test "a listed minus sign points the negative way inside a qualifier too" {
  scheme = rough_counts_with([plus, minus])
  expect faults_of(scheme, each("about -5", "-about 5", "-5 or so", "->-5"), -5) == []
  expect faults_of(scheme, "about -5", 5) == [:wrong_direction(5), :misleading_precision(5)]
  expect faults_of(scheme, "about \u{2212}5", -5) == [:wrong_direction(-5)]
  expect faults_of(scheme, "about +5", 5) is [:unreadable(_)]
}

test "a listed minus sign points the negative way even if the label reads as zero" {
  about = Qualifier { before: "about ", means: :about }
  scheme = Scheme { ..counts_with([minus]), qualifiers: [about] }
  expect faults_of(scheme, "about -0K", -5) == [:early_rollover("K"), :untidy(:minus_zero)]
  expect faults_of(scheme, "about -0K", 5)
    == [:early_rollover("K"), :untidy(:minus_zero), :wrong_direction(5)]
}

test "a sign that's only part of a qualifier doesn't count" {
  scheme = rough_counts_with([minus])
  expect faults_of(scheme, "->5", 5) == []
  expect faults_of(scheme, "->\u{2212}5", -5) == [:wrong_direction(-5)]
}

// Texts for a qualifier, some of which look like a sign.
const asides: List<Text> = ["", "about ", "~", "->", "\u{2212}>", "~-", " -"]

test "the texts of about never change the faults of a signed number" (
  number: u8,
  input: i8,
  lists_plus: Bool,
  listed: List<Minus>,
) {
  var scheme = counts_with(if lists_plus { [plus] } else { [] })
  for sign in Set.of(listed) {
    scheme.directions.push(Direction { ..minus, before: sign.sign })
  }

  about = Qualifier { before: asides[each(0..asides.size)], after: each("!", "-"), means: :about }
  scheme.qualifiers = [about]

  label = each("", "-", "\u{2212}") + "{number}"
  expect faults_of(scheme, about.before + label + about.after, input)
    == faults_of(scheme, label, input)
}

test "a phrase never has a wrong direction" {
  phrase = Phrase { label: "in a moment", amount: 5, from: -9, to: 9 }
  expect faults_of(Scheme { ..time_scheme(), phrases: [phrase] }, phrase.label, each(-9, 9)) == []
}

test "a direction is judged at both ends of an Int" {
  scheme = Scheme { ..time_scheme(), accuracy: Accuracy { rounding: none } }
  everything = Options { from: Int.min_value() }
  expect faults(check(scheme, _ => "in 1 day", everything)) == [:wrong_direction(Int.min_value())]
  expect faults(check(scheme, _ => "1 day ago", everything)) == [:wrong_direction(Int.max_value())]
}
