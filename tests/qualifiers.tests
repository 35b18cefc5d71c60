// Labels that give a bound, such as "10K+" and "<1 KB", or that say "about".

import labelcheck {
  Accuracy, BadScheme, Fault, Finding, Options, Phrase, Probe, Qualifier, Quantity, Relation,
  Report, Run, Scheme, Share, Unreadable, check, read_label,
}
import ./helpers { faults, faults_of, time_scheme }

fn qualified_time_scheme() -> Scheme {
  Scheme {
    ..time_scheme(),
    qualifiers: [
      Qualifier { before: "over ", means: :more_than },
      Qualifier { before: "less than ", means: :less_than },
      Qualifier { before: "about ", means: :about },
    ],
  }
}

fn counts_with_plus(means: Relation) -> Scheme {
  Scheme { ..Scheme.counts(), qualifiers: [Qualifier { after: "+", means }] }
}

test "a label reads as what's inside its qualifier and its direction" {
  scheme = qualified_time_scheme()
  expect read_label(counts_with_plus(each(Relation.all)), "10K+") == Quantity.from_int(10_000)
  expect read_label(scheme, "over 2 hours ago") == Quantity.from_int(-7200)
  expect read_label(scheme, "in less than 1 minute") == Quantity.from_int(60)
}

test "a label has at most one qualifier, which stands inside its direction" {
  label = each("over in 2 hours", "over about 2 hours", "over over 2 hours ago")
  expect faults_of(qualified_time_scheme(), label, 7201) == [:unreadable(:no_number)]
}

test "a minus sign can be read inside about, but not inside a bound or a direction" {
  bound = each(Relation.at_least, :more_than, :at_most, :less_than)
  expect read_label(counts_with_plus(bound), each("-5+", "-0+")) fails Unreadable.minus_inside

  scheme = qualified_time_scheme()
  expect read_label(scheme, "about -5 minutes") == Quantity.from_int(-300)
  expect read_label(scheme, "about -5 minutes ago") fails Unreadable.minus_inside
  expect faults_of(scheme, "about -0 seconds", 0) == [:untidy(:minus_zero)]
}

test "a phrase can't be read inside a qualifier, but may look like one" {
  var scheme = qualified_time_scheme()
  scheme.phrases = [
    Phrase { label: "a minute", amount: 60, from: 45, to: 89 },
    Phrase { label: "less than 1 minute", amount: 30, from: 0, to: 59 },
  ]

  expect read_label(scheme, each("about a minute", "over a minute")) fails Unreadable.phrase_inside
  expect read_label(scheme, "less than 1 minute") == Quantity.from_int(30)
  expect read_label(scheme, "less than 1 minute ago") == Quantity.from_int(-60)
}

test "each qualifier is tried with no direction before any direction is" {
  var scheme = time_scheme()
  scheme.qualifiers = [Qualifier { before: "~", means: :about }]
  expect read_label(scheme, "~1 second ago") == Quantity.from_int(-1)
  scheme.qualifiers.push(Qualifier { before: "~", after: " ago", means: :about })
  expect read_label(scheme, "~1 second ago") == Quantity.from_int(1)
}

test "about changes nothing in how a label is judged" {
  expect faults_of(qualified_time_scheme(), "about 1 hour ago", -7199) == []
  expect faults_of(qualified_time_scheme(), "about 1 hour ago", -7200)
    == [:misleading_precision(-7200)]
}

test "a mark between a number and its unit needs a phrase" {
  var scheme = Scheme {
    ..Scheme.durations(),
    qualifiers: [Qualifier { after: "+", means: :at_least }],
  }

  expect read_label(scheme, "30+ days") fails Unreadable.unknown_word("+ days")
  month = 30 * 86_400
  scheme.phrases.push(Phrase { label: "30+ days", amount: month, from: month, to: Int.max_value() })
  expect faults_of(scheme, "30+ days", 2 * month) == []
}

fn check_with_qualifier(qualifier: Qualifier) -> Report {
  scheme = Scheme {
    ..time_scheme(),
    qualifiers: [Qualifier { after: "+", means: :at_least }, qualifier],
  }

  check(scheme, _ => panic("formatted"))
}

test "an unclear qualifier is refused before the formatter runs" {
  means = each(Relation.all)
  expect check_with_qualifier(Qualifier { means }) fails BadScheme.no_text

  top_ten = Qualifier { before: "top 10 ", means }
  expect check_with_qualifier(top_ten) fails BadScheme.has_digit("top 10 ")

  plus = Qualifier { after: "+", means }
  expect check_with_qualifier(plus) fails BadScheme.repeated_texts("…+")

  like_a_direction = Qualifier { before: "in ", means }
  expect check_with_qualifier(like_a_direction) fails BadScheme.repeated_texts("in …")
}

test "no ready-made scheme has a direction or a qualifier" {
  scheme = each(Scheme.decimal_bytes(), Scheme.binary_bytes(), Scheme.counts(), Scheme.durations())
  expect scheme.directions == [] and scheme.qualifiers == []
}

fn check_badge(means: Relation, last_shown: Int) -> Report {
  scheme = Scheme { ..counts_with_plus(means), accuracy: Accuracy { max_error: 0 } }
  check(scheme, count => if count <= last_shown { "{count}" } else { "99+" })
}

test "99+ may stand for millions, and for 99 only if it means at least" {
  expect check_badge(:more_than, 99).runs.size == 101
  expect check_badge(:more_than, 99).is_clean()

  run = Run { first: 99, last: Int.max_value(), label: "99+" }
  expect check_badge(:more_than, 98).findings == [Finding { run, faults: [:false_bound(99)] }]
  expect check_badge(:at_least, each(98, 99)).is_clean()
}

const ten_thousands = Options { from: 10_000, to: 990_000 }

test "a bound is held to its own limit on the error, if it has one" {
  var scheme = counts_with_plus(:at_least)
  scheme.qualifiers[0].max_error = each(none, 9999)
  report = check(scheme, count => "{count / 10_000 * 10}K+", ten_thousands)
  expect report.runs.size == 99
  expect report.is_clean()

  scheme.qualifiers[0].max_error = 9999
  expect faults_of(scheme, "10K+", 20_000) == [:inaccurate(20_000)]
  expect faults_of(scheme, "10K+", 0) == [:false_bound(0), :inaccurate(0)]
}

test "a bound may limit its relative error, whatever its unit promises" {
  var scheme = qualified_time_scheme()
  scheme.units[2].accuracy = Accuracy { max_error: 0 }
  scheme.qualifiers[0].max_relative_error = Share { parts: 1, per: 3 }
  expect faults_of(scheme, "over 2 hours ago", -10_800) == []
  expect faults_of(scheme, "over 2 hours ago", -10_801) == [:inaccurate(-10_801)]
}

test "a bound that's rounded to the nearest is false" {
  report =
    check(counts_with_plus(:at_least), count => "{(count + 5000) / 10_000 * 10}K+", ten_thousands)
  expect report.findings.size == 98
  expect report.findings.all(found => found.faults == [:false_bound(found.run.first)])
  expect report.summary(1) == """
    99 labels, 98 offending (false bound: 98)
    "20K+" for 15000 to 24999
      false bound: it isn't true of 15000
    97 not listed
    """
}

fn bytes_with_less_than() -> Scheme {
  Scheme { ..Scheme.decimal_bytes(), qualifiers: [Qualifier { before: "<", means: :less_than }] }
}

fn small_size(bytes: Int, last_under: Int) -> Text {
  if bytes == 0 { "0 B" } else if bytes <= last_under { "<1 KB" } else { "1 KB" }
}

test "less than 1 KB stops at 999" {
  options = Options { to: 1499 }
  expect check(bytes_with_less_than(), bytes => small_size(bytes, 999), options).is_clean()
  expect check(bytes_with_less_than(), bytes => small_size(bytes, 1000), options).findings
    == [Finding { run: Run { first: 1, last: 1000, label: "<1 KB" }, faults: [:false_bound(1000)] }]
}

fn binary_bytes_with_signs() -> Scheme {
  Scheme {
    ..Scheme.binary_bytes(),
    qualifiers: [
      Qualifier { before: ">", means: :more_than },
      Qualifier { before: ">=", means: :at_least },
      Qualifier { before: "<=", means: :at_most },
    ],
  }
}

test "a bound may lie between two inputs" {
  scheme = binary_bytes_with_signs()
  expect faults_of(scheme, ">=1.1 KiB", 1126) == [:false_bound(1126)]
  expect faults_of(scheme, ">=1.1 KiB", 1127) == []
  expect faults_of(scheme, "<=1.1 KiB", 1126) == []
  expect faults_of(scheme, "<=1.1 KiB", 1127) == [:false_bound(1127)]
}

test "a bound inside a negative direction is compared with the negated input" {
  scheme = qualified_time_scheme()
  expect faults_of(scheme, "over 2 hours ago", -7201) == []
  expect faults_of(scheme, "over 2 hours ago", -7200) == [:false_bound(-7200)]
  expect faults_of(scheme, "less than 1 minute ago", -59) == []
  expect faults_of(scheme, "less than 1 minute ago", -60) == [:false_bound(-60)]
  expect faults_of(scheme, "less than 1 minute ago", 30) == [:wrong_direction(30)]
}

test "a bound is exact, however close or large the numbers" {
  scheme = Scheme { ..binary_bytes_with_signs(), directions: time_scheme().directions }
  (lowest, highest) = (Int.min_value(), Int.max_value())
  expect faults_of(scheme, each(">=8 EiB ago", "<=8 EiB ago"), lowest) == []
  expect faults_of(scheme, ">8 EiB ago", lowest) == [:false_bound(lowest)]
  expect faults_of(scheme, ">7.{"9".repeat(40)} EiB ago", lowest) == []
  expect faults_of(scheme, "in >=8 EiB", highest) == [:false_bound(highest)]
}

test "what's inside a bound is judged for its wording" {
  expect faults_of(bytes_with_less_than(), "<1000 B", 5) == [:late_rollover("B")]
  expect faults_of(bytes_with_less_than(), "<0.1 KB", 5) == [:early_rollover("KB")]
  expect faults_of(qualified_time_scheme(), "over 1 hours ago", -4000) == [:wrong_form("hours")]
}

test "a summary counts each new fault as its own sort" {
  report = check(qualified_time_scheme(), _ => "over 1 hour ago", Options { to: 1 })
  expect report.summary(0)
    == "1 label, 1 offending (wrong direction: 1, false bound: 1)\n1 not listed"
}

// Gives the labels to the inputs that start at `from`.
fn check_labels(scheme: Scheme, from: Int, labels: [Text]) -> Report {
  check(scheme, input => labels[input - from], Options { from, to: from + labels.size - 1 })
}

test "less than 1 KB is a step back from 1 KB" {
  step = Fault.backward_step(Probe { input: 600, label: "1 KB" })
  expect check_labels(bytes_with_less_than(), 600, ["1 KB", "<1 KB"]).findings
    == [Finding { run: Run { first: 601, last: 601, label: "<1 KB" }, faults: [step] }]
}

test "a negative direction turns a bound's place in the order around" {
  scheme = qualified_time_scheme()
  expect check_labels(scheme, -7201, ["over 2 hours ago", "2 hours ago"]).is_clean()
  expect check_labels(scheme, -60, ["1 minute ago", "less than 1 minute ago"]).is_clean()
  expect faults(check_labels(scheme, -7202, ["2 hours ago", "over 2 hours ago"]))
    == [:backward_step(Probe { input: -7202, label: "2 hours ago" })]
}

test "at least and at most count as their quantity" {
  expect check_labels(binary_bytes_with_signs(), 1020, ["1 KiB", "<=1 KiB", "1 KiB"]).is_clean()
  expect check_labels(binary_bytes_with_signs(), 1024, ["1 KiB", ">=1 KiB", "1 KiB"]).is_clean()
}

test "just over is less than any larger quantity" {
  barely_more = ">=1.{"0".repeat(40)}1 KiB"
  expect check_labels(binary_bytes_with_signs(), 1025, [">1 KiB", barely_more]).is_clean()
  expect faults(check_labels(binary_bytes_with_signs(), 1025, [barely_more, ">1 KiB"]))
    == [:backward_step(Probe { input: 1025, label: barely_more })]
}

test "the first qualifier that can be read wins" {
  var scheme = Scheme.powers(1000, ["", "K"])
  scheme.qualifiers = [
    Qualifier { after: "K+", means: :less_than },
    Qualifier { after: "+", means: :at_least },
  ]

  expect read_label(scheme, "2K+") == Quantity.from_int(2)
  scheme.qualifiers.reverse()
  expect read_label(scheme, "2K+") == Quantity.from_int(2000)
}

// The formatter of README.md's example.
fn show_when(seconds: Int) -> Text {
  minutes = seconds / 60
  var span = minutes.abs().with_noun("minute", "minutes")
  if minutes == 0 { span = "less than 1 minute" }
  if minutes < 0 { "{span} ago" } else { "in {span}" }
}

test "a bound that's true may still point the wrong way" {
  expect "{check(qualified_time_scheme(), show_when, Options { from: -3599, to: 3599 })}" == """
    119 labels, 1 offending (wrong direction: 1)
    "in less than 1 minute" for -59 to 59
      wrong direction: it doesn't give the direction of -59
    """
}
