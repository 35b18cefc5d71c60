// Labels that give a bound, such as "10K+" and "<1 KB", or that say "about".

import labelcheck {
  BadScheme, Phrase, Qualifier, Quantity, Relation, Report, Scheme, Unreadable, check, read_label,
}
import ./directions { faults_of, time_scheme }

fn qualified_time_scheme() -> Scheme {
  Scheme {
    ..time_scheme(),
    qualifiers: [
      Qualifier { before: "over ", means: :more_than },
      Qualifier { before: "less than ", means: :less_than },
      Qualifier { before: "about ", means: :about },
    ],
  }
}

fn counts_with_plus(means: Relation) -> Scheme {
  Scheme { ..Scheme.counts(), qualifiers: [Qualifier { after: "+", means }] }
}

test "a label reads as what's inside its qualifier and its direction" {
  scheme = qualified_time_scheme()
  expect read_label(counts_with_plus(each(Relation.all)), "10K+") == Quantity.from_int(10_000)
  expect read_label(scheme, "over 2 hours ago") == Quantity.from_int(-7200)
  expect read_label(scheme, "in less than 1 minute") == Quantity.from_int(60)
}

test "a label has at most one qualifier, which stands inside its direction" {
  label = each("over in 2 hours", "over about 2 hours", "over over 2 hours ago")
  expect faults_of(qualified_time_scheme(), label, 7201) == [:unreadable(:no_number)]
}

test "a minus sign can be read inside about, but not inside a bound or a direction" {
  bound = each(Relation.at_least, :more_than, :at_most, :less_than)
  expect read_label(counts_with_plus(bound), each("-5+", "-0+")) fails Unreadable.minus_inside

  scheme = qualified_time_scheme()
  expect read_label(scheme, "about -5 minutes") == Quantity.from_int(-300)
  expect read_label(scheme, "about -5 minutes ago") fails Unreadable.minus_inside
  expect faults_of(scheme, "about -0 seconds", 0) == [:untidy(:minus_zero)]
}

test "a phrase can't be read inside a qualifier, but may look like one" {
  var scheme = qualified_time_scheme()
  scheme.phrases = [
    Phrase { label: "a minute", amount: 60, from: 45, to: 89 },
    Phrase { label: "less than 1 minute", amount: 30, from: 0, to: 59 },
  ]

  expect read_label(scheme, each("about a minute", "over a minute")) fails Unreadable.phrase_inside
  expect read_label(scheme, "less than 1 minute") == Quantity.from_int(30)
  expect read_label(scheme, "less than 1 minute ago") == Quantity.from_int(-60)
}

test "each qualifier is tried with no direction before any direction is" {
  var scheme = time_scheme()
  scheme.qualifiers = [Qualifier { before: "~", means: :about }]
  expect read_label(scheme, "~1 second ago") == Quantity.from_int(-1)
  scheme.qualifiers.push(Qualifier { before: "~", after: " ago", means: :about })
  expect read_label(scheme, "~1 second ago") == Quantity.from_int(1)
}

test "about changes nothing in how a label is judged" {
  expect faults_of(qualified_time_scheme(), "about 1 hour ago", -7199) == []
  expect faults_of(qualified_time_scheme(), "about 1 hour ago", -7200)
    == [:misleading_precision(-7200)]
}

test "a mark between a number and its unit needs a phrase" {
  var scheme = Scheme {
    ..Scheme.durations(),
    qualifiers: [Qualifier { after: "+", means: :at_least }],
  }

  expect read_label(scheme, "30+ days") fails Unreadable.unknown_word("+ days")
  month = 30 * 86_400
  scheme.phrases.push(Phrase { label: "30+ days", amount: month, from: month, to: Int.max_value() })
  expect faults_of(scheme, "30+ days", 2 * month) == []
}

fn check_with_qualifier(qualifier: Qualifier) -> Report {
  scheme = Scheme {
    ..time_scheme(),
    qualifiers: [Qualifier { after: "+", means: :at_least }, qualifier],
  }

  check(scheme, _ => panic("formatted"))
}

test "an unclear qualifier is refused before the formatter runs" {
  means = each(Relation.all)
  expect check_with_qualifier(Qualifier { means }) fails BadScheme.no_text

  top_ten = Qualifier { before: "top 10 ", means }
  expect check_with_qualifier(top_ten) fails BadScheme.has_digit("top 10 ")

  plus = Qualifier { after: "+", means }
  expect check_with_qualifier(plus) fails BadScheme.repeated_texts("…+")

  like_a_direction = Qualifier { before: "in ", means }
  expect check_with_qualifier(like_a_direction) fails BadScheme.repeated_texts("in …")
}

test "no ready-made scheme has a direction or a qualifier" {
  scheme = each(Scheme.decimal_bytes(), Scheme.binary_bytes(), Scheme.counts(), Scheme.durations())
  expect scheme.directions == [] and scheme.qualifiers == []
}
