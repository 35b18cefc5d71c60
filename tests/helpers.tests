// What several files of tests share.

import labelcheck {
  Accuracy, Direction, Fault, Options, Report, Rounding, Scheme, SignificantDigits, check,
}

pub fn faults(report: Report) -> List<Fault> { report.findings.flat_map(finding => finding.faults) }

pub fn faults_of(scheme: Scheme, label: Str, input: Int) -> List<Fault> {
  faults(check(scheme, _ => label, Options { from: input, to: input }))
}

pub fn is_right(scheme: Scheme, label: Str, input: Int) -> Bool {
  faults_of(scheme, label, input) == []
}

pub fn only_misleads(scheme: Scheme, label: Str, input: Int) -> Bool {
  faults_of(scheme, label, input) == [:misleading_precision(input)]
}

pub fn promising(
  scheme: Scheme,
  count: SignificantDigits,
  rounding: Rounding = :nearest,
) -> Scheme {
  Scheme { ..scheme, accuracy: Accuracy { rounding, significant_digits: count } }
}

pub fn time_scheme() -> Scheme {
  Scheme {
    ..Scheme.durations(),
    accuracy: Accuracy { rounding: :toward_zero },
    directions: [
      Direction { after: " ago", side: :negative },
      Direction { before: "in ", side: :positive },
    ],
  }
}
