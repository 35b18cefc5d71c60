import ./reading { read_label }
import ./units { Form, Numeral, Unit }

fn wording_faults_of(scheme: Scheme, label: Str) -> List<Fault> {
  :parts(parts) = read_label(scheme, label).shape else panic("these schemes have no phrases")
  wording_faults(scheme, parts)
}

test "a unit rolls over exactly where the next one starts" {
  bytes = Scheme.decimal_bytes()
  expect wording_faults_of(bytes, each("1000 KB", "1,000.0 KB", "1024 KB"))
    == [:late_rollover("KB")]
  expect wording_faults_of(bytes, each("999.99999999999999999999 KB", "1 MB", "5000 EB")) == []
  expect wording_faults_of(Scheme.binary_bytes(), "1023.9 KiB") == []
  expect wording_faults_of(Scheme.durations(), "60 minutes") == [:late_rollover("minutes")]
}

test "a limit moves the rollover either way" {
  var scheme = Scheme.durations()
  scheme.units[1].limit = 45
  scheme.units[2].limit = 48
  expect wording_faults_of(scheme, each("44 minutes", "47 hours")) == []
  expect wording_faults_of(scheme, "45 minutes") == [:late_rollover("minutes")]
  expect wording_faults_of(scheme, each("48 hours", "1 day 24 hours")) == [:late_rollover("hours")]
}

test "every part of a label is judged" {
  expect wording_faults_of(Scheme.durations(), "1 hours 60 minute")
    == [:wrong_form("hours"), :late_rollover("minute"), :wrong_form("minute")]
  expect wording_faults_of(Scheme.durations(), "1 day 60 seconds") == [:late_rollover("seconds")]
}

test "less than one is early, unless it's allowed, padding or the smallest unit" {
  scheme = Scheme.durations()
  label = each("0 hours", "0.99 hours", "-0.5 hours")
  expect wording_faults_of(scheme, label) == [:early_rollover("hours")]
  expect wording_faults_of(Scheme { ..scheme, allows_under_one: true }, label) == []
  expect wording_faults_of(scheme, each("0 seconds", "0 hours 5 minutes")) == []
}

test "the English singular follows only a plain 1" {
  scheme = Scheme.durations()
  expect wording_faults_of(scheme, each("1 hour", "01 hour", "-1 hour", "1.0 hours", "21 hours"))
    == []
  expect wording_faults_of(scheme, "1 hours") == [:wrong_form("hours")]
  expect wording_faults_of(scheme, each("2 hour", "1.0 hour", "1.5 hour")) == [:wrong_form("hour")]
}

fn is_under_two(numeral: Numeral) -> Bool { numeral.whole is "0" | "1" }
fn is_two_or_more(numeral: Numeral) -> Bool { not is_under_two(numeral) }

test "a table can bring its own grammar" {
  singular = Form { word: "jour", suits: is_under_two }
  plural = Form { word: "jours", suits: is_two_or_more }
  french = Scheme { units: [Unit { size: 1, forms: [singular, plural] }] }
  expect wording_faults_of(french, each("0 jour", "1.5 jour", "2 jours")) == []
  expect wording_faults_of(french, "0 jours") == [:wrong_form("jours")]
}
