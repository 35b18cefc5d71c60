import ./reading { read_label }
import ./schemes { Scheme }

// The first and last inputs that a label in thousands is accurate for, with no gap between them.
fn accepted(promise: Accuracy, label: Str) -> (Int, Int) {
  shown = read_label(Scheme.counts(), label).quantity
  inputs = List.filled_by(7001, at => at - 3500).filter(input => {
    promise.allows_digits(shown, 1000, input) and promise.allows_error(shown, input)
  })

  (first, last) = (inputs[0], inputs[inputs.size - 1])
  expect inputs.size == last - first + 1
  (first, last)
}

test "each way of rounding accepts its own inputs" {
  expect accepted(Accuracy {}, "1.5K") == (1450, 1550)
  expect accepted(Accuracy { rounding: :toward_zero }, "1.5K") == (1500, 1599)
  expect accepted(Accuracy { rounding: :away_from_zero }, "1.5K") == (1401, 1500)
  expect accepted(Accuracy { rounding: :either_way }, "1.5K") == (1401, 1599)
}

test "rounding is mirrored around zero" {
  expect accepted(Accuracy { rounding: :toward_zero }, "-1.5K") == (-1599, -1500)
  expect accepted(Accuracy { rounding: :away_from_zero }, "-1.5K") == (-1500, -1401)
  expect accepted(Accuracy { rounding: :toward_zero }, "0K") == (-999, 999)
  expect accepted(Accuracy { rounding: :away_from_zero }, "0K") == (0, 0)
}

test "more digits promise more, and so do trimmed ones" {
  expect accepted(Accuracy {}, "2K") == (1500, 2500)
  expect accepted(Accuracy { decimals: 1 }, "2K") == (1950, 2050)
  expect accepted(Accuracy { decimals: each(0, 1, 2) }, "2.00K") == (1995, 2005)
}

test "significant digits have a finer step just under a power of ten" {
  two = Accuracy { significant_digits: 2 }
  expect accepted(two, each("1K", "1.0K")) == (995, 1050)
  expect accepted(Accuracy { ..two, rounding: :toward_zero }, "1K") == (1000, 1099)
  expect accepted(Accuracy { ..two, rounding: :away_from_zero }, "1K") == (991, 1000)
  expect accepted(Accuracy { ..two, rounding: :either_way }, "-1K") == (-1099, -991)
  expect accepted(two, "0.012K") == (12, 12)
}

test "only 0 rounds to zero under significant digits" {
  promise = Accuracy { rounding: each(Rounding.all), significant_digits: each(1, 20) }
  expect accepted(promise, each("0K", "0.0K", "-0K")) == (0, 0)
}

test "a limit on the error includes its edge, and adds to the other promises" {
  quarter = Share { parts: 25, per: 100 }
  expect accepted(Accuracy { max_error: 0 }, "2K") == (2000, 2000)
  expect accepted(Accuracy { rounding: none, max_error: 700 }, "2K") == (1300, 2700)
  expect accepted(Accuracy { rounding: none, max_relative_error: quarter }, "2K") == (1600, 2666)
  expect accepted(Accuracy { max_relative_error: quarter }, "-2K") == (-2500, -1600)
}

test "one byte decides a verdict, even among exbibytes" {
  shown = read_label(Scheme.binary_bytes(), "8 EiB").quantity
  halfway = 15 << 59
  expect Accuracy {}.allows_digits(shown, 1 << 60, each(halfway, Int.max_value()))
  expect not Accuracy {}.allows_digits(shown, 1 << 60, each(halfway - 1, Int.min_value()))
}
