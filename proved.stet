// This file is only here for its proofs. A function that takes a closure is proved for the closures
// that the package gives it, so this gives check one that may return anything, or fail.

import ./labelcheck { Options, Report, Scheme }

pub data Refused {}

pub port AnyFormatter {
  format(input: Int) -> Text fails Refused
}

pub fn check_any_formatter(scheme: Scheme, options: Options) -> Report {
  claim terminates

  // Only the package big recurses, by halving a long number.
  claim never panics except ["deep recursion"]

  labelcheck.check(scheme, input => AnyFormatter.format(input), options)
}
