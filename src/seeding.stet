// Chooses the inputs that are probed before any bisecting: those around the places where formatters
// tend to go wrong.

import ./schemes { Scheme }
import ./units { Unit }

// Which inputs to sweep, and how hard to look.
pub data Options {
  from: Int = 0,
  to: Int = Int.max_value(),  // This input is included.

  // Every input this close to a landmark is probed. The ends of the range are landmarks, so a
  // radius of half the range probes all of it.
  radius: Size = 100,
  landmarks: List<Int> = [],  // The tester's own, such as the formatter's thresholds.

  // A formatter that shows every digit has as many labels as inputs, so bisecting has to stop.
  max_transitions: Size = 1_000_000,
} where from <= to

// A unit's size times its limit may be far outside an Int.
const furthest_landmark: i128 = i128(Int.max_value()) * Int.max_value()

pub type Landmark = i128 where -furthest_landmark <= it <= furthest_landmark

// The two ends of the range, and each input between them that's within the radius of a landmark.
// They're worked out one at a time, since there may be billions.
pub data Seeds { from: Int, to: Int, radius: Size, landmarks: List<Landmark> }
  where from <= to and landmarks.is_sorted()

pub fn choose_seeds(scheme: Scheme, options: Options) -> Seeds {
  claim result.from == options.from and result.to == options.to
  claim every input in options.from..=options.to {
    if is_near_landmark(scheme, options, input) { result.is_near(input) }
  }

  Options { from, to, radius, .. } = options
  Seeds { from, to, radius, landmarks: all_landmarks(scheme, options).sorted() }
}

// Returns the first seed that's beyond this input.
pub fn Seeds.after(self, input: Int) -> Int? {
  claim (result is none) == (input >= @to)
  claim if result is some(seed) {
    input < seed <= @to and every skipped in input + 1..seed { not @is_near(skipped) }
  }

  if input >= @to { return none }
  behind = i128(input) - @radius
  passed = @landmarks.partition_point(landmark => landmark <= behind)
  next = @landmarks.get(passed) else return @to
  Int(min(max(next - @radius, i128(input) + 1), i128(@to)))
}

fn all_landmarks(scheme: Scheme, options: Options) -> List<Landmark> {
  claim every input: Int {
    if is_near_landmark(scheme, options, input) {
      any landmark in result { options.is_near(input, landmark) }
    }
  }

  sizes = landmark_sizes(scheme)
  negated = sizes.map(size => Landmark(-size))
  prove every at, size in sizes { negated[at] == -size }

  phrase_ends = scheme.phrases.flat_map(phrase => [phrase.from, phrase.to])
  prove every phrase in scheme.phrases {
    phrase_ends.has(phrase.from) and phrase_ends.has(phrase.to)
  }

  chosen = options.landmarks + phrase_ends + [options.from, options.to]
  sizes + negated + chosen.map(input => Landmark(input))
}

// The landmarks that lie on both sides of zero.
fn landmark_sizes(scheme: Scheme) -> List<Landmark> {
  claim result.has(0) and every unit in scheme.units { has_boundaries(result, unit) }
  claim every exponent in 0..=62 { result.has(2.power(exponent)) }
  claim every exponent in 0..=18 { result.has(10.power(exponent)) }

  var sizes: List<Landmark> = [0]

  // Where a unit takes over, turns plural by rounding or truncating, gains a digit and ends.
  for unit in scheme.units {
    size = i128(unit.size)
    sizes.extend([size / 2, size, size * 3 / 2, size * 2, size * 10, size * 100, size * 1000])
    if unit.limit is some(limit) { sizes.push(size * limit) }
  }

  // Where a narrow integer overflows, a float loses digits, or code has assumed the wrong base.
  twos = List.filled_by(63, exponent => Landmark(2.pow(exponent)))
  tens = List.filled_by(19, exponent => Landmark(10.pow(exponent)))
  sizes + twos + tens
}

// The claims are written in terms of these definitions.

pub spec fn is_near_landmark(scheme: Scheme, options: Options, input: Int) -> Bool {
  options.is_near(input, options.from)
    or options.is_near(input, options.to)
    or options.is_near(input, 0)
    or (any unit in scheme.units { options.is_near_boundary(input.abs(), unit) })
    or (any phrase in scheme.phrases {
      options.is_near(input, phrase.from) or options.is_near(input, phrase.to)
    })
    or (any exponent in 0..=62 { options.is_near(input.abs(), 2.power(exponent)) })
    or (any exponent in 0..=18 { options.is_near(input.abs(), 10.power(exponent)) })
    or any landmark in options.landmarks { options.is_near(input, landmark) }
}

// Near one of the unit, where it turns plural by rounding or by truncating, or its limit.
spec fn Options.is_near_boundary(self, input: Int, unit: Unit) -> Bool {
  @is_near(input, unit.size)
    or @is_near(input, unit.size * 3 / 2)
    or @is_near(input, unit.size * 2)
    or (unit.limit is some(limit) and @is_near(input, unit.size * limit))
}

spec fn Options.is_near(self, input: Int, landmark: Int) -> Bool {
  landmark - @radius <= input <= landmark + @radius
}

pub spec fn Seeds.is_near(self, input: Int) -> Bool {
  any landmark in @landmarks { landmark - @radius <= input <= landmark + @radius }
}

// The number of seeds from this one on.
pub spec fn Seeds.count_from(self, seed: Int) -> Int {
  decreases @to - seed
  claim 1 <= result <= max(@to - seed, 0) + 1

  if not @from <= seed < @to { return 1 }
  next = @after(seed) else return 1
  1 + @count_from(next)
}

spec fn has_boundaries(sizes: [Int], unit: Unit) -> Bool {
  sizes.has(unit.size)
    and sizes.has(unit.size * 3 / 2)
    and sizes.has(unit.size * 2)
    and if unit.limit is some(limit) { sizes.has(unit.size * limit) }
}
