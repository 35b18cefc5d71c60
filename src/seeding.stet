// Chooses the inputs that are probed before any bisecting: those around the places where formatters
// tend to go wrong.

import ./schemes { Scheme }
import ./units { Unit }

// Which inputs to sweep, and how hard to look.
pub data Options {
  from: Int = 0,
  to: Int = Int.max_value(),  // This input is included.

  // Every input this close to a landmark is probed. The ends of the range are landmarks, so a
  // radius of half the range probes all of it.
  radius: Size = 100,
  landmarks: List<Int> = [],  // The tester's own, such as the formatter's thresholds.

  // A formatter that shows every digit has as many labels as inputs, so bisecting has to stop.
  max_transitions: Size = 1_000_000,
} where from <= to

// A unit's size times its limit may be far outside an Int.
const furthest_landmark: i128 = i128(Int.max_value()) * Int.max_value()

type Landmark = i128 where -furthest_landmark <= it <= furthest_landmark

// Returns the inputs to probe, in rising order, from one end of the range to the other.
pub fn choose_seeds(scheme: Scheme, options: Options) -> List<Int> {
  claim result.first() == options.from and result.last() == options.to
  claim every at in 1..result.size { result[at - 1] < result[at] }
  claim every input in options.from..=options.to {
    if is_near_landmark(scheme, options, input) { result.has(input) }
  }

  var seeds: List<Int> = [options.from]
  landmarks = all_landmarks(scheme, options).sorted()
  for done, landmark in landmarks {
    invariant seeds.first() == options.from and seeds[seeds.size - 1] <= options.to
    invariant if landmarks[..done].has(options.to) { seeds.last() == options.to }
    invariant every at in 0..done { has_all_near(seeds, landmarks[at], options) }

    // What the next landmark skips, as being before the last seed, is there already.
    invariant seeds[seeds.size - 1] == options.from
      or (done > 0 and seeds[seeds.size - 1] <= landmarks[done - 1] + options.radius)

    add_seeds_around(edit seeds, landmark, options)
  }

  seeds
}

// Adds only what's in range and beyond the last seed, since neighborhoods overlap.
fn add_seeds_around(edit seeds: List<Int>, landmark: Landmark, options: Options) {
  require seeds.size > 0
  spec reached = old seeds[seeds.size - 1]

  claim seeds.size >= old seeds.size and every at, seed in old seeds { seeds[at] == seed }
  claim every at in old seeds.size..seeds.size { seeds[at - 1] < seeds[at] }
  claim reached <= seeds[seeds.size - 1] <= max(reached, options.to)
  claim if landmark == options.to { seeds[seeds.size - 1] >= options.to }
  claim seeds[seeds.size - 1] <= max(reached, landmark + options.radius)
  claim every input in reached + 1..=options.to {
    if options.is_near(input, landmark) { seeds.has(input) }
  }

  first = max(landmark - options.radius, i128(seeds[seeds.size - 1]) + 1)
  last = min(landmark + options.radius, i128(options.to))
  if first > last { return }
  for input in Int(first)..=Int(last) { seeds.push(input) }
}

fn all_landmarks(scheme: Scheme, options: Options) -> List<Landmark> {
  claim result.has(options.to)
  claim every input: Int {
    if is_near_landmark(scheme, options, input) {
      any landmark in result { options.is_near(input, landmark) }
    }
  }

  sizes = landmark_sizes(scheme)
  negated = sizes.map(size => Landmark(-size))
  prove every at, size in sizes { negated[at] == -size }

  phrase_ends = scheme.phrases.flat_map(phrase => [phrase.from, phrase.to])
  prove every phrase in scheme.phrases {
    phrase_ends.has(phrase.from) and phrase_ends.has(phrase.to)
  }

  chosen = options.landmarks + phrase_ends + [options.from, options.to]
  sizes + negated + chosen.map(input => Landmark(input))
}

// The landmarks that lie on both sides of zero.
fn landmark_sizes(scheme: Scheme) -> List<Landmark> {
  claim result.has(0) and every unit in scheme.units { has_boundaries(result, unit) }
  claim every exponent in 0..=62 { result.has(2.power(exponent)) }
  claim every exponent in 0..=18 { result.has(10.power(exponent)) }

  var sizes: List<Landmark> = [0]

  // Where a unit takes over, turns plural by rounding or truncating, gains a digit and ends.
  for unit in scheme.units {
    size = i128(unit.size)
    sizes.extend([size / 2, size, size * 3 / 2, size * 2, size * 10, size * 100, size * 1000])
    if unit.limit is some(limit) { sizes.push(size * limit) }
  }

  // Where a narrow integer overflows, a float loses digits, or code has assumed the wrong base.
  twos = List.filled_by(63, exponent => Landmark(2.pow(exponent)))
  tens = List.filled_by(19, exponent => Landmark(10.pow(exponent)))
  sizes + twos + tens
}

// The claims are written in terms of these definitions.

pub spec fn is_near_landmark(scheme: Scheme, options: Options, input: Int) -> Bool {
  options.is_near(input, options.from)
    or options.is_near(input, options.to)
    or options.is_near(input, 0)
    or (any unit in scheme.units { options.is_near_boundary(input.abs(), unit) })
    or (any phrase in scheme.phrases {
      options.is_near(input, phrase.from) or options.is_near(input, phrase.to)
    })
    or (any exponent in 0..=62 { options.is_near(input.abs(), 2.power(exponent)) })
    or (any exponent in 0..=18 { options.is_near(input.abs(), 10.power(exponent)) })
    or any landmark in options.landmarks { options.is_near(input, landmark) }
}

// Near one of the unit, where it turns plural by rounding or by truncating, or its limit.
spec fn Options.is_near_boundary(self, input: Int, unit: Unit) -> Bool {
  @is_near(input, unit.size)
    or @is_near(input, unit.size * 3 / 2)
    or @is_near(input, unit.size * 2)
    or (unit.limit is some(limit) and @is_near(input, unit.size * limit))
}

spec fn Options.is_near(self, input: Int, landmark: Int) -> Bool {
  landmark - @radius <= input <= landmark + @radius
}

spec fn has_all_near(seeds: [Int], landmark: Int, options: Options) -> Bool {
  every input in options.from..=options.to {
    if options.is_near(input, landmark) { seeds.has(input) }
  }
}

spec fn has_boundaries(sizes: [Int], unit: Unit) -> Bool {
  sizes.has(unit.size)
    and sizes.has(unit.size * 3 / 2)
    and sizes.has(unit.size * 2)
    and if unit.limit is some(limit) { sizes.has(unit.size * limit) }
}
