// Chooses the inputs that are probed before any bisecting: those around the places where formatters
// tend to go wrong.

import ./schemes { Scheme }

// Which inputs to sweep, and how hard to look.
pub data Options {
  from: Int = 0,
  to: Int = Int.max_value(),  // This input is included.

  // Every input this close to a landmark is probed. The ends of the range are landmarks, so a
  // radius of half the range probes all of it.
  radius: Size = 100,
  landmarks: List<Int> = [],  // The tester's own, such as the formatter's thresholds.

  // A formatter that shows every digit has as many labels as inputs, so bisecting has to stop.
  max_transitions: Size = 1_000_000,
} where from <= to

// Returns the inputs to probe, in rising order, from one end of the range to the other.
pub fn choose_seeds(scheme: Scheme, options: Options) -> List<Int> {
  claim result.first() == options.from and result.last() == options.to
  claim every at in 1..result.size { result[at - 1] < result[at] }

  var seeds: List<Int> = [options.from]
  landmarks = all_landmarks(scheme, options).sorted()
  for done, landmark in landmarks {
    invariant seeds.first() == options.from and seeds[seeds.size - 1] <= options.to
    invariant if landmarks[..done].has(options.to) { seeds.last() == options.to }

    add_seeds_around(edit seeds, landmark, options)
  }

  seeds
}

// Adds only what's in range and beyond the last seed, since neighborhoods overlap.
fn add_seeds_around(edit seeds: List<Int>, landmark: i128, options: Options) {
  require seeds.size > 0
  spec reached = old seeds[seeds.size - 1]

  claim seeds.size >= old seeds.size and every at, seed in old seeds { seeds[at] == seed }
  claim every at in old seeds.size..seeds.size { seeds[at - 1] < seeds[at] }
  claim reached <= seeds[seeds.size - 1] <= max(reached, options.to)
  claim if landmark == options.to { seeds[seeds.size - 1] >= options.to }

  first = max(landmark - options.radius, i128(seeds[seeds.size - 1]) + 1)
  last = min(landmark + options.radius, i128(options.to))
  if first > last { return }
  for input in Int(first)..=Int(last) { seeds.push(input) }
}

fn all_landmarks(scheme: Scheme, options: Options) -> List<i128> {
  claim result.has(options.to)

  var sizes: List<i128> = [0]

  // Where a unit takes over, turns plural by rounding or truncating, gains a digit and ends.
  for unit in scheme.units {
    size = i128(unit.size)
    sizes.extend([size / 2, size, size * 3 / 2, size * 2, size * 10, size * 100, size * 1000])
    if unit.limit is some(limit) { sizes.push(size * limit) }
  }

  // Where a narrow integer overflows, a float loses digits, or code has assumed the wrong base.
  for exponent in 0..=62 { sizes.push(i128(2.pow(exponent))) }
  for exponent in 0..=18 { sizes.push(i128(10.pow(exponent))) }

  phrase_ends = scheme.phrases.flat_map(phrase => [phrase.from, phrase.to])
  chosen = options.landmarks + phrase_ends + [options.from, options.to]
  sizes + sizes.map(size => -size) + chosen.map(input => i128(input))
}
