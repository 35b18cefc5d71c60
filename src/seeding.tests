import ./schemes { Phrase }
import ./units { Positive, Unit }

fn list_seeds(scheme: Scheme, options: Options) -> List<Int> {
  seeds = choose_seeds(scheme, options)
  var listed: List<Int> = [seeds.from]
  while seeds.after(listed[listed.size - 1]) is some(seed) { listed.push(seed) }
  listed
}

test "both sides of a unit boundary, a power of two and a chosen landmark are probed" {
  seeds = list_seeds(Scheme.durations(), Options { from: -5000, radius: 1, landmarks: [77_777] })
  landmark = each(3600, -3600, 5400, 7200, 1 << 31, 77_777)
  expect seeds.filter(seed => landmark - 2 <= seed <= landmark + 2)
    == [landmark - 1, landmark, landmark + 1]
}

test "a radius of half the range probes every input" {
  seeds = list_seeds(Scheme.counts(), Options { from: 20_000, to: 30_000, radius: 5000 })
  expect seeds == List.filled_by(10_001, at => 20_000 + at)
}

test "a range may be one input, even at the edge of an Int" {
  only = each(Int.min_value(), 0, Int.max_value())
  expect list_seeds(Scheme.durations(), Options { from: only, to: only }) == [only]
}

test "seeds rise from one end to the other" (a: Int, b: Int, size: Positive, landmarks: List<Int>) {
  options = Options { from: min(a, b), to: max(a, b), radius: each(0, 2), landmarks }
  seeds = list_seeds(Scheme { units: [Unit.symbol("x", size)] }, options)
  expect seeds.first() == options.from and seeds.last() == options.to
  for at in 1..seeds.size { expect seeds[at - 1] < seeds[at] }
}

test "a unit's limit is a boundary too" {
  hours = Unit { ..Unit.symbol("h", 3600), limit: 48 }
  expect list_seeds(Scheme { units: [hours] }, Options { radius: 0 }).has(48 * 3600)
}

test "the ends of a phrase's range are probed" {
  phrase = Phrase { label: "a while", amount: 600, from: 333, to: 777 }
  seeds = list_seeds(Scheme { ..Scheme.durations(), phrases: [phrase] }, Options { radius: 0 })
  expect seeds.has(333) and seeds.has(777)
}
