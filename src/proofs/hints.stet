// Lemmas about the arithmetic of hints.

part of hints

// The part of a stretch that has the bit with `rest` like it before it, if its `count` are even.
spec fn part_of(rest: Int, count: Int) -> Int {
  opaque

  claim 0 <= result < parts

  if 0 <= rest < count { rest * parts / count } else { 0 }
}

spec fn place_of(samples: Samples, bit: Bool, n: Int, index: Int) -> Int {
  before = samples.before(bit, index)
  index * parts + part_of(n - before, samples.before(bit, index + 1) - before)
}

// Whether each place is that of its bit, and none is before the last.
spec fn are_places(places: [u32], shift: Shift, samples: Samples, bit: Bool, count: Int) -> Bool {
  0 <= count <= places.size
    and (every at in 0..count { samples.holds(bit, at << shift, places[at] / parts) })
    and (every at in 0..places.size { places[at] < samples.count * parts })
    and every at in 1..places.size { places[at - 1] <= places[at] }
}

proof fn places_rise(samples: Samples, bit: Bool, a: Int, first: Int, b: Int, second: Int) {
  require a <= b, first <= second, samples.holds(bit, a, first), samples.holds(bit, b, second)
  claim place_of(samples, bit, a, first) <= place_of(samples, bit, b, second)
}
