// What a hint's place has to be, and lemmas about the arithmetic of hints.

part of hints

// The part of a stretch that has the bit with `rest` like it before it, if its `count` are even.
spec fn part_of(rest: Int, count: Int) -> Int {
  opaque

  claim 0 <= result < parts

  if 0 <= rest < count { rest * parts / count } else { 0 }
}

spec fn place_of(samples: Samples, bit: Bool, n: Int, index: Int) -> Int {
  before = samples.before(bit, index)
  index * parts + part_of(n - before, samples.before(bit, index + 1) - before)
}

// Whether each place is that of its bit, and the places never fall.
spec fn are_places(places: Places, shift: Shift, samples: Samples, bit: Bool, count: Int) -> Bool {
  0 <= count <= places.size()
    and (every at in 0..count { samples.holds(bit, at << shift, places.item(at) / parts) })
    and (every at in 0..places.size() { places.item(at) < samples.count * parts })
    and every at in 1..places.size() { places.item(at - 1) <= places.item(at) }
}

proof fn places_rise(samples: Samples, bit: Bool, a: Int, first: Int, b: Int, second: Int) {
  require a <= b, first <= second, samples.holds(bit, a, first), samples.holds(bit, b, second)
  claim place_of(samples, bit, a, first) <= place_of(samples, bit, b, second)
}

proof fn hints_are_counted(total: Int, shift: Shift, most: Int, count: Int) {
  require total > 0, (count - 1) << shift < total <= count << shift
  require total <= most << shift, shift == 0 or most << shift < 2 * total
  claim 0 < count <= most and (shift == 0 or most < 2 * count)
}
