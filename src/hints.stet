// Hints that narrow a select's search of the samples. They say roughly where every 2^k-th one is,
// or every 2^k-th zero, with k chosen so that they take the same small share of space at any
// density.

import ./samples { Samples, window }

// Hints are at least this many stretches apart, on average.
const spacing = 16

// A place is counted in these parts of a stretch. Its stretch is exact, and its part is a guess.
const parts = 16

type Shift = Int where 0 <= it < 63

// Item i of `places` is where to find the bit with i << shift like it before it. The list ends with
// a place in the last stretch, so every such bit lies between two items. If the list is empty, a
// select searches all the samples.
pub type Hints { shift: Shift = 0, places: List<u32> = [] }

// `total` is the number of bits that equal `bit`. A vector gets no hints if it's too short to need
// them, or too long for 32 bits to number its places.
pub fn Hints.new(samples: Samples, bit: Bool, total: Size) -> Hints {
  if total == 0 or samples.count <= window or samples.count * parts > 1 << 32 { return Hints {} }

  shift = u64((total - 1) / samples.count.ceil_div(spacing)).bit_width()
  var places = List<u32>(), index = 0
  places.reserve_exact(total.ceil_div(1 << shift) + 1)
  for n in 0..total by 1 << shift {
    while not samples.entry(index).holds(bit, n) { index += 1 }
    entry = samples.entry(index)
    places.push(u32(index * parts + (n - entry.before(bit)) * parts / entry.count(bit)))
  }

  places.push(u32(samples.count * parts - 1))
  Hints { shift, places }
}

pub fn Hints.byte_count(self) -> Size { 4 * @places.size }

// Returns the stretch that's likeliest to hold the bit with n like it before it. There has to be
// such a bit.
pub inline fn Hints.guess_stretch(self, n: Size) -> Size {
  at = n >> @shift
  if at + 1 >= @places.size { return 0 }

  // Where the bits are spread evenly, n's place between its hints says roughly where to look.
  // Rotating n makes that a fraction of 2^64, with an error that's too small to matter.
  (before, after) = (u64(@places[at]), u64(@places[at + 1]))
  fraction = u64(n).rotate_right(@shift)
  Int((before + fraction.mul_high(after - before)) / parts)
}

// Returns the stretch that does hold it, however uneven the row.
pub fn Hints.find_stretch(self, samples: Samples, bit: Bool, n: Size) -> Size {
  at = n >> @shift
  if at + 1 >= @places.size { return samples.search(bit, n, 0, samples.count - 1) }
  samples.search(bit, n, @places[at] / parts, @places[at + 1] / parts)
}
