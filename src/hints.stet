// Hints that narrow a select's search of the samples. They say which stretch holds every 2^k-th
// one, or every 2^k-th zero, with k chosen so that they take the same small share of space at any
// density.

import ./samples { Samples }

// Hints are at least this many stretches apart, on average.
const spacing = 40

// A select tries this many stretches around its guess, before it searches them all.
const window = 4

type Shift = Int where 0 <= it < 63

// Item i of `stretches` holds the bit with i << shift like it before it. The last stretch ends the
// list, so every such bit lies between two items.
pub type Hints { shift: Shift, stretches: List<Size> }

// `total` is the number of bits that equal `bit`.
pub fn Hints.new(samples: Samples, bit: Bool, total: Size) -> Hints {
  if total == 0 { return Hints { shift: 0, stretches: [] } }

  shift = u64((total - 1) / samples.count().ceil_div(spacing)).bit_width()
  var stretches = List<Size>(), index = 0
  for n in 0..total by 1 << shift {
    while index + 1 < samples.count() and samples.before(bit, index + 1) <= n { index += 1 }
    stretches.push(index)
  }

  stretches.push(samples.count() - 1)
  stretches.shrink_to_fit()
  Hints { shift, stretches }
}

pub fn Hints.byte_count(self) -> Size { 8 * @stretches.size }

// Returns the stretch that holds the bit with n like it before it. There has to be one.
pub inline fn Hints.find_stretch(self, samples: Samples, bit: Bool, n: Size) -> Size {
  var first = @stretches[n >> @shift]
  var candidates = @stretches[(n >> @shift) + 1] - first + 1

  // Where the bits are spread evenly, n's place between its hints says roughly where to look.
  if candidates > window {
    sixty_fourths = (n << 6 >> @shift) % 64
    start = first + (candidates * sixty_fourths / 64 - window / 2).clamp(0, candidates - window - 1)
    var passed = 0
    for k in 0..=window { passed += Int(samples.before(bit, start + k) <= n) }
    if 1 <= passed <= window { return start + passed - 1 }
  }

  while candidates > 1 {
    half = candidates / 2
    first += half * Int(samples.before(bit, first + half) <= n)
    candidates -= half
  }

  first
}
