// Hints that narrow a select's search of the samples. They say which stretch holds every 2^k-th
// one, or every 2^k-th zero, with k chosen so that they take the same small share of space at any
// density.

import hint
import ./samples { Entry, Samples, window }

// Hints are at least this many stretches apart, on average.
const spacing = 16

type Shift = Int where 0 <= it < 63

// Item i of `stretches` holds the bit with i << shift like it before it. The last stretch ends the
// list, so every such bit lies between two items. If the list is empty, a select searches all the
// samples.
pub type Hints { shift: Shift = 0, stretches: List<u32> = [] }

// `total` is the number of bits that equal `bit`. A vector gets no hints if it's too short to need
// them, or too long for them to number its stretches.
pub fn Hints.new(samples: Samples, bit: Bool, total: Size) -> Hints {
  if total == 0 or samples.count <= window or samples.count > 1 << 32 { return Hints {} }

  shift = u64((total - 1) / samples.count.ceil_div(spacing)).bit_width()
  var stretches = List<u32>(), index = 0
  stretches.reserve_exact(total.ceil_div(1 << shift) + 1)
  for n in 0..total by 1 << shift {
    while index + 1 < samples.count and samples.entry(index + 1).before(bit) <= n { index += 1 }
    stretches.push(u32(index))
  }

  stretches.push(u32(samples.count - 1))
  Hints { shift, stretches }
}

pub fn Hints.byte_count(self) -> Size { 4 * @stretches.size }

// Returns the stretch that holds the bit with n like it before it. There has to be one.
pub inline fn Hints.find_stretch(self, samples: Samples, bit: Bool, n: Size) -> Entry {
  var first: Size = 0, last: Size = 0, start: Size = 0
  at = n >> @shift
  if at + 1 < @stretches.size {
    (first, last) = (@stretches[at], @stretches[at + 1])

    // Where the bits are spread evenly, n's place between its hints says roughly where to look.
    fraction = (u64(n) << 1) <<% (63 - @shift)
    guess = first + Int(fraction.mul_high(u64(last - first)))
    start = max(min(guess - window / 2, last - window), first)
  } else {
    last = samples.count - 1
  }

  entry = samples.entry(min(samples.search_window(bit, n, start), last))
  if entry.holds(bit, n) { return entry }

  hint.cold_path()
  samples.entry(samples.search(bit, n, first, last))
}
