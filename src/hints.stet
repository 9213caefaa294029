// Hints that narrow a select's search of the samples. They say roughly where every 2^k-th one is,
// or every 2^k-th zero, with k chosen so that they take the same small share of space at any
// density.

part proofs/hints

import ./samples { Samples, window }

// Hints are at least this many stretches apart, on average.
const spacing = 16

// A place is counted in these parts of a stretch. Its stretch is exact, and its part is a guess.
const parts = 16

type Shift = Int where 0 <= it < 63

// Item i of `places` is where to find the bit with i << shift like it before it. The list ends with
// a place in the last stretch, so every such bit lies between two items. If the list is empty, a
// select searches all the samples.
pub type Hints { shift: Shift = 0, places: List<u32> = [] }
  claim every at in 1..@places.size { @places[at - 1] <= @places[at] }

// Whether these are hints for those samples' ones, or for their zeros.
pub spec fn Hints.are_for(self, samples: Samples, bit: Bool) -> Bool {
  opaque
  @places.size == 0
    or (are_places(@places, @shift, samples, bit, @places.size - 1)
      and @places[@places.size - 1] == samples.count * parts - 1)
}

pub spec fn Hints.are_few_for(self, samples: Samples) -> Bool {
  @places.size <= (samples.count + spacing - 1) / spacing + 1
}

// Whether they cover all `total` of those bits, and either each has its own, or there's one for
// every 64 stretches. A row that fits in one window needs none.
pub spec fn Hints.are_enough_for(self, samples: Samples, total: Int) -> Bool {
  if total == 0 or samples.count <= window { return true }
  gaps = @places.size - 1
  gaps > 0 and total <= gaps << @shift and (@shift == 0 or samples.count <= 64 * gaps)
}

// Whether a stretch is the first, or is no further on than some hint.
pub spec fn Hints.reach(self, index: Int) -> Bool {
  index == 0 or any hint in @places { index <= hint / parts }
}

pub spec fn Hints.stored_bytes(self) -> Int { 4 * @places.size }

// `total` is the number of bits that equal `bit`. A vector gets no hints if it's too short to need
// them, or too long for 32 bits to number its places.
pub fn Hints.new(samples: Samples, bit: Bool, total: Size) -> Hints {
  proved require total <= samples.before(bit, samples.count)
  claim never panics
  claim result.are_for(samples, bit) and result.are_few_for(samples)
  claim result.are_enough_for(samples, total)

  if total == 0 or samples.count <= window or samples.count * parts > 1 << 32 { return Hints {} }

  shift = u64((total - 1) / samples.count.ceil_div(spacing)).bit_width()
  var places = List<u32>(), index = 0
  places.reserve_exact(total.ceil_div(1 << shift) + 1)
  for n in 0..total by 1 << shift {
    invariant n == places.size << shift

    // The search never has to go back, since it hasn't passed the next bit to be hinted.
    invariant 0 <= index < samples.count and samples.before(bit, index) <= n
    invariant places.size == 0
      or (samples.holds(bit, n - (1 << shift), index)
        and places[places.size - 1] == place_of(samples, bit, n - (1 << shift), index))

    spec last_index = index
    while not samples.entry(index).holds(bit, n) {
      invariant last_index <= index < samples.count and samples.before(bit, index) <= n
      decreases samples.count - index

      index += 1
    }

    proof if places.size > 0 {
      places_rise(samples, bit, n - (1 << shift), last_index, n, index)
    }

    places.push(u32(place(samples, bit, n, index)))
  }

  places.push(u32(samples.count * parts - 1))
  Hints { shift, places }
}

inline fn place(samples: Samples, bit: Bool, n: Size, index: Size) -> Int {
  proved require index < samples.count and samples.holds(bit, n, index)
  claim never panics
  claim result == place_of(samples, bit, n, index) and result / parts == index

  entry = samples.entry(index)
  proof unfold part_of(n - entry.before(bit), entry.count(bit))
  index * parts + (n - entry.before(bit)) * parts / entry.count(bit)
}

pub fn Hints.byte_count(self) -> Size { 4 * @places.size }

// Returns the stretch that's likeliest to hold the bit with n like it before it.
pub inline fn Hints.guess_stretch(self, n: Size) -> Size {
  claim never panics
  claim @reach(result)

  at = n >> @shift
  if at + 1 >= @places.size { return 0 }

  // Where the bits are spread evenly, n's place between its hints says roughly where to look.
  // Rotating n makes that a fraction of 2^64, with an error that's too small to matter.
  (before, after) = (u64(@places[at]), u64(@places[at + 1]))
  fraction = u64(n).rotate_right(@shift)
  Int((before + fraction.mul_high(after - before)) / parts)
}

// Returns the stretch that does hold it, however uneven the row.
pub fn Hints.find_stretch(self, samples: Samples, bit: Bool, n: Size) -> Size {
  proved require @are_for(samples, bit) and n < samples.before(bit, samples.count)
  claim never panics
  claim result < samples.count and samples.holds(bit, n, result)

  at = n >> @shift
  if at + 1 >= @places.size { return samples.search(bit, n, 0, samples.count - 1) }
  samples.search(bit, n, @places[at] / parts, @places[at + 1] / parts)
}
