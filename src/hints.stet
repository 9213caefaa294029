// Hints that narrow a select's search of the samples. They say roughly where every 2^k-th one is,
// or every 2^k-th zero, with k chosen so that they take the same small share of space at any
// density.

part proofs/hints

import ./places { Places, narrow_bytes, narrow_limit, wide_bytes }
import ./samples { Samples, window }

// Hints are at least this many stretches apart, on average.
const spacing = 16

// A place is counted in these parts of a stretch. Its stretch is exact, and its part is a guess.
const parts = 16

type Shift = Int where 0 <= it < 63

// Item i of `places` is where to find the bit with i << shift like it before it. The list ends with
// a place in the last stretch, so every such bit lies between two items. If the list is empty, a
// select searches all the samples.
pub type Hints { shift: Shift = 0, places: Places = :narrow([]) }
  claim every at in 1..@places.size() { @places.item(at - 1) <= @places.item(at) }

// Whether these are hints for those samples' ones, or for their zeros.
pub spec fn Hints.are_for(self, samples: Samples, bit: Bool) -> Bool {
  opaque
  @places.size() == 0
    or (are_places(@places, @shift, samples, bit, @places.size() - 1)
      and @places.item(@places.size() - 1) == samples.count * parts - 1)
}

pub spec fn Hints.are_few_for(self, samples: Samples) -> Bool {
  @stored_bytes() <= narrow_bytes * ((samples.count + spacing - 1) / spacing + 1)
}

// Whether they cover all `total` of those bits, and either each has its own, or there's one for
// every 64 stretches. A row that fits in one window needs none.
pub spec fn Hints.are_enough_for(self, samples: Samples, total: Int) -> Bool {
  if total == 0 or samples.count <= window { return true }
  gaps = @places.size() - 1
  gaps > 0 and total <= gaps << @shift and (@shift == 0 or samples.count <= 64 * gaps)
}

// Whether a stretch is the first, or is no further on than some hint.
pub spec fn Hints.reach(self, index: Int) -> Bool {
  index == 0 or any at in 0..@places.size() { index <= @places.item(at) / parts }
}

pub spec fn Hints.stored_bytes(self) -> Int { @places.stored_bytes() }

// `total` is the number of bits that equal `bit`. A vector gets no hints if it's too short to need
// them.
pub fn Hints.new(samples: Samples, bit: Bool, total: Size) -> Hints {
  proved require total <= samples.before(bit, samples.count)
  claim never panics
  claim result.are_for(samples, bit) and result.are_few_for(samples)
  claim result.are_enough_for(samples, total)

  if total == 0 or samples.count <= window { return Hints {} }

  // There's space for this many narrow places, of which one is for the end. Wide ones get the
  // same space, so there are fewer of them.
  room = samples.count.ceil_div(spacing) + 1
  is_wide = samples.count * parts > narrow_limit
  most_hints = (if is_wide { room / (wide_bytes / narrow_bytes) } else { room }) - 1
  shift = least_shift(total, most_hints)
  var places = Places.with_room(is_wide, total.ceil_div(1 << shift) + 1), index = 0
  for n in 0..total by 1 << shift {
    invariant n == places.size() << shift and (places is :wide(_)) == is_wide
    invariant are_places(places, shift, samples, bit, places.size())

    // The search never has to go back, since it hasn't passed the next bit to be hinted.
    invariant 0 <= index < samples.count and samples.before(bit, index) <= n
    invariant places.size() == 0
      or (samples.holds(bit, n - (1 << shift), index)
        and places.item(places.size() - 1) == place_of(samples, bit, n - (1 << shift), index))

    spec last_index = index
    while not samples.entry(index).holds(bit, n) {
      invariant last_index <= index < samples.count and samples.before(bit, index) <= n
      decreases samples.count - index

      index += 1
    }

    proof if places.size() > 0 {
      places_rise(samples, bit, n - (1 << shift), last_index, n, index)
    }

    places.push(place(samples, bit, n, index))
  }

  proof hints_are_counted(total, shift, most_hints, places.size())
  places.push(samples.count * parts - 1)
  Hints { shift, places }
}

fn least_shift(total: Size, most_hints: Size) -> Shift {
  proved require total > 0 and most_hints > 0
  claim never panics
  claim total <= most_hints << result and (result == 0 or most_hints << result < 2 * total)

  u64((total - 1) / most_hints).bit_width()
}

inline fn place(samples: Samples, bit: Bool, n: Size, index: Size) -> Int {
  proved require index < samples.count and samples.holds(bit, n, index)
  claim never panics
  claim result == place_of(samples, bit, n, index) and result / parts == index

  entry = samples.entry(index)
  proof unfold part_of(n - entry.before(bit), entry.count(bit))
  index * parts + (n - entry.before(bit)) * parts / entry.count(bit)
}

pub fn Hints.byte_count(self) -> Size {
  claim result == @stored_bytes()

  @places.byte_count()
}

// Returns the stretch that's likeliest to hold the bit with n like it before it.
pub inline fn Hints.guess_stretch(self, n: Size) -> Size {
  claim never panics
  claim @reach(result)

  (before, after) = @places.pair(n >> @shift) else return 0

  // Where the bits are spread evenly, n's place between its hints says roughly where to look.
  // Rotating n makes that a fraction of 2^64, with an error that's too small to matter.
  fraction = u64(n).rotate_right(@shift)
  Int((u64(before) + fraction.mul_high(u64(after - before))) / parts)
}

// Returns the stretch that does hold it, however uneven the row.
pub fn Hints.find_stretch(self, samples: Samples, bit: Bool, n: Size) -> Size {
  proved require @are_for(samples, bit) and n < samples.before(bit, samples.count)
  claim never panics
  claim result < samples.count and samples.holds(bit, n, result)

  (before, after) = @places.pair(n >> @shift) else (0, samples.count * parts - 1)
  samples.search(bit, n, before / parts, after / parts)
}
