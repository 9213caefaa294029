// The sampled totals, which say where each stretch is stored and how many ones come before it.
//
// Full totals are kept only for each group of 32 stretches. A stretch's own sample has 32 bits:
//
//   the top 15   the low bits of the number of ones before it
//   the next 12  where it starts, counted from the start of its group
//   the low 5    its form

import ./stretch { Form }

const group_shift = 5
const group_stretches = 1 << group_shift
const ones_shift = 17
const start_shift = 5

// What a sample's ones are counted modulo. It's more than a group can have before its last stretch.
const ones_range = 1 << (32 - ones_shift)

// A select compares this many samples at once.
pub const window = 16

// The bytes that follow the last stretch's group and sample.
pub const padding = 16 + 4 * window

type StartInGroup = Int where 0 <= it < 1 << (ones_shift - start_shift)
type Offset = Int where it >= 0
type Group { ones_before: Size, start: Size }

// What the samples say about a stretch. `start` is the offset of its first byte.
pub data Entry { index: Size, ones_before: Int, ones: Int, start: Offset, form: Form }

// Returns how many of the bits before the stretch equal `bit`.
pub inline fn Entry.before(self, bit: Bool) -> Int {
  stretch.matching(bit, @index * stretch.size, @ones_before)
}

// Returns how many of the stretch's own bits equal `bit`, as if it were whole.
pub inline fn Entry.count(self, bit: Bool) -> Int { stretch.matching(bit, stretch.size, @ones) }

// Whether the stretch holds the bit that equals `bit` and has n such bits before it.
pub inline fn Entry.holds(self, bit: Bool, n: Size) -> Bool { 0 <= n - @before(bit) < @count(bit) }

// One more group follows the last, and a window of samples, so that a query can always look ahead.
// They have the totals of the whole vector.
pub type Samples { pub readonly count: Size, groups: List<Group>, samples: List<u32> }
  where samples.size == count + window and groups.size == count.ceil_div(group_stretches) + 1

// A Group takes 16 bytes, and a sample takes 4.
pub fn Samples.byte_count(self) -> Size { 16 * (@groups.size - 1) + 4 * @count }

pub inline fn Samples.entry(self, index: Size) -> Entry {
  require index < @count

  group = @groups[index / group_stretches]
  sample = @samples[index]
  ones_before = Int(sample >> ones_shift)
  Entry {
    index,
    ones_before: group.ones_before + ((ones_before - group.ones_before) & (ones_range - 1)),
    ones: (Int(@samples[index + 1] >> ones_shift) - ones_before) & (ones_range - 1),
    start: group.start + sample % (1 << ones_shift) / (1 << start_shift),
    form: Form { bits: sample % (1 << start_shift) },
  }
}

// Returns where a stretch would start if all of its group's were the same size. That needs only the
// groups, which are few enough to stay in the cache.
pub inline fn Samples.guess_start(self, index: Size) -> Int {
  require index < @count

  start = @groups[index / group_stretches].start
  group_bytes = @groups[index / group_stretches + 1].start - start
  start + ((group_bytes * (index % group_stretches)) >> group_shift)
}

// Guesses which stretch holds the bit that equals `bit` and has n such bits before it. The guess is
// right if that's stretch `start` or one of the next `window`, and otherwise means nothing.
pub inline fn Samples.search_window(self, bit: Bool, n: Size, start: Size) -> Size {
  require start < @count

  // A window's totals are all within half of `ones_range` of n. So their low bits are enough to
  // compare them, by the sign of a difference that wraps. The rest of a sample can't change that.
  next = @samples[start + 1..start + 1 + window]
  var passed = u32(0)
  for k in 0..window {
    difference = if bit {
      ((u32.wrap(n) <<% ones_shift) | ((1 << ones_shift) - 1)) -% next[k]
    } else {
      next[k] +% (u32.wrap(n - start * stretch.size) <<% ones_shift) -% sizes_so_far[k]
    }

    passed |= if i32.wrap(difference) >= 0 { u32(1) << k } else { 0 }
  }

  start + passed.count_ones()
}

// Item k is the size of k + 1 stretches, lined up with a sample's ones.
const sizes_so_far: [u32; window] = add_up_sizes()

fn add_up_sizes() -> [u32; window] {
  var found = [u32(0); window]
  for k in 0..window { found[k] = u32((k + 1) * stretch.size) << ones_shift }
  found
}

// Returns the stretch that holds that bit, which has to be from `first` to `last`.
pub fn Samples.search(self, bit: Bool, n: Size, first: Size, last: Size) -> Size {
  var found = first, candidates = last - first + 1
  while candidates > 1 {
    half = candidates / 2
    found += half * Int(@entry(found + half).before(bit) <= n)
    candidates -= half
  }

  found
}

// Collects the samples, as the stretches are written.
pub type SampleWriter {
  pub readonly ones: Size = 0,
  groups: List<Group> = [],
  samples: List<u32> = [],
}

pub fn SampleWriter.new() -> SampleWriter { SampleWriter {} }

// Adds the next stretch. Each one before it must have taken no more bytes than a plain one.
pub inline fn SampleWriter.push(edit self, ones: stretch.Ones, start: Size, form: Form) {
  if @samples.size % group_stretches == 0 { @groups.push(Group { ones_before: @ones, start }) }

  in_group: StartInGroup = start - @groups[@samples.size / group_stretches].start
  @samples.push(@ones_field() | u32((in_group << start_shift) | form.bits))
  @ones += ones
}

// `end` is the offset of the byte after the last stretch.
pub fn SampleWriter.finish(take self, end: Size) -> Samples {
  count = @samples.size
  @groups.reserve_exact(1)
  @groups.push(Group { ones_before: @ones, start: end })
  @groups.shrink_to_fit()
  @samples.reserve_exact(window)
  @samples.grow_by(window, @ones_field())
  @samples.shrink_to_fit()
  Samples { count, groups: @groups, samples: @samples }
}

inline fn SampleWriter.ones_field(self) -> u32 { u32((@ones % ones_range) << ones_shift) }
