// The sampled totals, which say where each stretch is stored and how many ones come before it.
//
// Full totals are kept only for each group of 32 stretches. A stretch's own sample has 32 bits:
//
//   the top 15   the low bits of the number of ones before it
//   the next 12  where it starts, counted from the start of its group
//   the low 5    its form

import ./stretch { Form }

const group_stretches = 32
const ones_shift = 17
const start_shift = 5

// What a sample's ones are counted modulo. It's more than a group can have before its last stretch.
const ones_range = 1 << (32 - ones_shift)

type Start = Int where 0 <= it < 1 << (ones_shift - start_shift)
type Group { ones_before: Size, start: Size }

// A select compares this many samples at once.
pub const window = 16

// What the samples say about a stretch. `start` is the offset of its first byte.
pub data Entry { index: Size, ones_before: Int, ones: Int, start: Int, form: Form }

// Returns how many of the bits before the stretch equal `bit`.
pub inline fn Entry.before(self, bit: Bool) -> Int {
  stretch.matching(bit, @index * stretch.size, @ones_before)
}

// Whether the stretch holds the bit that equals `bit` and has n such bits before it.
pub inline fn Entry.holds(self, bit: Bool, n: Size) -> Bool {
  0 <= n - @before(bit) < stretch.matching(bit, stretch.size, @ones)
}

// Samples with the total of ones follow the last stretch's. There's always one, so that every
// stretch's ones are a difference, and `finish` makes them a whole window.
pub type Samples {
  pub readonly count: Size = 0,
  pub readonly ones: Size = 0,
  groups: List<Group> = [],
  samples: List<u32> = [0],
}

pub fn Samples.new() -> Samples { Samples {} }

// Adds the next stretch. Each one before it must have taken no more bytes than a plain one.
pub inline fn Samples.push(edit self, ones: stretch.Ones, start: Size, form: Form) {
  index = @count
  if index % group_stretches == 0 { @groups.push(Group { ones_before: @ones, start }) }

  in_group: Start = start - @groups[index / group_stretches].start
  @samples[index] |= u32((in_group << start_shift) | form.bits)
  @count += 1
  @ones += ones
  @samples.push(u32((@ones % ones_range) << ones_shift))
}

pub inline fn Samples.entry(self, index: Size) -> Entry {
  group = @groups[index / group_stretches]
  sample = @samples[index]
  ones_before = Int(sample >> ones_shift)
  Entry {
    index,
    ones_before: group.ones_before + ((ones_before - group.ones_before) & (ones_range - 1)),
    ones: (Int(@samples[index + 1] >> ones_shift) - ones_before) & (ones_range - 1),
    start: group.start + sample % (1 << ones_shift) / (1 << start_shift),
    form: Form { bits: sample % (1 << start_shift) },
  }
}

// A Group takes 16 bytes, and a sample takes 4.
pub fn Samples.byte_count(self) -> Size { 16 * @groups.size + 4 * @count }

// The bytes that follow the last stretch's sample.
pub const padding = 4 * window

// Guesses which stretch holds the bit that equals `bit` and has n such bits before it. The guess is
// right if that's stretch `start` or one of the next `window`, and otherwise means nothing.
pub inline fn Samples.search_window(self, bit: Bool, n: Size, start: Size) -> Size {
  // A window's totals are all within half of `ones_range` of n. So their low bits are enough to
  // compare them, by the sign of a difference that wraps.
  next = @samples[start + 1..][..window]
  var passed = u32(0)
  for k in 0..window {
    difference = if bit {
      ~(u32.wrap(~n) <<% ones_shift) -% next[k]
    } else {
      next[k] +% (u32.wrap(n - start * stretch.size) <<% ones_shift) -% steps[k]
    }

    passed |= if i32.wrap(difference) >= 0 { u32(1) << k } else { 0 }
  }

  start + passed.count_ones()
}

const steps: [u32; window] = steps_of_window()

fn steps_of_window() -> [u32; window] {
  var found = [u32(0); window]
  for k in 0..window { found[k] = u32((k + 1) * stretch.size) << ones_shift }
  found
}

// Returns the stretch that holds that bit, which has to be from `first` to `last`.
pub fn Samples.search(self, bit: Bool, n: Size, first: Size, last: Size) -> Size {
  var found = first, candidates = last - first + 1
  while candidates > 1 {
    half = candidates / 2
    found += half * Int(@entry(found + half).before(bit) <= n)
    candidates -= half
  }

  found
}

// Ends the samples. No more can be pushed.
pub fn Samples.finish(edit self) {
  @samples.reserve_exact(window - 1)
  @samples.grow_by(window - 1, @samples[@count])
  @groups.shrink_to_fit()
  @samples.shrink_to_fit()
}
