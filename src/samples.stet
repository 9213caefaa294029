// The sampled totals, which say where each stretch is stored and how many ones come before it.
//
// Full totals are kept only for each group of 32 stretches. A stretch's own sample has 32 bits:
//
//   the top 15   the low bits of the number of ones before it
//   the next 12  where it starts, counted from the start of its group
//   the low 5    its form

import ./stretch { Form }

const group_stretches = 32
const ones_shift = 17
const start_shift = 5

// What a sample's ones are counted modulo. It's more than a group can have before its last stretch.
const ones_range = 1 << (32 - ones_shift)

type Start = Int where 0 <= it < 1 << (ones_shift - start_shift)
type Group { ones_before: Size, start: Size }

// `start` is the offset of the stretch's first byte.
pub data Entry { ones_before: Int, ones: Int, start: Int, form: Form }

// One more sample follows the last stretch's, so that every stretch's ones are a difference.
pub type Samples { ones: Size = 0, groups: List<Group> = [], samples: List<u32> = [0] }

pub fn Samples.new() -> Samples { Samples {} }

// Adds the next stretch. Each one before it must have taken no more bytes than a plain one.
pub inline fn Samples.push(edit self, ones: stretch.Ones, start: Size, form: Form) {
  index = @count()
  if index % group_stretches == 0 { @groups.push(Group { ones_before: @ones, start }) }

  in_group: Start = start - @groups[index / group_stretches].start
  @samples[index] |= u32((in_group << start_shift) | form.bits)
  @ones += ones
  @samples.push(u32((@ones % ones_range) << ones_shift))
}

pub inline fn Samples.entry(self, index: Size) -> Entry {
  group = @groups[index / group_stretches]
  sample = @samples[index]
  ones_before = Int(sample >> ones_shift)
  Entry {
    ones_before: group.ones_before + ((ones_before - group.ones_before) & (ones_range - 1)),
    ones: (Int(@samples[index + 1] >> ones_shift) - ones_before) & (ones_range - 1),
    start: group.start + sample % (1 << ones_shift) / (1 << start_shift),
    form: Form { bits: sample % (1 << start_shift) },
  }
}

pub fn Samples.count(self) -> Size { @samples.size - 1 }

pub fn Samples.total_ones(self) -> Size { @ones }

// A Group takes 16 bytes, and a sample takes 4.
pub fn Samples.byte_count(self) -> Size { 16 * @groups.size + 4 * @count() }

// The bytes that follow the last stretch's sample.
pub const padding = 4

// Returns how many of the bits before a stretch equal `bit`.
pub inline fn Samples.before(self, bit: Bool, index: Size) -> Int {
  stretch.matching(bit, index * stretch.size, @entry(index).ones_before)
}

pub fn Samples.shrink_to_fit(edit self) {
  @groups.shrink_to_fit()
  @samples.shrink_to_fit()
}
