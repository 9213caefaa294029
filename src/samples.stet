// The sampled totals, which say where each stretch is stored and how many ones come before it.
//
// Full totals are kept only for each group of 32 stretches. A stretch's own sample counts from the
// start of its group, so that it fits in 8 bytes.

import ./stretch { Form }

const group_stretches = 32

type Group { ones_before: Size, start: Size }
type Sample { ones_before: u16, start: u16, form: Form }

// `start` is the offset of the stretch's first byte.
pub data Entry { ones_before: Int, start: Int, form: Form }

pub type Samples { groups: List<Group> = [], samples: List<Sample> = [] }

pub fn Samples.new() -> Samples { Samples {} }

// Adds the next stretch. Each one before it must have added at most its own size to the totals.
pub fn Samples.push(edit self, entry: Entry) {
  if @samples.size % group_stretches == 0 {
    @groups.push(Group { ones_before: entry.ones_before, start: entry.start })
  }

  group = @groups[@samples.size / group_stretches]
  @samples.push(Sample {
    ones_before: u16(entry.ones_before - group.ones_before),
    start: u16(entry.start - group.start),
    form: entry.form,
  })
}

pub inline fn Samples.entry(self, index: Size) -> Entry {
  group = @groups[index / group_stretches]
  sample = @samples[index]
  Entry {
    ones_before: group.ones_before + sample.ones_before,
    start: group.start + sample.start,
    form: sample.form,
  }
}

pub fn Samples.count(self) -> Size { @samples.size }

// A Group takes 16 bytes, and a Sample takes 8.
pub fn Samples.byte_count(self) -> Size { 16 * @groups.size + 8 * @samples.size }

// Returns how many of the bits before a stretch equal `bit`.
pub inline fn Samples.before(self, bit: Bool, index: Size) -> Int {
  stretch.matching(bit, index * stretch.size, @entry(index).ones_before)
}

pub fn Samples.shrink_to_fit(edit self) {
  @groups.shrink_to_fit()
  @samples.shrink_to_fit()
}
