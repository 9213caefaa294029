// The sampled totals, which say where each stretch is stored and how many ones come before it.
//
// Full totals are kept only for each group of 32 stretches. A stretch's own sample has 32 bits:
//
//   the top 15   the low bits of the number of ones before it
//   the next 12  where it starts, counted from the start of its group
//   the low 5    its form

part proofs/samples

import ./broadword
import ./pile { Pile }
import ./stretch { Form }

const group_shift = 5
const group_stretches = 1 << group_shift
const ones_shift = 17
const start_shift = 5

// What a sample's ones are counted modulo. It's more than a group can have before its last stretch.
const ones_range = 1 << (32 - ones_shift)

// A select compares this many samples at once.
pub const window = 16

// The bytes that follow the last stretch's group and sample.
pub const padding = 16 + 4 * window

// The stretches of the longest vector, whose size is the largest Size.
pub const max_stretches = (1 << 56) / stretch.size

type StartInGroup = Int where 0 <= it < 1 << (ones_shift - start_shift)
type Offset = Int where it >= 0
type Group { ones_before: Size, start: Size }

// What the samples say about a stretch. `start` is the offset of its first byte.
pub data Entry { index: Size, ones_before: Int, ones: Int, start: Offset, form: Form }

spec fn Entry.is_in_range(self) -> Bool {
  @index <= max_stretches and 0 <= @ones_before <= @index * stretch.size and @ones >= 0
}

// Returns how many of the bits before the stretch equal `bit`.
pub inline fn Entry.before(self, bit: Bool) -> Int {
  proved require @is_in_range()

  stretch.matching(bit, @index * stretch.size, @ones_before)
}

// Returns how many of the stretch's own bits equal `bit`, as if it were whole.
pub inline fn Entry.count(self, bit: Bool) -> Int {
  proved require @ones >= 0

  stretch.matching(bit, stretch.size, @ones)
}

// Whether the stretch holds the bit that equals `bit` and has n such bits before it.
pub inline fn Entry.holds(self, bit: Bool, n: Size) -> Bool {
  proved require @is_in_range()

  0 <= n - @before(bit) < @count(bit)
}

// One more group follows the last, and a window of samples, so that a query can always look ahead.
// They have the totals of the whole vector.
pub type Samples { pub readonly count: Size, groups: List<Group>, samples: List<u32> }
  where samples.size == count + window and groups.size == count.ceil_div(group_stretches) + 1
  claim are_samples(@groups, @samples, @count, @groups[@groups.size - 1].ones_before)

// Whether the totals start at 0 and rise by at most a stretch's size at a time, and each sample has
// the low bits of its own. There are `count` stretches, which have `ones` ones in all.
spec fn are_samples(groups: [Group], samples: [u32], count: Int, ones: Int) -> Bool {
  count <= max_stretches
    and total_at(groups, samples, count, ones, 0) == 0
    and (every i in 0..count {
      0
        <= total_at(groups, samples, count, ones, i + 1) - total_at(groups, samples, count, ones, i)
        <= stretch.size
    })
    and every i in 0..samples.size {
      samples[i] >> ones_shift == total_at(groups, samples, count, ones, i) % ones_range
    }
}

spec fn total_at(groups: [Group], samples: [u32], count: Int, ones: Int, index: Int) -> Int {
  opaque
  if index < 0 or index >= min(count, samples.size) or index / group_stretches >= groups.size {
    return ones
  }

  first = groups[index / group_stretches].ones_before
  first + ((Int(samples[index] >> ones_shift) - first) & (ones_range - 1))
}

spec fn start_at(groups: [Group], samples: [u32], index: Int) -> Int {
  opaque
  if index < 0 or index >= samples.size or index / group_stretches >= groups.size { return 0 }
  groups[index / group_stretches].start + start_in_group(samples[index])
}

spec fn start_in_group(sample: u32) -> Int { sample % (1 << ones_shift) / (1 << start_shift) }

spec fn form_at(samples: [u32], index: Int) -> Form {
  opaque
  Form { bits: if 0 <= index < samples.size { samples[index] % (1 << start_shift) } else { 0 } }
}

// What the samples say, as claims put it. Beyond the last stretch, the total is the vector's.
pub spec fn Samples.total(self, index: Int) -> Int {
  total_at(@groups, @samples, @count, @groups[@groups.size - 1].ones_before, index)
}

pub spec fn Samples.start(self, index: Int) -> Int { start_at(@groups, @samples, index) }
pub spec fn Samples.form(self, index: Int) -> Form { form_at(@samples, index) }

pub spec fn Samples.before(self, bit: Bool, index: Int) -> Int {
  if bit { @total(index) } else { index * stretch.size - @total(index) }
}

pub spec fn Samples.holds(self, bit: Bool, n: Int, index: Int) -> Bool {
  @before(bit, index) <= n < @before(bit, index + 1)
}

spec fn Samples.is_in_window(self, bit: Bool, n: Int, start: Int) -> Bool {
  @before(bit, start) <= n < @before(bit, start + window + 1)
}

// Whether an entry is what the samples say about its stretch.
pub spec fn Samples.has(self, entry: Entry) -> Bool {
  index = entry.index
  index < @count
    and entry.start == @start(index)
    and entry.form == @form(index)
    and entry.ones_before == @total(index)
    and entry.ones == @total(index + 1) - @total(index)
    and 0 <= entry.ones_before <= index * stretch.size
    and 0 <= entry.ones <= stretch.size
}

// All that's in the two lists.
pub spec fn Samples.stored_bytes(self) -> Int { 16 * @groups.size + 4 * @samples.size }

// A Group takes 16 bytes, and a sample takes 4.
pub fn Samples.byte_count(self) -> Size {
  claim never panics
  claim result + padding == @stored_bytes()

  16 * (@groups.size - 1) + 4 * @count
}

pub inline fn Samples.entry(self, index: Size) -> Entry {
  require index < @count
  claim never panics
  claim result.index == index and @has(result)

  proof before_grows(self, true, 0, index)

  group = @groups[index / group_stretches]
  sample = @samples[index]
  ones_before = Int(sample >> ones_shift)
  Entry {
    index,
    ones_before: group.ones_before + ((ones_before - group.ones_before) & (ones_range - 1)),
    ones: (Int(@samples[index + 1] >> ones_shift) - ones_before) & (ones_range - 1),
    start: group.start + sample % (1 << ones_shift) / (1 << start_shift),
    form: Form { bits: sample % (1 << start_shift) },
  }
}

// Returns where a stretch would start if all of its group's were the same size. That needs only the
// groups, which are few enough to stay in the cache.
pub inline fn Samples.guess_start(self, index: Size) -> Int {
  require index < @count
  claim -(1 << 60) < result < 1 << 60

  start = @groups[index / group_stretches].start
  group_bytes = @groups[index / group_stretches + 1].start - start
  start + ((group_bytes * (index % group_stretches)) >> group_shift)
}

// Guesses which stretch holds the bit that equals `bit` and has n such bits before it. The guess is
// right if that's stretch `start` or one of the next `window`, and otherwise means nothing.
pub inline fn Samples.search_window(self, bit: Bool, n: Size, start: Size) -> Size {
  require start < @count
  claim never panics
  claim if @is_in_window(bit, n, start) { @holds(bit, n, result) }

  // A window's totals are all within half of `ones_range` of n. So their low bits are enough to
  // compare them, by the sign of a difference that wraps. The rest of a sample can't change that.
  next = @samples[start + 1..start + 1 + window]
  var passed = u32(0)
  for k in 0..window {
    invariant if @is_in_window(bit, n, start) {
      every j in 0..32 {
        has_bit32(passed, j) == (j < k and @before(bit, start + j + 1) <= n)
      }
    }

    difference = if bit {
      ((u32.wrap(n) <<% ones_shift) | ((1 << ones_shift) - 1)) -% next[k]
    } else {
      next[k] +% (u32.wrap(n - start * stretch.size) <<% ones_shift) -% sizes_so_far[k]
    }

    proof if @is_in_window(bit, n, start) { window_compares_well(self, bit, n, start, k + 1) }
    passed |= if i32.wrap(difference) >= 0 { u32(1) << k } else { 0 }
  }

  proof if @is_in_window(bit, n, start) { passed_samples_come_first(self, bit, n, start, passed) }
  start + passed.count_ones()
}

// Item k is the size of k + 1 stretches, lined up with a sample's ones.
const sizes_so_far: [u32; window] = add_up_sizes()

fn add_up_sizes() -> [u32; window] {
  var found = [u32(0); window]
  for k in 0..window { found[k] = u32((k + 1) * stretch.size) << ones_shift }
  found
}

// Returns the stretch that holds that bit, which has to be from `first` to `last`.
pub fn Samples.search(self, bit: Bool, n: Size, first: Size, last: Size) -> Size {
  proved require first <= last < @count and @before(bit, first) <= n < @before(bit, last + 1)
  claim never panics
  claim result < @count and @holds(bit, n, result)

  var found = first, candidates = last - first + 1
  while candidates > 1 {
    invariant @before(bit, found) <= n < @before(bit, found + candidates)

    half = candidates / 2
    found += half * Int(@entry(found + half).before(bit) <= n)
    candidates -= half
  }

  found
}

// Collects the samples, as the stretches are written.
pub type SampleWriter {
  pub readonly ones: Size = 0,
  groups: Pile<Group>,
  samples: Pile<u32>,
  // Where the last group starts.
  group_start: Size = 0,
}
  claim @groups.items.size == 0 or @group_start == @groups.items[@groups.items.size - 1].start
  claim @groups.items.size == (@samples.items.size + group_stretches - 1) / group_stretches
  claim are_samples(@groups.items, @samples.items, @samples.items.size, @ones)
    and @ones <= @samples.items.size * stretch.size
  // The last group is no fuller than its stretches so far could make it, so the next sample fits.
  claim @samples.items.size == 0
    or has_room(
      @groups.items[@groups.items.size - 1],
      @samples.items[@samples.items.size - 1],
      (@samples.items.size - 1) % group_stretches,
      @ones,
    )

spec fn has_room(group: Group, last: u32, earlier: Int, ones: Int) -> Bool {
  0 <= ones - group.ones_before <= (earlier + 1) * stretch.size
    and start_in_group(last) <= earlier * stretch.plain_bytes
}

pub spec fn SampleWriter.count(self) -> Int { @samples.items.size }

pub spec fn SampleWriter.start(self, index: Int) -> Int {
  start_at(@groups.items, @samples.items, index)
}

pub spec fn SampleWriter.form(self, index: Int) -> Form { form_at(@samples.items, index) }

pub spec fn SampleWriter.total(self, index: Int) -> Int {
  total_at(@groups.items, @samples.items, @samples.items.size, @ones, index)
}

// At least `count` stretches have to follow, or the samples are left with spare room.
pub fn SampleWriter.new(count: Size) -> SampleWriter {
  claim result.count() == 0 and result.ones == 0

  SampleWriter {
    groups: Pile.new(count.ceil_div(group_stretches) + 1),
    samples: Pile.new(count + window),
  }
}

// Adds the next stretch.
pub inline fn SampleWriter.push(edit self, ones: stretch.Ones, start: Size, form: Form) {
  spec was = old self
  spec index = was.count()
  proved require index < max_stretches
  proved require index == 0 or 0 <= start - was.start(index - 1) <= stretch.plain_bytes
  claim never panics
  claim @count() == index + 1 and @ones == was.ones + ones
  claim @total(index) == was.ones and @start(index) == start and @form(index) == form
  claim every i in 0..index { @total(i) == was.total(i) }
  claim every i in 0..index { @start(i) == was.start(i) }
  claim every i in 0..index { @form(i) == was.form(i) }

  ones_field = @ones_field()
  if @samples.size() % group_stretches == 0 {
    @groups.extend([Group { ones_before: @ones, start }])
    @group_start = start
  }

  spec group = @groups.items[index / group_stretches]
  prove 0 <= start - group.start <= index % group_stretches * stretch.plain_bytes
  in_group: StartInGroup = start - @group_start
  proof fields_come_apart(@ones % ones_range, in_group, form.bits)

  // The group's total and the sample's low bits are enough to give this stretch's total.
  proof low_bits_give_distance(group.ones_before, @ones)

  @samples.extend([ones_field | u32((in_group << start_shift) | form.bits)])
  @ones += ones
  proof {
    one_more_sample(
      was.groups.items, was.samples.items, was.ones, @groups.items, @samples.items, @ones,
    )
  }
}

// `end` is the offset of the byte after the last stretch.
pub fn SampleWriter.finish(take self, end: Size) -> Samples {
  spec was = old self
  claim never panics
  claim result.count == was.count() and result.total(result.count) == was.ones
  claim every i in 0..result.count { result.total(i) == was.total(i) }
  claim every i in 0..result.count { result.start(i) == was.start(i) }
  claim every i in 0..result.count { result.form(i) == was.form(i) }

  (count, ones, last) = (@samples.size(), @ones, @ones_field())
  var group_pile = take @groups, sample_pile = take @samples
  group_pile.extend([Group { ones_before: ones, start: end }])
  sample_pile.extend([last; window])
  (groups, samples) = (group_pile.finish(), sample_pile.finish())
  proof padding_keeps_samples(was.groups.items, was.samples.items, groups, samples, ones)
  Samples { count, groups, samples }
}

inline fn SampleWriter.ones_field(self) -> u32 { u32((@ones % ones_range) << ones_shift) }
