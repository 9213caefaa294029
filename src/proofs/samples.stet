// Why 15 bits of ones are enough for a sample, both in its group and in a window.

part of samples

proof fn fields_come_apart(ones: Int, start: Int, form: Int) {
  require 0 <= ones < ones_range, 0 <= start < 1 << 12, 0 <= form < 32

  spec sample = u32(ones << ones_shift) | u32.wrap((start << start_shift) | form)
  claim 0 <= (start << start_shift) | form < 1 << ones_shift by bits
  claim sample >> ones_shift == ones
    and start_in_group(sample) == start
    and sample % 32 == form by bits
}

// Low bits give the distance between two totals, as long as it's within their range.
proof fn low_bits_give_distance(a: Int, b: Int) {
  require 0 <= a <= b < a + ones_range, b <= 1 << 56
  claim (b % ones_range - a) & (ones_range - 1) == b - a
  claim (b % ones_range - a % ones_range) & (ones_range - 1) == b - a
}

pub proof fn before_grows(all: Samples, bit: Bool, a: Int, b: Int) {
  require 0 <= a <= b
  decreases b - a
  claim 0 <= all.before(bit, b) - all.before(bit, a) <= stretch.size * (b - a)

  if a < b { before_grows(all, bit, a, b - 1) }
}

// What `search_window` works out for a sample that's `ahead` stretches after `start`.
spec fn difference_of(sample: u32, bit: Bool, n: Size, start: Size, ahead: Int) -> u32 {
  require 1 <= ahead <= window, start <= max_stretches

  if bit {
    ((u32.wrap(n) <<% ones_shift) | ((1 << ones_shift) - 1)) -% sample
  } else {
    sample +% (u32.wrap(n - start * stretch.size) <<% ones_shift) -% sizes_so_far[ahead - 1]
  }
}

// n is within 16 stretches' bits of each total in the window. That's half of `ones_range`, so the
// sign of the difference is right.
proof fn window_compares_well(all: Samples, bit: Bool, n: Size, start: Size, ahead: Int) {
  require start < all.count, 1 <= ahead <= window, all.is_in_window(bit, n, start)

  spec difference = difference_of(all.samples[start + ahead], bit, n, start, ahead)
  claim (i32.wrap(difference) >= 0) == (all.before(bit, start + ahead) <= n)

  before_grows(all, bit, start, start + ahead)
  before_grows(all, bit, start + ahead, start + window + 1)
  before_grows(all, true, 0, start + ahead)
}

proof fn passed_samples_come_first(all: Samples, bit: Bool, n: Size, start: Size, passed: u32) {
  require all.is_in_window(bit, n, start)
  require every k in 0..32 {
    has_bit32(passed, k) == (k < window and all.before(bit, start + k + 1) <= n)
  }

  claim all.holds(bit, n, start + passed.count_ones())

  prove every k in 1..32 {
    if has_bit32(passed, k) { has_bit32(passed, k - 1) }
  }
}

proof fn one_more_sample(
  groups: [Group],
  samples: [u32],
  ones: Int,
  more_groups: [Group],
  more: [u32],
  more_ones: Int,
) {
  spec index = samples.size

  require groups.is_prefix_of(more_groups), samples.is_prefix_of(more), more.size == index + 1
  require index < max_stretches,
    index <= group_stretches * groups.size,
    are_samples(groups, samples, index, ones)
  require total_at(more_groups, more, index + 1, more_ones, index) == ones
  require more[index] >> ones_shift == ones % ones_range, 0 <= more_ones - ones <= stretch.size

  claim are_samples(more_groups, more, index + 1, more_ones)
}

proof fn padding_keeps_samples(
  groups: [Group],
  samples: [u32],
  more_groups: [Group],
  more: [u32],
  ones: Int,
) {
  spec count = samples.size

  require groups.is_prefix_of(more_groups), samples.is_prefix_of(more)
  require count <= group_stretches * groups.size, are_samples(groups, samples, count, ones)
  require every i in count..more.size { more[i] >> ones_shift == ones % ones_range }

  claim are_samples(more_groups, more, count, ones)
    and total_at(more_groups, more, count, ones, count) == ones
}
