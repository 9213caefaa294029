// Adds up a packed stretch's counts and widths, eight blocks at a time, to find a block and where
// its number starts.

part of stretch

// A block, what's left of n after the counts before it, and the sum of the widths before it.
data Found { index: Int, rest: Int, at: Int }

// Returns the first block that takes the running total of the counts past n.
inline fn find_block(counts: PerBlock, widths: PerBlock, n: Position) -> Found {
  proved require n < total_to(counts, blocks)
  proved require every b in 0..blocks { counts[b] <= 16 }
  proved require every b in 0..blocks { widths[b] <= 16 }
  claim never panics
  claim 0 <= result.index < blocks and 0 <= result.rest < counts[result.index]
  claim result.rest == n - total_to(counts, result.index)
  claim result.at == total_to(widths, result.index)

  count_words = as_words(counts)
  width_words = as_words(widths)
  (eight, earlier) = find_eight(counts, widths, n)
  proof {
    totals_come_apart(earlier, total_to(counts, 8 * eight), total_to(widths, 8 * eight))
    total_in_eight(counts, eight, 8)
  }

  in_eight = n - Int(earlier >> 32)
  found = broadword.find_byte(count_words[eight], in_eight)
  proof {
    total_in_eight(counts, eight, found.start / 8)
    total_in_eight(counts, eight, found.start / 8 + 1)
    total_in_eight(widths, eight, found.start / 8)
  }

  at = Int(u32.wrap(earlier)) + broadword.sum_before(width_words[eight], found.start)
  Found { index: 8 * eight + found.start / 8, rest: in_eight - found.before, at }
}

// Returns which eight blocks have that one, and the sums of the eights before those.
inline fn find_eight(counts: PerBlock, widths: PerBlock, n: Position) -> (Int, u64) {
  proved require n < total_to(counts, blocks)
  claim never panics
  claim 0 <= result.0 < 8 and result.1 == both_totals(counts, widths, result.0)
  claim total_to(counts, 8 * result.0) <= n < total_to(counts, 8 * result.0 + 8)

  sums = sums_of_eights(counts, widths)
  totals = running_totals(sums)
  prove every e in 0..8 { totals[e] == both_totals(counts, widths, e + 1) }
  limit = (u64(n) << 32) | u64(u32.max_value())
  var passed = u32(0), earlier = [u64(0); 8]
  for e in 0..8 {
    invariant every f in 0..32 { has_bit32(passed, f) == (f < e and totals[f] <= limit) }

    passed |= if totals[e] <= limit { u32(1) << e } else { 0 }
  }

  for e in 0..8 { earlier[e] = totals[e] - sums[e] }

  proof broadword.leading_run(passed)
  eight = passed.count_ones()
  prove totals[eight] > limit and (eight == 0 or totals[eight - 1] <= limit)
  (eight, earlier[eight])
}

// For each eight blocks, returns the sum of their counts times 2^32, plus the sum of their widths.
inline fn sums_of_eights(counts: PerBlock, widths: PerBlock) -> [u64; 8] {
  claim every e in 0..8 {
    result[e] == both_totals(counts, widths, e + 1) - both_totals(counts, widths, e)
  }

  (count_words, width_words) = (as_words(counts), as_words(widths))
  var sums = [u64(0); 8]
  for e in 0..8 {
    invariant every f in 0..e {
      sums[f] == both_totals(counts, widths, f + 1) - both_totals(counts, widths, f)
    }

    proof {
      total_in_eight(counts, e, 8)
      total_in_eight(widths, e, 8)
    }

    sums[e] =
      (broadword.sum_of_bytes(count_words[e]) << 32) | broadword.sum_of_bytes(width_words[e])
    prove sums[e]
      == broadword.bytes_total(count_words[e], 8) * (1 << 32)
        + broadword.bytes_total(width_words[e], 8)
  }

  sums
}

inline fn as_words(items: PerBlock) -> [u64; 8] {
  claim every e in 0..8 { result[e] == items.load_le64(8 * e) }

  var words = [u64(0); 8]
  for e in 0..8 { words[e] = items.load_le64(8 * e) }
  words
}
