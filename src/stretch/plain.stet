// Queries on a plain stretch, whose bytes are just its bits.

part of stretch

// Counts from whichever end is nearer, so that it loads only half of the stretch.
inline fn Stretch.plain_rank(self, position: Position) -> Int {
  proved require is_plain(@bytes, @words)
  claim never panics
  claim result == count_to(@words, true, position)

  index = position / 64
  half = @bytes[index / 8 * 64..][..64]
  spec first = index / 8 * 8
  var words = [u64(0); 8], outer_ones = 0
  for w in 0..8 {
    invariant every v in 0..w {
      words[v] == if is_outer(index, v) { plain_word(@bytes, true, first + v) } else { 0 }
    }

    proof outer_word_is_kept(index, w, half.load_le64(8 * w))
    words[w] = half.load_le64(8 * w) & outer_words[index][w]
  }

  for w in 0..8 {
    invariant outer_ones
      == if index < 8 {
        count_to(@words, true, 64 * min(w, index))
      } else {
        count_to(@words, true, 64 * max(8 + w, index)) - count_to(@words, true, 64 * index)
      }

    proof count_in_plain_word(@bytes, @words, true, first + w, 64)
    outer_ones += words[w].count_ones()
  }

  before_word = if index < 8 { outer_ones } else { @ones - outer_ones }
  proof count_in_plain_word(@bytes, @words, true, index, position % 64)
  before_word + broadword.rank(@bytes.load_le64(8 * index), position % 64)
}

inline fn Stretch.plain_select(self, bit: Bool, n: Position) -> Int {
  proved require is_plain(@bytes, @words) and n < count_to(@words, bit, size)
  claim never panics
  claim is_nth(@words, bit, n, result)

  bytes = @bytes[..plain_bytes]
  var counts = [u32(0); word_count], passed = u32(0), earlier = [u32(0); word_count]
  for w in 0..word_count {
    invariant every v in 0..w {
      counts[v] <= 64
        and counts[v] == count_to(@words, bit, 64 * v + 64) - count_to(@words, bit, 64 * v)
    }

    proof count_in_plain_word(@bytes, @words, bit, w, 64)
    prove bytes.load_le64(8 * w) == @bytes.load_le64(8 * w)
    counts[w] = u32(broadword.matches(bytes.load_le64(8 * w), bit).count_ones())
  }

  totals = running_totals(counts)
  prove every w in 0..word_count { totals[w] == count_to(@words, bit, 64 * w + 64) }
  for w in 0..word_count {
    invariant every v in 0..32 { has_bit32(passed, v) == (v < w and totals[v] <= n) }

    passed |= if totals[w] <= u32(n) { u32(1) << w } else { 0 }
  }

  for w in 0..word_count {
    invariant every v in 0..w { earlier[v] == count_to(@words, bit, 64 * v) }

    earlier[w] = totals[w] - counts[w]
  }

  proof broadword.leading_run(passed)
  index = passed.count_ones()
  prove index < word_count by { prove not has_bit32(passed, word_count - 1) }
  prove totals[index] > n and (index == 0 or totals[index - 1] <= n)
  word = broadword.matches(bytes.load_le64(8 * index), bit)
  prove word == plain_word(@bytes, bit, index)
  proof count_in_plain_word(@bytes, @words, bit, index, 64)
  in_word = broadword.select(word, n - earlier[index])
  proof {
    count_in_plain_word(@bytes, @words, bit, index, in_word)
    plain_word_has_bit(@bytes, @words, bit, index, in_word)
  }

  64 * index + in_word
}

// Item i masks the half of a stretch that has word i. It keeps the words between the start of that
// word and the nearer end of the stretch.
const outer_words: [[u64; 8]; word_count] = mask_outer_words()

fn mask_outer_words() -> [[u64; 8]; word_count] {
  var found = [[u64(0); 8]; word_count]
  for i in 0..word_count {
    for w in 0..8 {
      found[i][w] = broadword.filled(if i < 8 { w < i } else { 8 + w >= i })
    }
  }

  found
}
