import random

test "pattern numbers, worked by hand" {
  expect encode(0) == Code { count: 0, number: 0 }
  expect encode(u64.max_value()) == Code { count: 64, number: 0 }

  // Patterns with fewer ones in the low half come first, so the top piece leads.
  expect encode(1 << 48) == Code { count: 1, number: 0 }
  expect encode(1 << 49) == Code { count: 1, number: 1 }
  expect encode(1 << 32) == Code { count: 1, number: 16 }
  expect encode(1 << 15) == Code { count: 1, number: 63 }

  // 64 choose 32 is 1,832,624,140,942,590,534.
  expect encode(0xffff_ffff_0000_0000) == Code { count: 32, number: 0 }
  expect encode(0xffff_ffff) == Code { count: 32, number: 1_832_624_140_942_590_533 }
}

test "a number takes as few bits as its count allows" {
  expect [0, 1, 2, 32, 63, 64].map(count => number_width(count)) == [0, 6, 11, 61, 6, 0]
}

test "the short table of widths agrees with the full one" {
  for count in 0..=64 {
    expect number_widths([u8(count); 32]) == [number_width(count); 32]
  }
}

test "the patterns with two ones take each number once" {
  var numbers = List<Int>()
  for i in 0..64 {
    for j in 0..i { numbers.push(encode((u64(1) << i) | (u64(1) << j)).number) }
  }

  expect numbers.sorted() == List.filled_by(64 * 63 / 2, n => n)
}

test "every piece is in the table, where its count and number say" {
  for bits in 0..1 << 16 {
    code = encode_16(u16(bits))
    expect code.number < choose[16][code.count]
    expect pieces[piece_starts[code.count] + code.number] == bits
  }
}

// A search that was off by one would go wrong just where the low half's count changes.
test "the first and last pattern of every way to share ones among the pieces" {
  for shares in 0..17 * 17 * 17 {
    for top_count in [0, 1, 8, 16] {
      var first = u64(0), last = u64(0)
      for i, count in [shares % 17, shares / 17 % 17, shares / 289, top_count] {
        ones = (u64(1) << count) - 1
        first |= ones << (16 * i)
        last |= (ones << (16 - count)) << (16 * i)
      }

      expect decode(encode(first)) == first and decode(encode(last)) == last
    }
  }
}

test "any number below the limit is some block's number" (count: Count, seed: u32) {
  var rng = random.new(seed)
  code = Code { count, number: rng.below(choose[64][count]) }
  expect encode(decode(code)) == code
}

test "a piece knows where it starts, and the ones before it" (bits: u64) {
  for position in 0..64 {
    piece = encode(bits).piece_at(position)
    expect piece.start == position / 16 * 16
    expect piece.bits == u16.wrap(bits >> piece.start)
    expect piece.ones_before == (bits & ((u64(1) << piece.start) - 1)).count_ones()
  }
}
