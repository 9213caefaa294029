import rrr { BitVector, Builder }
import sim
import tasks
import ./examples { short_row }
import ./rows { Part, Texture, joined, row }
import ./scanning { expect_scan_agrees }

fn expect_holds(bits: [Bool]) { expect_scan_agrees(BitVector.of_bools(bits), bits) }

test "ranks, worked by hand" {
  vector = BitVector.of_bools(short_row)
  expect [0, 1, 2, 3, 4, 5].map(position => vector.rank_ones(position)) == [0, 0, 1, 2, 2, 3]
  expect [0, 1, 2, 3, 4, 5].map(position => vector.rank_zeros(position)) == [0, 1, 1, 1, 2, 2]
}

test "selects, worked by hand" {
  vector = BitVector.of_bools(short_row)
  expect vector.select_one(0) == 1 and vector.select_one(1) == 2 and vector.select_one(2) == 4
  expect vector.select_zero(0) == 0 and vector.select_zero(1) == 3

  // The last block is padded with zeros, which mustn't be found.
  expect vector.select_one(3) is none and vector.select_zero(2) is none
  for n in [Int.min_value(), Int.max_value()] {
    expect vector.select_one(n) is none and vector.select_zero(n) is none and vector.get(n) is none
  }
}

test "every row of up to 9 bits matches a scan" {
  for size in 0..=9 {
    for value in 0..1 << size {
      expect_holds(List.filled_by(size, i => (value >> i) & 1 == 1))
    }
  }
}

test "rows of mixed textures match a scan" (parts: [Part; 4]) { expect_holds(joined(parts)) }

test "rows that end at the edge of a block, a word, a half or a stretch match a scan" {
  texture: Texture = each(:zeros, :ones, :few_ones, :few_zeros, :runs, :scattered(50))
  for edge in [16, 64, 512, 1024, 2048, 4096] {
    for size in edge - 1..=edge + 1 { expect_holds(row(texture, size, size)) }
  }
}

// All ones gives a sample its largest count, and plain stretches give it its largest offset.
test "rows that cross a group of samples match a scan" {
  texture: Texture = each(:ones, :few_ones, :scattered(10), :scattered(50))
  expect_holds(row(texture, 65_536 + each(0, 2100), 1))
}

// Many stretches then have the same total, and hints are far apart or all in one stretch.
test "rows with long gaps between their ones, or their zeros, match a scan" {
  gap = row(:zeros, 40_000, 0)
  bits = gap + [true] + gap + row(:scattered(50), 3000, 0) + gap + [true] + gap
  is_flipped = each(false, true)
  expect_holds(bits.map(bit => bit != is_flipped))
}

// A select's guess is then too far out for a window of samples. Their low bits repeat after 32
// stretches of ones, so only the full total shows that.
test "rows whose clusters mislead a select's first guess match a scan" {
  bit = each(false, true)
  var builder = Builder.new(), starts = List<Int>()
  for gap in [700_000, 3, 2_000_000, 40_000] {
    builder.add_run(not bit, gap)
    starts.push(builder.size)
    builder.add_run(bit, 70_000)
  }

  vector = builder.finish()
  for n in 0..4 * 70_000 by 97 {
    found = if bit { vector.select_one(n) } else { vector.select_zero(n) }
    expect found == starts[n / 70_000] + n % 70_000
  }
}

test "a rank outside the vector is the caller's mistake" {
  vector = BitVector.of_bools(short_row)
  position = each(-1, 6)
  sim.allow_panics(2)
  expect tasks.isolated(() => vector.rank_ones(position)) fails tasks.StopReport { .. }
  expect tasks.isolated(() => vector.rank_zeros(position)) fails tasks.StopReport { .. }
}
