import rrr { BitVector, Builder, expect_same, max_size }
import sim
import tasks
import ./rows { Part, PartLength, joined, row, to_words }
import ./scanning { expect_scan_agrees }

test "words give the same vector as Bools, whatever follows the last bit" (
  parts: [Part; 2],
  cut: u8,
) {
  bits = joined(parts)
  size = max(bits.size - cut, 0)
  expect_same(BitVector.of_words(to_words(bits), size), BitVector.of_bools(bits[..size]))
}

type BitCount = Int where 0 <= it <= 64
type Step = one(Bool) | several(u64, BitCount) | run(Bool, PartLength)

test "a builder keeps the bits in the order that they were added" (steps: [Step; 8]) {
  var builder = Builder.new(), bits = List<Bool>()
  for step in steps {
    match step {
      :one(bit) => {
        builder.add(bit)
        bits.push(bit)
      }
      :several(word, count) => {
        builder.add_bits(word, count)
        for i in 0..count { bits.push((word >> i) & 1 == 1) }
      }
      :run(bit, count) => {
        builder.add_run(bit, count)
        bits.grow_by(count, bit)
      }
    }
  }

  expect_scan_agrees(builder.finish(), bits)
}

test "a word can cross the end of a stretch at any bit" {
  word: u64 = 0xc3a5_0ff0_1234_5679
  word_bits = List.filled_by(64, i => (word >> i) & 1 == 1)
  for lead in 2048 - 64..=2048 {
    var builder = Builder.new()
    builder.add_run(true, lead)
    builder.add_bits(word, 64)
    expect_same(builder.finish(), BitVector.of_bools(row(:ones, lead, 0) + word_bits))
  }
}

test "a run can start and end on either side of the edge of a word or a stretch" {
  for lead in [0, 1, 63, 64, 65, 1023, 2047, 2048] {
    for count in [0, 1, 63, 64, 65, 1024, 2047, 2048, 4097] {
      var builder = Builder.new()
      builder.add_run(false, lead)
      builder.add_run(true, count)
      builder.add(false)
      bits = row(:zeros, lead, 0) + row(:ones, count, 0) + [false]
      expect_same(builder.finish(), BitVector.of_bools(bits))
    }
  }
}

test "a copy of a builder carries on apart from the original" {
  var original = Builder.new()
  original.add_run(false, 1022)
  original.add(true)
  var copied = copy original
  original.add_run(true, 2)
  copied.add_run(false, 3)

  (first, second) = (original.finish(), copied.finish())
  expect first.size == 1025 and first.ones == 3
  expect first.select_one(2) == 1024 and first.select_zero(1022) is none
  expect second.size == 1026 and second.ones == 1 and second.select_zero(1022) == 1023
}

fn size_after(step: fn(edit Builder)) -> Size {
  var builder = Builder.new()
  step(edit builder)
  builder.size
}

test "asking to add bits that aren't there is the caller's mistake" {
  count = each(-1, 65)
  sim.allow_panics(3)
  expect tasks.isolated(() => BitVector.of_words([0], count).size) fails tasks.StopReport { .. }
  expect tasks.isolated(() => size_after((edit b) => b.add_bits(0, count))) fails tasks.StopReport {
    ..,
  }

  expect tasks.isolated(
    () => size_after((edit b) => b.add_run(true, -count.abs()))
  ) fails tasks.StopReport { .. }
}

test "a run that would make a vector too long is refused at once" {
  sim.allow_panics(1)
  expect tasks.isolated(() => size_after((edit b) => {
    b.add(true)
    b.add_run(false, max_size)
  })) fails tasks.StopReport { .. }
}
