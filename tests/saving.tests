import codec
import rrr { BitVector, Builder }
import ./examples { coded_row, saved, short_row }
import ./model
import ./rows { Part, joined }

// Saved by a separate program that was written from FORMAT.md. Never save it again: if a test of it
// fails, the format has changed, and users' vectors no longer load.
const version_1_hex: Str = embed "version_1.hex"

fn from_hex(hex: Str) -> List<u8> {
  codec.from_hex(hex.words().list().join("")) else panic("that isn't hex")
}

// The bits of version_1.hex. They have every form, every count, and a short last stretch.
fn row_of_every_form() -> List<Bool> {
  var bits = List<Bool>()
  for is_flipped in [false, true] {
    for listed in 0..=4 {
      bits += List.filled_by(1024, i => (i % 250 == 7 and i / 250 < listed) != is_flipped)
    }

    for most in [1, 3, 7, 15, 16] {
      bits += List.filled_by(1024, i => (i < 272 and i * 7 % 16 < min(i / 16, most)) != is_flipped)
    }
  }

  bits + List.filled_by(1024 + 77, i => i % 3 == 0)
}

test "the examples in FORMAT.md" {
  expect saved(short_row)
    == from_hex("89525252 01 1b00000000000000 0500000000000000 0f 16 fbf1d57a")

  expect saved(coded_row()) == from_hex("""
    89525252 01 2f00000000000000 0008000000000000 0a 11
    0100000000000000 0002000000000000 7507 dc01 6d13e605
    """)
}

test "saving still writes version 1, in every form" {
  bytes = from_hex(version_1_hex)
  expect saved(row_of_every_form()) == bytes and model.saved(row_of_every_form()) == bytes
  expect Set.of(bytes[21..21 + 22]).size == 21
}

test "loading still reads version 1, in every form" {
  loaded = BitVector.load(from_hex(version_1_hex))
  expect List.filled_by(loaded.size, i => loaded.get(i) == true) == row_of_every_form()
}

test "the opposite of every form is saved as FORMAT.md says" {
  opposite = BitVector.load(from_hex(version_1_hex)).opposite()
  expect opposite.save() == model.saved(row_of_every_form().map(bit => not bit))
}

test "saving follows FORMAT.md, in no more bytes than the report's total" (parts: [Part; 3]) {
  bits = joined(parts)
  vector = BitVector.of_bools(bits)
  expect vector.save() == model.saved(bits) and vector.save().size <= vector.report().total_bytes()
}

test "saving follows FORMAT.md on either side of a tie" {
  for ones in 511..=513 {
    bits = List.filled_by(1024, i => i < ones)
    expect saved(bits) == model.saved(bits)
  }

  for size in [0, 1, 16, 17, 136, 137] {
    for ones in 0..=2 {
      bits = List.filled_by(size, i => i < ones)
      expect saved(bits) == model.saved(bits)
    }
  }
}

test "a row saves to the same bytes, however it was built" {
  var singly = Builder.new(), in_runs = Builder.new()
  for _ in 0..1_000_000 { singly.add(false) }
  in_runs.add_run(false, 1_000_000)
  for bit in [true, false, true] {
    singly.add(bit)
    in_runs.add_run(bit, 1)
  }

  vector = BitVector.of_words(List.filled(1_000_000 / 64, u64(0)) + [~u64(0b010)], 1_000_003)
  bytes = vector.save()
  expect singly.finish().save() == bytes and in_runs.finish().save() == bytes
  expect bytes.size <= vector.report().total_bytes()

  loaded = BitVector.load(bytes)
  expect loaded.select_one(1) == 1_000_002 and loaded.report() == vector.report()
}
