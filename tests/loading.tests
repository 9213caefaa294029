import rrr { BitVector, LoadError, expect_same }
import ./examples { coded_row, saved, short_row }
import ./model { Stored }
import ./rows { Part, joined, row }

// Its stretches are plain, listed, coded with one plane, and short and plain.
fn mixed_row() -> List<Bool> {
  List.filled_by(3372, i => match i / 1024 {
    0 => i % 2 == 0
    1 => i == 1500
    2 => i % 16 == 0
    else => true
  })
}

fn with_right_checksum(bytes: [u8]) -> List<u8> { model.with_checksum(bytes[..bytes.size - 4]) }

fn expect_refused(bytes: [u8], reason: LoadError) {
  expect BitVector.load(bytes) fails found and found == reason
  expect BitVector.load_first(bytes) fails first and first == reason
}

test "a loaded vector answers as the original did" {
  loaded = BitVector.load(saved(short_row))
  expect loaded.size == 5 and loaded.ones == 3 and loaded.rank_ones(3) == 2
  expect loaded.select_one(2) == 4 and loaded.select_one(3) is none and loaded.select_zero(1) == 3
  expect loaded.has_same_bits(BitVector.of_bools(short_row))

  mixed = BitVector.load(saved(mixed_row()))
  expect mixed.size == 3372 and mixed.ones == 877 and mixed.rank_ones(3072) == 577
  expect mixed.select_one(512) == 1500
  expect mixed.select_zero(2494) == 3071 and mixed.select_zero(2495) is none
}

test "the empty vector loads" {
  loaded = BitVector.load(saved([]))
  expect loaded.size == 0 and loaded.select_one(0) is none and loaded.select_zero(0) is none
}

// The long gap gives it hints, and a second group of samples.
test "a loaded vector has the original's bytes, samples and hints" (
  parts: [Part; 3],
  has_gap: Bool,
) {
  vector = BitVector.of_bools(row(:zeros, 40_000 * Int(has_gap), 0) + joined(parts))
  expect_same(BitVector.load(vector.save()), vector)
}

test "vectors that are end to end load in turn" {
  rows: List<List<Bool>> = [copy short_row[..], [], mixed_row()]
  bytes = rows.flat_map(bits => saved(bits)) + [0, 0, 0]
  var at = 0
  for bits in rows {
    (loaded, used) = BitVector.load_first(bytes[at..])
    expect loaded.has_same_bits(BitVector.of_bools(bits)) and used == saved(bits).size
    at += used
  }

  expect bytes.size - at == 3
}

test "loading exactly one refuses extra bytes, but tells of damage first" {
  var bytes = saved(mixed_row()) + [0, 0, 0]
  expect BitVector.load(bytes) fails :extra_bytes(3)
  bytes[30] ^= 1
  expect_refused(bytes, :damaged)
}

test "bytes that disagree with the mark aren't a saved vector, however few" {
  expect_refused("These bytes are only some ordinary text.", :not_a_saved_vector)
  for agreeing in 0..4 {
    expect_refused(saved([])[..agreeing] + [0], :not_a_saved_vector)
  }
}

test "an unknown version is refused as that, whatever follows it" {
  var bytes = saved(mixed_row())
  bytes[4] += 1
  expect_refused(bytes, :unknown_version(2))
  expect_refused(with_right_checksum(bytes), :unknown_version(2))
  expect_refused(bytes[..5], :unknown_version(2))
  expect_refused(bytes[..4] + [0], :unknown_version(0))
}

test "every proper beginning is cut short, even if it's also damaged" {
  var bytes = saved(mixed_row())
  if each(false, true) { bytes[21] = 0xff }
  for size in 0..bytes.size { expect_refused(bytes[..size], :cut_short) }
}

test "a length that five bits couldn't have is damaged, once there are 25 bytes" {
  var bytes = saved(short_row)
  bytes[10] = 1
  expect bytes.size == 27
  expect_refused(bytes, :damaged)
  expect_refused(bytes + List.filled(1_000_000, u8(0)), :damaged)
  expect_refused(bytes[..25], :damaged)
  expect_refused(bytes[..24], :cut_short)
}

test "a length of 26 is damaged for no bits, and waited for only until it comes for one bit" {
  var bytes = saved([])
  expect bytes.size == 25
  bytes[5] = 26
  expect_refused(bytes, :damaged)
  bytes[13] = 1
  expect_refused(bytes, :cut_short)
  expect_refused(bytes + [0], :damaged)
}

fn with_header(bytes: [u8], length: u64, size: u64) -> List<u8> {
  var changed = copy bytes
  changed.store_le64(5, length)
  changed.store_le64(13, size)
  changed
}

test "a raised length is cut short only while plain stretches could fill it" {
  bytes = saved(coded_row())
  expect bytes.size == 47
  expect_refused(with_header(bytes, 283, 2048), :cut_short)
  expect_refused(with_header(bytes, 284, 2048), :damaged)
  expect_refused(with_header(bytes, 283, (1 << 56) + 1), :damaged)
}

test "the longest length that's waited for is that of a row with every stretch plain" (size: u16) {
  bits = List.filled(Int(size) % 5000 + 1, false)
  longest = model.framed(u64(bits.size), bits.chunks(1024).map(stretch => model.plain(stretch)))
  expect_refused(longest[..25], :cut_short)
  expect_refused(with_header(longest[..25], u64(longest.size + 1), u64(bits.size)), :damaged)
}

test "the largest size is waited for, and so is a length that's too short for its size" {
  longest: u64 = 25 + (1 << 46) + (1 << 53)
  expect_refused(with_header(saved([]), longest, 1 << 56), :cut_short)
  expect_refused(with_header(saved([]), longest + 1, 1 << 56), :damaged)
  expect_refused(with_header(saved([]), u64.max_value(), 1 << 56), :damaged)
  expect_refused(with_header(saved([]), 26, 1 << 56), :cut_short)
}

test "every change of one byte is refused" {
  original = saved(mixed_row())

  // With more bytes behind it, a raised length isn't just cut short.
  var bytes = original + original
  for at in 0..original.size {
    for change in 1..=255 {
      bytes[at] = original[at] ^ u8(change)
      expect BitVector.load(bytes[..original.size]) fails _
      expect BitVector.load_first(bytes[..original.size]) fails _
      expect BitVector.load_first(bytes) fails _
    }

    bytes[at] = original[at]
  }
}

test "a person can read each reason" {
  reasons: List<LoadError> = [
    :not_a_saved_vector,
    :unknown_version(2),
    :cut_short,
    :damaged,
    :extra_bytes(1),
    :extra_bytes(3),
  ]
  expect reasons.map(reason => "{reason}") == [
    "the bytes aren't a saved vector",
    "the saved vector has an unknown format version, 2",
    "the saved vector is cut short",
    "the saved vector is damaged",
    "the saved vector is followed by 1 extra byte",
    "the saved vector is followed by 3 extra bytes",
  ]
}

// The rest of these are forgeries, whose checksums are right.

fn expect_damaged(size: u64, stretches: [Stored]) {
  expect_refused(model.framed(size, stretches), :damaged)
}

fn ones_at(positions: [Int]) -> List<Bool> { List.filled_by(1024, i => positions.has(i)) }

test "a stretch that's plain and should be coded, or the reverse, is damaged" {
  var stretches = model.stretches(mixed_row())
  expect BitVector.load(model.framed(3372, stretches)).ones == 877
  stretches[1] = model.plain(mixed_row()[1024..2048])
  expect_damaged(3372, stretches)

  expect_damaged(5, [model.in_planes(short_row, false, 2)])
  expect_damaged(5, [model.listed(short_row, false)])

  // This takes two bytes either way.
  expect_damaged(16, [model.listed([true], false)])
}

test "a one beyond the end is damaged" {
  expect_damaged(5, [model.plain(short_row[..] + [false, false, true])])
  expect_damaged(1000, [model.listed(ones_at([1000]), false)])
  expect_damaged(1000, [model.in_planes(ones_at([1022, 1023]), false, 2)])
}

test "the right bits in any other coding are damaged" {
  half = List.filled_by(1024, i => i < 512)
  var spare_bit_set = model.in_planes(ones_at([5, 6]), false, 2)
  spare_bit_set.bytes[16] |= 0x80
  for stored in [
    spare_bit_set,
    model.in_planes(ones_at([]), false, 0),
    model.in_planes(ones_at([5]), false, 1),
    model.in_planes(ones_at([5, 6]), false, 3),
    model.in_planes(half, true, 5),
    model.listed(ones_at([5, 6]), false),
    Stored { form: 2, bytes: [99, 0, 5, 0] },
    Stored { form: 2, bytes: [5, 0, 5, 0] },
  ] {
    expect_damaged(1024, [stored])
  }
}

test "only two forms take no bytes" {
  for form in 0..256 {
    if form is not 0 | 16 { expect_damaged(1024, [Stored { form: u8(form), bytes: [] }]) }
  }
}

test "bytes left over after the last stretch are damage" {
  expect_damaged(1024, [Stored { form: 0, bytes: [0] }])
  expect_damaged(0, [Stored { form: 0, bytes: [] }])
}

test "a size that the bytes couldn't hold is damaged" {
  size: u64 = each(1 << 20, 1 << 56, (1 << 56) + 1, 1 << 63, u64.max_value())
  expect_damaged(size, model.stretches(mixed_row()))
}

test "a length that leaves no room for the header is damaged" {
  for length in 0..25 {
    var bytes = saved([])
    bytes.store_le64(5, u64(length))
    if length >= 17 {
      bytes[..length].copy_from(with_right_checksum(bytes[..length]))
    }

    expect_refused(bytes, :damaged)
  }
}

test "a forgery loads only if it's what its bits save to" (
  parts: [Part; 2],
  changes: [(u16, u8); 8],
) {
  original = saved(joined(parts))
  for (at, change) in changes {
    var bytes = copy original
    bytes[Int(at) % bytes.size] ^= change
    forged = with_right_checksum(bytes)
    loaded = BitVector.load(forged) catch _ { continue }
    expect loaded.save() == forged
    expect model.saved(List.filled_by(loaded.size, i => loaded.get(i) == true)) == forged
  }
}
