// What goes around a saved vector's stretches: a header before them, and a checksum after.
// FORMAT.md describes it.

part proofs/frame

import crc
import ./stretch

const mark: [u8; 4] = [0x89, 'R', 'R', 'R']
const version: u8 = 1

// Where the header's other fields are.
const version_at = 4
const length_at = 5
const size_at = 13

const header_bytes = 21
const checksum_bytes = 4
pub const fixed_bytes = header_bytes + checksum_bytes

// Why some bytes were refused. Loading gives the first of these that applies.
pub type LoadError =
  | not_a_saved_vector
  | unknown_version(u8)
  | cut_short
  | damaged
  | extra_bytes(Size)

pub LoadError is Shown {
  fn text(self) -> Text {
    match self {
      :not_a_saved_vector => "the bytes aren't a saved vector"
      :unknown_version(found) => "the saved vector has an unknown format version, {found}"
      :cut_short => "the saved vector is cut short"
      :damaged => "the saved vector is damaged"
      :extra_bytes(count) =>
        "the saved vector is followed by {count.with_noun("extra byte", "extra bytes")}"
    }
  }
}

// A vector's size in bits, each stretch's form, and the stretches' bytes, end to end.
pub data Contents { size: Size, forms: [u8], stretches: [u8] }

pub fn Contents.framed_size(self) -> Size { fixed_bytes + @forms.size + @stretches.size }

// What the frame at the front of some bytes says, in words that only claims use.
pub spec fn length_in(bytes: [u8]) -> Int { number_at(bytes, length_at) }
pub spec fn size_in(bytes: [u8]) -> Int { number_at(bytes, size_at) }
pub spec fn forms_in(bytes: [u8]) -> [u8] { between(bytes, header_bytes, stretches_at(bytes)) }

pub spec fn stretches_in(bytes: [u8]) -> [u8] {
  between(bytes, stretches_at(bytes), length_in(bytes) - checksum_bytes)
}

spec fn stretches_at(bytes: [u8]) -> Int {
  header_bytes + (size_in(bytes) + stretch.size - 1) / stretch.size
}

spec fn number_at(bytes: [u8], at: Int) -> Int {
  if 0 <= at and at + 8 <= bytes.size <= 1 << 48 { bytes.load_le64(at) } else { 0 }
}

spec fn between(bytes: [u8], start: Int, end: Int) -> [u8] {
  if 0 <= start <= end <= bytes.size { bytes[start..end] } else { [] }
}

pub spec fn has_wrong_mark(bytes: [u8]) -> Bool {
  any i in 0..min(bytes.size, mark.size) { bytes[i] != mark[i] }
}

pub spec fn other_version(bytes: [u8]) -> u8? {
  if bytes.size > version_at and bytes[version_at] != version { bytes[version_at] } else { none }
}

// No vector is longer than 2^56 bits, or saves to more bytes than it would if every stretch were
// plain.
spec fn could_be_true(bytes: [u8]) -> Bool {
  size_in(bytes) <= 1 << 56
    and length_in(bytes) <= stretches_at(bytes) + (size_in(bytes) + 7) / 8 + checksum_bytes
}

pub spec fn is_cut_short(bytes: [u8]) -> Bool {
  bytes.size < fixed_bytes or (could_be_true(bytes) and bytes.size < length_in(bytes))
}

// Whether the bytes begin with a whole frame, whose checksum is right.
pub spec fn is_intact(bytes: [u8]) -> Bool {
  opaque

  claim if result {
    not has_wrong_mark(bytes) and other_version(bytes) is none and not is_cut_short(bytes)
  }

  if has_wrong_mark(bytes) or other_version(bytes) is not none or is_cut_short(bytes) {
    return false
  }

  end = length_in(bytes) - checksum_bytes
  bytes.size <= 1 << 48
    and could_be_true(bytes)
    and stretches_at(bytes) <= end
    and bytes.load_le32(end) == crc.crc32_of(0, bytes[..end])
}

pub spec fn Contents.are_in(self, bytes: [u8]) -> Bool {
  is_intact(bytes)
    and @size == size_in(bytes)
    and @forms == forms_in(bytes)
    and @stretches == stretches_in(bytes)
    and length_in(bytes) == fixed_bytes + @forms.size + @stretches.size
}

pub spec fn Contents.have_every_form(self) -> Bool {
  @forms.size == (@size + stretch.size - 1) / stretch.size
}

pub fn write(contents: Contents) -> List<u8> {
  proved require contents.have_every_form() and contents.stretches.size <= (contents.size + 7) / 8
  claim never panics
  claim contents.are_in(result) and length_in(result) == result.size

  var bytes = List<u8>()
  bytes.reserve_exact(contents.framed_size())
  bytes.extend(mark)
  bytes.push(version)
  bytes.put_le64(u64(contents.framed_size()))
  bytes.put_le64(u64(contents.size))
  bytes.extend(contents.forms)
  bytes.extend(contents.stretches)
  checksum = crc.crc32(0, bytes)
  bytes.put_le32(checksum)
  bytes
}

// Finds the contents at the front of some bytes. It doesn't look at what the stretches hold.
pub fn read(bytes: [u8]) -> Contents fails LoadError {
  claim never panics
  claim if succeeds { result.are_in(bytes) and result.have_every_form() }
  claim if has_wrong_mark(bytes) {
    fails :not_a_saved_vector
  } else if other_version(bytes) is some(other) {
    fails :unknown_version(told) and told == other
  } else if is_cut_short(bytes) {
    fails :cut_short
  } else if is_intact(bytes) {
    succeeds
  } else {
    fails :damaged
  }

  if not mark.starts_with(bytes.first_items(mark.size)) { fail :not_a_saved_vector }
  if bytes.get(version_at) is some(found) and found != version { fail :unknown_version(found) }
  if bytes.size < fixed_bytes { fail :cut_short }

  // A reader may wait for more bytes when it's told "cut short", so the header is checked first.
  size = Size.of(bytes.load_le64(size_at)) else fail :damaged
  start = header_bytes + size.ceil_div(stretch.size)
  length = bytes.load_le64(length_at)
  if length > u64(start + size.ceil_div(8) + checksum_bytes) { fail :damaged }
  if length > u64(bytes.size) { fail :cut_short }

  end = Int(length) - checksum_bytes
  if end < header_bytes or bytes.load_le32(end) != crc.crc32(0, bytes[..end]) { fail :damaged }

  // Each stretch takes at least its form's byte, so the bytes limit the size that they can claim.
  if start > end { fail :damaged }
  Contents { size, forms: bytes[header_bytes..start], stretches: bytes[start..end] }
}
