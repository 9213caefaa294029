// What goes around a saved vector's stretches: a header before them, and a checksum after.
// FORMAT.md describes it.

import crc
import ./stretch

const mark: [u8; 4] = [0x89, 'R', 'R', 'R']
const version: u8 = 1

// Where the header's other fields are.
const version_at = 4
const length_at = 5
const size_at = 13

const header_bytes = 21
const checksum_bytes = 4
pub const fixed_bytes = header_bytes + checksum_bytes

// Why some bytes were refused. Loading gives the first of these that applies.
pub type LoadError =
  | not_a_saved_vector
  | unknown_version(u8)
  | cut_short
  | damaged
  | extra_bytes(Size)

pub LoadError is Shown {
  fn text(self) -> Text {
    match self {
      :not_a_saved_vector => "the bytes aren't a saved vector"
      :unknown_version(found) => "the saved vector has an unknown format version, {found}"
      :cut_short => "the saved vector is cut short"
      :damaged => "the saved vector is damaged"
      :extra_bytes(count) =>
        "the saved vector is followed by {count.with_noun("extra byte", "extra bytes")}"
    }
  }
}

// A vector's size in bits, each stretch's form, and the stretches' bytes, end to end.
pub data Contents { size: Size, forms: [u8], stretches: [u8] }

pub fn Contents.framed_size(self) -> Size { fixed_bytes + @forms.size + @stretches.size }

pub fn write(contents: Contents) -> List<u8> {
  claim never panics

  var bytes = List<u8>()
  bytes.reserve_exact(contents.framed_size())
  bytes.extend(mark)
  bytes.push(version)
  bytes.put_le64(u64(contents.framed_size()))
  bytes.put_le64(u64(contents.size))
  bytes.extend(contents.forms)
  bytes.extend(contents.stretches)
  checksum = crc.crc32(0, bytes)
  bytes.put_le32(checksum)
  bytes
}

// Finds the contents at the front of some bytes. It doesn't look at what the stretches hold.
pub fn read(bytes: [u8]) -> Contents fails LoadError {
  claim never panics

  if not mark.starts_with(bytes.first_items(mark.size)) { fail :not_a_saved_vector }
  if bytes.get(version_at) is some(found) and found != version { fail :unknown_version(found) }
  if bytes.size < fixed_bytes or bytes.load_le64(length_at) > u64(bytes.size) { fail :cut_short }

  end = Int(bytes.load_le64(length_at)) - checksum_bytes
  if end < header_bytes or bytes.load_le32(end) != crc.crc32(0, bytes[..end]) { fail :damaged }

  // Each stretch takes at least its form's byte, so the bytes limit the size that they can claim.
  size = Size.of(bytes.load_le64(size_at)) else fail :damaged
  start = header_bytes + size.ceil_div(stretch.size)
  if start > end { fail :damaged }
  Contents { size, forms: bytes[header_bytes..start], stretches: bytes[start..end] }
}
