// What goes around a saved vector's stretches: a header before them, and a checksum after.
// FORMAT.md describes it.

import crc

const mark: [u8; 4] = [0x89, 'R', 'R', 'R']
const version: u8 = 1

// Where the header's other fields are.
const version_at = 4
const length_at = 5
const size_at = 13

const header_bytes = 21
const checksum_bytes = 4
pub const fixed_bytes = header_bytes + checksum_bytes

// A vector's size in bits, each stretch's form, and the stretches' bytes, end to end.
pub data Contents { size: Size, forms: [u8], stretches: [u8] }

pub fn Contents.framed_size(self) -> Size { fixed_bytes + @forms.size + @stretches.size }

pub fn write(contents: Contents) -> List<u8> {
  claim never panics

  var bytes = List<u8>()
  bytes.reserve_exact(contents.framed_size())
  bytes.extend(mark)
  bytes.push(version)
  bytes.put_le64(u64(contents.framed_size()))
  bytes.put_le64(u64(contents.size))
  bytes.extend(contents.forms)
  bytes.extend(contents.stretches)
  checksum = crc.crc32(0, bytes)
  bytes.put_le32(checksum)
  bytes
}
