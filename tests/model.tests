// A slow writer of saved vectors that follows FORMAT.md, and shares no code with the package. Tests
// compare `save` with it, and use it to forge what `save` wouldn't write.

import crc

pub data Stored { form: u8, bytes: List<u8> }

const number_widths = [0, 4, 7, 10, 11, 13, 13, 14, 14, 14, 13, 13, 11, 10, 7, 4, 0]

pub fn saved(bits: [Bool]) -> List<u8> { framed(u64(bits.size), stretches(bits)) }

pub fn framed(size: u64, all: [Stored]) -> List<u8> {
  body = all.map(stored => stored.form) + all.flat_map(stored => stored.bytes)
  var bytes: List<u8> = [0x89, 'R', 'R', 'R', 1]
  bytes.put_le64(u64(25 + body.size))
  bytes.put_le64(size)
  with_checksum(bytes + body)
}

pub fn with_checksum(bytes: [u8]) -> List<u8> { bytes + crc.crc32(0, bytes).le_bytes() }

pub fn stretches(bits: [Bool]) -> List<Stored> {
  bits.chunks(1024).map(stretch => {
    is_flipped = stretch.count(bit => bit) > 512
    counts = counts_of(filled_out(stretch, is_flipped))
    can_list = counts.sum() <= 4 and counts.all(count => count <= 1)
    var planes = 0
    while counts.any(count => count >= 1 << planes) { planes += 1 }
    coded = if can_list {
      listed(stretch, is_flipped)
    } else {
      in_planes(stretch, is_flipped, planes)
    }

    if coded.bytes.size < stretch.size.ceil_div(8) { coded } else { plain(stretch) }
  })
}

pub fn plain(stretch: [Bool]) -> Stored { Stored { form: 15, bytes: packed(stretch) } }

pub fn listed(stretch: [Bool], is_flipped: Bool) -> Stored {
  var bytes = List<u8>()
  for position, bit in filled_out(stretch, is_flipped) {
    if bit { bytes.put_le16(u16(position)) }
  }

  Stored { form: u8(bytes.size / 2 + 16 * Int(is_flipped)), bytes }
}

pub fn in_planes(stretch: [Bool], is_flipped: Bool, planes: Int) -> Stored {
  whole = filled_out(stretch, is_flipped)
  counts = counts_of(whole)
  var bits = List.filled_by(64 * planes, i => (counts[i % 64] >> (i / 64)) & 1 == 1)
  for b, count in counts {
    number = pattern_number(whole[16 * b..16 * b + 16])
    for k in 0..number_widths[count] { bits.push((number >> k) & 1 == 1) }
  }

  Stored { form: u8(8 + planes + 16 * Int(is_flipped)), bytes: packed(bits) }
}

fn filled_out(stretch: [Bool], is_flipped: Bool) -> List<Bool> {
  List.filled_by(1024, i => (i < stretch.size and stretch[i]) != is_flipped)
}

fn counts_of(whole: [Bool]) -> List<Int> { whole.chunks(16).map(block => block.count(bit => bit)) }

// For each of the block's ones, this counts the smaller values that first differ from it there.
fn pattern_number(block: [Bool]) -> Int {
  var number = 0, ones = 0
  for position, bit in block {
    if not bit { continue }
    ones += 1
    var ways = 1
    for k in 0..ones { ways = ways * (position - k) / (k + 1) }
    number += ways
  }

  number
}

fn packed(bits: [Bool]) -> List<u8> {
  var bytes = List.filled(bits.size.ceil_div(8), u8(0))
  for i, bit in bits { bytes[i / 8] |= u8(Int(bit)) << (i % 8) }
  bytes
}
