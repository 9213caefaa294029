// The two rows that FORMAT.md gives as examples, and a short way to save a row.

import rrr { BitVector }

pub const short_row = [false, true, true, false, true]

// It has 2,048 bits. Its first stretch has two planes, and its second is flipped and listed.
pub fn coded_row() -> List<Bool> {
  List.filled_by(2048, i => i is 5 | 158 | 159 or (i >= 1024 and i != 1500))
}

pub fn saved(bits: [Bool]) -> List<u8> { BitVector.of_bools(bits).save() }
