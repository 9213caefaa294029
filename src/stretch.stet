// Stores a stretch of up to 64 blocks, coded if that's smaller and otherwise plain, and answers
// queries within it.
//
// A plain stretch is its bits, lowest first. A coded one has two parts:
//
//   counts   each block's count, in as few bits as the largest needs. They're stored as planes of
//            8 bytes, so that vector code can unpack them all at once: bit b of plane p is bit p of
//            block b's count
//   numbers  each block's pattern number, in as many bits as its count calls for, lowest bit first
//
// Where at most four blocks have a count of 1 and the rest have 0, a coded stretch just lists those
// blocks. Each takes 2 bytes: 16 times its index, plus its pattern number.
//
// Every form is padded with zeros to a whole byte. A stretch that has more ones than zeros is
// flipped before it's coded, which keeps its counts small. A short one is first filled out with
// zeros, which count toward that and are coded too.
//
// This file has the sizes and the helpers that all of these share. The rest is in src/stretch/:
//
//   form, choosing, writing   what a form is, which one a stretch gets, and how it's stored
//   queries                   get, rank and select, which pass each form on to its own file
//   plain, listed, packed     the queries on each form
//   block_totals              the sums that lead a packed stretch's query to its block
//   running_totals            the vector arithmetic that plain and packed selects share
//   expanding, inverting      a stored stretch's words, and the bytes of its opposite
//   layout                    what the bytes have to be, in words that only claims use

part stretch/layout, stretch/form, stretch/choosing, stretch/writing
part stretch/queries, stretch/plain, stretch/listed, stretch/packed, stretch/block_totals
part stretch/expanding, stretch/inverting, stretch/running_totals
part proofs/counting, proofs/choosing, proofs/writing, proofs/reading, proofs/unpacking
part proofs/one_way, proofs/expanding, proofs/inverting

import masks
import ./block
import ./broadword
import ./pile { Pile }

pub const blocks = 64
pub const size = blocks * block.size
pub const word_count = size / 64

pub const plain_bytes = size / 8
pub const plane_bytes = blocks / 8

// Queries load this many bytes from a stretch's start, however short it is, so that many have to
// follow the last stretch. They have to be zeros, since a short plain stretch is counted as if it
// were whole. The 4 is because a number is loaded as 4 bytes.
pub const padding = plain_bytes + 4

pub type Length = Int where 1 <= it <= size
pub type Position = Int where 0 <= it < size
pub type Ones = Int where 0 <= it <= size
pub type Words = [u64; word_count]

// A byte for each block.
type PerBlock = [u8; blocks]

// Returns how many of `length` bits equal `bit`, given how many are ones.
pub inline fn matching(bit: Bool, length: Int, ones: Int) -> Int {
  proved require length >= 0 and ones >= 0

  if bit { ones } else { length - ones }
}

pub inline fn count_ones(words: Words) -> Ones {
  claim result == count_to(words, true, size)

  var ones = 0
  for w in 0..word_count {
    proof count_of_word(words, w)
    ones += words[w].count_ones()
  }

  ones
}

inline fn count_blocks(words: Words, is_flipped: Bool) -> PerBlock {
  claim every b in 0..blocks { result[b] == block_count(words, not is_flipped, b) }

  stored = to_bytes(words, is_flipped)
  var counts = [u8(0); blocks]
  for b in 0..blocks { counts[b] = u8(stored.load_le16(2 * b).count_ones()) }
  counts
}

inline fn to_bytes(words: Words, is_flipped: Bool) -> [u8; plain_bytes] {
  claim every b in 0..blocks {
    result.load_le16(2 * b) == block_of(words, not is_flipped, b)
  }

  claim is_flipped or is_plain(result, words)

  flip = broadword.filled(is_flipped)
  var bytes = [u8(0); plain_bytes]
  for w in 0..word_count {
    invariant has_words(bytes, words, not is_flipped, w)

    prove words[w] ^ flip == if is_flipped { ~words[w] } else { words[w] }
    bytes.store_le64(8 * w, words[w] ^ flip)
  }

  proof words_as_bytes(bytes, words, not is_flipped)
  bytes
}
