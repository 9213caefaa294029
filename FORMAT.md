# The format of a saved vector, version 1
A row of bits has exactly one saved form, and loading refuses any other. So a writer has no choices to make: it has to follow every rule here.

Numbers of several bytes are unsigned and little-endian. Wherever bits are packed into bytes, bit i goes in byte i / 8, where it's worth 2^(i % 8), and zeros fill out the last byte. Everything counts from 0.

| Offset | Bytes | What |
|-:|-:|-|
| 0 | 4 | The mark: `89 52 52 52`, which is 0x89 and then "RRR" |
| 4 | 1 | The version: 1 |
| 5 | 8 | L, the length of the whole saved vector in bytes, including the mark and the checksum |
| 13 | 8 | The vector's size in bits, at most 2^56 |
| 21 | S | Each stretch's form, in order. S is the size divided by 1,024, rounded up |
| 21 + S | L − 25 − S | Each stretch's bytes, in order, with nothing between them |
| L − 4 | 4 | The CRC-32 of the L − 4 bytes before it |

The CRC-32 is that of gzip, PNG and zlib, which gives 0xCBF43926 for the text "123456789". Every later version will have the same mark, and its version in the same place.

## Stretches
Cut the row into *stretches* of 1,024 bits. The last may be shorter, but isn't empty. Each is stored in one of three ways, which its form names.

| Form | The stretch is | Its bytes |
|-|-|-|
| 15 | plain | Its own bits, packed. That's 128 bytes, or for a short one, its length divided by 8 and rounded up |
| n, from 0 to 4, plus 16 if flipped | listed | The position of each of its n ones, from lowest to highest, in 2 bytes each |
| 8 + p, from 9 to 13, plus 16 if flipped | coded with p planes | The planes, and then the pattern numbers, packed |

To store a stretch:
1. If it's short, fill it out to 1,024 bits with zeros.
2. If it now has more than 512 ones, it's *flipped*: invert all 1,024 bits. From here on, its ones are those after flipping.
3. Cut it into 64 *blocks* of 16 bits. A block's *count* is its number of ones. Its *value* is the number in which its bit i is worth 2^i. Its *pattern number* is how many smaller values have the same count.
4. If the stretch has at most 4 ones, and no block has more than one, list it.
5. Otherwise p is the number of bits in the largest count, so 1 for a count of 1, and 5 for 16. Write p *planes* of 64 bits, in which bit b of plane k is bit k of block b's count. Then write each block's pattern number in turn, lowest bit first, in as many bits as the table below gives for its count.
6. If that took fewer bytes than storing the stretch plain would, keep it. Otherwise, even in a tie, store the stretch plain, as it was before step 1.

| Count | 0, 16 | 1, 15 | 2, 14 | 3, 13 | 4, 12 | 5, 11 | 6, 10 | 7, 9 | 8 |
|-|-|-|-|-|-|-|-|-|-|
| Bits in its pattern number | 0 | 4 | 7 | 10 | 11 | 13 | 13 | 14 | 14 |

## Examples
The bits 0, 1, 1, 0, 1 are one plain stretch:

    89525252 01 1b00000000000000 0500000000000000 0f 16 fbf1d57a

This row of 2,048 bits has ones at 5, 158 and 159, and everywhere from 1,024 on but at 1,500. Its first stretch has two planes, and the pattern numbers 5 and 119. Its second is flipped, and lists position 476.

    89525252 01 2f00000000000000 0008000000000000 0a 11
    0100000000000000 0002000000000000 7507 dc01 6d13e605
