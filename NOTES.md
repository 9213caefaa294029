# Notes

## Open questions
- SPEC.md doesn't say whether "the thousandth one" counts from 0 or from 1. Here it counts from 0,
  as a list's indexes do, so the thousandth one is `select_one(999)`.
- SPEC.md doesn't ask for a way to save a vector, so there's no file format.
- SPEC.md doesn't say how hard to try before deciding that a stretch "wouldn't shrink". Here only its
  rarer bit is tried, once it's filled out to 1,024 bits with zeros. Trying the other bit too would
  save 8 bytes in a few stretches, and make building slower. Filling out with the commoner bit would
  save some 40 bytes in a vector that ends in ones: 300 ones now take 38 bytes, and 300 zeros none.

## Rules that must always hold
1. I get back every bit that I put in, and no others.
2. The number of ones, or of zeros, before any position is what a plain scan would count.
3. The position of any one, or of any zero, is where a plain scan would find it.
4. If I ask for a one or a zero beyond the last, I'm told that there is none.
5. A stretch is coded only when that's smaller than storing it plain, so coding never costs me space.
6. The report accounts for every byte that the vector stores, and counts none twice.

## Other rules
- A stretch that would take as many bytes coded as plain stays plain. Its sample is the same size
  either way, so it isn't part of the comparison.
- A report's percentages are of the uncompressed size, and an empty vector's report has none.
- Where a stretch lists its blocks, a report puts one of each block's two bytes under counts, and the
  other under pattern numbers.
- A report's total leaves out the BitVector record, the allocator's rounding and the shared tables.
