# Notes

## Open questions
- In a report, does an "amount" include its unit? I took it to, so "1 byte" ends in the same column as
  "212 bytes", and its digit is one column to the right of the others' last digits.

## Rules that must always hold
1. I get back every bit that I put in, and no others.
2. The number of ones, or of zeros, before any position is what a plain scan would count.
3. The position of any one, or of any zero, is where a plain scan would find it.
4. If I ask for a one or a zero beyond the last, I'm told that there is none.
5. A stretch is coded only when that's smaller than storing it plain, so coding never costs me space.
6. The report accounts for every byte that the vector stores, and counts none twice.
7. Loading what I saved gives me back exactly my bits, in this release or any later one.
8. Whatever bytes I load, it never panics or hangs. Either it refuses them, or it gives a vector that
   keeps all these rules and saves to exactly the bytes that were read.
9. Two vectors compare as the same, and save to the same bytes, exactly when they hold the same bits.
10. A saved vector is never larger than its report's total.
11. A saved vector with any one byte changed is refused, and every proper beginning of one is refused
    as cut short.
12. Loading takes time and memory in proportion to the bytes that it reads, whatever size they claim.
    Saving, loading, comparing and taking the opposite never expand the whole row.
13. The opposite of a vector has its size, and differs from it at every position. It's a vector like
    any other, so it keeps all these rules.
14. Asking for the opposite never changes the original.
15. Making a vector, in any way, never needs more than a quarter over its report's total, plus 4 MB.
    That leaves out what the call is given. A finished vector keeps no spare room.
16. Once there are 25 bytes, "cut short" never has me wait for more than the header's size would save
    to with every stretch plain, or for a size over 2^56 bits.
17. Selects have no sudden step in speed at 2^38 bits, or at any larger size.

## Other rules
- A header whose length is too small for its size is still cut short until that many bytes have come,
  and then it's damaged.
- A stretch that would take as many bytes coded as plain stays plain. Its sample is the same size
  either way, so it isn't part of the comparison.
- A report's percentages are of the uncompressed size, and an empty vector's report has none.
- A report says "1 bit" and "1 byte". Its amounts end in one column, and its percentages in another.
  A column is widened only when something wouldn't fit in it.
- Where a stretch lists its blocks, a report puts one of each block's two bytes under counts, and the
  other under pattern numbers.
- A report's total leaves out the BitVector record, the allocator's rounding and the shared tables.
- An opposite is stored just as a builder would store its bits (rule 9), so it can take more or fewer
  bytes than the original. Only a short last stretch, or one with exactly 512 ones, changes size.
