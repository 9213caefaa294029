# Notes

## Rules that must always hold
1. I get back every bit that I put in, and no others.
2. Every rank and select, of ones or of zeros, gives what a plain scan would. If I ask for a one or a
   zero beyond the last, I'm told that there is none.
3. A stretch is coded only when that's smaller than storing it plain, so coding never costs me space.
4. The report accounts for every byte that the vector stores, and counts none twice. A saved vector is
   never larger than that total.
5. Two vectors compare as the same, and save to the same bytes, exactly when they hold the same bits.
6. Loading what I saved gives me back exactly my bits, in this release or any later one.
7. Whatever bytes I load, it never panics or hangs, and it takes time and memory in proportion to the
   bytes that it reads, whatever size they claim. Either it refuses them, or it gives a vector that
   keeps all these rules and saves to exactly the bytes that were read.
8. A saved vector with any one byte changed is refused.
9. Every proper beginning of a saved vector is refused as cut short. But once there are 25 bytes, "cut
   short" never has me wait for more than the header's size would save to with every stretch plain,
   or for a size over 2^56 bits.
10. The opposite of a vector has its size, differs from it at every position, and keeps all these
    rules. Asking for it never changes the original.
11. Making a vector, in any way, never needs more than a quarter over its report's total, plus 4 MB,
    besides what the call is given. A finished vector keeps no spare room. Saving, loading, comparing
    and taking the opposite never expand the whole row.
12. Selects have no sudden step in speed at 2^38 bits, or at any larger size.

## Other rules
- A header whose length is too small for its size is cut short until that many bytes have come, and
  then it's damaged.
- A stretch's sample is the same size whether it's coded or plain, so it plays no part in that choice.
- An opposite can take more or fewer bytes than the original. Only a short last stretch, or one with
  exactly 512 ones, changes size.
- A report's percentages are of the uncompressed size, and an empty vector's report has none.
- A report says "1 bit" and "1 byte". Its amounts end in one column, and its percentages in another.
  An amount includes its unit, so "1 byte" ends where "212 bytes" does. A column is widened only when
  something wouldn't fit in it.
- Where a stretch lists its blocks, a report puts one of each block's two bytes under counts, and the
  other under pattern numbers.
