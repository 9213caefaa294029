# Reviews

## 2027-01-07: the whole package, at 81a40d6
**No bug found.**

### What was tried
All of it was in optimized builds.
- 6,000 rows (119 million bits), from a program that adds the package. They had every length up to 2,099, lengths beside the edges of stretches and groups, and stretches near each tie: 511 to 513 ones, about 4 rare bits, and coded about as large as plain. Each was made in five ways: from Bools, from words with junk after the end, by mixed builder calls, by loading, and as a loaded vector's opposite. Every `get`, rank and select of each, and of its opposite, matched a scan. Their saved bytes matched those of a separate writer in Python that follows FORMAT.md.
- 150,000 forged saves, most with a right checksum. Each was accepted, or refused for the same reason, just as a separate reader in Python said. One in 40 of the rows and forgeries was also run without AVX-512.
- Rows of 2^38 and 2^38 + 1,025 bits, and nine kinds of row of 2^30 bits, even and uneven. Each was saved, loaded, made into its opposite, queried and timed.
- 400,000 saved vectors end to end, which load in linear time; a saved vector as another's bits; a builder copied and finished partway; a vector as a constant; and 32 tasks that share one.
- Each invalid call that README.md lists, which panics as it says. README.md's example, the demo, test/saving.sh and slow/importer.sh all work.

### For the owner to decide
None of these gives a wrong answer.
1. **Damage can be reported as "cut short".** Save 0, 1, 1, 0, 1, set byte 10 to 1, and append a million bytes. `load_first` says `:cut_short`, since the header now claims over 2^40 bytes. A caller that reads a stream, and waits for more on that reason, would keep buffering. NOTES.md says that this is meant. Likewise, damage to byte 4 is reported as an unknown version.
2. **Some rows with a one in 16 miss the ticket's limit for an opposite.** Take 2^30 bits, in which each 8,192 begin with 512 ones. The opposite takes about 45 ms, against 70 ms to load, where the ticket asks for at most half. The ticket's own case, of random bits, meets it easily (40 ms against 250). Where every stretch has 512 ones, the opposite takes up to 1.4 times as long as loading.
3. **Selects slow down sharply beyond 2^38 bits,** where a vector gets no hints. With 1,000 evenly spaced ones, `select_one` went from 14 ns to 1,200, and `select_zero` from 140 to 2,900. That's within README.md's "logarithmic at worst", but it doesn't mention the step.
4. **A report understates a tiny vector's memory.** In a list of 20,000, a vector of 5 bits takes 433 bytes and reports 233. NOTES.md says what the total leaves out.

The two gaps in coding that README.md names cost too little to hurt. A stretch stayed plain at 128 bytes where coding its other bit takes 124, and 300 ones take 38 bytes where 300 zeros take none.

## 2027-01-07: a second look, where the first didn't, at 71cd1c5
**No bug found.**

### What was tried
The callers were programs that add the package.
- Other builds. One caller checked every query on 400 mixed rows (6 million bits), on their opposites, and on each of the 65,536 blocks in a coded stretch. It matched a scan as a release, with `--dev`, `--min` and `--no-avx512`, as JavaScript, as Wasm and under valgrind. Saves, reports and the verdicts on 4,000 forgeries had the same checksum in each. It also loaded from unaligned bytes, and gave `get` and the selects the smallest and largest Ints. ARM and RISC-V builds compile, but weren't run. Mac and Windows weren't tried, for want of their runtimes.
- A save of more than 2^32 bytes: 4.46 GB, for 35 billion bits with known answers. The vector, its opposite and the loaded copy answered rightly, on both sides of 2^32 bytes too. The checksum matches zlib's. A changed byte beyond 2^32 was refused, and so was a save that lacked exactly 2^32 bytes.
- The gaps that README.md names for saving. 5,000 vectors saved at 4122b5b, the first commit that could load, give the same bits and bytes today. All of 1.48 million wider kinds of damage were refused: ranges that were wiped, reversed or removed, a write begun again, and one save torn over another.
- Limits. A limit on CPU time stops a load, an opposite or a run of 2^56 bits within about 5 ms. An opposite that runs out of memory leaves the original as it was, and 100,000 refused loads fit in 1 MB.
- Misuse. A caller can't set `size` or `bits`, build a vector with `..`, or get round saving and comparing by `is Bytes` or `==`. One that must not panic proves, with a builder in a loop and a vector loaded from any bytes.
- Speed. bench/main.stet gives the same times as before the ticket, within the noise. bench/saving.stet meets its limits without AVX-512, and in 18 runs of 18 with six at once on four cores.

### For the owner to decide
Neither gives a wrong answer.
1. **A builder and an opposite briefly take twice the memory of the vector that they make.** A billion bits with a one in 16 make a vector of 54 MB. Loading it fits in a limit of 60 MB, but its opposite runs out of memory at 100 MB, and a builder at 110. Resident memory doubles too. With a one in 4, a builder peaked at 234 MB, where the plain bits are 125 MB. README.md offers the builder "so that the plain bits are never all in memory", but for such a row it saves almost nothing over `of_words`. Under a limit, a builder can need three times its vector: 25 MB for 2^26 + 2,560 random bits.
2. **Compiled to JavaScript, the package is slow.** The caller above took 82 seconds, against 3 as Wasm and 1.6 natively. README.md only gives native times.
