# rrr
This package stores a long row of bits in compressed form, and answers questions about it without expanding it. You make a *bit vector* from your bits once, and after that it's read-only. It answers two kinds of question, for ones and for zeros:

- A *rank* says how many ones come before a position.
- A *select* says where a given one is, such as the thousandth.

You want these when bits mark some of the items in a long sequence, and a scan would be too slow. Suppose that a one marks each byte of a large text that starts a line. Then a rank says which line a byte is on, and a select says where a line starts. Or suppose that a one marks each record that has a value. Then a rank finds a record's value in a list that has no gaps. Text indexes and compact trees are built on the same two questions.

The vector is smallest when ones are rare, when zeros are rare, or when they come in long runs. With a one in 16 bits, it takes 43% of the space that the plain bits would. It's stored in *stretches* of 1,024 bits, each of which is *coded* if that makes it smaller, and otherwise stays *plain*.

## Using it
Add the package to your project with `stet add PATH/TO/THIS/FOLDER bits/rrr`. Then put this in src/main.stet, and run it with `stet run`.

```stet
import bits/rrr { BitVector, Builder }

fn main() {
  small = BitVector.of_bools([false, true, true, false, true])
  Console.print("{small.rank_ones(3)}")  // 2, since two ones come before position 3

  var builder = Builder.new()
  builder.add_run(false, 1_000_000)
  builder.add_bits(0b101, 3)
  large = builder.finish()

  // Selects count from 0, so this finds the second one, at 1000002.
  if large.select_one(1) is some(position) { Console.print("{position}") }
  if large.select_one(2) is none { Console.print("there's no third one") }
  Console.print("{large.report()}")

  // Store or ship these bytes as you like. Loading fails if they've been damaged.
  bytes = large.save()
  loaded = BitVector.load(bytes)
  Console.print("{loaded.has_same_bits(large)}")  // true
}
```

demo/main.stet is a longer example, which asks about ten years of a service's outages. Run it from this folder with `stet run demo/main.stet`.

| Call | What it does |
|-|-|
| `BitVector.of_bools(bits)` | Makes a vector from Bools. |
| `BitVector.of_words(words, size)` | Makes one from the first `size` bits of some u64s, lowest bit first. |
| `Builder.new()`, `add(bit)`, `add_bits(word, count)`, `add_run(bit, count)`, `finish()` | Make one piece by piece, so that the plain bits are never all in memory. |
| `size`, `ones`, `zeros()` | The totals. |
| `get(position)` | The bit, or none outside the vector. |
| `rank_ones(position)`, `rank_zeros(position)` | How many come before the position, which has to be from 0 to `size`. |
| `select_one(n)`, `select_zero(n)` | The position of the one, or zero, that has n others before it, or none if there's no such bit. |
| `report()` | The bytes spent on counts, pattern numbers, plain stretches, sampled totals, select hints and padding. Print it, or read its fields. |
| `has_same_bits(other)` | Whether two vectors hold the same bits. It neither expands nor saves them. |
| `opposite()` | A new vector of the same size, with a one wherever this one has a zero, and a zero wherever it has a one. It can't fail, and leaves the original as it was. |
| `save()` | The vector as bytes, which depend on its bits alone. [FORMAT.md](FORMAT.md) describes them. |
| `BitVector.load(bytes)` | Loads exactly one saved vector. |
| `BitVector.load_first(bytes)` | Loads the vector at the front, and ignores what follows. Returns `(vector, bytes used)`. |

### When loading fails
Loading fails with a `LoadError`, which you can match or print. It gives the first of these that applies.

| Reason | What's wrong |
|-|-|
| `:not_a_saved_vector` | The bytes disagree with the mark. |
| `:unknown_version(found)` | This release doesn't know their format version. |
| `:cut_short` | There are fewer than 25, or they end before their header says that the vector does, and that header could be true. |
| `:damaged` | They're anything else that saving wouldn't have written, even with a right checksum. |
| `:extra_bytes(count)` | More bytes follow the vector. Only `load` gives this. |

Once there are 25 bytes, with the right mark and version, a header that can't be true is damaged, however few bytes follow. It can't be true if its size is over 2^56 bits, or if its length is more than that size would save to with every stretch plain. Lesser damage to the length can still be called cut short.

## Limits
- **Some calls panic.** A call panics if it asks for a rank outside 0 to `size`, gives `add_bits` a count outside 0 to 64, gives `add_run` a negative count, takes a builder past `max_size` (2^56) bits, or gives `of_words` a size that's negative or more than its words hold. Those are checked at run time.
- **Random bits don't shrink.** In a long vector, the sampled totals and select hints that keep queries quick add 3.5 to 3.9% of the uncompressed size. So a vector of random bits ends up that much larger than it began.
- **There are fixed costs.** A vector has up to 250 bytes of them, which its report counts. A report leaves out the BitVector record and the allocator's overhead, which add about 220 bytes to a small vector. It also leaves out about 260 KB of tables, which all vectors share.
- **Making a vector takes a little more memory than keeping it.** Any way of making one fits in a quarter more than its report's total, plus 4 MB, besides what the call is given. A finished vector keeps no spare room. For a builder, `of_bools` and an opposite, that relies on Stet's native runtime, which can enlarge a long list without holding two of it.
- **A select can take logarithmic time,** at worst. `get` and the ranks take constant time.
- **A JavaScript build is about 50 times slower** than a native one. All of the times on this page are for native builds.

## What's proved
These hold for every vector, of any size, whether it was built, loaded or made as an opposite.

### Answers
- **You get back the bits that you put in.** `get` returns the bit that was given to `of_bools`, `of_words` or a builder, and none exactly when the position is outside the vector. `size`, `ones` and `zeros()` count those same bits.
- **Each rank is what a plain scan would count,** for ones and for zeros.
- **Each select is where a plain scan would find it,** for ones and for zeros. It says that there is none exactly when n is negative, or the vector has n or fewer such bits.
- **An opposite has the original's size, and differs from it at every position.** The totals, ranks and selects of ones and zeros change places, and the opposite of an opposite is the same as the original. The original can't change, since the compiler only lets the call read it.
- **No valid call panics or loops forever,** unless memory runs out. Loading is valid for any bytes. The invalid calls are under "Limits".

### Space
- **A stretch is coded only when that's smaller.** A coded stretch saves at least a byte, and a plain one takes just its bits, rounded up to a byte.
- **A stretch is coded whenever coding its rarer bit saves a byte,** and in the smallest form that does so. A short last stretch is first filled out with zeros. Coding the other bit isn't tried, though it would sometimes be smaller.
- **A report counts each stored byte once, under the right heading,** and its numbers of coded and plain stretches are right.
- **A report's total is at most 104% of the uncompressed size, plus 250 bytes.** Of that, the sampled totals and select hints are at most 5 bytes for each stretch, plus 31.

The last two are about the bytes that a report counts. That those match the memory really taken is only tested.

### Selects
- **A vector of any size has select hints,** unless it has 16 stretches or fewer. For its ones, and for its zeros, either every bit has a hint, or there's at least one for every 64 stretches on average. How long a select takes is only tested.

### Saving, loading and comparing
- **Loading what you saved gives you back exactly your bits.** So does `load_first`, whatever follows, and it uses as many bytes as were saved. This is proved where one release does both. That it still reads what an earlier release saved is only tested.
- **Whatever loads saves to exactly the bytes that were read.** Loading checks that on every call, and it's proved that the check never refuses what was really saved.
- **Two vectors compare as the same, and save to the same bytes, exactly when they hold the same bits.**
- **A saved vector is never larger than its report's total.**
- **A saved vector with any one byte changed is refused,** by both ways of loading, whatever follows it. Wider damage is very likely to be caught by the 32-bit checksum, but bytes that were changed on purpose can load as other bits.
- **A saved vector with its end cut off is refused as cut short,** and any refusal gives the first reason in the table that applies.
- **Once there are 25 bytes, "cut short" never has you wait for more bytes than the header's size could need,** with every stretch plain.

## What's only tested
- Pattern numbers go in order of value, and take as few bits as their count allows.
- A report and a `LoadError` are printed as they should be.
- The saved bytes are as FORMAT.md says. They're compared with a slow writer that follows that page, and with tests/version_1.hex, which has every form of stretch and must never be saved again.
- A loaded vector has the original's samples and hints, and so its report and its speed.
- An opposite has the samples and hints that a builder would give its bits, and so the same report and speed.
- Saving, loading and taking the opposite keep within limits on time and memory. checks/saving.stet and checks/opposite.stet try a billion bits and 2^32 zeros, and the first tries forged sizes too. The opposite of a billion bits gets half as long as loading them.
- Making a vector keeps within its limit on memory. checks/making.stet tries each way of making one, in a native build, on rows of ten textures.
- A report's total agrees with the memory that the allocator really hands out, spare room included. checks/memory.stet tests that on vectors of 25 million bits, to within 35 bytes of rounding, after 160 bytes for the lists' headers.
- A select's first guess is good in an even row. A bad guess only costs time.
- Selects take at most twice as long just past 2^38 bits as at that size. checks/selects.stet tests that.
- Compiled code gives a plain scan's answers too. checks/large.stet tests that at about two million positions of a row of 9.6 billion bits. `stet test --scripts` doesn't optimize it, so use `stet build` to try it optimized, with your machine's vector instructions.

## How it's stored
A *block* of 16 bits is stored as its count of ones, and its *pattern number* among all the blocks with that count. That's called RRR coding. A stretch of 64 blocks is stored that way if it saves at least a byte, and otherwise stays plain. Its counts take as few bits as the largest needs, and if it has only a few ones, or only a few zeros, it may just list the blocks that have them.

Each stretch has a *sample*, which says where it's stored and how many ones come before it. A select uses *hints* to guess which stretch to look in, and if that fails it searches the samples. Beyond 2^38 bits, each hint is twice as large, so there are about half as many.

A saved vector has the stretches as they're stored, a byte for each one's form, and 25 bytes more. Loading expands one stretch at a time, stores it again as a builder would, and checks that this gives the same bytes.

In an opposite, a coded stretch keeps its bytes, and only its form changes to say that the other bit is the rare one. A plain one has its bytes inverted. A short last stretch, or one with exactly 512 ones, is expanded and stored again.

## How fast it is
These times are for native builds, on one core of a 2.7 GHz Xeon with AVX-512. The table gives the nanoseconds that a query at a random place takes, from bench/main.stet. Building from words runs at 7 billion bits a second or more.

| Ones | Size, against uncompressed | Rank, 4 million bits | Select a one | Rank, 1 billion bits | Select a one |
|-|-:|-:|-:|-:|-:|
| 1 in 2 (stays plain) | 104% | 8 | 16 | 44 | 82 |
| 1 in 4 | 94% | 12 | 26 | 69 | 140 |
| 1 in 16 | 43% | 11 | 25 | 54 | 115 |
| 1 in 128 | 15% | 10 | 28 | 34 | 82 |
| 1 in 1,024 | 5.5% | 4 | 8 | 14 | 24 |
| Runs of about 2,000 | 17% | 9 | 19 | 27 | 48 |

bench/index.stet times a whole job. It builds five rows of 200 million bits, which take 73 MB, and asks them 30 million questions, in about 1.6 seconds. Much of that is spent waiting for memory, so it takes up to twice as long when other programs compete for the cache.

A billion bits, with a one in 16, save to 50 MB in about 0.02 seconds, and load in about 0.3. Their opposite takes about 0.06 seconds. But if every stretch has to be stored again, an opposite takes about as long as loading.

## Working on the package
The comment at the top of rrr.stet says where the code is, and NOTES.md has the rules that must always hold. Run every command from this folder.

### Tests and benchmarks
| Where | What's there | How to run it |
|-|-|-|
| tests/ | These small tests use the package as a caller would. Each topic has one file: building, queries, comparing, report, saving, loading and opposite. The other files are their helpers, and rrr.tests has those that look at a vector's private fields. | `stet test` |
| NAME.tests, beside NAME.stet | These small tests try one module by itself, such as src/block.stet. | `stet test` |
| checks/ | These programs check large vectors, and pass or fail. checks/support/ has what they share with each other and with the benchmarks. | Each has a script of the same name, in test/ or slow/. |
| test/ | These scripts start the checks that take about a minute or less. Stet looks for scripts in a folder of just this name. | `stet test --scripts` |
| slow/ | These scripts cost too much to run every time. selects.sh takes 3 GB, and importer.sh takes a minute or two. | `slow/selects.sh` and `slow/importer.sh` |
| bench/ | These benchmarks only print their times. | `stet build bench/main.stet -o tmp/bench && tmp/bench`, and the same for bench/index.stet |

A change has to pass `stet prove --thorough`, and then `stet test --thorough --scripts`.

### Proofs
The claims that callers rely on are in rrr.stet, src/builder.stet, src/saving.stet and src/opposite.stet, and their lemmas are in src/proofs/. They speak of `bits`, the row that a vector or a builder holds. Only proofs have that field, and a caller's own claims can use it too.

The proofs take the compiler, the standard library's claims and the computed constants on trust. The two coding tables are too large for a proof to look through, so the build tries all 65,536 blocks against them, and the proofs rest on its verdict that each decodes to itself.

`stet add` says that the package has a dozen unproved guards, since it doesn't run the proofs. Those checks stay in the code, but `stet prove` here shows that none can fail. A program that says `must not panic` and `must terminate` can make every call, as the one in slow/importer.sh does. Run that script after you change a claim.
