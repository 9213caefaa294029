import rrr { BitVector, Report, stretch_and_padding_bytes }
import ./rows { Part, joined, row }

test "a report, worked by hand" {
  // The first stretch has two planes, and numbers of 7 and 4 bits. The second takes no bytes, and
  // the third is 3 plain ones.
  bits = List.filled_by(2048, i => i == 5 or i == 6 or i == 700) + row(:alternating, 20, 0)
  expect "{BitVector.of_bools(bits).report()}" == """
    2,068 bits; stretches: 2 coded, 1 plain
      counts                       16 bytes    6.2%
      pattern numbers               2 bytes    0.8%
      plain stretches               3 bytes    1.2%
      sampled totals               28 bytes   10.8%
      select hints                  0 bytes    0.0%
      padding                     212 bytes   81.9%
      total                       261 bytes  100.8%
      uncompressed                259 bytes  100.0%
    """
}

test "a report gives one byte of each listed block to counts, and one to numbers" {
  is_flipped = each(false, true)
  report = BitVector.of_bools(List.filled_by(1024, i => (i % 400 == 0) != is_flipped)).report()
  expect report.count_bytes == 3 and report.number_bytes == 3 and report.plain_bytes == 0
}

test "an empty vector's report has only padding, and no percentages" {
  report = BitVector.of_bools([]).report()
  expect report == Report { bits: 0, padding_bytes: 212 } and not "{report}".contains("%")
}

test "a report accounts for every byte, and coding never costs space" (parts: [Part; 4]) {
  bits = joined(parts)
  vector = BitVector.of_bools(bits)
  report = vector.report()
  stored = report.count_bytes + report.number_bytes + report.plain_bytes
  expect stored + report.padding_bytes == stretch_and_padding_bytes(vector)
  expect report.coded_stretches + report.plain_stretches == bits.size.ceil_div(1024)

  // Each coded stretch saves at least a byte.
  expect stored <= bits.size.ceil_div(8) - report.coded_stretches
}

test "a row gets hints with its 17th stretch, and they aren't saved" {
  shorter = BitVector.of_bools(row(:zeros, 16_384, 0))
  expect shorter.report().sample_bytes == 80 and shorter.report().hint_bytes == 0
  expect shorter.report().total_bytes() == 292 and shorter.save().size == 41

  longer = BitVector.of_bools(row(:zeros, 16_385, 0))
  expect longer.report().sample_bytes == 84 and longer.report().hint_bytes == 12
  expect longer.report().total_bytes() == 308 and longer.save().size == 42
}

// The last two bits start a new sample, group and pair of hints.
test "samples and hints can take all that their limit allows, which is over 4% of a short row" {
  report = BitVector.of_bools(row(:alternating, (1 << 18) + 2, 0)).report()
  expect report.sample_bytes + report.hint_bytes == 5 * 257 + 31
}

test "samples and hints add under 4% at any density" {
  report = BitVector.of_bools(row(:scattered(each(0, 1, 50, 100)), 1 << 18, 1)).report()
  expect 100 * (report.sample_bytes + report.hint_bytes) < 4 * report.uncompressed_bytes()
}

// The rest of these are about how a report is printed.

// Every line but the heading.
fn amount_lines(text: Str) -> List<Str> { text.lines().split_off(1) }

// Where each line's amount ends, with its unit, and where its percent sign is.
fn expect_straight(text: Str) {
  lines = amount_lines(text)
  amount_ends = lines.map(line => {
    at = line.find_bytes(" byte") else panic("a line has an amount")
    at + if line[at..].starts_with(" bytes") { 6 } else { 5 }
  })

  expect lines.size == 8 and Set.of(amount_ends).size == 1
  expect Set.of(lines.map(line => line.find('%'))).size == 1
}

test "the report of the empty vector" {
  text = "{BitVector.of_bools([]).report()}"
  expect amount_lines(text).all(line => line.size == 39)
  expect text == """
    0 bits; stretches: 0 coded, 0 plain
      counts                        0 bytes
      pattern numbers               0 bytes
      plain stretches               0 bytes
      sampled totals                0 bytes
      select hints                  0 bytes
      padding                     212 bytes
      total                       212 bytes
      uncompressed                  0 bytes
    """
}

test "the report of 17 bits, whose widest percentages just fill their column" {
  expect "{BitVector.of_bools(List.filled_by(17, i => i == 16)).report()}" == """
    17 bits; stretches: 1 coded, 0 plain
      counts                         1 byte   33.3%
      pattern numbers                1 byte   33.3%
      plain stretches               0 bytes    0.0%
      sampled totals               20 bytes  666.7%
      select hints                  0 bytes    0.0%
      padding                     212 bytes 7066.7%
      total                       234 bytes 7800.0%
      uncompressed                  3 bytes  100.0%
    """
}

test "the report of a single bit" {
  text = "{BitVector.of_bools([true]).report()}"
  expect_straight(text)
  expect text == """
    1 bit; stretches: 0 coded, 1 plain
      counts                        0 bytes     0.0%
      pattern numbers               0 bytes     0.0%
      plain stretches                1 byte   100.0%
      sampled totals               20 bytes  2000.0%
      select hints                  0 bytes     0.0%
      padding                     212 bytes 21200.0%
      total                       233 bytes 23300.0%
      uncompressed                   1 byte   100.0%
    """
}

test "a longer vector's report can have a single byte" {
  text = "{BitVector.of_bools(List.filled_by(1025, i => i == 1024)).report()}"
  expect text.lines()[3] == "  plain stretches                1 byte    0.8%"
  expect_straight(text)
}

// Any number of digits is as likely as another, and so are 0 and 1.
type Magnitude = Int where 0 <= it <= 56
type Amount = zero | one | other(Magnitude)

fn Amount.value(self) -> Int {
  match self {
    :zero => 0
    :one => 1
    :other(magnitude) => 1 << magnitude
  }
}

fn counted(n: Int, noun: Str) -> Text { "{n.with_commas()} {noun}{if n == 1 { "" } else { "s" }}" }

test "any report has the right nouns and straight columns, no wider than they need be" (
  amounts: [Amount; 7],
) {
  sizes = amounts.map(amount => amount.value())
  report = Report {
    bits: sizes[6],
    count_bytes: sizes[0],
    number_bytes: sizes[1],
    plain_bytes: sizes[2],
    sample_bytes: sizes[3],
    hint_bytes: sizes[4],
    padding_bytes: sizes[5],
  }

  text = "{report}"
  expect text.starts_with("{counted(report.bits, "bit")}; ")
  expect_straight(text)

  lines = amount_lines(text)
  for i, bytes in sizes[..6] + [report.total_bytes(), report.uncompressed_bytes()] {
    expect "{lines[i]} ".contains(" {counted(bytes, "byte")} ")
  }

  // A column has its usual width, unless something fills a wider one.
  usual_width = if report.bits == 0 { 39 } else { 47 }
  is_amount_full = lines.any(line => line[18] != ' ')
  is_percent_full = lines.any(line => line.contains("%") and not line[18..].trim().contains("  "))
  expect lines.all(line => line.size >= usual_width)
  expect lines[0].size == usual_width or is_amount_full or is_percent_full
}
