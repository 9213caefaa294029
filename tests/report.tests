import rrr { BitVector, Report }

// Every line but the heading.
fn amount_lines(text: Str) -> List<Str> { text.lines().split_off(1) }

// Where each line's amount ends, with its unit, and where its percent sign is.
fn expect_straight(text: Str) {
  lines = amount_lines(text)
  amount_ends = lines.map(line => {
    at = line.find_bytes(" byte") else panic("a line has an amount")
    at + if line[at..].starts_with(" bytes") { 6 } else { 5 }
  })

  expect lines.size == 8 and Set.of(amount_ends).size == 1
  expect Set.of(lines.map(line => line.find('%'))).size == 1
}

test "the report of a single bit" {
  text = "{BitVector.of_bools([true]).report()}"
  expect_straight(text)
  expect text == """
    1 bit; stretches: 0 coded, 1 plain
      counts                        0 bytes     0.0%
      pattern numbers               0 bytes     0.0%
      plain stretches                1 byte   100.0%
      sampled totals               20 bytes  2000.0%
      select hints                  0 bytes     0.0%
      padding                     212 bytes 21200.0%
      total                       233 bytes 23300.0%
      uncompressed                   1 byte   100.0%
    """
}

test "a longer vector's report can have a single byte" {
  text = "{BitVector.of_bools(List.filled_by(1025, i => i == 1024)).report()}"
  expect text.lines()[3] == "  plain stretches                1 byte    0.8%"
  expect_straight(text)
}

// Any number of digits is as likely as another, and so are 0 and 1.
type Magnitude = Int where 0 <= it <= 56
type Amount = zero | one | other(Magnitude)

fn Amount.value(self) -> Int {
  match self {
    :zero => 0
    :one => 1
    :other(magnitude) => 1 << magnitude
  }
}

fn counted(n: Int, noun: Str) -> Text { "{n.with_commas()} {noun}{if n == 1 { "" } else { "s" }}" }

test "any report has the right nouns and straight columns, no wider than they need be" (
  amounts: [Amount; 7],
) {
  sizes = amounts.map(amount => amount.value())
  report = Report {
    bits: sizes[6],
    count_bytes: sizes[0],
    number_bytes: sizes[1],
    plain_bytes: sizes[2],
    sample_bytes: sizes[3],
    hint_bytes: sizes[4],
    padding_bytes: sizes[5],
  }

  text = "{report}"
  expect text.starts_with("{counted(report.bits, "bit")}; ")
  expect_straight(text)

  lines = amount_lines(text)
  for i, bytes in sizes[..6] + [report.total_bytes(), report.uncompressed_bytes()] {
    expect "{lines[i]} ".contains(" {counted(bytes, "byte")} ")
  }

  // A column has its usual width, unless something fills a wider one.
  usual_width = if report.bits == 0 { 39 } else { 47 }
  is_amount_full = lines.any(line => line[18] != ' ')
  is_percent_full = lines.any(line => line.contains("%") and not line[18..].trim().contains("  "))
  expect lines.all(line => line.size >= usual_width)
  expect lines[0].size == usual_width or is_amount_full or is_percent_full
}
