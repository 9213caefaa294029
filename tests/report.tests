import rrr { BitVector }

// Where each line's amount ends, with its unit, and where its percent sign is.
fn expect_straight(text: Str) {
  rows = text.lines()[1..].map(row => row)
  amount_ends = rows.map(row => {
    at = row.find_bytes(" byte") else panic("a row has an amount")
    at + if row[at..].starts_with(" bytes") { 6 } else { 5 }
  })

  expect rows.size == 8 and Set.of(amount_ends).size == 1
  expect Set.of(rows.map(row => row.find('%'))).size == 1
}

test "the report of a single bit" {
  text = "{BitVector.of_bools([true]).report()}"
  expect_straight(text)
  expect text == """
    1 bit; stretches: 0 coded, 1 plain
      counts                        0 bytes     0.0%
      pattern numbers               0 bytes     0.0%
      plain stretches                1 byte   100.0%
      sampled totals               20 bytes  2000.0%
      select hints                  0 bytes     0.0%
      padding                     212 bytes 21200.0%
      total                       233 bytes 23300.0%
      uncompressed                   1 byte   100.0%
    """
}

test "a longer vector's report can have a single byte" {
  text = "{BitVector.of_bools(List.filled_by(1025, i => i == 1024)).report()}"
  expect text.lines()[3] == "  plain stretches                1 byte    0.8%"
  expect_straight(text)
}
