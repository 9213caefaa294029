// Says where a bit vector's space went.

pub data Report {
  bits: Size,
  coded_stretches: Size = 0,
  plain_stretches: Size = 0,
  // The coded stretches' counts of ones.
  count_bytes: Size = 0,
  // The coded stretches' pattern numbers.
  number_bytes: Size = 0,
  // The stretches that wouldn't shrink.
  plain_bytes: Size = 0,
  // The sampled totals, which every query uses.
  sample_bytes: Size = 0,
  // The hints that tell a select where to start.
  hint_bytes: Size = 0,
  // What follows the last stretch and the last sample, to let a query load several words at once.
  padding_bytes: Size = 0,
}

// All that the vector stores on the heap. It leaves out the BitVector record itself, the
// allocator's rounding, and the coding tables, which all vectors share.
pub fn Report.total_bytes(self) -> Int {
  @count_bytes + @number_bytes + @plain_bytes + @sample_bytes + @hint_bytes + @padding_bytes
}

// What the same bits would take at eight to a byte, with nothing to speed up queries.
pub fn Report.uncompressed_bytes(self) -> Size { @bits.ceil_div(8) }

// The columns are this wide, unless something in them is wider.
const least_amount_width = 21
const least_percent_width = 7

pub Report is Shown {
  fn text(self) -> Text {
    rows = [
      @row("counts", @count_bytes),
      @row("pattern numbers", @number_bytes),
      @row("plain stretches", @plain_bytes),
      @row("sampled totals", @sample_bytes),
      @row("select hints", @hint_bytes),
      @row("padding", @padding_bytes),
      @row("total", @total_bytes()),
      @row("uncompressed", @uncompressed_bytes()),
    ]

    var amount_width = least_amount_width, percent_width = least_percent_width
    for row in rows {
      amount_width = max(amount_width, row.amount.size)
      if row.percent is some(percent) { percent_width = max(percent_width, percent.size) }
    }

    stretches = "{@coded_stretches.with_commas()} coded, {@plain_stretches.with_commas()} plain"
    var text = "{@bits.with_noun("bit")}; stretches: {stretches}"
    for row in rows {
      text.add("\n  {row.label.pad_end(15)} {row.amount.pad_start(amount_width)}")
      if row.percent is some(percent) { text.add(" {percent.pad_start(percent_width)}") }
    }

    text
  }
}

type Row { label: Str, amount: Text, percent: Text? }

fn Report.row(self, label: Str, bytes: Int) -> Row {
  amount = bytes.with_noun("byte")
  if @bits == 0 { return Row { label, amount, percent: none } }

  percent = 100.0 * F64(bytes) / F64(@uncompressed_bytes())
  Row { label, amount, percent: "{percent.to_fixed(1)}%" }
}
