// Says where a bit vector's space went.

pub data Report {
  bits: Size,
  coded_stretches: Size = 0,
  plain_stretches: Size = 0,
  // The coded stretches' counts of ones.
  count_bytes: Size = 0,
  // The coded stretches' pattern numbers.
  number_bytes: Size = 0,
  // The stretches that wouldn't shrink.
  plain_bytes: Size = 0,
  // The sampled totals, which every query uses.
  sample_bytes: Size = 0,
  // The hints that tell a select where to start.
  hint_bytes: Size = 0,
  // What follows the last stretch and the last sample, to let a query load several words at once.
  padding_bytes: Size = 0,
}

// All that the vector stores on the heap. It leaves out the BitVector record itself, the
// allocator's rounding, and the coding tables, which all vectors share.
pub fn Report.total_bytes(self) -> Int {
  @count_bytes + @number_bytes + @plain_bytes + @sample_bytes + @hint_bytes + @padding_bytes
}

// What the same bits would take at eight to a byte, with nothing to speed up queries.
pub fn Report.uncompressed_bytes(self) -> Size { @bits.ceil_div(8) }

// The columns are this wide, unless something in them is wider.
const least_amount_width = 21
const least_percent_width = 7

pub Report is Shown {
  fn text(self) -> Text {
    lines = [
      @line("counts", @count_bytes),
      @line("pattern numbers", @number_bytes),
      @line("plain stretches", @plain_bytes),
      @line("sampled totals", @sample_bytes),
      @line("select hints", @hint_bytes),
      @line("padding", @padding_bytes),
      @line("total", @total_bytes()),
      @line("uncompressed", @uncompressed_bytes()),
    ]

    var amount_width = least_amount_width, percent_width = least_percent_width
    for line in lines {
      amount_width = max(amount_width, line.amount.size)
      if line.percent is some(percent) { percent_width = max(percent_width, percent.size) }
    }

    stretches = "{@coded_stretches.with_commas()} coded, {@plain_stretches.with_commas()} plain"
    var text = "{@bits.with_noun("bit")}; stretches: {stretches}"
    for line in lines {
      text.add("\n  {line.label.pad_end(15)} {line.amount.pad_start(amount_width)}")
      if line.percent is some(percent) { text.add(" {percent.pad_start(percent_width)}") }
    }

    text
  }
}

type Line { label: Str, amount: Text, percent: Text? }

fn Report.line(self, label: Str, bytes: Int) -> Line {
  amount = bytes.with_noun("byte")
  if @bits == 0 { return Line { label, amount, percent: none } }

  percent = 100.0 * F64(bytes) / F64(@uncompressed_bytes())
  Line { label, amount, percent: "{percent.to_fixed(1)}%" }
}
