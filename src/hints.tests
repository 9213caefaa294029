import ./stretch

// Stretches in a row that have the same number of ones. Only their samples are made, so a test can
// afford many more of them than it could with real bits.
type Stretches = Int where 1 <= it <= 120
type Ones = Int where 0 <= it <= 1024
type Plateau { stretches: Stretches, ones: Ones }

test "the first and last bit of every stretch are found, however uneven the row" (
  plateaus: [Plateau; 5],
  bit: Bool,
) {
  var unused = List<u8>()
  form = stretch.write([0; 16], 0, 1024, edit unused)
  counts = plateaus.flat_map(plateau => List.filled(plateau.stretches, plateau.ones))
  var all = Samples.new(), ones = 0
  for count in counts {
    all.push(count, 0, form)
    ones += count
  }

  hints = Hints.new(all, bit, if bit { ones } else { 1024 * counts.size - ones })
  var before = 0
  for index, count in counts {
    here = if bit { count } else { 1024 - count }
    if here == 0 { continue }
    expect hints.find_stretch(all, bit, before) == index
    expect hints.find_stretch(all, bit, before + here - 1) == index
    before += here
  }
}
