import ./stretch

// Stretches in a row that have the same number of ones. Only their samples are made, so a test can
// afford many more of them than it could with real bits.
type Stretches = Int where 1 <= it <= 120
type Ones = Int where 0 <= it <= 1024
type Plateau { stretches: Stretches, ones: Ones }

test "the first and last bit of every stretch are found, however uneven the row" (
  plateaus: [Plateau; 5],
  bit: Bool,
  has_hints: Bool,
) {
  var unused = List<u8>()
  form = stretch.write([0; 16], 1024, edit unused)
  counts = plateaus.flat_map(plateau => List.filled(plateau.stretches, plateau.ones))
  var all = Samples.new(), ones = 0
  for count in counts {
    all.push(count, 0, form)
    ones += count
  }

  all.finish()
  made = Hints.new(all, bit, if bit { ones } else { 1024 * counts.size - ones })
  hints = if has_hints { made } else { Hints {} }
  var before = 0
  for index, count in counts {
    here = if bit { count } else { 1024 - count }
    if here == 0 { continue }
    expect hints.find_stretch(all, bit, before).index == index
    expect hints.find_stretch(all, bit, before + here - 1).index == index
    before += here
  }
}

// A wrong guess is caught, so no other test would notice if the window's search stopped working.
test "a window finds the first and last bit of each of its stretches" (
  counts: [Ones; 40],
  bit: Bool,
) {
  even = each(none, some(0), some(1024))
  var unused = List<u8>(), all = Samples.new()
  form = stretch.write([0; 16], 1024, edit unused)
  for count in counts { all.push(even else count, 0, form) }
  all.finish()
  for index in 0..counts.size {
    entry = all.entry(index)
    here = stretch.matching(bit, 1024, entry.ones)
    if here == 0 { continue }
    for start in max(index - window, 0)..=index {
      expect all.search_window(bit, entry.before(bit), start) == index
      expect all.search_window(bit, entry.before(bit) + here - 1, start) == index
    }
  }
}
