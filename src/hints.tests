import ./pile { Pile }
import ./samples { SampleWriter }
import ./stretch

// Consecutive stretches that have the same number of ones. Only their samples are made, so a test
// can afford many more of them than it could with real bits.
type Stretches = Int where 1 <= it <= 120
type Ones = Int where 0 <= it <= 1024
type Plateau { stretches: Stretches, ones: Ones }

// Each stretch is said to take 100 bytes.
fn samples_of(counts: [Int]) -> Samples {
  var unused = Pile<u8>.new(0), writer = SampleWriter.new(counts.size)
  form = stretch.write([0; 16], 1024, edit unused)
  for index, count in counts { writer.push(count, 100 * index, form) }
  writer.finish(100 * counts.size)
}

test "the first and last bit of every stretch are found, however uneven the row" (
  plateaus: [Plateau; 5],
  bit: Bool,
  has_hints: Bool,
) {
  counts = plateaus.flat_map(plateau => List.filled(plateau.stretches, plateau.ones))
  all = samples_of(counts)
  made = Hints.new(all, bit, stretch.matching(bit, 1024 * counts.size, counts.sum()))
  hints = if has_hints { made } else { Hints {} }
  var before = 0
  for index, count in counts {
    here = if bit { count } else { 1024 - count }
    if here == 0 { continue }
    for n in [before, before + here - 1] { expect hints.find_stretch(all, bit, n) == index }

    before += here
  }
}

// A wrong guess is caught, so no other test would notice if the window's search stopped working.
test "a window finds the first and last bit of each of its stretches" (
  counts: [Ones; 40],
  bit: Bool,
) {
  even = each(none, some(0), some(1024))
  all = samples_of(counts.map(count => even else count))
  for index in 0..counts.size {
    entry = all.entry(index)
    here = entry.count(bit)
    if here == 0 { continue }
    for start in max(index - window, 0)..=index {
      expect all.search_window(bit, entry.before(bit), start) == index
      expect all.search_window(bit, entry.before(bit) + here - 1, start) == index
    }
  }
}

// These guesses only affect speed, too.
test "in an even row, a bit's stretch and that stretch's start are guessed exactly" {
  all = samples_of(List.filled(128, 300))
  hints = Hints.new(all, true, 128 * 300)

  // The last hint is at the row's end, which is nearer than the others are to each other.
  for index in 0..100 { expect hints.guess_stretch(300 * index + 150) == index }

  for index in 0..128 { expect all.guess_start(index) == 100 * index }
}

// Only a row of over 2^38 bits gets wide places, and slow/selects.sh tries one of those.
test "wide places lead where narrow ones do" (counts: [Ones; 40], bit: Bool) {
  all = samples_of(counts)
  total = stretch.matching(bit, 1024 * counts.size, counts.sum())
  narrow = Hints.new(all, bit, total)
  :narrow(items) = narrow.places else panic("a short row's places are narrow")
  var places = Places.with_room(true, items.size)
  for item in items { places.push(item) }

  wide = Hints { shift: narrow.shift, places }
  expect wide.byte_count() == 2 * narrow.byte_count()
  for n in 0..total by 97 {
    expect wide.guess_stretch(n) == narrow.guess_stretch(n)
    expect wide.find_stretch(all, bit, n) == narrow.find_stretch(all, bit, n)
  }
}
