// Stores the opposite of a stretch without expanding it.

part of stretch

pub spec fn are_opposite(a: Words, b: Words) -> Bool {
  every position in 0..size { bit_of(a, position) != bit_of(b, position) }
}

// Given a whole stretch's bytes, appends what `write` would for its opposite. A coded stretch keeps
// its bytes, since its rare bits stay where they are. That isn't so if half of its bits are ones,
// since then it's the ones that are coded, both before and after.
pub inline fn write_opposite(
  bytes: [u8],
  form: Form,
  edit out: Pile<u8>,
  _words: ProofOnly<Words>,
  _opposite: ProofOnly<Words>,
) -> Form {
  spec before = old out.items
  proved require is_written(bytes, form, _words, size) and are_opposite(_words, _opposite)
  proved require count_to(_words, true, size) != size / 2
  claim never panics
  claim before.is_prefix_of(out.items)
  claim is_written(out.items[before.size..], result, _opposite, size)

  if form.is_coded() {
    proof coded_opposite_is_written(bytes, form, _words, _opposite)
    out.extend(bytes)
    return form.flipped()
  }

  var inverted = [u8(0); plain_bytes]
  for i in 0..plain_bytes { inverted[i] = ~bytes[i] }
  proof plain_opposite_is_written(bytes, inverted, _words, _opposite)
  out.extend(inverted)
  form
}
