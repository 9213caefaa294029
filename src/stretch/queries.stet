// Answers a query within one stretch, whatever its form.
//
// Guards aside, a query has no branch that depends on the stretch's bytes. They usually have to
// come from main memory, and the processor can only start on the next query meanwhile if it knows
// the way there.

part of stretch

// A stretch that `write` has stored. Its bytes run on past its end, to make `padding` of them.
pub type Stretch { form: Form, ones: Int, bytes: [u8], pub readonly words: ProofOnly<Words> }
  claim @bytes.size == padding and is_stored(@bytes, @form, @words)
  claim @ones == count_to(@words, true, size)

pub inline fn Stretch.new(form: Form, ones: Int, bytes: [u8], words: ProofOnly<Words>) -> Stretch {
  proved require bytes.size == padding and is_stored(bytes, form, words)
  proved require ones == count_to(words, true, size)
  claim result.words == words

  Stretch { form, ones, bytes, words }
}

spec fn Stretch.rare_bit(self) -> Bool { @form.rare_bit() }

spec fn Stretch.has_planes(self) -> Bool {
  has_planes(@bytes, @words, @rare_bit(), @form.part_count())
}

pub inline fn Stretch.get(self, position: Position) -> Bool {
  claim never panics
  claim result == bit_of(@words, position)

  if @form.is_listed() {
    is_in_list = @listed_rank(position + 1) != @listed_rank(position)
    return is_in_list != @form.is_flipped()
  }

  if not @form.is_coded() { return (@bytes[position / 8] >> (position % 8)) & 1 == 1 }

  proof block_has_bit(@words, @rare_bit(), position / block.size, position % block.size)
  (bits, _) = @read_block(position / block.size)
  ((bits >> (position % block.size)) & 1 == 1) != @form.is_flipped()
}

// Returns the number of ones before a position.
pub inline fn Stretch.rank(self, position: Position) -> Int {
  claim never panics
  claim result == count_to(@words, true, position)

  proof counts_add_up(@words, position)

  if @form.is_listed() {
    return matching(not @form.is_flipped(), position, @listed_rank(position))
  }

  if not @form.is_coded() { return @plain_rank(position) }

  proof count_in_block(@words, @rare_bit(), position / block.size, position % block.size)
  (bits, before) = @read_block(position / block.size)
  stored = before + broadword.rank(bits, position % block.size)
  matching(not @form.is_flipped(), position, stored)
}

// Returns the position of the bit that equals `bit` and has n such bits before it.
pub inline fn Stretch.select(self, bit: Bool, n: Position) -> Int {
  proved require n < count_to(@words, bit, size)
  claim never panics
  claim is_nth(@words, bit, n, result)

  if @form.is_listed() { return @listed_select(bit, n) }
  if not @form.is_coded() { return @plain_select(bit, n) }
  @packed_select(bit, n)
}
