// Turns a vector into bytes and back, in the format that FORMAT.md describes.

part of rrr

// Whether the bytes begin with this vector, as it's saved. The laws at the end of this file put the
// claims that use this in terms of `save`.
spec fn BitVector.is_saved_in(self, bytes: [u8]) -> Bool {
  frame.is_intact(bytes)
    and @has_contents(frame.size_in(bytes), frame.forms_in(bytes), frame.stretches_in(bytes))
}

spec fn BitVector.has_contents(self, size: Int, forms: [u8], stretches: [u8]) -> Bool {
  opaque
  size == @size and @has_forms(forms) and stretches == @unpadded()
}

spec fn BitVector.has_forms(self, forms: [u8]) -> Bool {
  forms.size == @samples.count and every i in 0..forms.size { forms[i] == @samples.form(i).bits }
}

// Returns the vector as bytes, which depend on its bits alone.
pub fn BitVector.save(self) -> List<u8> {
  claim @is_saved_in(result) and result.size == frame.length_in(result)
  claim result.size <= @report().total_bytes()
  claim never panics

  // The samples and hints are left out, since a loader would have to work them out to check them.
  forms = @forms()
  proof no_longer_than_plain(self, @stretch_words.size)
  frame.write(Contents { size: @size, forms, stretches: @bytes_without_padding() })
}

// Loads exactly one saved vector.
pub fn BitVector.load(bytes: [u8]) -> BitVector fails LoadError {
  claim if BitVector.load_first(bytes) fails reason { fails same and same == reason }
  claim if BitVector.load_first(bytes) returns first {
    if first.1 == bytes.size {
      succeeds and result.bits == first.0.bits
    } else {
      fails :extra_bytes(count) and count == bytes.size - first.1
    }
  }

  claim never panics

  (vector, used) = BitVector.load_first(bytes)
  if used < bytes.size { fail :extra_bytes(bytes.size - used) }
  vector
}

// Loads the vector at the front of some bytes, and ignores what follows. Also returns the number of
// bytes that it used.
pub fn BitVector.load_first(bytes: [u8]) -> (BitVector, Size) fails LoadError {
  claim if succeeds {
    result.0.is_saved_in(bytes) and result.1 == frame.length_in(bytes)
  }

  claim every saved: BitVector {
    if saved.is_saved_in(bytes) { succeeds and result.0.bits == saved.bits }
  }

  claim if frame.has_wrong_mark(bytes) {
    fails :not_a_saved_vector
  } else if frame.other_version(bytes) is some(other) {
    fails :unknown_version(told) and told == other
  } else if frame.is_cut_short(bytes) {
    fails :cut_short
  } else {
    succeeds or fails :damaged
  }

  claim never panics

  contents = frame.read(bytes)
  vector = rebuild(contents) else fail :damaged
  prove every saved: BitVector {
    if saved.is_saved_in(bytes) {
      vector.has_forms(contents.forms) and vector.unpadded() == contents.stretches
    }
  } by {
    stored_alike_just_if_same(saved, vector)
  }

  if vector.forms() != contents.forms or vector.bytes_without_padding() != contents.stretches {
    fail :damaged
  }

  (vector, contents.framed_size())
}

// Expands each stretch in turn, and stores it as a builder would. So whatever the contents, the
// vector keeps every rule, though it may not save to the same ones.
fn rebuild(contents: Contents) -> BitVector? {
  spec size = contents.size
  spec forms = contents.forms
  spec stretches = contents.stretches
  proved require contents.have_every_form()
  claim never panics
  claim if result is some(vector) { vector.size == size }
  claim every saved: BitVector {
    if saved.has_contents(size, forms, stretches) {
      result is some(vector) and vector.bits == saved.bits
    }
  }

  var written = Written.new(contents.forms.size, contents.stretches.size)
  for index, form_byte in contents.forms {
    invariant written.ledger.bits.size == min(index * stretch.size, contents.size)
    invariant every saved: BitVector {
      if saved.has_contents(size, forms, stretches) { written.ledger.has_first(index, saved) }
    }

    // What's been stored again never outgrows what was given, so it says where to read next.
    invariant written.bytes.items.size <= contents.stretches.size

    form = Form { bits: try stretch.FormBits.of(form_byte) }
    length = stretch_length(contents.size, index)
    prove every saved: BitVector {
      if saved.has_contents(size, forms, stretches) {
        index < saved.stretch_words.size
          and stretch.begins_with(
            stretches[written.bytes.items.size..],
            form,
            saved.stretch_words[index],
            length,
          )
      }
    } by {
      stretch_is_written(saved, index)
    }

    words = try stretch.expand(contents.stretches[written.bytes.size()..], form, length)
    spec bits = written.ledger.bits + range_list(0, length).map(p => bit_of(words, p))
    spec before = written.ledger
    written.add(words, length, proof_only(bits))
    prove every saved: BitVector {
      if saved.has_contents(size, forms, stretches) {
        written.ledger.has_first(index + 1, saved) and written.bytes.items.size <= stretches.size
      }
    } by {
      one_more_is_rebuilt(before, written.ledger, saved, index)
    }

    if written.bytes.size() > contents.stretches.size { return none }
  }

  written.finish(contents.size)
}

// Returns a byte for each stretch.
fn BitVector.forms(self) -> List<u8> {
  claim never panics
  claim @has_forms(result)

  List.filled_by(@samples.count, index => u8(@samples.entry(index).form.bits))
}

// Loading what was saved gives back exactly its bits.
pub proof fn loads_what_was_saved(vector: BitVector) {
  claim BitVector.load(vector.save()).bits == vector.bits
}

// So does loading from the front, whatever follows.
pub proof fn loads_from_the_front(vector: BitVector, bytes: [u8]) {
  require vector.save().is_prefix_of(bytes)
  claim BitVector.load_first(bytes).0.bits == vector.bits
  claim BitVector.load_first(bytes).1 == vector.save().size

  frame.stays_intact(vector.save(), bytes)
}

// Whatever loads saves to exactly the bytes that were read.
pub proof fn saves_what_was_loaded(bytes: [u8]) {
  claim if BitVector.load_first(bytes) returns first { first.0.save() == bytes[..first.1] }
  claim if BitVector.load(bytes) returns vector { vector.save() == bytes }

  if BitVector.load_first(bytes) returns first { frame.framed_one_way(first.0.save(), bytes) }
}

pub proof fn saves_alike_just_if_same(a: BitVector, b: BitVector) {
  claim (a.save() == b.save()) == (a.bits == b.bits)

  stored_alike_just_if_same(a, b)
  if a.bits == b.bits { frame.framed_one_way(a.save(), b.save()) }
}

pub proof fn beginning_is_cut_short(vector: BitVector, bytes: [u8]) {
  require bytes.is_prefix_of(vector.save()), bytes.size < vector.save().size
  claim BitVector.load_first(bytes) fails :cut_short and BitVector.load(bytes) fails :cut_short
}

// A reader that waits while it's told "cut short" never waits for more than a vector of the
// header's size could need: 25 bytes, a byte for each stretch, and the bits, eight to a byte.
pub proof fn wait_is_bounded(bytes: [u8]) {
  spec size = frame.size_in(bytes)

  require bytes.size >= 25
  require BitVector.load_first(bytes) fails :cut_short or BitVector.load(bytes) fails :cut_short

  claim size <= max_size
  claim bytes.size < frame.length_in(bytes) <= 25 + (size + 1023) / 1024 + (size + 7) / 8
}

// That's so whatever follows the vector.
pub proof fn changed_byte_is_refused(vector: BitVector, bytes: [u8], at: Int) {
  spec saved = vector.save()

  require 0 <= at < saved.size <= bytes.size
  require every i in 0..saved.size { (saved[i] != bytes[i]) == (i == at) }

  claim BitVector.load_first(bytes) fails _ and BitVector.load(bytes) fails _

  if BitVector.load_first(bytes) returns first {
    frame.only_length_can_change(saved, bytes, at)
    if vector.unpadded().is_prefix_of(first.0.unpadded()) {
      stored_alike_have_same_bits(vector, first.0)
    } else {
      stored_alike_have_same_bits(first.0, vector)
    }

    stored_alike_just_if_same(vector, first.0)

    // Then both frames would have the same contents, and so no byte could differ.
    frame.framed_one_way(saved, bytes)
  }
}
