// Turns a vector into bytes and back, in the format that FORMAT.md describes.

part of rrr

// Returns the vector as bytes, which depend on its bits alone.
pub fn BitVector.save(self) -> List<u8> {
  claim never panics

  // The samples and hints are left out, since a loader would have to work them out to check them.
  forms = @forms()
  frame.write(Contents { size: @size, forms, stretches: @stretches() })
}

// Loads exactly one saved vector.
pub fn BitVector.load(bytes: [u8]) -> BitVector fails LoadError {
  claim never panics

  (vector, used) = BitVector.load_first(bytes)
  if used < bytes.size { fail :extra_bytes(bytes.size - used) }
  vector
}

// Loads the vector at the front of some bytes, and ignores what follows. Also returns the number of
// bytes that it used.
pub fn BitVector.load_first(bytes: [u8]) -> (BitVector, Size) fails LoadError {
  claim never panics

  contents = frame.read(bytes)
  vector = rebuild(contents) else fail :damaged
  if vector.forms() != contents.forms or vector.stretches() != contents.stretches { fail :damaged }
  (vector, contents.framed_size())
}

// Expands each stretch in turn, and stores it as a builder would. So whatever the contents, the
// vector keeps every rule, though it may not save to the same ones.
fn rebuild(contents: Contents) -> BitVector? {
  proved require contents.forms.size == (contents.size + stretch.size - 1) / stretch.size
  claim never panics

  var written = Written.new()
  written.bytes.reserve_exact(contents.stretches.size + stretch.padding)
  for index, form_byte in contents.forms {
    invariant written.bits.size == min(index * stretch.size, contents.size)
    invariant written.bytes.size <= contents.stretches.size

    form = Form { bits: try stretch.FormBits.of(form_byte) }
    length = min(contents.size - index * stretch.size, stretch.size)
    words = try stretch.expand(contents.stretches[written.bytes.size..], form, length)
    spec bits = written.bits + range_list(0, length).map(p => bit_of(words, p))
    written.add(words, length, proof_only(bits))
    if written.bytes.size > contents.stretches.size { return none }
  }

  written.finish(contents.size)
}

// Returns a byte for each stretch.
fn BitVector.forms(self) -> List<u8> {
  claim never panics

  List.filled_by(@samples.count, index => u8(@samples.entry(index).form.bits))
}

fn BitVector.stretches(self) -> [u8] { @bytes[..@bytes.size - stretch.padding] }
