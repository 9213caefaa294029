// Turns a vector into bytes, in the format that FORMAT.md describes.

part of rrr

// Returns the vector as bytes, which depend on its bits alone.
pub fn BitVector.save(self) -> List<u8> {
  claim never panics

  // The samples and hints are left out, since a loader would have to work them out to check them.
  forms = @forms()
  frame.write(Contents { size: @size, forms, stretches: @bytes[..@bytes.size - stretch.padding] })
}

// Returns a byte for each stretch.
fn BitVector.forms(self) -> List<u8> {
  claim never panics

  List.filled_by(@samples.count, index => u8(@samples.entry(index).form.bits))
}
