// The list that hints keep their places in. Its items take 32 bits each if that can number them
// all, as it can in a row of up to 2^38 bits, and otherwise 64.

pub type Places = narrow(List<u32>) | wide(List<Size>)

// The bytes that one place takes.
pub const narrow_bytes = 4
pub const wide_bytes = 8

// Every narrow place is below this.
pub const narrow_limit = 1 << (8 * narrow_bytes)

pub fn Places.with_room(is_wide: Bool, count: Int) -> Places {
  claim never panics
  claim result.size() == 0 and (result is :wide(_)) == is_wide

  var places: Places = if is_wide { :wide([]) } else { :narrow([]) }
  match edit places {
    :narrow(items) => items.reserve_exact(count)
    :wide(items) => items.reserve_exact(count)
  }

  places
}

pub inline fn Places.push(edit self, place: Size) {
  spec was = old self
  proved require was is :wide(_) or place < narrow_limit
  claim never panics
  claim @size() == was.size() + 1 and (self is :wide(_)) == (was is :wide(_))
  claim @item(was.size()) == place and every at in 0..was.size() { @item(at) == was.item(at) }

  match edit self {
    :narrow(items) => items.push(u32(place))
    :wide(items) => items.push(place)
  }
}

// Returns a place and the next, or none if there's no next.
pub inline fn Places.pair(self, at: Size) -> (Size, Size)? {
  claim never panics
  claim (result is none) == (at + 1 >= @size())
  claim if result is some(pair) { pair.0 == @item(at) and pair.1 == @item(at + 1) }

  match self {
    :narrow(items) if at + 1 < items.size => (items[at], items[at + 1])
    :wide(items) if at + 1 < items.size => (items[at], items[at + 1])
    else => none
  }
}

pub inline fn Places.byte_count(self) -> Size {
  claim result == @stored_bytes()

  match self {
    :narrow(items) => narrow_bytes * items.size
    :wide(items) => wide_bytes * items.size
  }
}

// The rest of this file says what the list holds, in words that only claims use.

pub spec fn Places.size(self) -> Int {
  match self {
    :narrow(items) => items.size
    :wide(items) => items.size
  }
}

pub spec fn Places.item(self, at: Int) -> Int {
  if at < 0 or at >= @size() { return 0 }
  match self {
    :narrow(items) => items[at]
    :wide(items) => items[at]
  }
}

// This doesn't use the constants above, so that a slip in one of them fails a proof.
pub spec fn Places.stored_bytes(self) -> Int {
  if self is :wide(_) { 8 * @size() } else { 4 * @size() }
}
