// Queries on a listed stretch, whose bytes are the positions of its few rare bits.

part of stretch

// Returns how many of the listed bits come before a position.
inline fn Stretch.listed_rank(self, position: Ones) -> Int {
  spec rare = @rare_bit()
  proved require @form.says_listed()
  claim never panics
  claim result == count_to(@words, rare, position)

  proof {
    list_gives_rank(@bytes, @words, rare, @form.parts(), position)
    count_grows(@words, rare, position, size)
  }

  @count_listed(position, false)
}

inline fn Stretch.listed_select(self, bit: Bool, n: Position) -> Int {
  proved require @form.says_listed() and n < count_to(@words, bit, size)
  claim never panics
  claim is_nth(@words, bit, n, result)

  if bit != @form.is_flipped() {
    prove n < @form.parts() and @bytes.load_le16(2 * n) == list_item(@bytes, n)
    return @bytes.load_le16(2 * n)
  }

  spec nth = find_nth(@words, bit, n, size)
  proof {
    list_gives_select(@bytes, @words, not bit, @form.parts(), n, nth)
    count_grows(@words, not bit, nth, size)
    counts_add_up(@words, nth)
  }

  // The listed bit with k before it comes first if at most n of the other bits come before it.
  n + @count_listed(n + 1, true)
}

// Returns how many items of a list are below `limit`, plus their own index if `is_rising`.
//
// A block with one one has that one's place as its pattern number, so an item is also a position
// in the stretch.
inline fn Stretch.count_listed(self, limit: Ones, is_rising: Bool) -> Int {
  proved require @form.says_listed()
  claim never panics
  claim result == items_below(@bytes, @form.parts(), limit, is_rising)

  proof list_is_compared(@bytes, @form.parts(), limit, is_rising)

  // Taking an item from 2^15 - 1 + limit leaves the top bit set if it's below the limit. The bytes
  // after the list can't affect the items, since a borrow only goes upward.
  limits = u64(0x7fff + limit) * each_item + if is_rising { item_indexes } else { 0 }
  ((limits -% @bytes.load_le64(0)) & top_of_items[@form.parts()]).count_ones()
}

const each_item: u64 = 0x0001_0001_0001_0001
const item_indexes: u64 = 0x0003_0002_0001_0000

// Item k has the top bit of each of the first k items of a list.
const top_of_items: [u64; max_listed + 1] = [
  0,
  0x8000,
  0x8000_8000,
  0x8000_8000_8000,
  0x8000_8000_8000_8000,
]
