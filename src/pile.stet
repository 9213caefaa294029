// Collects a list that ends up with no spare room, without ever holding its items twice.
//
// A List can't do that by itself. It doubles when it's full, and `shrink_to_fit` copies it. But the
// runtime can enlarge a long list without holding two of it. So items that there's no room for wait
// in a short list, and now and then the long one grows by exactly that many.

// Items wait until there are this many, plus this share of those before them. The share keeps the
// time linear, even where growing a list copies it.
const least_batch = 4096
const batch_share = 32

// `placed` has room for just `expected` items, or for those that it has if they're more.
pub type Pile<T: Plain> {
  expected: Int,
  placed: List<T>,
  waiting: List<T>,
  // All that's been added. Only proofs have this.
  pub readonly items: ProofOnly<List<T>>,
}
  claim @items == @placed + @waiting

// The first `expected` items never have to wait. If fewer come, the list is left with spare room.
pub fn Pile.new(expected: Int) -> Pile<T> {
  claim never panics
  claim result.items == []

  var placed = List<T>()
  placed.reserve_exact(expected)
  Pile { expected, placed, waiting: [], items: proof_only([]) }
}

pub inline fn Pile.size(self) -> Size {
  claim result == @items.size

  @placed.size + @waiting.size
}

pub inline fn Pile.extend(edit self, more: [T]) {
  claim never panics
  claim @items == old @items + more

  @items = proof_only(@items + more)
  if @waiting.is_empty() and @placed.size + more.size <= @expected {
    @placed.extend(more)
    return
  }

  @waiting.extend(more)
  if @waiting.size >= least_batch + @placed.size / batch_share { @place_waiting() }
}

pub fn Pile.finish(take self) -> List<T> {
  claim never panics
  claim result == old @items

  @place_waiting()
  take @placed
}

fn Pile.place_waiting(edit self) {
  claim never panics
  claim @placed == old @items and @items == old @items

  @placed.reserve_exact(@waiting.size)
  @placed.extend(@waiting)
  @waiting.clear()
}
