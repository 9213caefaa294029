type Count = Int where 0 <= it <= 3 * least_batch

test "items stay in order, whether fewer or more come than were expected" (
  expected: Count,
  counts: [Count; 6],
) {
  var pile = Pile<Int>.new(expected), total = 0
  for count in counts {
    pile.extend(List.filled_by(count, i => total + i))
    total += count
    expect pile.size() == total
  }

  expect pile.finish() == List.filled_by(total, i => i)
}

test "an item that would fit doesn't pass those that are waiting" {
  var pile = Pile<Int>.new(3)
  pile.extend([1, 2])
  pile.extend([3, 4])
  pile.extend([5])
  expect pile.finish() == [1, 2, 3, 4, 5]
}
