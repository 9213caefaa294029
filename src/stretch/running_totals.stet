// Running totals of 8 or 16 numbers, in steps that are each one vector addition.

part of stretch

// Item k of the result is the sum of the items up to k, and including it.
inline fn running_totals<N: Addable, n>(items: [N; n]) -> [N; n] {
  proved require n == 8 or n == 16
  claim result[0] == items[0]
  claim every k in 1..n { result[k] == result[k - 1] + items[k] }

  totals = add_earlier(add_earlier(add_earlier(items, 1), 2), 4)
  if n == 8 { totals } else { add_earlier(totals, 8) }
}

inline fn add_earlier<N: Addable, n>(items: [N; n], distance: Int) -> [N; n] {
  proved require distance > 0
  claim every k in 0..n {
    result[k] == if k >= distance { items[k] + items[k - distance] } else { items[k] }
  }

  var sums: [N; n] = [0; n]
  for k in 0..n {
    sums[k] = items[k] + (if k >= distance { items[k - distance] } else { 0 })
  }

  sums
}
