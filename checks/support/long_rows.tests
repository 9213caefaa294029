test "a stretch of uneven halves has 512 ones, and its opposite takes a plane more" {
  vector = by_words(List.filled_by(16, index => uneven_half(index)), 1024)
  expect vector.ones == 512
  expect vector.report().count_bytes == 4 * 8 and vector.opposite().report().count_bytes == 5 * 8
}
