// Takes the opposites of large vectors, under limits on time and memory. test/opposite.sh runs it.
import rrr { BitVector }
import tasks
import ./support/checking { best_time, check }
import ./support/long_rows { scattered_vector, zeros }

// Unlike the second size, the first ends with a short stretch.
fn check_speed() {
  for size in [1_000_000_000, 1_073_741_824] {
    vector = scattered_vector(size, 4)
    bytes = vector.save()
    loading = best_time(() => check(BitVector.load(bytes).ones == vector.ones, "the loaded ones"))
    making = best_time(() => check(vector.opposite().ones == vector.zeros(), "the opposite's ones"))
    Console.print("The opposite of {size} bits takes {making}, and loading them takes {loading}.")
    check(making * 2 <= loading, "the time that an opposite takes")
  }
}

fn check_long_row() {
  opposite = zeros(4_294_967_296).opposite()
  check(opposite.size == 4_294_967_296 and opposite.ones == 4_294_967_296, "the long opposite")
  check(opposite.select_one(4_294_967_295) == 4_294_967_295, "its last one")
  check(opposite.select_zero(0) is none, "its first zero")
}

fn main() {
  check_speed()
  tasks.isolated(limits: tasks.Limits { memory: 128 << 20 }, () => check_long_row())
}
