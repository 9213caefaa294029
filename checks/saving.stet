// Saves, loads and takes the opposites of large vectors, under limits on time and memory.
// test/saving.sh runs it.
import crc
import rrr { BitVector, Builder }
import tasks
import ./support/checking { best_time, check }
import ./support/long_rows { scattered_vector, zeros }

fn check_speed() {
  vector = scattered_vector(1_000_000_000, 4)
  bytes = vector.save()
  saving = best_time(() => check(vector.save() == bytes, "the saved bytes"))
  loading = best_time(() => check(BitVector.load(bytes).has_same_bits(vector), "the loaded bits"))
  Console.print("A billion bits save to {bytes.size} bytes in {saving}, and load in {loading}.")
  check(saving < 1s and loading < 2s, "the time taken")
}

// Unlike the second size, the first ends with a short stretch.
fn check_opposite_speed() {
  for size in [1_000_000_000, 1_073_741_824] {
    vector = scattered_vector(size, 4)
    bytes = vector.save()
    loading = best_time(() => check(BitVector.load(bytes).ones == vector.ones, "the loaded ones"))
    making = best_time(() => check(vector.opposite().ones == vector.zeros(), "the opposite's ones"))
    Console.print("The opposite of {size} bits takes {making}, and loading them takes {loading}.")
    check(making * 2 <= loading, "the time that an opposite takes")
  }
}

// Expanded, this would take 512 MB.
fn check_long_row() {
  var builder = Builder.new()
  builder.add_run(false, 4_294_967_296)
  builder.add(true)
  vector = builder.finish()
  loaded = BitVector.load(vector.save())
  check(loaded.size == 4_294_967_297 and loaded.has_same_bits(vector), "the long row's bits")
  check(loaded.select_one(0) == 4_294_967_296 and loaded.select_one(1) is none, "its selects")
}

fn check_long_opposite() {
  opposite = zeros(4_294_967_296).opposite()
  check(opposite.size == 4_294_967_296 and opposite.ones == 4_294_967_296, "the long opposite")
  check(opposite.select_one(4_294_967_295) == 4_294_967_295, "its last one")
  check(opposite.select_zero(0) is none, "its first zero")
}

fn check_claimed_sizes() {
  for size in [1 << 32, 1 << 40, 1 << 56] {
    var bytes = BitVector.of_bools(List.filled_by(3372, i => i % 16 == 0)).save()
    end = bytes.size - 4
    bytes.store_le64(13, u64(size))
    bytes.store_le32(end, crc.crc32(0, bytes[..end]))
    _ = BitVector.load(bytes) catch :damaged { continue }
    panic("wrong: a forged size was accepted")
  }
}

fn main() {
  check_speed()
  check_opposite_speed()
  tasks.isolated(limits: tasks.Limits { memory: 128 << 20 }, () => check_long_row())
  tasks.isolated(limits: tasks.Limits { memory: 128 << 20 }, () => check_long_opposite())
  tasks.isolated(limits: tasks.Limits { memory: 1 << 20 }, () => check_claimed_sizes())
}
