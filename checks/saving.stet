// Saves and loads large vectors, under limits on time and memory. test/saving.sh runs it.
import crc
import rrr { BitVector, Builder }
import tasks
import ./support/checking { best_time, check }
import ./support/long_rows { scattered_vector }

fn check_speed() {
  vector = scattered_vector(1_000_000_000, 4)
  bytes = vector.save()
  saving = best_time(() => check(vector.save() == bytes, "the saved bytes"))
  loading = best_time(() => check(BitVector.load(bytes).has_same_bits(vector), "the loaded bits"))
  Console.print("A billion bits save to {bytes.size} bytes in {saving}, and load in {loading}.")
  check(saving < 1s and loading < 2s, "the time taken")
}

// Expanded, this would take 512 MB.
fn check_long_row() {
  var builder = Builder.new()
  builder.add_run(false, 4_294_967_296)
  builder.add(true)
  vector = builder.finish()
  loaded = BitVector.load(vector.save())
  check(loaded.size == 4_294_967_297 and loaded.has_same_bits(vector), "the long row's bits")
  check(loaded.select_one(0) == 4_294_967_296 and loaded.select_one(1) is none, "its selects")
}

fn check_claimed_sizes() {
  for size in [1 << 32, 1 << 40, 1 << 56] {
    var bytes = BitVector.of_bools(List.filled_by(3372, i => i % 16 == 0)).save()
    end = bytes.size - 4
    bytes.store_le64(13, u64(size))
    bytes.store_le32(end, crc.crc32(0, bytes[..end]))
    _ = BitVector.load(bytes) catch :damaged { continue }
    panic("wrong: a forged size was accepted")
  }
}

fn main() {
  check_speed()
  tasks.isolated(limits: tasks.Limits { memory: 128 << 20 }, () => check_long_row())
  tasks.isolated(limits: tasks.Limits { memory: 1 << 20 }, () => check_claimed_sizes())
}
