// A program that uses the package. It keeps a bit for each minute of ten years, which is a one if a
// service was down, and asks about the outages without expanding them.
import rrr { BitVector, Builder }

const minutes_per_day = 24 * 60
const days = 3650

// Every 37th day begins with an outage of up to an hour and a half.
fn outage_log() -> BitVector {
  var builder = Builder.new()
  for day in 0..days {
    minutes_down = if day % 37 == 0 { day % 90 + 1 } else { 0 }
    builder.add_run(true, minutes_down)
    builder.add_run(false, minutes_per_day - minutes_down)
  }

  builder.finish()
}

fn describe(minute: Int?) -> Text {
  at = minute else return "there is none"
  "day {at / minutes_per_day}, minute {at % minutes_per_day}"
}

fn main() {
  down = outage_log()
  year = 365 * minutes_per_day
  Console.print("Minutes down in all: {down.ones}")
  Console.print(
    "Minutes down in the second year: {down.rank_ones(2 * year) - down.rank_ones(year)}"
  )

  // Selects count from 0.
  Console.print("The thousandth minute down: {describe(down.select_one(999))}")
  Console.print("The millionth minute down: {describe(down.select_one(999_999))}")
  Console.print("The millionth minute up: {describe(down.select_zero(999_999))}")

  // A rank and then a select find the next one from any position.
  next = down.select_one(down.rank_ones(100 * minutes_per_day))
  Console.print("The first outage from day 100 on: {describe(next)}")
  Console.print("{down.report()}")
}
