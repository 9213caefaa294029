import sim
import tasks

// Every large check would pass if this didn't.
test "a check that doesn't hold stops the program" {
  check(true, "nothing")
  sim.allow_panics(1)
  expect tasks.isolated(() => check(false, "something")) fails tasks.StopReport { .. }
}
