// Checks and timings that the large checks and the benchmarks share.

pub fn check(holds: Bool, what: Str) {
  if not holds { panic("wrong: {what}") }
}

// Returns the time of the quickest round, since other programs may run at the same time.
pub fn best_time<E>(work: fn() fails E, rounds: Int = 3) -> Duration {
  var best: Duration = 1h
  for _ in 0..rounds {
    start = Clock.monotonic()
    work()
    best = min(best, Clock.monotonic() - start)
  }

  best
}
