// Compares two times on a machine whose speed varies.

// Runs the two by turns, and returns whether the work's best time is at most five times the
// yardstick's. It has a few tries, since other programs may be running too.
pub fn keeps_up<E>(name: Str, work: fn() fails E, yardstick: fn() fails E) -> Bool {
  var taken = forever, allowed = forever
  for _ in 0..4 {
    start = Clock.monotonic()
    yardstick()
    middle = Clock.monotonic()
    work()
    (allowed, taken) = (min(allowed, (middle - start) * 5), min(taken, Clock.monotonic() - middle))
    if taken <= allowed { break }
  }

  Log.line("{name}: {taken.ms()} ms, against {(allowed / 5).ms()} ms")
  if taken > allowed { Log.line("{name} is too slow") }
  taken <= allowed
}
