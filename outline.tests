import ./samples { along, town }

// A gap that's just long enough for the drive from one place on the street to another.
fn drive(from: Int, to: Int, opens: Int = 0) -> Gap {
  ends = along(from, to)
  closes = opens + town.direct_time(ends)
  Gap { car: 0, seats: 4, from: ends.pickup, opens, to: ends.dropoff, closes }
}

fn first_hope(outlines: Outlines, from: Int, to: Int, skipped: Size = 0) -> Size? {
  outlines.next_hope(skipped, Probe.new(town, Job.alone(town, along(from, to)), none))
}

test "a gap is ruled out if the car would be late for its next trip" {
  var outlines = Outlines.new()
  outlines.set(0, Outline.of(drive(20, 0)))
  expect first_hope(outlines, 20, 10) == 0
  expect first_hope(outlines, 20, 30) is none
}

test "an outline of many gaps is ruled out if each car would be late, however their times differ" {
  var each_one = Outlines.new(), together = Outlines.new()
  for at in 0..40 {
    each_one.set(at, Outline.of(drive(20, at % 3, opens: 100 * at)))
  }

  together.set(0, each_one.joined())
  expect first_hope(together, 20, 10) == 0
  expect first_hope(together, 20, 30) is none
}

test "hopes are found in order, and never in a blank outline" {
  var outlines = Outlines.new()
  for at in [3, 15, 16, 40] { outlines.set(at, Outline.of(drive(0, 9))) }
  outlines.set(16, blank)
  expect [0, 3, 4, 16, 41, 48].map(skipped => first_hope(outlines, 0, 9, skipped))
    == [3, 3, 15, 40, none, none]
}
