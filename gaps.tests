import random
import ./request { Point, Request }
import ./samples { World }

// A gap that's laid out like a request: from its pickup to its drop-off, for as long as its window.
fn gap_like(asked: Request, car: Size, is_last: Bool) -> Gap {
  Gap {
    car,
    seats: asked.seats,
    from: asked.pickup,
    opens: asked.earliest,
    to: if is_last { none } else { asked.dropoff },
    closes: asked.latest,
  }
}

test "the search agrees with trying every gap, as gaps come and go" (
  world: World,
  size: u8,
  periods: u8,
  shelf_size: u8,
  seed: u32,
) {
  (service, requests) = samples.batch(world, size % 150, seed)
  shapes = samples.stretched(requests, 1, 4)
  var rng = random.new(seed), all = List<Gap>()
  marks = requests.first_items(periods % 4).map(asked => Int(asked.earliest))
  var filed = Gaps.new(Periods(marks), 4 + shelf_size % 40)
  for shape in shapes {
    gap = gap_like(shape, rng.below(20), rng.chance(0.5))
    filed.add(gap)
    all.push_unique(gap)
    if rng.chance(0.3) { filed.remove(all.remove(rng.below(all.size))) }

    job = Job.alone(service, requests[rng.below(requests.size)])
    best = all
      .filter_map(one => one.fit(service, job))
      .min_by(found => (found.empty_seconds, found.start, found.car))
    expect filed.best_fit(service, job) == best
  }
}

test "a job is found a gap that it only just fits, at the ends of the ranges" {
  service = Service { ..samples.town, seconds_per_block: 600 }
  (near, far) = (Point { x: -30_000, y: -30_000 }, Point { x: 30_000, y: 30_000 })
  (opens, end) = (4_000_000_000 - 2 * 72_000_000, 4_000_000_000)
  job = Job { pickup: far, dropoff: near, seats: 1, earliest: 0, latest: end, seconds: 72_000_000 }

  var filed = Gaps.new(Periods([opens - 1, opens, opens + 1]))
  filed.add(Gap { car: 0, seats: 1, from: near, opens: opens + 1, to: none, closes: end })
  filed.add(Gap { car: 1, seats: 1, from: near, opens: end, to: none, closes: end })
  expect filed.best_fit(service, job) is none
  filed.add(Gap { car: 2, seats: 1, from: near, opens, to: none, closes: end })
  expect filed.best_fit(service, job)
    == Fit { empty_seconds: 72_000_000, start: opens + 72_000_000, car: 2 }
}

fn shuttle(number: Int) -> Gap {
  (from, to, opens) = (Point { x: 20, y: 0 }, Point { x: 0, y: 0 }, number * 400)
  Gap { car: number % 7, seats: 4, from, opens, to, closes: opens + 200 }
}

test "shelves that have been emptied are used again" {
  var filed = Gaps.new(Periods([]), 4)
  for number in 0..500 {
    filed.add(shuttle(number))
    if number >= 10 { filed.remove(shuttle(number - 10)) }
  }

  expect filed.shelves.size < 10
  expect filed.best_fit(samples.town, Job.alone(samples.town, Request {
    ..samples.along(20, 0),
    latest: 999_999,
  })) == Fit { empty_seconds: 0, start: 490 * 400, car: 0 }
}

test "gaps that are just alike are kept once" {
  var filed = Gaps.new(Periods([]), 4)
  for _ in 0..20 { filed.add(shuttle(1)) }
  expect filed.shelves.map(one => one.gaps) == [[shuttle(1)]]
}
