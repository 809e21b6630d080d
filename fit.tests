import ./samples { along, town }

fn at(x: Int) -> Point { Point { x, y: 0 } }

const ride = Job {
  pickup: at(0),
  dropoff: at(10),
  seats: 2,
  earliest: 50,
  latest: 100,
  seconds: 100,
}

const idle = Gap { car: 7, seats: 2, from: at(-3), opens: 0, to: none, closes: 9999 }

test "a shared trip needs both parties' seats, and can be put off until either window closes" {
  (latest_a, latest_b, latest) = each((100, 500, 100), (500, 100, 80))
  requests = [
    Request { ..along(2, 12), latest: latest_b, seats: 2 },
    Request { ..along(0, 10), latest: latest_a },
  ]

  expect Job.new(requests, :shared(trip.shared(town, requests, 0, 1)))
    == Job { pickup: at(0), dropoff: at(12), seats: 3, earliest: 0, latest, seconds: 120 }
}

test "a job is put off by the least that will do, and not past its window" {
  (opens, start) = each((0, 50), (20, 50), (21, 51), (70, 100))
  expect Gap { ..idle, opens }.fit(town, ride) == Fit { empty_seconds: 30, start, car: 7 }
  expect Gap { ..idle, opens: 71 }.fit(town, ride) is none
}

test "a job has to end within the shift, and in time to reach the next trip" {
  (to, closes) = each((none, 150), (some(at(14)), 190))
  expect Gap { ..idle, to, closes }.fit(town, ride) is not none
  expect Gap { ..idle, to, closes: closes - 1 }.fit(town, ride) is none
}

test "a job needs its seats" { expect Gap { ..idle, seats: 1 }.fit(town, ride) is none }

test "the empty drive counts first, then the start, and then the car" {
  fits = [(0, 9, 9), (1, 0, 9), (1, 1, 0), (1, 1, 1)].map(((empty_seconds, start, car)) => Fit {
    empty_seconds,
    start,
    car,
  })

  (one, other) = (each(0..4), each(0..4))
  expect fits[one].beats(fits[other]) == (one < other)
}
