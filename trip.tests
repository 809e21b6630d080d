import ./samples { along, town }

fn stop(request: Size, action: Action, x: Int, time: Int) -> Stop {
  Stop { request, action, place: Point { x, y: 0 }, time }
}

test "a shared trip has an itinerary, and a fare that's divided" {
  expect shared(town, [along(2, 8), along(50, 60), along(0, 10)], 0, 2) == Trip {
    stops: [
      stop(2, :pickup, 0, 0),
      stop(0, :pickup, 2, 20),
      stop(0, :dropoff, 8, 80),
      stop(2, :dropoff, 10, 100),
    ],
    fare_cents: 700,
    a: Share { request: 0, cents: 292, solo_cents: 500 },
    b: Share { request: 2, cents: 408, solo_cents: 700 },
    seconds_saved: 60,
  }
}

test "a feasible pair that saves no driving isn't offered" {
  expect shared(town, [along(0, 5), along(5, 9)], 0, 1) fails :saves_nothing(0)

  // 13 blocks, not 7.
  expect shared(town, [along(0, 5), along(7, 9)], 0, 1) fails :saves_nothing(60)
  expect shared(town, [along(3, 3), along(3, 3)], 0, 1) fails :saves_nothing(0)
  expect shared(town, [along(0, 5), along(4, 9)], 0, 1).seconds_saved == 10
}

test "a solo trip starts with its window, if the party fits" {
  requests = [
    Request { ..along(1, 4), earliest: 70, seats: 4 },
    Request { ..along(1, 4), seats: 5 },
  ]
  expect solo(town, requests, 0)
    == SoloTrip { stops: [stop(0, :pickup, 1, 70), stop(0, :dropoff, 4, 100)], fare_cents: 350 }
  expect solo(town, requests, 1) is none
}

test "putting a trip off moves every stop, and changes nothing else" {
  (now, later) = (along(0, 10), Request { ..along(0, 10), earliest: 7 })
  expect put_off(:shared(shared(town, [now, now], 0, 1)), 7)
    == :shared(shared(town, [later, later], 0, 1))
  expect put_off(:solo(direct(town, [now], 0)), 7) == :solo(direct(town, [later], 0))
}
