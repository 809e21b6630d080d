import ./samples { along, town }

fn car_at(x: Int, shift_start: Int = 0) -> Car {
  Car { place: Point { x, y: 0 }, seats: 4, shift_start, shift_end: 9999 }
}

fn during(from: Int, to: Int, earliest: Int, latest: Int) -> Request {
  Request { ..along(from, to), earliest, latest }
}

// Places each request alone, in the order given. Returns each car's requests, each with its start
// and its empty drive.
fn days_of(fleet: [Car], requests: [Request]) -> List<List<(Size, Int, Int)>> {
  var filling = Schedule.new(town, requests, fleet)
  for index in 0..requests.size { _ = filling.place(:solo(trip.direct(town, requests, index))) }

  filling.days.map(day => day.map(booking => {
    (booking.trip.first_stop().request, booking.trip.first_stop().time, booking.empty_seconds)
  }))
}

test "a trip may go before, between or after others, and changes the next one's empty drive" {
  requests = [during(20, 30, 500, 500), during(1, 2, 0, 50), during(5, 15, 0, 99), along(30, 31)]
  expect days_of([car_at(0)], requests) == [[(1, 10, 10), (2, 50, 30), (0, 500, 50), (3, 600, 0)]]
}

test "a trip never moves one that's already placed" {
  expect days_of([car_at(0)], [during(5, 6, 50, 9999), during(0, 6, 0, 0)]) == [[(0, 50, 50)]]
}

test "a car doesn't leave before its shift begins" {
  expect days_of([car_at(-2, shift_start: 30)], [along(0, 10)]) == [[(0, 50, 20)]]
}

test "a shorter empty drive beats an earlier start" {
  expect days_of([car_at(2), car_at(1, shift_start: 900)], [along(0, 10)]) == [[], [(0, 910, 10)]]
}

test "of fits that tie in one car, the earliest place in its day is taken" {
  expect days_of([car_at(0)], [along(0, 0), along(0, 0)]) == [[(1, 0, 0), (0, 0, 0)]]

  // Here the place before the first trip has a longer empty drive.
  expect days_of([car_at(1)], [along(0, 0), along(0, 0), along(0, 0)])
    == [[(0, 10, 10), (2, 10, 0), (1, 10, 0)]]
}
