// Small dispatches that were worked out by hand, as a user of the package sees them.

import pairing { Booking, Car, Dispatch, Pair, Reason, Request, Service }
import ./helpers { ask, car, service, spell_stops }

const a = ask((0, 0), (10, 0))
const b = ask((2, 0), (12, 0))

fn dispatch(requests: [Request], fleet: [Car]) -> Dispatch {
  pairing.dispatch(service, requests, fleet)
}

// Spells out each car's day.
fn days(done: Dispatch) -> List<Text> { done.days.map(day => day.map(spell).join("; ")) }

fn spell(booking: Booking) -> Text {
  "{booking.empty_seconds} s empty, " + match booking.trip {
    :shared(both) => "{spell_stops(both.stops)}, {both.a.cents}c and {both.b.cents}c"
    :solo(alone) => "{spell_stops(alone.stops)}, {alone.fare_cents}c"
  }
}

test "a shared trip is put off until its car can get there" {
  done = dispatch([a, b], [car((0, 8))])
  expect days(done) == ["80 s empty, +A@80 +B@100 -A@180 -B@200, 110c and 110c"]
  expect done.split.is_empty() and done.unserved.is_empty()
  expect spell_stops(done.plan.shared[0].stops) == "+A@0 +B@20 -A@100 -B@120"
  expect done.outcome_for(each(0, 1)) is :served(seat) and seat.booking == done.days[0][0]
}

test "a shared trip that fits no car is split, and the kept plan still has it" {
  done = dispatch([a, b], [car((0, 9))])
  expect days(done) == ["90 s empty, +A@90 -A@190, 200c"]
  expect done.split == [Pair { a: 0, b: 1, seconds_saved: 80 }] and done.unserved == [1]
  expect done.plan.explain(0, 1) is :paired
  expect done.outcome_for(1) is :unserved(:out_of_reach)
}

test "a split passenger goes before a first-round trip, if the car can still reach that" {
  done = dispatch([a, b, ask((10, 5), (10, 9), (240, 240))], [car((0, 9))])
  expect days(done) == ["90 s empty, +A@90 -A@190, 200c; 50 s empty, +C@240 -C@280, 140c"]
  expect done.unserved == [1]
  expect done.outcome_for(1) is :unserved(:out_of_reach)
  expect done.outcome_for(2) is :served(seat) and seat.car == 0 and seat.booking == done.days[0][1]
}

test "a split passenger doesn't move a first-round trip" {
  done = dispatch([a, b, ask((10, 5), (10, 9), (239, 239))], [car((0, 9))])
  expect days(done) == ["140 s empty, +C@239 -C@279, 140c"]
  expect done.unserved == [0, 1]
  expect done.outcome_for(0) is :unserved(:busy)
  expect done.outcome_for(1) is :unserved(:out_of_reach)
}

test "the shortest empty drive wins, even from a drop-off" {
  done = dispatch([a, ask((11, 0), (11, 5), (110, 200))], [car((0, 3)), car((0, 2)), car((11, 2))])
  expect days(done) == ["", "20 s empty, +A@20 -A@120, 200c; 10 s empty, +B@130 -B@180, 150c", ""]
}

test "of cars that are as near, the earliest start wins, and then the earliest car" {
  done = dispatch([a], [car((0, 2), shift: (30, 10_000)), car((2, 0)), car((0, -2))])
  expect days(done) == ["", "20 s empty, +A@20 -A@120, 200c", ""]
}

test "a van takes a party that's too large for the plan" {
  parties = [Request { ..a, seats: 6 }, Request { ..a, seats: 7 }]
  done = dispatch(parties, [car((0, 0)), car((0, 3), seats: 6)])
  expect days(done) == ["", "30 s empty, +A@30 -A@130, 200c"]
  expect done.unserved == [1] and done.plan.too_large == [0, 1]
  expect done.outcome_for(0) is :served(seat) and seat.car == 1
  expect done.outcome_for(1) is :unserved(:too_few_seats)
}

test "a pair is split if no car seats both" {
  parties = [Request { ..a, seats: 2 }, Request { ..b, seats: 2 }]
  done = dispatch(parties, [car((0, 0), seats: 3), car((2, 0), seats: 3)])
  expect days(done) == ["0 s empty, +A@0 -A@100, 200c", "0 s empty, +B@0 -B@100, 200c"]
  expect done.split.size == 1 and done.unserved.is_empty()
}

test "a trip may end just as the shift does" {
  expect days(dispatch([a], [car((0, 0), shift: (0, 100))])) == ["0 s empty, +A@0 -A@100, 200c"]
  expect dispatch([a], [car((0, 0), shift: (0, 99))]).outcome_for(0) is :unserved(:out_of_reach)
}

test "with no cars, a pair is split and both are unserved" {
  done = dispatch([a, b], [])
  expect done.days.is_empty() and done.split.size == 1 and done.unserved == [0, 1]
  expect done.outcome_for(each(0, 1)) is :unserved(:too_few_seats)
}

test "with no requests, every car has an empty day" {
  expect days(dispatch([], [car((0, 0)), car((1, 1))])) == ["", ""]
}

test "trips that start together go by their lowest request, even if it's picked up second" {
  done = dispatch([b, ask((0, 0), (-10, 0)), a], [car((0, 0))])
  expect days(done) == ["0 s empty, +C@0 +A@20 -C@100 -A@120, 110c and 110c"]
}

test "a request is out of reach if the only car that's near enough is too small" {
  done = dispatch([Request { ..a, seats: 5 }], [car((0, 0)), car((0, 11), seats: 5)])
  expect done.outcome_for(0) is :unserved(:out_of_reach)
}

test "each reason has its words" {
  expect Reason.all.map(reason => "{reason}") == [
    "no car has enough seats",
    "it's out of reach: no car could drive it, even with nothing else to do",
    "every car that could drive it is busy",
  ]
}

test "a van doesn't make two parties share, and the reason names the service's seats" {
  tariff = Service.new(4, 20, 250, 45, cents_per_detour_minute: 30)
  (parties, van) = ([Request { ..a, seats: 3 }, Request { ..a, seats: 3 }], car((0, 0), seats: 6))
  done = pairing.dispatch(tariff, parties, [van])
  expect days(done) == ["0 s empty, +A@0 -A@200, 700c"]
  expect done.outcome_for(1) is :unserved(:busy)
  expect "{done.plan.explain(0, 1)}"
    == "together they need 6 seats, which is more than the service allows on a shared trip"

  expect days(pairing.dispatch(Service { ..tariff, seats: 6 }, parties, [van]))
    == ["0 s empty, +A@0 +B@0 -A@200 -B@200, 350c and 350c"]
}

test "a pair is split even if picking up the other passenger first would fit" {
  done = dispatch([ask((0, 0), (20, 0)), ask((2, 0), (22, 0))], [car((10, 0))])
  expect days(done) == ["100 s empty, +A@100 -A@300, 300c"]
  expect done.split.size == 1 and done.outcome_for(1) is :unserved(:busy)
}

test "a trip on which a passenger waits in the car can't be put off at all" {
  requests = [ask((0, 0), (10, 0), (0, 20)), ask((0, 0), (10, 0), (120, 200))]
  expect days(dispatch(requests, [car((0, 2))]))
    == ["20 s empty, +A@20 +B@120 -A@220 -B@220, 100c and 100c"]

  done = dispatch(requests, [car((0, 3))])
  expect days(done) == ["30 s empty, +B@120 -B@220, 200c"]
  expect done.split.size == 1 and done.outcome_for(0) is :unserved(:out_of_reach)
}

test "of a split pair, the passenger whose window opens first is placed first" {
  done = dispatch([ask((2, 0), (12, 0), (10, 100)), ask((0, 0), (10, 0))], [car((2, 0), seats: 1)])
  expect days(done) == ["20 s empty, +B@20 -B@120, 200c"]
  expect done.split.size == 1 and done.outcome_for(0) is :unserved(:busy)
}

test "a party that's too large for the plan is placed in the first round" {
  requests = [Request { ..a, seats: 6 }, ask((0, 0), (0, 5), (10, 100))]
  done = dispatch(requests, [car((0, 0), seats: 6)])
  expect days(done) == ["0 s empty, +A@0 -A@100, 200c"]
  expect done.plan.too_large == [0] and done.outcome_for(1) is :unserved(:busy)
}
