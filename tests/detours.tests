// Fares that make up for a detour, worked out by hand, as a user of the package sees them.

import pairing { Request, Service, Trip }
import ./helpers { ask, car }

fn priced(cents_per_detour_minute: Int) -> Service {
  Service.new(4, 10, 100, 10, cents_per_detour_minute) catch e { panic("{e}") }
}

const a = ask((0, 0), (20, 0))

// Sharing with this one takes A 60 s out of their way, and doesn't delay B.
const b = ask((2, 3), (18, 3))

// Returns a pair's fare and their two shares, and expects the same whoever is first in the batch.
fn fares(service: Service, one: Request, other: Request) -> (Int, Int, Int) {
  trip = pairing.plan(service, [one, other]).shared[0]
  swapped = pairing.plan(service, [other, one]).shared[0]
  expect (swapped.fare_cents, swapped.b.cents, swapped.a.cents) == fares_of(trip)
  fares_of(trip)
}

fn fares_of(trip: Trip) -> (Int, Int, Int) { (trip.fare_cents, trip.a.cents, trip.b.cents) }

test "the passenger with the longer detour pays less, and the other that much more" {
  expect fares(priced(30), a, b) == (360, 163, 197)
  expect fares(Service.new(4, 10, 100, 10), a, b) == (360, 193, 167)
}

test "part of a minute is priced too, and rounded down" {
  expect fares(priced(50), a, ask((2, 1), (18, 1))) == (320, 155, 165)
}

test "it's the detour that counts, and not the place in the batch" {
  around = ask((2, 3), (24, 1))
  trip = pairing.plan(priced(30), [a, around]).shared[0]
  expect trip.stops.map(stop => stop.request) == [1, 0, 0, 1]
  expect fares_of(trip) == (400, 218, 182)

  // In proportion, the shares are 187.5 and 212.5, and the first in the batch pays the split cent.
  expect fares_of(pairing.plan(priced(30), [around, a]).shared[0]) == (400, 183, 217)
}

test "only the difference between two detours is priced" {
  prompt = Request { ..a, latest: 0 }
  expect fares(priced(30), prompt, ask((2, 3), (30, 1))) == (470, 181, 289)
  expect fares(priced(each(0, 30)), prompt, ask((2, 3), (30, 3))) == (490, 216, 274)
}

test "waiting in the car is made up for, as far as a free ride" {
  (early, late) = (ask((0, 0), (10, 0), (0, 0)), ask((0, 0), (10, 0), (120, 200)))
  expect fares(priced(30), early, late) == (200, 40, 160)
  expect fares(priced(each(60, 1_000_000_000)), early, late) == (200, 0, 200)
}

test "making up for a detour never costs the other passenger more than riding alone" {
  expect fares(priced(92), a, b) == (360, 101, 259)
  expect fares(priced(each(93, 94, 120, 1_000_000_000)), a, b) == (360, 100, 260)
}

test "a trip that's put off for a late car keeps its shares" {
  done = pairing.dispatch(priced(30), [a, b], [car((0, -4))])
  :shared(trip) = done.days[0][0].trip else panic("the car seats both")
  expect trip.stops[0].time == done.plan.shared[0].stops[0].time + 40
  expect fares_of(trip) == (360, 163, 197)
}

test "a pair that's split pays the solo fares" {
  fleet = [car((0, 0), seats: 1), car((2, 3), seats: 1)]
  done = pairing.dispatch(priced(30), [a, b], fleet)
  expect done.split.size == 1
  (index, cents) = each((0, 300), (1, 260))
  expect done.outcome_for(index) is :served(seat)
    and seat.booking.trip is :solo(alone)
    and alone.fare_cents == cents
}
