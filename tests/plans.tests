// Small plans that were worked out by hand, as a user of the package sees them.

import pairing { Pair, Request }
import ./helpers { ask, service, spell_stops }

const late_starter = ask((0, 0), (10, 0), (50, 100))

test "a pair is refused for adding driving, even if an order that breaks a limit would save" {
  requests = [late_starter, ask((6, 0), (10, 0))]
  made = pairing.plan(service, requests)
  expect made.shared.is_empty() and made.solo.map(alone => alone.fare_cents) == [200, 140]
  expect "{made.explain(0, 1)}" == "sharing adds 20 s of driving"
  expect pairing.feasible_pairs(service, requests) == [Pair { a: 0, b: 1, seconds_saved: -20 }]
}

test "a pair shares once a window is just long enough for the order that saves" {
  trip = pairing.plan(service, [late_starter, ask((6, 0), (10, 0), (0, 110))]).shared[0]
  expect spell_stops(trip.stops) == "+A@50 +B@110 -A@150 -B@150"
  expect (trip.a.cents, trip.b.cents) == (118, 82)
}

test "BAAB is used if BABA is just as short" {
  trip = pairing.plan(service, [ask((2, 0), (10, 0)), ask((0, 0), (10, 0))]).shared[0]
  expect spell_stops(trip.stops) == "+B@0 +A@20 -A@100 -B@100"
  expect (trip.seconds_saved, trip.a.cents, trip.b.cents) == (80, 95, 105)
}

test "a refusal's A is the request that's asked about first" {
  made = pairing.plan(service, [
    Request.new((0, 0), (10, 0), window: (0, 10), max_detour: 15),
    Request.new((3, 2), (8, 2), window: (0, 60), max_detour: 0),
  ])

  expect "{made.explain(1, 0)}"
    == "in ABAB, B is picked up 40 s late; in ABBA, B is picked up 40 s late; "
      + "in BAAB, B rides 25 s too long; in BABA, A rides 80 s too long"
}
