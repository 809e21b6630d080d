// Turns a route into what passengers are offered: an itinerary and a fare.

import ./fare { Cents, Passenger }
import ./feasible { Pair }
import ./fleet_promises
import ./pair { Refusal }
import ./promises
import ./request { Point, Request, Service }
import ./route { Order, Ride }

pub type Action = pickup | dropoff

// A request is known by its position in the batch.
pub data Stop { request: Size, action: Action, place: Point, time: Int }

// What one passenger pays, and what they'd have paid alone.
pub data Share { request: Size, cents: Cents, solo_cents: Cents }

pub data Trip {
  // In the order that they're driven.
  stops: [Stop; 4],
  fare_cents: Cents,
  a: Share,
  b: Share,
  seconds_saved: Int,
}

internal fn pair_of(trip: Trip) -> Pair {
  Pair { a: trip.a.request, b: trip.b.request, seconds_saved: trip.seconds_saved }
}

// Holds a trip's place in a list until it's made.
pub const blank = Trip {
  stops: [Stop { request: 0, action: :pickup, place: Point { x: 0, y: 0 }, time: 0 }; 4],
  fare_cents: 0,
  a: Share { request: 0, cents: 0, solo_cents: 0 },
  b: Share { request: 0, cents: 0, solo_cents: 0 },
  seconds_saved: 0,
}

pub data SoloTrip { stops: [Stop; 2], fare_cents: Cents }

pub type AnyTrip = shared(Trip) | solo(SoloTrip)

pub fn AnyTrip.first_stop(self) -> Stop {
  match self {
    :shared(trip) => trip.stops[0]
    :solo(trip) => trip.stops[0]
  }
}

pub fn AnyTrip.last_stop(self) -> Stop {
  match self {
    :shared(trip) => trip.stops[3]
    :solo(trip) => trip.stops[1]
  }
}

// Returns the two requests that share a trip, or a solo trip's one request twice.
internal fn AnyTrip.riders(self) -> (Size, Size) {
  match self {
    :shared(trip) => (trip.a.request, trip.b.request)
    :solo(trip) => (trip.stops[0].request, trip.stops[0].request)
  }
}

// Returns the same trip, with every stop this many seconds later.
internal fn put_off(trip: AnyTrip, seconds: Int) -> AnyTrip {
  claim fleet_promises.first_of(result).time == fleet_promises.first_of(trip).time + seconds
  claim if seconds >= 0 { fleet_promises.is_put_off(trip, result) }

  match trip {
    :shared(both) => {
      [one, two, three, four] = both.stops
      stops = [one.later(seconds), two.later(seconds), three.later(seconds), four.later(seconds)]
      :shared(Trip { ..both, stops })
    }
    :solo(alone) => {
      [on, off] = alone.stops
      :solo(SoloTrip { ..alone, stops: [on.later(seconds), off.later(seconds)] })
    }
  }
}

fn Stop.later(self, seconds: Int) -> Stop { Stop { ..self, time: @time + seconds } }

// Returns the trip that two of a batch's requests would be offered together.
pub fn shared(service: Service, requests: [Request], a: Size, b: Size) -> Trip fails Refusal {
  require a < requests.size, b < requests.size, a != b
  claim if succeeds { result.a.request == a and result.b.request == b }
  claim if succeeds { promises.is_rideable(service, requests, result) }
  claim if succeeds { promises.is_prompt(service, requests, result) }
  claim if succeeds { promises.is_fairly_priced(service, requests, result) }
  claim if succeeds { promises.is_rightly_divided(service, requests, result) }
  claim if succeeds { promises.states_its_saving(service, requests, result) }
  claim succeeds == promises.could_share(service, requests[a], requests[b])

  (request_a, request_b) = (requests[a], requests[b])
  best = pair.best_route(service, request_a, request_b)
  seconds_saved = pair.seconds_saved(service, request_a, request_b, best)
  if pair.refusal_for_saving(seconds_saved) is some(refusal) { fail refusal }

  stops = in_order(best.order, stops_of(a, request_a, best.a), stops_of(b, request_b, best.b))

  // The route is shorter than the two solo rides, so it never costs more than they do.
  fare_cents = fare.metered(service, best.blocks)
  passenger_a = Passenger.new(service, request_a, best.a)
  passenger_b = Passenger.new(service, request_b, best.b)
  (cents_a, cents_b) = fare.divide(service, fare_cents, passenger_a, passenger_b)

  // The itinerary has the route's length and detours. The proof is much slower without these steps.
  prove promises.blocks_driven(Trip { ..blank, stops }) == best.blocks by { cases best.order }
  prove promises.detour_of(service, stops, a) == passenger_a.detour
  prove promises.detour_of(service, stops, b) == passenger_b.detour

  Trip {
    stops,
    fare_cents,
    a: Share { request: a, cents: cents_a, solo_cents: passenger_a.solo_cents },
    b: Share { request: b, cents: cents_b, solo_cents: passenger_b.solo_cents },
    seconds_saved,
  }
}

// The price of a detour changes nothing about a pair's trip but its shares, and only costs more to
// a passenger whose detour is the shorter.
pub proof fn price_only_moves_shares(service: Service, requests: [Request], a: Size, b: Size) {
  require a < requests.size, b < requests.size, a != b

  unpriced = Service { ..service, cents_per_detour_minute: 0 }
  claim promises.could_share(service, requests[a], requests[b])
    == promises.could_share(unpriced, requests[a], requests[b])
  claim if shared(service, requests, a, b) returns with_price {
    if shared(unpriced, requests, a, b) returns without {
      promises.differs_only_in_shares(with_price, without)
        and promises.spares_the_longer_detour(service, with_price, without)
    }
  }

  // The route is chosen without looking at a price, and the stops are that route's.
  prove if pair.best_route(service, requests[a], requests[b]) returns one {
    if pair.best_route(unpriced, requests[a], requests[b]) returns other { one == other }
  }

  prove if shared(service, requests, a, b) returns with_price {
    if shared(unpriced, requests, a, b) returns without { with_price.stops == without.stops }
  }
}

// Returns a direct ride from the start of the window, or none if the party needs more than the
// service's seats.
pub fn solo(service: Service, requests: [Request], index: Size) -> SoloTrip? {
  require index < requests.size
  claim (result is none) == (requests[index].seats > service.seats)
  claim if result is some(trip) { promises.is_direct_ride(service, requests, trip) }
  claim if result is some(trip) { trip.stops[0].request == index }

  if requests[index].seats > service.seats { none } else { direct(service, requests, index) }
}

// Returns a direct ride from the start of the window, however large the party.
pub fn direct(service: Service, requests: [Request], index: Size) -> SoloTrip {
  require index < requests.size
  claim fleet_promises.is_good_ride(service, requests, :solo(result))
  claim result.stops[0].request == index and result.stops[0].time == requests[index].earliest

  alone = requests[index]
  ride = Ride { pickup_at: alone.earliest, dropoff_at: alone.earliest + service.direct_time(alone) }
  SoloTrip { stops: stops_of(index, alone, ride), fare_cents: fare.solo(service, alone) }
}

fn stops_of(index: Size, asked: Request, ride: Ride) -> [Stop; 2] {
  [
    Stop { request: index, action: :pickup, place: asked.pickup, time: ride.pickup_at },
    Stop { request: index, action: :dropoff, place: asked.dropoff, time: ride.dropoff_at },
  ]
}

// Returns two passengers' stops in the order that they're driven.
inline fn in_order(order: Order, a: [Stop; 2], b: [Stop; 2]) -> [Stop; 4] {
  ([a_in, a_out], [b_in, b_out]) = (a, b)
  match order {
    :abab => [a_in, b_in, a_out, b_out]
    :abba => [a_in, b_in, b_out, a_out]
    :baab => [b_in, a_in, a_out, b_out]
    :baba => [b_in, a_in, b_out, a_out]
  }
}
