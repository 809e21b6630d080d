// The terms that the package's claims are written in. None of this is compiled, and it calls none
// of the code that it judges.

import ./feasible { Pair }
import ./pair { Refusal }
import ./request { Point, Request, Service }
import ./route { Breach, Order, Ride }
import ./trip { Share, SoloTrip, Stop, Trip }

pub spec fn is_on_grid(position: (Int, Int)) -> Bool {
  -30_000 <= position.0 <= 30_000 and -30_000 <= position.1 <= 30_000
}

pub spec fn distance(from: Point, to: Point) -> Int {
  max(from.x, to.x) - min(from.x, to.x) + max(from.y, to.y) - min(from.y, to.y)
}

pub spec fn drive_time(service: Service, from: Point, to: Point) -> Int {
  opaque

  claim result >= 0

  distance(from, to) * service.seconds_per_block
}

// Whether a car that leaves one place at one time can be at another by a later time.
pub spec fn can_drive(service: Service, from: Point, start: Int, to: Point, end: Int) -> Bool {
  end - start >= drive_time(service, from, to)
}

// Whether a ride starts in the request's window, and is within its detour limit.
pub spec fn suits(service: Service, request: Request, pickup_at: Int, dropoff_at: Int) -> Bool {
  direct = drive_time(service, request.pickup, request.dropoff)
  request.earliest <= pickup_at <= request.latest
    and dropoff_at - pickup_at <= direct + request.max_detour
}

pub spec fn route_blocks(a: Request, b: Request, order: Order) -> Int {
  distance(a.pickup, b.pickup) + distance(a.dropoff, b.dropoff) + match order {
    :abab => distance(b.pickup, a.dropoff)
    :abba => distance(b.pickup, b.dropoff)
    :baab => distance(a.pickup, a.dropoff)
    :baba => distance(a.pickup, b.dropoff)
  }
}

// Whether a car can give both rides with its stops in this order.
spec fn can_follow(
  service: Service,
  a: Request,
  b: Request,
  order: Order,
  ride_a: Ride,
  ride_b: Ride,
) -> Bool {
  (a_in, a_out) = (ride_a.pickup_at, ride_a.dropoff_at)
  (b_in, b_out) = (ride_b.pickup_at, ride_b.dropoff_at)
  match order {
    :abab => can_drive(service, a.pickup, a_in, b.pickup, b_in)
      and can_drive(service, b.pickup, b_in, a.dropoff, a_out)
      and can_drive(service, a.dropoff, a_out, b.dropoff, b_out)
    :abba => can_drive(service, a.pickup, a_in, b.pickup, b_in)
      and can_drive(service, b.pickup, b_in, b.dropoff, b_out)
      and can_drive(service, b.dropoff, b_out, a.dropoff, a_out)
    :baab => can_drive(service, b.pickup, b_in, a.pickup, a_in)
      and can_drive(service, a.pickup, a_in, a.dropoff, a_out)
      and can_drive(service, a.dropoff, a_out, b.dropoff, b_out)
    :baba => can_drive(service, b.pickup, b_in, a.pickup, a_in)
      and can_drive(service, a.pickup, a_in, b.dropoff, b_out)
      and can_drive(service, b.dropoff, b_out, a.dropoff, a_out)
  }
}

// Whether it can, and both passengers accept them.
pub spec fn keeps_limits(
  service: Service,
  a: Request,
  b: Request,
  order: Order,
  ride_a: Ride,
  ride_b: Ride,
) -> Bool {
  suits(service, a, ride_a.pickup_at, ride_a.dropoff_at)
    and suits(service, b, ride_b.pickup_at, ride_b.dropoff_at)
    and can_follow(service, a, b, order, ride_a, ride_b)
}

// Whether there's any timing that keeps a pair's windows and detour limits in this order.
pub spec fn is_possible(service: Service, a: Request, b: Request, order: Order) -> Bool {
  opaque

  any ride_a: Ride, ride_b: Ride { keeps_limits(service, a, b, order, ride_a, ride_b) }
}

// The plain check of a pair: they need no more than the service's seats, and some order keeps their
// limits.
pub spec fn is_feasible(service: Service, a: Request, b: Request) -> Bool {
  opaque

  a.seats + b.seats <= service.seats
    and (is_possible(service, a, b, :abab)
      or is_possible(service, a, b, :abba)
      or is_possible(service, a, b, :baab)
      or is_possible(service, a, b, :baba))
}

// How much less driving an order takes than two solo rides. It's negative if it takes more.
pub spec fn blocks_saved_by(a: Request, b: Request, order: Order) -> Int {
  distance(a.pickup, a.dropoff) + distance(b.pickup, b.dropoff) - route_blocks(a, b, order)
}

// The most that a pair saves in any order that keeps its limits, or 0 if it isn't feasible.
pub spec fn blocks_saved(service: Service, a: Request, b: Request) -> Int {
  opaque

  if not is_feasible(service, a, b) { return 0 }
  max(
    max(saved_if_possible(service, a, b, :abab), saved_if_possible(service, a, b, :abba)),
    max(saved_if_possible(service, a, b, :baab), saved_if_possible(service, a, b, :baba)),
  )
}

// No route on the grid is a million blocks long, so an impossible order is never the best.
spec fn saved_if_possible(service: Service, a: Request, b: Request, order: Order) -> Int {
  if is_possible(service, a, b, order) { blocks_saved_by(a, b, order) } else { -1_000_000 }
}

pub spec fn seconds_saved(service: Service, a: Request, b: Request) -> Int {
  blocks_saved(service, a, b) * service.seconds_per_block
}

// Whether there's any order and timing that keeps a pair's limits and saves some driving.
pub spec fn could_share(service: Service, a: Request, b: Request) -> Bool {
  alone = distance(a.pickup, a.dropoff) + distance(b.pickup, b.dropoff)
  a.seats + b.seats <= service.seats and any order: Order, ride_a: Ride, ride_b: Ride {
    keeps_limits(service, a, b, order, ride_a, ride_b) and route_blocks(a, b, order) < alone
  }
}

// `blocks_saved` agrees with `could_share`, which is written without it.
pub proof fn sharing_is_saving(service: Service, a: Request, b: Request) {
  claim could_share(service, a, b) == (blocks_saved(service, a, b) > 0)
}

// It doesn't matter which of a pair is called A.
pub proof fn orders_mirror(service: Service, a: Request, b: Request) {
  claim is_possible(service, a, b, :abab) == is_possible(service, b, a, :baba)
  claim is_possible(service, a, b, :abba) == is_possible(service, b, a, :baab)
  claim is_possible(service, a, b, :baab) == is_possible(service, b, a, :abba)
  claim is_possible(service, a, b, :baba) == is_possible(service, b, a, :abab)
  claim is_feasible(service, a, b) == is_feasible(service, b, a)
  claim blocks_saved(service, a, b) == blocks_saved(service, b, a)
}

// Whether a pair is two of the batch's requests that pass the plain check, with their true saving.
pub spec fn is_feasible_pair(service: Service, requests: [Request], listed: Pair) -> Bool {
  listed.a < listed.b < requests.size
    and is_feasible(service, requests[listed.a], requests[listed.b])
    and listed.seconds_saved == seconds_saved(service, requests[listed.a], requests[listed.b])
}

// Whether a list is exactly the feasible pairs whose earlier request is in `from..to`, each once
// and in order.
pub spec fn lists_pairs(
  service: Service,
  requests: [Request],
  pairs: [Pair],
  from: Int,
  to: Int,
) -> Bool {
  opaque

  (every listed in pairs {
    from <= listed.a < to and is_feasible_pair(service, requests, listed)
  })
    and (every b in 0..requests.size, a in max(from, 0)..min(to, b) {
      if is_feasible(service, requests[a], requests[b]) {
        any listed in pairs { listed.a == a and listed.b == b }
      }
    })
    and every later in 0..pairs.size, at in 0..later {
      (pairs[at].a, pairs[at].b) < (pairs[later].a, pairs[later].b)
    }
}

// Whether a request has a partner that saves it more than `other` would, or saves as much and is no
// later in the batch.
pub spec fn does_as_well(
  service: Service,
  requests: [Request],
  one: Int,
  partner: Int,
  other: Int,
) -> Bool {
  a = requests.get(one) else return false
  b = requests.get(partner) else return false
  c = requests.get(other) else return false
  (has, would) = (blocks_saved(service, a, b), blocks_saved(service, a, c))
  partner != one and (has > would or (has == would and partner <= other))
}

// Whether partners are mutual and save something, and no two requests are kept apart unless one of
// them does better. Only one choice is like that, and it's what taking the best pair first gives.
pub spec fn is_best_first(service: Service, requests: [Request], partner_of: [u32]) -> Bool {
  partner_of.size == requests.size
    and (every one, partner in partner_of {
      partner < requests.size
        and partner_of[partner] == one
        and (partner == one or blocks_saved(service, requests[one], requests[partner]) > 0)
    })
    and every a in 0..requests.size, b in 0..requests.size {
      if a != b and blocks_saved(service, requests[a], requests[b]) > 0 {
        does_as_well(service, requests, a, partner_of[a], b)
          or does_as_well(service, requests, b, partner_of[b], a)
      }
    }
}

pub spec fn is_on(trip: Trip, index: Int) -> Bool {
  trip.a.request == index or trip.b.request == index
}

pub spec fn is_pair_of(listed: Pair, trip: Trip) -> Bool {
  listed.a == trip.a.request
    and listed.b == trip.b.request
    and listed.seconds_saved == trip.seconds_saved
}

// Whether a trip has one of a pair's requests, and is that pair or goes before it: it saves more,
// or as much and its requests are earlier in the batch.
pub spec fn takes_precedence(
  service: Service,
  requests: [Request],
  trip: Trip,
  a: Int,
  b: Int,
) -> Bool {
  first = requests.get(a) else return false
  second = requests.get(b) else return false
  (is_on(trip, a) or is_on(trip, b))
    and (-trip.seconds_saved, Int(trip.a.request), Int(trip.b.request))
      <= (-seconds_saved(service, first, second), a, b)
}

// Whether every pair that would save something is offered, unless a trip takes precedence over it.
pub spec fn offers_best_first(service: Service, requests: [Request], trips: [Trip]) -> Bool {
  opaque

  (every trip in trips {
    trip.a.request < trip.b.request and states_its_saving(service, requests, trip)
  })
    and every b in 0..requests.size, a in 0..b {
      if blocks_saved(service, requests[a], requests[b]) > 0 {
        any trip in trips { takes_precedence(service, requests, trip, a, b) }
      }
    }
}

// The seconds by which two rides miss the limit that a breach names. It's none unless a car can
// give them, nobody gets in early, and they keep each limit that a refusal would have named first.
pub spec fn missed_by(
  service: Service,
  a: Request,
  b: Request,
  breach: Breach,
  ride_a: Ride,
  ride_b: Ride,
) -> Int? {
  if not can_follow(service, a, b, breach.order, ride_a, ride_b) { return none }
  if ride_a.pickup_at < a.earliest or ride_b.pickup_at < b.earliest { return none }

  (late_a, late_b) = (ride_a.pickup_at - a.latest, ride_b.pickup_at - b.latest)
  (over_a, over_b) = (overstay(service, a, ride_a), overstay(service, b, ride_b))
  match (breach.limit, breach.rider) {
    (:pickup_window, :a) if late_b <= 0 => late_a
    (:pickup_window, :b) if late_a <= 0 => late_b
    (:detour, :a) if late_a <= 0 and late_b <= 0 => over_a
    (:detour, :b) if late_a <= 0 and late_b <= 0 and over_a <= 0 => over_b
    else => none
  }
}

spec fn overstay(service: Service, request: Request, ride: Ride) -> Int {
  direct = drive_time(service, request.pickup, request.dropoff)
  ride.dropoff_at - ride.pickup_at - direct - request.max_detour
}

// Whether some timing misses a breach's limit by just its excess, and none misses it by less.
pub spec fn is_true_breach(service: Service, a: Request, b: Request, breach: Breach) -> Bool {
  opaque

  breach.excess > 0
    and (any ride_a: Ride, ride_b: Ride {
      missed_by(service, a, b, breach, ride_a, ride_b) is some(excess) and excess == breach.excess
    })
    and every ride_a: Ride, ride_b: Ride {
      if missed_by(service, a, b, breach, ride_a, ride_b) is some(excess) {
        excess >= breach.excess
      }
    }
}

pub spec fn is_true_refusal(service: Service, a: Request, b: Request, refusal: Refusal) -> Bool {
  match refusal {
    :too_many_seats(needed) => needed == a.seats + b.seats and needed > service.seats
    :breaks_limits(breaches) => a.seats + b.seats <= service.seats
      and not is_feasible(service, a, b)
      and breaches.size == 4
      and every at, breach in breaches {
        Int(breach.order) == at and is_true_breach(service, a, b, breach)
      }
    :saves_nothing(extra) =>
      is_feasible(service, a, b) and extra >= 0 and extra == -seconds_saved(service, a, b)
  }
}

// Whether two stops take a request from its pickup to its drop-off, within its limits.
pub spec fn carries(
  service: Service,
  requests: [Request],
  index: Int,
  on: Stop,
  off: Stop,
) -> Bool {
  0 <= index < requests.size
    and on.request == index
    and on.action is :pickup
    and on.place == requests[index].pickup
    and off.request == index
    and off.action is :dropoff
    and off.place == requests[index].dropoff
    and suits(service, requests[index], on.time, off.time)
}

pub spec fn can_reach(service: Service, from: Stop, to: Stop) -> Bool {
  can_drive(service, from.place, from.time, to.place, to.time)
}

// Whether an itinerary picks a request up at one of its first two stops, and drops it at a later
// one.
pub spec fn serves(service: Service, requests: [Request], stops: [Stop; 4], index: Int) -> Bool {
  on = if stops[0].request == index { stops[0] } else { stops[1] }
  off = if stops[2].request == index { stops[2] } else { stops[3] }
  carries(service, requests, index, on, off)
}

// Whether a car can drive a trip's itinerary, and it keeps both passengers' limits and the seat
// count.
pub spec fn is_rideable(service: Service, requests: [Request], trip: Trip) -> Bool {
  (a, b) = (trip.a.request, trip.b.request)
  a != b
    and serves(service, requests, trip.stops, a)
    and serves(service, requests, trip.stops, b)
    and can_reach(service, trip.stops[0], trip.stops[1])
    and can_reach(service, trip.stops[1], trip.stops[2])
    and can_reach(service, trip.stops[2], trip.stops[3])
    and requests[a].seats + requests[b].seats <= service.seats
}

// The seconds that a car has to spare between two stops.
spec fn slack(service: Service, from: Stop, to: Stop) -> Int {
  to.time - from.time - drive_time(service, from.place, to.place)
}

// Whether a trip wastes nobody's time. Its second pickup is as early as the windows allow, and the
// car only waits there if the first pickup can't be any later. It doesn't wait anywhere else.
pub spec fn is_prompt(service: Service, requests: [Request], trip: Trip) -> Bool {
  [one, two, three, four] = trip.stops
  first = requests.get(one.request) else return false
  second = requests.get(two.request) else return false
  wait = slack(service, one, two)
  (two.time == second.earliest or (one.time == first.earliest and wait == 0))
    and (wait == 0 or one.time == first.latest)
    and slack(service, two, three) == 0
    and slack(service, three, four) == 0
}

pub spec fn solo_fare(service: Service, request: Request) -> Int {
  service.base_cents + distance(request.pickup, request.dropoff) * service.cents_per_block
}

pub spec fn blocks_driven(trip: Trip) -> Int {
  distance(trip.stops[0].place, trip.stops[1].place)
    + distance(trip.stops[1].place, trip.stops[2].place)
    + distance(trip.stops[2].place, trip.stops[3].place)
}

// Whether the shares add up to the tariff for the itinerary, and each is at most the solo fare.
pub spec fn is_fairly_priced(service: Service, requests: [Request], trip: Trip) -> Bool {
  trip.a.request < requests.size
    and trip.b.request < requests.size
    and trip.fare_cents == service.base_cents + blocks_driven(trip) * service.cents_per_block
    and trip.a.cents + trip.b.cents == trip.fare_cents
    and 0 <= trip.a.cents <= solo_fare(service, requests[trip.a.request])
    and 0 <= trip.b.cents <= solo_fare(service, requests[trip.b.request])
}

// A's share of a fare that's divided in proportion to two solo fares. It's rounded to the nearest
// cent, and up from a half.
pub spec fn share_in_proportion(fare: Int, solo_a: Int, solo_b: Int) -> Int {
  opaque

  spec both = solo_a + solo_b
  claim if both > 0 { -both < 2 * (result * both - fare * solo_a) <= both } else { result == 0 }

  whole = solo_a + solo_b
  if whole > 0 { (2 * fare * solo_a + whole).floor_div(2 * whole) } else { 0 }
}

// The seconds that an itinerary keeps one of its passengers in the car, beyond their direct drive.
pub spec fn detour_of(service: Service, stops: [Stop; 4], index: Int) -> Int {
  on = if stops[0].request == index { stops[0] } else { stops[1] }
  off = if stops[2].request == index { stops[2] } else { stops[3] }
  slack(service, on, off)
}

// The price of this many seconds of detour, rounded down to a cent.
pub spec fn detour_price(service: Service, seconds: Int) -> Int {
  (seconds * service.cents_per_detour_minute).floor_div(60)
}

// Whether a trip quotes the true solo fares, divides its own in proportion to them, and then moves
// the price of the difference in detours off the share of whoever has the longer. That stops short
// only where they ride free, or the other pays their whole solo fare.
pub spec fn is_rightly_divided(service: Service, requests: [Request], trip: Trip) -> Bool {
  (a, b, fare) = (trip.a, trip.b, trip.fare_cents)
  usual_a = share_in_proportion(fare, a.solo_cents, b.solo_cents)
  detour_a = detour_of(service, trip.stops, a.request)
  detour_b = detour_of(service, trip.stops, b.request)
  owed = detour_price(service, (detour_a - detour_b).abs())
  a.request < requests.size
    and b.request < requests.size
    and a.solo_cents == solo_fare(service, requests[a.request])
    and b.solo_cents == solo_fare(service, requests[b.request])
    and if detour_a >= detour_b {
      a.cents == max(usual_a - owed, max(0, fare - b.solo_cents))
    } else {
      b.cents == max(fare - usual_a - owed, max(0, fare - a.solo_cents))
    }
}

pub spec fn differs_only_in_shares(one: Trip, other: Trip) -> Bool {
  (a, b) = (Share { ..other.a, cents: one.a.cents }, Share { ..other.b, cents: one.b.cents })
  one == Trip { ..other, a, b }
}

// Whether each passenger whose detour is at least as long as the other's pays no more than on the
// same trip with no price for detours.
pub spec fn spares_the_longer_detour(service: Service, trip: Trip, unpriced: Trip) -> Bool {
  detour_a = detour_of(service, trip.stops, trip.a.request)
  detour_b = detour_of(service, trip.stops, trip.b.request)
  (detour_a < detour_b or trip.a.cents <= unpriced.a.cents)
    and (detour_b < detour_a or trip.b.cents <= unpriced.b.cents)
}

// Whether a trip's saving is that of its itinerary, is the most that its pair could save, and is
// more than nothing.
pub spec fn states_its_saving(service: Service, requests: [Request], trip: Trip) -> Bool {
  a = requests.get(trip.a.request) else return false
  b = requests.get(trip.b.request) else return false
  saved = distance(a.pickup, a.dropoff) + distance(b.pickup, b.dropoff) - blocks_driven(trip)
  saved > 0
    and saved == blocks_saved(service, a, b)
    and trip.seconds_saved == seconds_saved(service, a, b)
}

// Whether a solo trip starts as its window opens, takes just the direct drive's time, keeps its
// request's limits, and costs the solo fare.
pub spec fn is_direct_ride(service: Service, requests: [Request], trip: SoloTrip) -> Bool {
  index = trip.stops[0].request
  carries(service, requests, index, trip.stops[0], trip.stops[1])
    and trip.stops[0].time == requests[index].earliest
    and slack(service, trip.stops[0], trip.stops[1]) == 0
    and requests[index].seats <= service.seats
    and trip.fare_cents == solo_fare(service, requests[index])
}
