// The terms that the package's claims are written in. None of this is compiled, and it calls none
// of the code that it judges.

import ./request { Point, Request, Service }
import ./route { Order, Ride }
import ./trip { SoloTrip, Stop, Trip }

pub spec fn distance(from: Point, to: Point) -> Int {
  max(from.x, to.x) - min(from.x, to.x) + max(from.y, to.y) - min(from.y, to.y)
}

pub spec fn drive_time(service: Service, from: Point, to: Point) -> Int {
  opaque

  claim result >= 0

  distance(from, to) * service.seconds_per_block
}

// Whether a car that leaves one place at one time can be at another by a later time.
pub spec fn can_drive(service: Service, from: Point, start: Int, to: Point, end: Int) -> Bool {
  end - start >= drive_time(service, from, to)
}

// Whether a ride starts in the request's window, and is within its detour limit.
pub spec fn suits(service: Service, request: Request, pickup_at: Int, dropoff_at: Int) -> Bool {
  direct = drive_time(service, request.pickup, request.dropoff)
  request.earliest <= pickup_at <= request.latest
    and dropoff_at - pickup_at <= direct + request.max_detour
}

pub spec fn route_blocks(a: Request, b: Request, order: Order) -> Int {
  distance(a.pickup, b.pickup) + distance(a.dropoff, b.dropoff) + match order {
    :abab => distance(b.pickup, a.dropoff)
    :abba => distance(b.pickup, b.dropoff)
    :baab => distance(a.pickup, a.dropoff)
    :baba => distance(a.pickup, b.dropoff)
  }
}

// Whether a car can give both rides with its stops in this order, and both passengers accept them.
pub spec fn keeps_limits(
  service: Service,
  a: Request,
  b: Request,
  order: Order,
  ride_a: Ride,
  ride_b: Ride,
) -> Bool {
  (a_in, a_out) = (ride_a.pickup_at, ride_a.dropoff_at)
  (b_in, b_out) = (ride_b.pickup_at, ride_b.dropoff_at)
  suits(service, a, a_in, a_out) and suits(service, b, b_in, b_out) and match order {
    :abab => can_drive(service, a.pickup, a_in, b.pickup, b_in)
      and can_drive(service, b.pickup, b_in, a.dropoff, a_out)
      and can_drive(service, a.dropoff, a_out, b.dropoff, b_out)
    :abba => can_drive(service, a.pickup, a_in, b.pickup, b_in)
      and can_drive(service, b.pickup, b_in, b.dropoff, b_out)
      and can_drive(service, b.dropoff, b_out, a.dropoff, a_out)
    :baab => can_drive(service, b.pickup, b_in, a.pickup, a_in)
      and can_drive(service, a.pickup, a_in, a.dropoff, a_out)
      and can_drive(service, a.dropoff, a_out, b.dropoff, b_out)
    :baba => can_drive(service, b.pickup, b_in, a.pickup, a_in)
      and can_drive(service, a.pickup, a_in, b.dropoff, b_out)
      and can_drive(service, b.dropoff, b_out, a.dropoff, a_out)
  }
}

// Whether there's any order and timing that keeps a pair's limits and saves some driving.
pub spec fn could_share(service: Service, a: Request, b: Request) -> Bool {
  alone = distance(a.pickup, a.dropoff) + distance(b.pickup, b.dropoff)
  a.seats + b.seats <= service.seats and any order: Order, ride_a: Ride, ride_b: Ride {
    keeps_limits(service, a, b, order, ride_a, ride_b) and route_blocks(a, b, order) < alone
  }
}

// Whether two stops take a request from its pickup to its drop-off, within its limits.
pub spec fn carries(
  service: Service,
  requests: [Request],
  index: Int,
  on: Stop,
  off: Stop,
) -> Bool {
  0 <= index < requests.size
    and on.request == index
    and on.action is :pickup
    and on.place == requests[index].pickup
    and off.request == index
    and off.action is :dropoff
    and off.place == requests[index].dropoff
    and suits(service, requests[index], on.time, off.time)
}

pub spec fn can_reach(service: Service, from: Stop, to: Stop) -> Bool {
  can_drive(service, from.place, from.time, to.place, to.time)
}

// Whether an itinerary picks a request up at one of its first two stops, and drops it at a later
// one.
pub spec fn serves(service: Service, requests: [Request], stops: [Stop; 4], index: Int) -> Bool {
  on = if stops[0].request == index { stops[0] } else { stops[1] }
  off = if stops[2].request == index { stops[2] } else { stops[3] }
  carries(service, requests, index, on, off)
}

// Whether a car can drive a trip's itinerary, and it keeps both passengers' limits and the seat
// count.
pub spec fn is_rideable(service: Service, requests: [Request], trip: Trip) -> Bool {
  (a, b) = (trip.a.request, trip.b.request)
  a != b
    and serves(service, requests, trip.stops, a)
    and serves(service, requests, trip.stops, b)
    and can_reach(service, trip.stops[0], trip.stops[1])
    and can_reach(service, trip.stops[1], trip.stops[2])
    and can_reach(service, trip.stops[2], trip.stops[3])
    and requests[a].seats + requests[b].seats <= service.seats
}

pub spec fn solo_fare(service: Service, request: Request) -> Int {
  service.base_cents + distance(request.pickup, request.dropoff) * service.cents_per_block
}

// Whether the shares add up to the tariff for the itinerary, and each is at most the solo fare.
pub spec fn is_fairly_priced(service: Service, requests: [Request], trip: Trip) -> Bool {
  blocks = distance(trip.stops[0].place, trip.stops[1].place)
    + distance(trip.stops[1].place, trip.stops[2].place)
    + distance(trip.stops[2].place, trip.stops[3].place)

  trip.a.request < requests.size
    and trip.b.request < requests.size
    and trip.fare_cents == service.base_cents + blocks * service.cents_per_block
    and trip.a.cents + trip.b.cents == trip.fare_cents
    and 0 <= trip.a.cents <= solo_fare(service, requests[trip.a.request])
    and 0 <= trip.b.cents <= solo_fare(service, requests[trip.b.request])
}

// Whether a solo trip can be driven, keeps its request's limits, and costs the solo fare.
pub spec fn is_direct_ride(service: Service, requests: [Request], trip: SoloTrip) -> Bool {
  index = trip.stops[0].request
  carries(service, requests, index, trip.stops[0], trip.stops[1])
    and can_reach(service, trip.stops[0], trip.stops[1])
    and requests[index].seats <= service.seats
    and trip.fare_cents == solo_fare(service, requests[index])
}
