// The terms that the package's claims are written in. None of this is compiled, and it calls none
// of the code that it judges.

import ./request { Point, Request, Service }
import ./route { Order, Ride }

pub spec fn distance(from: Point, to: Point) -> Int {
  max(from.x, to.x) - min(from.x, to.x) + max(from.y, to.y) - min(from.y, to.y)
}

pub spec fn drive_time(service: Service, from: Point, to: Point) -> Int {
  opaque

  claim result >= 0

  distance(from, to) * service.seconds_per_block
}

// Whether a car that leaves one place at one time can be at another by a later time.
pub spec fn can_drive(service: Service, from: Point, start: Int, to: Point, end: Int) -> Bool {
  end - start >= drive_time(service, from, to)
}

// Whether a ride starts in the request's window, and is within its detour limit.
pub spec fn suits(service: Service, request: Request, pickup_at: Int, dropoff_at: Int) -> Bool {
  direct = drive_time(service, request.pickup, request.dropoff)
  request.earliest <= pickup_at <= request.latest
    and dropoff_at - pickup_at <= direct + request.max_detour
}

pub spec fn route_blocks(a: Request, b: Request, order: Order) -> Int {
  distance(a.pickup, b.pickup) + distance(a.dropoff, b.dropoff) + match order {
    :abab => distance(b.pickup, a.dropoff)
    :abba => distance(b.pickup, b.dropoff)
    :baab => distance(a.pickup, a.dropoff)
    :baba => distance(a.pickup, b.dropoff)
  }
}

// Whether a car can give both rides with its stops in this order, and both passengers accept them.
pub spec fn keeps_limits(
  service: Service,
  a: Request,
  b: Request,
  order: Order,
  ride_a: Ride,
  ride_b: Ride,
) -> Bool {
  (a_in, a_out) = (ride_a.pickup_at, ride_a.dropoff_at)
  (b_in, b_out) = (ride_b.pickup_at, ride_b.dropoff_at)
  suits(service, a, a_in, a_out) and suits(service, b, b_in, b_out) and match order {
    :abab => can_drive(service, a.pickup, a_in, b.pickup, b_in)
      and can_drive(service, b.pickup, b_in, a.dropoff, a_out)
      and can_drive(service, a.dropoff, a_out, b.dropoff, b_out)
    :abba => can_drive(service, a.pickup, a_in, b.pickup, b_in)
      and can_drive(service, b.pickup, b_in, b.dropoff, b_out)
      and can_drive(service, b.dropoff, b_out, a.dropoff, a_out)
    :baab => can_drive(service, b.pickup, b_in, a.pickup, a_in)
      and can_drive(service, a.pickup, a_in, a.dropoff, a_out)
      and can_drive(service, a.dropoff, a_out, b.dropoff, b_out)
    :baba => can_drive(service, b.pickup, b_in, a.pickup, a_in)
      and can_drive(service, a.pickup, a_in, b.dropoff, b_out)
      and can_drive(service, b.dropoff, b_out, a.dropoff, a_out)
  }
}
