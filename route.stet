// Times two requests' stops in one order, and says which limit that order breaks, if any.

import ./promises
import ./request { Request, Service }

// One of the two passengers that are being tried together.
pub type Rider = a | b

// The four orders in which two passengers are in the car together. Each name spells out the stops,
// where a passenger's first letter is their pickup and their second is their drop-off.
pub table Order | first_in: Rider | first_out: Rider {
  abab          | :a              | :a
  abba          | :a              | :b
  baab          | :b              | :a
  baba          | :b              | :b
}

// When a passenger gets in and out.
pub data Ride { pickup_at: Int, dropoff_at: Int }

pub data Route { order: Order, a: Ride, b: Ride, blocks: Int }

pub type Limit = pickup_window | detour

// A limit that an order breaks, and the least number of seconds that it's missed by.
pub data Breach { order: Order, rider: Rider, limit: Limit, excess: Int }

pub type Attempt = kept(Route) | broken(Breach)

// Finds times that keep both passengers' windows and detour limits, with the stops in this order.
pub inline fn attempt(service: Service, a: Request, b: Request, order: Order) -> Attempt {
  claim if result is :kept(route) {
    route.order == order
      and route.blocks == promises.route_blocks(a, b, order)
      and promises.keeps_limits(service, a, b, order, route.a, route.b)
  }

  // An order is only given up if no times at all would do.
  claim if result is :broken(breach) {
    breach.order == order and breach.excess > 0 and every ride_a: Ride, ride_b: Ride {
      not promises.keeps_limits(service, a, b, order, ride_a, ride_b)
    }
  }

  claim (result is :kept(_)) == promises.is_possible(service, a, b, order)
  claim if result is :broken(breach) { promises.is_true_breach(service, a, b, breach) }

  a_is_first = order.first_in is :a
  (first, second) = if a_is_first { (a, b) } else { (b, a) }
  (near, far) = if order.first_out is :a { (a.dropoff, b.dropoff) } else { (b.dropoff, a.dropoff) }
  approach = service.travel_time(first.pickup, second.pickup)

  second_in = max(first.earliest + approach, second.earliest)
  if second_in > second.latest {
    rider: Rider = if a_is_first { :b } else { :a }
    return :broken(Breach {
      order,
      rider,
      limit: :pickup_window,
      excess: second_in - second.latest,
    })
  }

  // Waiting in the car counts as detour, so the first pickup is put off as far as its window
  // allows.
  first_in = min(second_in - approach, first.latest)
  near_at = second_in + service.travel_time(second.pickup, near)
  far_at = near_at + service.travel_time(near, far)

  ride_a = Ride {
    pickup_at: if a_is_first { first_in } else { second_in },
    dropoff_at: if order.first_out is :a { near_at } else { far_at },
  }

  ride_b = Ride {
    pickup_at: if a_is_first { second_in } else { first_in },
    dropoff_at: if order.first_out is :a { far_at } else { near_at },
  }

  if excess_detour(service, a, ride_a) is some(excess) {
    return :broken(Breach { order, rider: :a, limit: :detour, excess })
  }

  if excess_detour(service, b, ride_b) is some(excess) {
    return :broken(Breach { order, rider: :b, limit: :detour, excess })
  }

  blocks =
    first.pickup.blocks_to(second.pickup) + second.pickup.blocks_to(near) + near.blocks_to(far)
  :kept(Route { order, a: ride_a, b: ride_b, blocks })
}

// The seconds that a ride spends in the car, waiting included, beyond the direct drive.
pub inline fn detour(service: Service, request: Request, ride: Ride) -> Int {
  ride.dropoff_at - ride.pickup_at - service.direct_time(request)
}

inline fn excess_detour(service: Service, request: Request, ride: Ride) -> Int? {
  excess = detour(service, request, ride) - request.max_detour
  if excess > 0 { excess } else { none }
}
