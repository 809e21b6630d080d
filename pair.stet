// Decides whether one pair of requests can share a car, and by which route.

import ./promises
import ./request { Request, Service }
import ./route { Attempt, Breach, Order, Ride, Route }

// Why two requests can't be offered a shared trip.
pub type Refusal =
  // The number of seats that the two need together, which is more than the service allows.
  | too_many_seats(Int)
  // Every order breaks a limit. This has a breach for each of the four.
  | breaks_limits(List<Breach>)
  // The pair is feasible, but its best route takes this many seconds more driving than two solo
  // rides do. That may be 0.
  | saves_nothing(Int)

Refusal is Shown {
  fn text(self) -> Text {
    match self {
      :too_many_seats(needed) =>
        "together they need {needed} seats, which is more than the service allows on a shared trip"
      :breaks_limits(breaches) => breaches.map(describe).join("; ")
      :saves_nothing(0) => "sharing saves no driving"
      :saves_nothing(extra) => "sharing adds {extra} s of driving"
    }
  }
}

fn describe(breach: Breach) -> Text {
  problem = match breach.limit {
    :pickup_window => "is picked up {breach.excess} s late"
    :detour => "rides {breach.excess} s too long"
  }

  "in {breach.order.name.upper_ascii()}, {breach.rider.name.upper_ascii()} {problem}"
}

// Returns the shortest route that keeps every limit. Of routes that tie, it's the first in Order.
pub inline fn best_route(service: Service, a: Request, b: Request) -> Route fails Refusal {
  claim if succeeds {
    a.seats + b.seats <= service.seats
      and promises.keeps_limits(service, a, b, result.order, result.a, result.b)
      and result.blocks == promises.route_blocks(a, b, result.order)
  }

  // If there's any way to keep the limits, a route is found that's at least as short.
  claim every order: Order, ride_a: Ride, ride_b: Ride {
    if a.seats + b.seats <= service.seats
        and promises.keeps_limits(service, a, b, order, ride_a, ride_b) {
      succeeds and result.blocks <= promises.route_blocks(a, b, order)
    }
  }

  claim every order: Order {
    if succeeds and Int(order) < Int(result.order) and promises.is_possible(service, a, b, order) {
      result.blocks < promises.route_blocks(a, b, order)
    }
  }

  claim if fails refusal { promises.is_true_refusal(service, a, b, refusal) }
  claim succeeds == promises.is_feasible(service, a, b)
  claim if succeeds {
    promises.blocks_saved_by(a, b, result.order) == promises.blocks_saved(service, a, b)
  }

  if a.seats + b.seats > service.seats { fail :too_many_seats(a.seats + b.seats) }

  // The orders are written out so that they can share their distances.
  abab = route.attempt(service, a, b, :abab)
  abba = route.attempt(service, a, b, :abba)
  baab = route.attempt(service, a, b, :baab)
  baba = route.attempt(service, a, b, :baba)
  if abab is :broken(first)
      and abba is :broken(second)
      and baab is :broken(third)
      and baba is :broken(fourth) {
    fail :breaks_limits(copy [first, second, third, fourth][..])
  }

  :kept(best) = better(better(abab, abba), better(baab, baba)) else panic("an order was kept")
  best
}

inline fn better(one: Attempt, other: Attempt) -> Attempt {
  :kept(rival) = other else return one
  if one is :kept(found) and found.blocks <= rival.blocks { one } else { other }
}

// The driving time that a route saves over two solo rides. It's negative if the route adds some.
pub fn seconds_saved(service: Service, a: Request, b: Request, shared: Route) -> Int {
  claim if shared.blocks == promises.route_blocks(a, b, shared.order) {
    result == promises.blocks_saved_by(a, b, shared.order) * service.seconds_per_block
  }

  service.direct_time(a) + service.direct_time(b) - shared.blocks * service.seconds_per_block
}

// A feasible pair is still refused unless its best route saves some driving.
pub inline fn refusal_for_saving(seconds: Int) -> Refusal? {
  if seconds <= 0 { :saves_nothing(-seconds) } else { none }
}
