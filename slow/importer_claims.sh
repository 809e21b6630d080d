#!/bin/sh
# Proves a user's program that relies on the claims of each public call. Run it from the project's
# top after changing a proof, or code that's proved. It takes a few minutes.
#
# An importer proves again whatever it relies on, and more strictly than `stet prove` does here: it
# doesn't take it for granted that a closure in a claim returns.
set -e
package=$PWD
work=$(mktemp -d)
trap 'rm -rf "$work"' EXIT

cd "$work"
stet new app tool empty
cd app
stet add "$package" rides/pairing
cat >src/main.stet <<'END'
import rides/pairing { Car, Dispatch, Pair, Plan, Request, Service }

fn ask(opens: Int) -> Request {
  claim if succeeds { result.earliest == opens }

  Request.new((0, 0), (12, 8), window: (opens, 300), max_detour: 240)
}

fn plan_batch(service: Service, requests: [Request]) -> Plan {
  claim every trip in result.shared {
    trip.a.cents + trip.b.cents == trip.fare_cents
      and trip.a.cents <= trip.a.solo_cents
      and requests[trip.a.request].seats + requests[trip.b.request].seats <= service.seats
  }

  claim every trip in result.solo { trip.stops[0].time <= requests[trip.stops[0].request].latest }
  claim every index in result.too_large { requests[index].seats > service.seats }
  claim result.shared.strictly_sorted((one, other) => one.a.request < other.a.request)

  pairing.plan(service, requests)
}

fn plan_unpriced(service: Service, requests: [Request]) -> Plan {
  require service.cents_per_detour_minute == 0

  // With no price for detours, A's share is in proportion, to the nearest cent.
  claim every trip in result.shared {
    both = trip.a.solo_cents + trip.b.solo_cents
    2 * (trip.a.cents * both - trip.fare_cents * trip.a.solo_cents).abs() <= both
  }

  pairing.plan(service, requests)
}

fn is_riding(plan: Plan, index: Size) -> Bool {
  claim result == any trip in plan.shared { trip.a.request == index or trip.b.request == index }

  plan.trip_for(index) is some(_)
}

fn lost_by(plan: Plan, a: Size, b: Size) -> Int {
  claim result >= 0

  match plan.explain(a, b) {
    :outranked(lost) => lost.rival.seconds_saved - lost.would_save
    :refused(:saves_nothing(extra)) => extra
    else => 0
  }
}

fn choices(service: Service, requests: [Request]) -> List<Pair> {
  claim every pair in result { pair.a < pair.b < requests.size }

  pairing.feasible_pairs(service, requests)
}

fn van(starts: Int) -> Car {
  claim if succeeds { result.shift_start == starts }

  Car.new((0, 3), shift: (starts, 3600), seats: 6)
}

fn give_cars(service: Service, requests: [Request], fleet: [Car]) -> Dispatch {
  claim result.days.size == fleet.size
  claim every number, day in result.days, booking in day {
    booking.trip.last_stop().time <= fleet[number].shift_end and booking.empty_seconds >= 0
  }

  claim every index in result.unserved { index < requests.size }

  pairing.dispatch(service, requests, fleet)
}

fn is_served(done: Dispatch, index: Size) -> Bool {
  claim result == not done.unserved.has(index)

  done.outcome_for(index) is :served(_)
}

fn main() {
  service = Service { seats: 4, seconds_per_block: 30, base_cents: 250, cents_per_block: 45 }
  requests = [ask(0), ask(10), ask(20)]
  plan = plan_batch(service, requests)
  Console.print("{is_riding(plan, 0)} {lost_by(plan, 0, 2)} {choices(service, requests).size}")
  Console.print("{plan_unpriced(service, requests).shared.size}")
  Console.print("{is_served(give_cars(service, requests, [van(0)]), 0)}")
}
END
stet prove --thorough
