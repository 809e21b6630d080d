// Gives a plan's trips to cars, in two rounds.

part proofs/rounds

import ./feasible { Pair }
import ./fleet_promises {
  can_drive_day, fits_nowhere, has_trip, is_aboard, is_driven, is_good_ride, is_put_off,
  none_could_take, rides_of,
}
import ./promises
import ./request { Car, Request, Service }
import ./schedule { Booking, Schedule }
import ./trip { AnyTrip, Trip }

pub data Placed { days: List<List<Booking>>, split: List<Pair>, unserved: List<Size> }

// Places the trips, and then the passengers of each shared one that fitted no car, alone.
internal fn place_all(
  service: Service,
  requests: [Request],
  fleet: [Car],
  take trips: List<AnyTrip>,
) -> Placed {
  proved require every planned in trips { is_planned(service, requests, planned) }
  proved require every index: Int { riding(trips, index) == Int(0 <= index < requests.size) }
  claim result.days.size == fleet.size
  claim every number, day in result.days { can_drive_day(service, requests, fleet[number], day) }
  claim every index in 0..requests.size {
    rides_of(result.days, index) + result.unserved.count(left => left == index) == 1
  }

  claim every index in result.unserved {
    index < requests.size and none_could_take(service, fleet, result.days, requests[index])
  }

  claim every both: Trip {
    if (old trips).has(:shared(both)) {
      is_driven(result.days, :shared(both))
        or any pair in result.split { promises.is_pair_of(pair, both) }
    }
  }

  claim every pair in result.split {
    any planned in old trips {
      planned is :shared(both)
        and promises.is_pair_of(pair, both)
        and fits_nowhere(service, requests, fleet, result.days, planned)
    }
  }

  claim every real: AnyTrip {
    if real is :shared(_) and has_trip(result.days, real) {
      (any planned in old trips { is_put_off(planned, real) }) and every pair in result.split {
        not is_aboard(real, pair.a) and not is_aboard(real, pair.b)
      }
    }
  }

  claim result.split.strictly_sorted((one, other) => one.a < other.a)
  claim result.unserved.strictly_sorted((one, other) => one < other)

  var filling = Schedule.new(service, requests, fleet)
  refused = place_round(edit filling, trips)
  prove every planned in refused, real: AnyTrip, index: Int {
    if has_trip(filling.days, real) and is_aboard(planned, index) { not is_aboard(real, index) }
  } by {
    prove riding(refused, index) >= 1
    prove rides_of(filling.days, index) == 0
    is_counted(filling.days, real, index)
  }

  refused_apart = place_round(edit filling, apart(service, requests, refused))

  left = refused.filter(planned => planned is :solo(_)) + refused_apart
  prove every planned in left {
    planned.first_stop().request < requests.size
      and none_could_take(service, fleet, filling.days, requests[planned.first_stop().request])
  } by {
    leaves_no_way(service, requests, fleet, filling.days, planned)
  }

  Placed { days: filling.days, split: pairs_of(refused), unserved: requests_of(left) }
}

// Places trips one at a time, and returns those that fit nowhere.
fn place_round(edit filling: Schedule, take trips: List<AnyTrip>) -> List<AnyTrip> {
  proved require every planned in trips { is_good_ride(filling.service, filling.requests, planned) }
  spec service = old filling.service
  spec requests = old filling.requests
  spec fleet = old filling.fleet
  claim filling.service == service and filling.requests == requests and filling.fleet == fleet
  claim is_round(service, requests, fleet, old filling.days, old trips, filling.days, result)

  trips.sort_by(planned => (planned.first_stop().time, lowest_request(planned)))
  var refused = List<AnyTrip>()
  for at, planned in trips {
    invariant is_round(
      service,
      requests,
      fleet,
      old filling.days,
      trips[..at],
      filling.days,
      refused,
    )

    if not filling.place(planned) { refused.push(planned) }
  }

  refused
}

// Returns a solo trip for each passenger of the shared ones.
fn apart(service: Service, requests: [Request], trips: [AnyTrip]) -> List<AnyTrip> {
  proved require every planned in trips { is_good_ride(service, requests, planned) }
  claim every planned in result {
    planned is :solo(_) and is_planned(service, requests, planned)
  }

  claim every index: Int {
    riding(result, index) + riding(trips.filter(planned => planned is :solo(_)), index)
      == riding(trips, index)
  }

  var alone = List<AnyTrip>()
  for at, planned in trips {
    invariant every index: Int {
      riding(alone, index) + riding(trips[..at].filter(one => one is :solo(_)), index)
        == riding(trips[..at], index)
    }

    :shared(both) = planned else continue
    alone.push(:solo(trip.direct(service, requests, both.a.request)))
    alone.push(:solo(trip.direct(service, requests, both.b.request)))
  }

  alone
}

// Returns the pairs of the shared trips, in the batch's order.
fn pairs_of(trips: [AnyTrip]) -> List<Pair> {
  proved require every index: Int { riding(trips, index) <= 1 }
  claim every pair in result {
    any planned in trips { planned is :shared(both) and promises.is_pair_of(pair, both) }
  }

  claim every planned in trips {
    if planned is :shared(both) {
      any pair in result { promises.is_pair_of(pair, both) }
    }
  }

  claim result.strictly_sorted((one, other) => one.a < other.a)

  var pairs = List<Pair>()
  for planned in trips {
    :shared(both) = planned else continue
    pairs.push(trip.pair_of(both))
  }

  prove every index: Int { pairs.count(pair => pair.a == index) <= riding(trips, index) }
  pairs.sort_by(pair => pair.a)
  proof has_no_repeats(pairs, pair => Int(pair.a))

  pairs
}

// Returns the requests of some solo trips, in the batch's order.
fn requests_of(trips: [AnyTrip]) -> List<Size> {
  proved require every planned in trips { planned is :solo(_) }
  proved require every index: Int { riding(trips, index) <= 1 }
  claim every index: Int { result.count(one => one == index) == riding(trips, index) }
  claim every index in result {
    any planned in trips { fleet_promises.first_of(planned).request == index }
  }

  claim result.strictly_sorted((one, other) => one < other)

  var indexes = List<Size>()
  for planned in trips { indexes.push(planned.first_stop().request) }
  prove every index: Int { indexes.count(one => one == index) == riding(trips, index) }
  indexes.sort()
  prove every index: Int { indexes.count(one => one == index) <= 1 }
  proof has_no_repeats(indexes, one => Int(one))

  indexes
}

fn lowest_request(planned: AnyTrip) -> Size {
  (a, b) = planned.riders()
  min(a, b)
}
