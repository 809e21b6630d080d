// What a round does to the cars' days, and why a refused solo trip leaves no way to serve its
// request.

part of rounds

// Whether a trip keeps its promises and, if it's a solo one, starts as its window opens.
internal spec fn is_planned(service: Service, requests: [Request], planned: AnyTrip) -> Bool {
  is_good_ride(service, requests, planned) and match planned {
    :shared(_) => true
    :solo(alone) =>
      requests.get(alone.stops[0].request) is some(asked) and alone.stops[0].time == asked.earliest
  }
}

// The number of these trips that a request is on.
internal spec fn riding(trips: [AnyTrip], index: Int) -> Int {
  trips.count(planned => is_aboard(planned, index))
}

// Whether each trip was either added to the days, or refused because it fits nowhere in them.
spec fn is_round(
  service: Service,
  requests: [Request],
  fleet: [Car],
  before: [List<Booking>],
  trips: [AnyTrip],
  after: [List<Booking>],
  refused: [AnyTrip],
) -> Bool {
  schedule.follows(service, requests, fleet, before, after)
    and (every planned in trips { is_driven(after, planned) or refused.has(planned) })
    and (every planned in refused {
      trips.has(planned) and fits_nowhere(service, requests, fleet, after, planned)
    })
    and (every real: AnyTrip {
      if has_trip(after, real) {
        has_trip(before, real) or any planned in trips { is_put_off(planned, real) }
      }
    })
    and every index: Int {
      rides_of(after, index) + riding(refused, index)
        == rides_of(before, index) + riding(trips, index)
    }
}

proof fn leaves_no_way(
  service: Service,
  requests: [Request],
  fleet: [Car],
  days: [List<Booking>],
  planned: AnyTrip,
) {
  require planned is :solo(_), is_planned(service, requests, planned), days.size == fleet.size
  require fits_nowhere(service, requests, fleet, days, planned)

  first = fleet_promises.first_of(planned)
  claim first.request < requests.size
    and none_could_take(service, fleet, days, requests[first.request])
}

proof fn has_no_repeats<T: Exact>(items: [T], key: fn(T) -> Int) {
  require every wanted: Int { items.count(item => key(item) == wanted) <= 1 }
  claim every later in 0..items.size, at in 0..later { key(items[at]) != key(items[later]) } by {
    wanted = key(items[at])
    count_join(items[..later], items[later..], item => key(item) == wanted)
  }
}

proof fn is_counted(days: [List<Booking>], real: AnyTrip, index: Int) {
  claim if has_trip(days, real) and is_aboard(real, index) { rides_of(days, index) >= 1 }
}
