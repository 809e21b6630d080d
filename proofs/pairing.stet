// How a choice of partners becomes a plan's lists, and why a request's reason is true.

part of pairing

spec fn batch_of(packed: [request.Packed]) -> [Request] { packed.map(each => each.unpacked()) }

// Whether each request's position is that of the only trip that it's on, or else `no_trip`.
spec fn finds_trips(trip_of: [u32], trips: [Trip]) -> Bool {
  trips.size <= no_trip
    and (every position in trip_of { position == no_trip or position < trips.size })
    and every index in 0..trip_of.size, at in 0..trips.size {
      promises.is_on(trips[at], index) == (trip_of[index] == at)
    }
}

spec fn is_mutual(partner_of: [u32]) -> Bool {
  every one, partner in partner_of { partner < partner_of.size and partner_of[partner] == one }
}

// Whether the two lists have each request before `end` that has no partner, once and in order.
spec fn are_sent_alone(
  service: Service,
  requests: [Request],
  partner_of: [u32],
  solo: [SoloTrip],
  too_large: [Size],
  end: Int,
) -> Bool {
  (every alone in solo {
    index = alone.stops[0].request
    index < end
      and partner_of.get(index) is some(partner)
      and partner == index
      and promises.is_direct_ride(service, requests, alone)
  })
    and (every index in too_large {
      index < min(end, requests.size) and requests[index].seats > service.seats
    })
    and solo.strictly_sorted((one, other) => one.stops[0].request < other.stops[0].request)
    and too_large.strictly_sorted((one, other) => one < other)
    and every index, partner in partner_of {
      solo.count(alone => alone.stops[0].request == index)
          + too_large.count(party => party == index)
        == Int(index < end and partner == index)
    }
}

// Whether a list is the requests before `end` whose partners are later, in order.
spec fn are_leaders(partner_of: [u32], leaders: [u32], end: Int) -> Bool {
  (every leader in leaders {
    leader < min(end, partner_of.size) and leader < partner_of[leader]
  })
    and (every later in 0..leaders.size, at in 0..later { leaders[at] < leaders[later] })
    and every index in 0..min(end, partner_of.size) {
      if index < partner_of[index] {
        any leader in leaders { leader == index }
      }
    }
}

spec fn are_positions(partner_of: [u32], leaders: [u32], trip_of: [u32]) -> Bool {
  trip_of.size == partner_of.size
    and leaders.size <= no_trip
    and (every position in trip_of { position == no_trip or position < leaders.size })
    and every index in 0..trip_of.size, at in 0..leaders.size {
      (leaders[at] == index or leaders[at] == partner_of[index]) == (trip_of[index] == at)
    }
}

spec fn are_trips_of(partner_of: [u32], leaders: [u32], trips: [Trip]) -> Bool {
  trips.size == leaders.size and every at, offer in trips {
    offer.a.request == leaders[at]
      and partner_of.get(leaders[at]) is some(partner)
      and offer.b.request == partner
  }
}

proof fn places_pairs(partner_of: [u32], leaders: [u32], trip_of: [u32], trips: [Trip]) {
  require is_mutual(partner_of), are_leaders(partner_of, leaders, partner_of.size)
  require are_positions(partner_of, leaders, trip_of), are_trips_of(partner_of, leaders, trips)
  claim finds_trips(trip_of, trips)
  claim every index, partner in partner_of {
    trips.count(offer => promises.is_on(offer, index)) == Int(partner != index)
  }
}

proof fn offers_the_choice(
  service: Service,
  requests: [Request],
  partner_of: [u32],
  leaders: [u32],
  trips: [Trip],
) {
  require promises.is_best_first(service, requests, partner_of)
  require are_leaders(partner_of, leaders, partner_of.size),
    are_trips_of(partner_of, leaders, trips)
  require every offer in trips { promises.states_its_saving(service, requests, offer) }
  claim promises.offers_best_first(service, requests, trips)

  prove every b in 0..requests.size, a in 0..b {
    if promises.blocks_saved(service, requests[a], requests[b]) > 0 {
      any offer in trips { promises.takes_precedence(service, requests, offer, a, b) }
    }
  } by {
    (one, other) = if promises.does_as_well(service, requests, a, partner_of[a], b) {
      (a, b)
    } else {
      (b, a)
    }

    partner = Int(partner_of[one])
    prove partner_of[partner] == one
    at = leaders.find_where(leader => leader == min(one, partner)) else 0
    prove 0 <= at < trips.size
      and trips[at].a.request == min(one, partner)
      and trips[at].b.request == max(one, partner)
    promises.orders_mirror(service, requests[a], requests[b])
    promises.orders_mirror(service, requests[one], requests[partner])
  }
}

// One of a pair that would save something is on a trip that saves at least as much.
proof fn has_a_rival(made: Plan, a: Size, b: Size) {
  require a < b < made.requests.size

  would_save =
    promises.seconds_saved(made.service, made.requests[a].unpacked(), made.requests[b].unpacked())
  claim if would_save > 0 {
    (made.trip_of[a] != no_trip and made.shared[made.trip_of[a]].seconds_saved >= would_save)
      or (made.trip_of[b] != no_trip and made.shared[made.trip_of[b]].seconds_saved >= would_save)
  }
}

proof fn shares_a_trip(made: Plan, a: Size, b: Size) {
  require a < made.requests.size, b < made.requests.size, a != b

  is_paired = made.trip_of[a] != no_trip and made.trip_of[a] == made.trip_of[b]
  claim is_paired
    == any offer in made.shared { promises.is_on(offer, a) and promises.is_on(offer, b) }
  claim if is_paired {
    promises.blocks_saved(made.service, made.requests[a].unpacked(), made.requests[b].unpacked())
      > 0
  }

  requests = batch_of(made.requests)
  promises.orders_mirror(made.service, requests[a], requests[b])
}

spec fn Plan.has_pair(self, index: Int, found: Pair) -> Bool {
  @trip_of.get(index) is some(at)
    and @shared.get(at) is some(offer)
    and promises.is_pair_of(found, offer)
}

spec fn Plan.saves_at_most(self, index: Int, seconds: Int) -> Bool {
  if @trip_of.get(index) is some(at) and @shared.get(at) is some(offer) {
    offer.seconds_saved <= seconds
  } else {
    true
  }
}

// A job that fits in a car's whole shift has room in its empty day, at the start that the fit
// gives.
proof fn fit_is_room(service: Service, car: Car, shift: fit.Gap, job: fit.Job) {
  require shift == fit.Gap.whole_shift(car, shift.car)

  start = shift.start_of(service, job)
  claim if shift.admits(service, job) {
    fleet_promises.has_room(
      service,
      car,
      [],
      0,
      job.pickup,
      start,
      job.dropoff,
      start + job.seconds,
    )
  }
}
