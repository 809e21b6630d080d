// Pairs ride requests into shared trips that keep both passengers' limits, and gives trips to cars.

pub module

part dispatching, proofs/pairing

import ./choose
import ./fare
import ./pair
import ./feasible
import ./fit
import ./fleet_promises
import ./promises
import ./request
import ./rounds { Placed }
import ./route
import ./schedule
import ./trip

pub type Coordinate = request.Coordinate
pub type Time = request.Time
pub type Detour = request.Detour
pub type Seats = request.Seats
pub type Pace = request.Pace
pub type Price = request.Price
pub type Point = request.Point
pub type Request = request.Request
pub type InvalidRequest = request.InvalidRequest
pub type Service = request.Service
pub type InvalidService = request.InvalidService
pub type Car = request.Car
pub type InvalidCar = request.InvalidCar

pub type Trip = trip.Trip
pub type SoloTrip = trip.SoloTrip
pub type AnyTrip = trip.AnyTrip
pub type Booking = schedule.Booking
pub type Stop = trip.Stop
pub type Action = trip.Action
pub type Share = trip.Share
pub type Cents = fare.Cents

pub type Pair = feasible.Pair
pub type Refusal = pair.Refusal
pub type Breach = route.Breach
pub type Order = route.Order
pub type Rider = route.Rider
pub type Limit = route.Limit

// What to do with a batch. A request is known by its position in the batch, and is in exactly one
// of the three lists. Each list is in the batch's order, a shared trip going by its earlier
// request.
pub type Plan {
  pub readonly shared: List<Trip>,
  pub readonly solo: List<SoloTrip>,

  // The requests for more seats than the service has.
  pub readonly too_large: List<Size>,

  // These are kept to explain the plan. `trip_of` has each request's position in `shared`, or
  // else `no_trip`.
  service: Service,
  requests: List<request.Packed>,
  trip_of: List<u32>,
}
  // What `trip_for` and `explain` rely on.
  claim @trip_of.size == @requests.size and finds_trips(@trip_of, @shared)
  claim promises.offers_best_first(@service, batch_of(@requests), @shared)

const no_trip: u32 = 0xffff_ffff

// What became of a pair of requests.
pub type Verdict =
  | paired
  | refused(Refusal)
  // They could have shared, but one of them has a trip that saves at least as much.
  | outranked(Outranked)

pub data Outranked { would_save: Int, rival: Pair }

Verdict is Shown {
  fn text(self) -> Text {
    match self {
      :paired => "they share a trip"
      :refused(refusal) => "{refusal}"
      :outranked(Outranked { would_save, rival }) => {
        "they would save {would_save} s, but {rival.a} and {rival.b} save {rival.seconds_saved} s"
      }
    }
  }
}

// Pairs up a batch of requests, the greatest saving first, and sends the rest alone.
pub fn plan(service: Service, requests: [Request]) -> Plan {
  claim result.service == service and batch_of(result.requests) == requests
  claim every offer in result.shared { promises.is_rideable(service, requests, offer) }
  claim every offer in result.shared { promises.is_prompt(service, requests, offer) }
  claim every offer in result.shared { promises.is_fairly_priced(service, requests, offer) }
  claim every offer in result.shared { promises.is_rightly_divided(service, requests, offer) }
  claim every offer in result.shared { promises.states_its_saving(service, requests, offer) }
  claim every offer in result.solo { promises.is_direct_ride(service, requests, offer) }
  claim every index in result.too_large {
    index < requests.size and requests[index].seats > service.seats
  }

  // Nobody is lost, or placed twice.
  claim every index in 0..requests.size {
    result.shared.count(offer => promises.is_on(offer, index))
        + result.solo.count(alone => alone.stops[0].request == index)
        + result.too_large.count(party => party == index)
      == 1
  }

  claim promises.offers_best_first(service, requests, result.shared)

  // No two passengers are sent alone who could have shared.
  claim every one in result.solo, other in result.solo {
    (a, b) = (one.stops[0].request, other.stops[0].request)
    a == b or not promises.could_share(service, requests[a], requests[b])
  } by {
    promises.sharing_is_saving(
      service,
      requests[one.stops[0].request],
      requests[other.stops[0].request],
    )
  }

  claim result.shared.strictly_sorted((one, other) => one.a.request < other.a.request)
  claim result.solo.strictly_sorted((one, other) => one.stops[0].request < other.stops[0].request)
  claim result.too_large.strictly_sorted((one, other) => one < other)

  partner_of = choose.partners(service, requests)
  (solo, too_large) = send_alone(service, requests, partner_of)
  leaders = leaders_of(partner_of)
  trip_of = positions_of(leaders, partner_of)
  shared = trips_of(service, requests, leaders, partner_of)
  packed = requests.map(request.Packed.new)
  proof places_pairs(partner_of, leaders, trip_of, shared)
  proof offers_the_choice(service, requests, partner_of, leaders, shared)
  Plan { shared, solo, too_large, service, requests: packed, trip_of }
}

// Returns the solo trips, and the parties that are too large for one.
fn send_alone(
  service: Service,
  requests: [Request],
  partner_of: [u32],
) -> (List<SoloTrip>, List<Size>) {
  claim are_sent_alone(service, requests, partner_of, result.0, result.1, partner_of.size)

  var solo = List<SoloTrip>(), too_large = List<Size>()
  for index, partner in partner_of {
    if partner != index { continue }
    if trip.solo(service, requests, index) is some(alone) {
      solo.push(alone)
    } else {
      too_large.push(index)
    }
  }

  (solo, too_large)
}

// Returns the earlier request of each pair. It's a toss-up which that is, so this doesn't branch.
fn leaders_of(partner_of: [u32]) -> List<u32> {
  claim are_leaders(partner_of, result, partner_of.size)

  var leaders = List.filled(partner_of.size, u32(0)), trips = 0
  for index, partner in partner_of {
    leaders[trips] = u32(index)
    trips += Int(index < partner)
  }

  leaders.truncate(trips)
  leaders
}

// Returns the position of each request's pair among the leaders, or else `no_trip`.
fn positions_of(leaders: [u32], partner_of: [u32]) -> List<u32> {
  proved require is_mutual(partner_of) and are_leaders(partner_of, leaders, partner_of.size)
  claim are_positions(partner_of, leaders, result)

  var trip_of = List.filled(partner_of.size, no_trip)
  for at, leader in leaders {
    invariant at <= (leaders.get(at) else no_trip)

    (trip_of[leader], trip_of[partner_of[leader]]) = (u32(at), u32(at))
  }

  trip_of
}

fn trips_of(
  service: Service,
  requests: [Request],
  leaders: [u32],
  partner_of: [u32],
) -> List<Trip> {
  claim are_trips_of(partner_of, leaders, result)
  claim every offer in result {
    promises.is_rideable(service, requests, offer)
      and promises.is_prompt(service, requests, offer)
      and promises.is_fairly_priced(service, requests, offer)
      and promises.is_rightly_divided(service, requests, offer)
      and promises.states_its_saving(service, requests, offer)
  }

  var shared = List.filled(leaders.size, trip.blank)
  shared.parallel_each((at, edit offer) => {
    if at + 8 < leaders.size { requests.prefetch(partner_of[leaders[at + 8]]) }

    offer = trip.shared(service, requests, leaders[at], partner_of[leaders[at]]) catch _ {
      panic("the search chose a pair that can't share")
    }
  })

  shared
}

// Returns the shared trip that a request of the batch is on, or none if it has no partner.
pub fn Plan.trip_for(self, index: Size) -> read Trip? {
  require index < @requests.size
  claim result == @shared.first_where(offer => promises.is_on(offer, index))
  claim never panics

  // Callers tend to go through a batch in order, and a trip is too large to be in the cache.
  if @trip_of.get(index + 8) is some(soon) { @shared.prefetch(soon) }
  at = @trip_of[index]
  if at == no_trip { none } else { @shared[at] }
}

// Says why two different requests of the batch don't share a trip, unless they do. In a refusal,
// rider A is `a` and rider B is `b`.
pub fn Plan.explain(self, a: Size, b: Size) -> Verdict {
  require a < @requests.size, b < @requests.size, a != b
  claim (result is :refused(_))
    != promises.could_share(@service, @requests[a].unpacked(), @requests[b].unpacked())
  claim if result is :refused(refusal) {
    promises.is_true_refusal(@service, @requests[a].unpacked(), @requests[b].unpacked(), refusal)
  }

  claim (result is :paired)
    == any offer in @shared { promises.is_on(offer, a) and promises.is_on(offer, b) }
  claim if result is :outranked(Outranked { would_save, rival }) {
    would_save == promises.seconds_saved(@service, @requests[a].unpacked(), @requests[b].unpacked())
      and 0 < would_save <= rival.seconds_saved
      and any offer in @shared {
        promises.is_pair_of(rival, offer) and promises.is_on(offer, a) != promises.is_on(offer, b)
      }
  }

  claim never panics

  (request_a, request_b) = (@requests[a].unpacked(), @requests[b].unpacked())
  proof promises.sharing_is_saving(@service, request_a, request_b)
  proof promises.orders_mirror(@service, request_a, request_b)
  proof shares_a_trip(self, a, b)
  best = pair.best_route(@service, request_a, request_b) catch refusal { return :refused(refusal) }
  would_save = pair.seconds_saved(@service, request_a, request_b, best)
  if pair.refusal_for_saving(would_save) is some(refusal) { return :refused(refusal) }
  if @trip_of[a] != no_trip and @trip_of[a] == @trip_of[b] { return :paired }

  proof has_a_rival(self, min(a, b), max(a, b))
  :outranked(Outranked { would_save, rival: @best_pair_of(a, b) })
}

// Returns whichever of two requests' pairs saves more.
fn Plan.best_pair_of(self, a: Size, b: Size) -> Pair {
  require a < @requests.size, b < @requests.size
  require @trip_of[a] != no_trip or @trip_of[b] != no_trip
  claim @has_pair(a, result) or @has_pair(b, result)
  claim @saves_at_most(a, result.seconds_saved) and @saves_at_most(b, result.seconds_saved)

  (one, other) = (@pair_for(a), @pair_for(b))
  first = one else return (other else panic("one of them has a trip"))
  if other is some(second) and second.seconds_saved > first.seconds_saved { second } else { first }
}

fn Plan.pair_for(self, index: Size) -> Pair? {
  require index < @requests.size
  claim (result is none) == (@trip_of[index] == no_trip)
  claim if result is some(found) { @has_pair(index, found) }

  offer = try @trip_for(index)
  trip.pair_of(offer)
}

// Returns every pair whose limits hold on some route, whether or not it saves driving. Each is
// there once, with a < b, in order of a and then b. In a crowd, that can be nearly all n(n - 1)/2
// of them.
pub fn feasible_pairs(service: Service, requests: [Request]) -> List<Pair> {
  claim promises.lists_pairs(service, requests, result, 0, requests.size)

  feasible.feasible_pairs(service, requests)
}
