// Pairs ride requests into shared trips that keep both passengers' limits.

pub module

import ./choose
import ./fare
import ./pair
import ./feasible
import ./promises
import ./request
import ./route
import ./trip

pub type Coordinate = request.Coordinate
pub type Time = request.Time
pub type Detour = request.Detour
pub type Seats = request.Seats
pub type Pace = request.Pace
pub type Price = request.Price
pub type Point = request.Point
pub type Request = request.Request
pub type InvalidRequest = request.InvalidRequest
pub type Service = request.Service

pub type Trip = trip.Trip
pub type SoloTrip = trip.SoloTrip
pub type Stop = trip.Stop
pub type Action = trip.Action
pub type Share = trip.Share
pub type Cents = fare.Cents

pub type Pair = feasible.Pair
pub type Refusal = pair.Refusal
pub type Breach = route.Breach
pub type Order = route.Order
pub type Rider = route.Rider
pub type Limit = route.Limit

// What to do with a batch. A request is known by its position in the batch, and is in exactly one
// of the three lists. Each list is in the batch's order, a shared trip going by its earlier
// request.
pub type Plan {
  pub readonly shared: List<Trip>,
  pub readonly solo: List<SoloTrip>,

  // The requests for more seats than a car has.
  pub readonly too_large: List<Size>,

  // These are kept to explain the plan. `trip_of` has each request's position in `shared`, or
  // else `no_trip`.
  service: Service,
  requests: List<request.Packed>,
  trip_of: List<u32>,
}

const no_trip: u32 = 0xffff_ffff

// What became of a pair of requests.
pub type Verdict =
  | paired
  | refused(Refusal)
  // They could have shared, but one of them has a trip that saves at least as much.
  | outranked(Outranked)

pub data Outranked { would_save: Int, rival: Pair }

Verdict is Shown {
  fn text(self) -> Text {
    match self {
      :paired => "they share a trip"
      :refused(refusal) => "{refusal}"
      :outranked(Outranked { would_save, rival }) => {
        "they would save {would_save} s, but {rival.a} and {rival.b} save {rival.seconds_saved} s"
      }
    }
  }
}

// Pairs up a batch of requests, the greatest saving first, and sends the rest alone.
pub fn plan(service: Service, requests: [Request]) -> Plan {
  claim result.service == service and result.requests.size == requests.size
  claim every index in 0..requests.size { result.requests[index].unpacked() == requests[index] }
  claim every offer in result.shared { promises.is_rideable(service, requests, offer) }
  claim every offer in result.shared { promises.is_fairly_priced(service, requests, offer) }
  claim every offer in result.shared { promises.is_divided_in_proportion(service, requests, offer) }
  claim every offer in result.shared { promises.states_its_saving(service, requests, offer) }
  claim every offer in result.solo { promises.is_direct_ride(service, requests, offer) }

  partner_of = choose.partners(service, requests)
  var leaders = List.filled(requests.size, u32(0)), trips = 0
  var solo = List<SoloTrip>(), too_large = List<Size>()
  var trip_of = List.filled(requests.size, no_trip)
  for index, partner in partner_of {
    if partner == index {
      if trip.solo(service, requests, index) is some(alone) {
        solo.push(alone)
      } else {
        too_large.push(index)
      }
    } else {
      leaders[trips] = u32(index)
      trips += Int(index < partner)
    }
  }

  for at, leader in leaders[..trips] {
    (trip_of[leader], trip_of[partner_of[leader]]) = (u32(at), u32(at))
  }

  // The search only says who goes together. The trip comes from the proved code.
  var shared = List.filled(trips, trip.blank)
  shared.parallel_each((at, edit offer) => {
    if at + 8 < trips { requests.prefetch(partner_of[leaders[at + 8]]) }

    offer = trip.shared(service, requests, leaders[at], partner_of[leaders[at]]) catch _ {
      panic("the search chose a pair that can't share")
    }
  })

  Plan { shared, solo, too_large, service, requests: requests.map(request.Packed.new), trip_of }
}

// Returns the shared trip that a request of the batch is on, or none if it has no partner.
pub fn Plan.trip_for(self, index: Size) -> read Trip? {
  // Callers tend to go through a batch in order, and a trip is too large to be in the cache.
  if @trip_of.get(index + 8) is some(soon) { @shared.prefetch(soon) }
  at = @trip_of[index]
  if at == no_trip { none } else { @shared[at] }
}

// Says why two different requests of the batch don't share a trip, unless they do. In a refusal,
// rider A is `a` and rider B is `b`.
pub fn Plan.explain(self, a: Size, b: Size) -> Verdict {
  require a < @requests.size, b < @requests.size, a != b
  claim (result is :refused(_))
    != promises.could_share(@service, @requests[a].unpacked(), @requests[b].unpacked())
  claim if result is :refused(refusal) {
    promises.is_true_refusal(@service, @requests[a].unpacked(), @requests[b].unpacked(), refusal)
  }

  (request_a, request_b) = (@requests[a].unpacked(), @requests[b].unpacked())
  proof promises.sharing_is_saving(@service, request_a, request_b)
  best = pair.best_route(@service, request_a, request_b) catch refusal { return :refused(refusal) }
  would_save = pair.seconds_saved(@service, request_a, request_b, best)
  if would_save <= 0 { return :refused(:saves_nothing(-would_save)) }
  if @trip_of[a] != no_trip and @trip_of[a] == @trip_of[b] { return :paired }

  rival = [a, b].filter_map(index => @pair_for(index)).max_by(taken => taken.seconds_saved) else {
    panic("the search left two requests alone that could share")
  }

  :outranked(Outranked { would_save, rival })
}

fn Plan.pair_for(self, index: Size) -> Pair? {
  offer = try @trip_for(index)
  Pair { a: offer.a.request, b: offer.b.request, seconds_saved: offer.seconds_saved }
}

// Returns every pair whose limits hold on some route, whether or not it saves driving. Each is
// there once, with a < b, in order of a and then b. In a crowd, that can be nearly all n(n - 1)/2
// of them.
pub fn feasible_pairs(service: Service, requests: [Request]) -> List<Pair> {
  claim promises.lists_pairs(service, requests, result, 0, requests.size)

  feasible.feasible_pairs(service, requests)
}
