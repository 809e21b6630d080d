// Pairs ride requests into shared trips that keep both passengers' limits.

pub module

import ./choose
import ./fare
import ./pair
import ./feasible
import ./promises
import ./request
import ./route
import ./trip

pub type Coordinate = request.Coordinate
pub type Time = request.Time
pub type Detour = request.Detour
pub type Seats = request.Seats
pub type Pace = request.Pace
pub type Price = request.Price
pub type Point = request.Point
pub type Request = request.Request
pub type InvalidRequest = request.InvalidRequest
pub type Service = request.Service

pub type Trip = trip.Trip
pub type SoloTrip = trip.SoloTrip
pub type Stop = trip.Stop
pub type Action = trip.Action
pub type Share = trip.Share
pub type Cents = fare.Cents

pub type Pair = feasible.Pair
pub type Refusal = pair.Refusal
pub type Breach = route.Breach
pub type Order = route.Order
pub type Rider = route.Rider
pub type Limit = route.Limit

// What to do with a batch. A request is known by its position in the batch, and is in exactly one
// of the three lists. Each list is in the batch's order, a shared trip going by its earlier
// request.
pub type Plan {
  pub readonly shared: List<Trip>,
  pub readonly solo: List<SoloTrip>,

  // The requests for more seats than a car has.
  pub readonly too_large: List<Size>,

  // These are kept to explain the plan. `trip_of` has each request's position in `shared`.
  service: Service,
  requests: List<Request>,
  trip_of: List<Size?>,
}

// What became of a pair of requests.
pub type Verdict =
  | paired
  | refused(Refusal)
  // They could have shared, but one of them has a trip that saves at least as much.
  | outranked(Outranked)

pub data Outranked { would_save: Int, rival: Pair }

Verdict is Shown {
  fn text(self) -> Text {
    match self {
      :paired => "they share a trip"
      :refused(refusal) => "{refusal}"
      :outranked(Outranked { would_save, rival }) => {
        "they would save {would_save} s, but {rival.a} and {rival.b} save {rival.seconds_saved} s"
      }
    }
  }
}

// Pairs up a batch of requests, the greatest saving first, and sends the rest alone.
pub fn plan(service: Service, requests: [Request]) -> Plan {
  claim result.service == service and result.requests == requests
  claim every offer in result.shared { promises.is_rideable(service, requests, offer) }
  claim every offer in result.shared { promises.is_fairly_priced(service, requests, offer) }
  claim every offer in result.solo { promises.is_direct_ride(service, requests, offer) }

  var shared = List<Trip>(), solo = List<SoloTrip>(), too_large = List<Size>()
  var trip_of = List<Size?>.filled(requests.size, none)
  for index, partner in choose.partners(service, requests) {
    if partner is some(other) {
      if other == index { panic("the search paired a request with itself") }
      if other < index { continue }  // Its trip was made at the earlier request.

      trip_of[index] = shared.size
      trip_of[other] = shared.size

      // The search only says who goes together. The trip comes from the proved code.
      shared.push(trip.shared(service, requests, index, other) catch _ {
        panic("the search chose a pair that can't share")
      })
    } else if trip.solo(service, requests, index) is some(alone) {
      solo.push(alone)
    } else {
      too_large.push(index)
    }
  }

  Plan { shared, solo, too_large, service, requests, trip_of }
}

// Returns the shared trip that a request of the batch is on, or none if it has no partner.
pub fn Plan.trip_for(self, index: Size) -> read Trip? { @shared[try @trip_of[index]] }

// Says why two different requests of the batch don't share a trip, unless they do. In a refusal,
// rider A is `a` and rider B is `b`.
pub fn Plan.explain(self, a: Size, b: Size) -> Verdict {
  require a < @requests.size, b < @requests.size, a != b
  claim (result is :refused(_)) != promises.could_share(@service, @requests[a], @requests[b])

  possible = trip.shared(@service, @requests, a, b) catch refusal { return :refused(refusal) }
  if @trip_of[a] is not none and @trip_of[a] == @trip_of[b] { return :paired }

  rival = [a, b].filter_map(index => @pair_for(index)).max_by(taken => taken.seconds_saved) else {
    panic("the search left two requests alone that could share")
  }

  :outranked(Outranked { would_save: possible.seconds_saved, rival })
}

fn Plan.pair_for(self, index: Size) -> Pair? {
  offer = try @trip_for(index)
  Pair { a: offer.a.request, b: offer.b.request, seconds_saved: offer.seconds_saved }
}

// Returns every pair whose limits hold on some route, whether or not it saves driving. Each is
// there once, with a < b, in order of a and then b. In a crowd, that can be nearly all n(n - 1)/2
// of them.
pub fn feasible_pairs(service: Service, requests: [Request]) -> List<Pair> {
  feasible.feasible_pairs(service, requests)
}
