// Pairs ride requests into shared trips that keep both passengers' limits.

pub module

import ./choose
import ./fare
import ./pair
import ./pool
import ./promises
import ./request
import ./route
import ./trip

pub type Coordinate = request.Coordinate
pub type Time = request.Time
pub type Detour = request.Detour
pub type Seats = request.Seats
pub type Pace = request.Pace
pub type Price = request.Price
pub type Point = request.Point
pub type Request = request.Request
pub type InvalidRequest = request.InvalidRequest
pub type Service = request.Service

pub type Trip = trip.Trip
pub type SoloTrip = trip.SoloTrip
pub type Stop = trip.Stop
pub type Action = trip.Action
pub type Share = trip.Share
pub type Cents = fare.Cents

pub type Pair = pool.Pair
pub type Refusal = pair.Refusal
pub type Breach = route.Breach
pub type Order = route.Order
pub type Rider = route.Rider
pub type Limit = route.Limit

// What to do with a batch. A request is known by its position in the batch, and is in exactly one
// of the three lists. Each list is in the batch's order, a shared trip going by its earlier
// request.
pub type Plan {
  pub readonly shared: List<Trip>,
  pub readonly solo: List<SoloTrip>,

  // The requests for more seats than a car has.
  pub readonly too_large: List<Size>,
}

// Pairs up a batch of requests, the greatest saving first, and sends the rest alone.
pub fn plan(service: Service, requests: [Request]) -> Plan {
  claim every offer in result.shared { promises.is_rideable(service, requests, offer) }
  claim every offer in result.shared { promises.is_fairly_priced(service, requests, offer) }
  claim every offer in result.solo { promises.is_direct_ride(service, requests, offer) }

  var shared = List<Trip>(), solo = List<SoloTrip>(), too_large = List<Size>()
  for index, partner in choose.partners(service, requests) {
    if partner is some(other) {
      if other == index { panic("the search paired a request with itself") }
      if other < index { continue }  // Its trip was made at the earlier request.

      // The search only says who goes together. The trip comes from the proved code.
      shared.push(trip.shared(service, requests, index, other) catch _ {
        panic("the search chose a pair that can't share")
      })
    } else if trip.solo(service, requests, index) is some(alone) {
      solo.push(alone)
    } else {
      too_large.push(index)
    }
  }

  Plan { shared, solo, too_large }
}

// Returns every pair whose limits hold on some route, whether or not it saves driving. Each is
// there once, with a < b, in order of a and then b. In a crowd, that can be nearly all n(n - 1)/2
// of them.
pub fn feasible_pairs(service: Service, requests: [Request]) -> List<Pair> {
  pool.feasible_pairs(service, requests)
}
