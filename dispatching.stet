// Gives every trip of a plan a car.

part of pairing

// What a fleet does with a batch. A car is known by its position in the fleet, and a request is
// either on one car's trip or unserved.
pub type Dispatch {
  // Each car's trips, in driving order.
  pub readonly days: List<List<Booking>>,

  // The plan's pairs whose shared trip fitted no car, with what it would have saved. They're in the
  // batch's order, a pair going by its earlier request.
  pub readonly split: List<Pair>,

  // The requests whose solo trip fitted no car, in the batch's order.
  pub readonly unserved: List<Size>,

  // What dispatching started from. It has the planned times, and still pairs those who were split.
  pub readonly plan: Plan,
}

// Plans a batch, and gives each trip to the car with the shortest empty drive to it.
pub fn dispatch(service: Service, requests: [Request], fleet: [Car]) -> Dispatch {
  made = plan(service, requests)
  placed = rounds.place_all(service, requests, fleet, first_round(service, requests, made))
  Dispatch { days: placed.days, split: placed.split, unserved: placed.unserved, plan: made }
}

// Returns a plan's trips, and one for each party that's too large for it, since a van may seat
// them.
fn first_round(service: Service, requests: [Request], made: Plan) -> List<AnyTrip> {
  made.shared.map(both => AnyTrip.shared(both))
    + made.solo.map(alone => AnyTrip.solo(alone))
    + made.too_large.map(index => AnyTrip.solo(trip.direct(service, requests, index)))
}
