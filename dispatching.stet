// Gives every trip of a plan a car.

part of pairing

// What a fleet does with a batch. A car is known by its position in the fleet, and a request is
// either on one car's trip or unserved.
pub type Dispatch {
  // Each car's trips, in driving order.
  pub readonly days: List<List<Booking>>,

  // The plan's pairs whose shared trip fitted no car, with what it would have saved. They're in the
  // batch's order, a pair going by its earlier request.
  pub readonly split: List<Pair>,

  // The requests whose solo trip fitted no car, in the batch's order.
  pub readonly unserved: List<Size>,

  // What dispatching started from. It has the planned times, and still pairs those who were split.
  pub readonly plan: Plan,

  // These are kept to give each request's outcome.
  fleet: List<Car>,
  spot_of: List<Spot?>,
}

// Where a trip is in `days`.
data Spot { car: Size, at: Size }

// What became of a request.
pub type Outcome = served(Assignment) | unserved(Reason)

pub data Assignment { car: Size, booking: Booking }

// Why a request is unserved. It's given the first of these that's true.
pub type Reason = too_few_seats | out_of_reach | busy

Reason is Shown {
  fn text(self) -> Text {
    match self {
      :too_few_seats => "no car has enough seats"
      :out_of_reach => "it's out of reach: no car could drive it, even with nothing else to do"
      :busy => "every car that could drive it is busy"
    }
  }
}

// Plans a batch, and gives each trip to the car with the shortest empty drive to it.
pub fn dispatch(service: Service, requests: [Request], fleet: [Car]) -> Dispatch {
  claim result.days.size == fleet.size
  claim every number, day in result.days {
    fleet_promises.can_drive_day(service, requests, fleet[number], day)
  }

  // Nobody is lost or carried twice, and nobody is left whom a car could still take.
  claim every index in 0..requests.size {
    fleet_promises.rides_of(result.days, index) + result.unserved.count(left => left == index) == 1
  }

  claim every index in result.unserved {
    index < requests.size
      and fleet_promises.none_could_take(service, fleet, result.days, requests[index])
  }

  // A pair is only split if its trip fits nowhere, and only the plan's pairs share.
  claim every both in result.plan.shared {
    fleet_promises.is_driven(result.days, :shared(both))
      or any parted in result.split { promises.is_pair_of(parted, both) }
  }

  claim every parted in result.split {
    any both in result.plan.shared {
      promises.is_pair_of(parted, both)
        and fleet_promises.fits_nowhere(service, requests, fleet, result.days, :shared(both))
    }
  }

  claim every real: Trip {
    if fleet_promises.has_trip(result.days, :shared(real)) {
      any both in result.plan.shared { fleet_promises.is_put_off(:shared(both), :shared(real)) }
    }
  }

  claim result.split.strictly_sorted((one, other) => one.a < other.a)
  claim result.unserved.strictly_sorted((one, other) => one < other)
  claim identical(result.plan, plan(service, requests))

  made = plan(service, requests)
  placed = rounds.place_all(service, requests, fleet, first_round(service, requests, made))
  Placed { days, split, unserved } = take placed
  spot_of = spots_of(days, requests.size)
  Dispatch { days, split, unserved, plan: made, fleet: copy fleet, spot_of }
}

// Returns a plan's trips, and one for each party that's too large for it, since a van may seat
// them.
fn first_round(service: Service, requests: [Request], made: Plan) -> List<AnyTrip> {
  claim every both: Trip { result.has(:shared(both)) == made.shared.has(both) }
  claim every index: Int {
    rounds.riding(result, index)
      == made.shared.count(offer => promises.is_on(offer, index))
        + made.solo.count(alone => alone.stops[0].request == index)
        + made.too_large.count(party => party == index)
  }

  made.shared.map(both => AnyTrip.shared(both))
    + made.solo.map(alone => AnyTrip.solo(alone))
    + made.too_large.map(index => AnyTrip.solo(trip.direct(service, requests, index)))
}

// Returns where each request's trip is, if it has one.
fn spots_of(days: [List<Booking>], requests: Size) -> List<Spot?> {
  var spot_of = List<Spot?>.filled(requests, none)
  for car, day in days {
    for at, booking in day {
      (a, b) = booking.trip.riders()
      spot_of[a] = Spot { car, at }
      spot_of[b] = Spot { car, at }
    }
  }

  spot_of
}

// Returns the car and the trip that a request of the batch is on, or else why it's unserved.
pub fn Dispatch.outcome_for(self, index: Size) -> Outcome {
  require index < @spot_of.size

  if @spot_of[index] is some(Spot { car, at }) {
    return :served(Assignment { car, booking: @days[car][at] })
  }

  :unserved(why_unserved(@plan.service, @fleet, @plan.requests[index].unpacked()))
}

fn why_unserved(service: Service, fleet: [Car], asked: Request) -> Reason {
  if not fleet.any(car => car.seats >= asked.seats) { return :too_few_seats }

  job = fit.Job.alone(service, asked)
  for number, car in fleet {
    if fit.Gap.whole_shift(car, number).fit(service, job) is not none { return :busy }
  }

  :out_of_reach
}
