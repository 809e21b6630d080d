// Gives every trip of a plan a car.

part of pairing

// What a fleet does with a batch. A car is known by its position in the fleet, and a request is
// either on one car's trip or unserved.
pub type Dispatch {
  // Each car's trips, in driving order.
  pub readonly days: List<List<Booking>>,

  // The plan's pairs whose shared trip fitted no car, with what it would have saved. They're in the
  // batch's order, a pair going by its earlier request.
  pub readonly split: List<Pair>,

  // The requests whose solo trip fitted no car, in the batch's order.
  pub readonly unserved: List<Size>,

  // What dispatching started from. It has the planned times, and still pairs those who were split.
  pub readonly plan: Plan,

  // These are kept to give each request's outcome.
  fleet: List<Car>,
  spot_of: List<Spot?>,
}
  // What `outcome_for` relies on.
  claim @spot_of.size == @plan.requests.size and finds_bookings(@spot_of, @days)
  claim every index, spot in @spot_of { (spot is none) == @unserved.has(index) }

// Where a trip is in `days`.
data Spot { car: Size, at: Size }

// What became of a request.
pub type Outcome = served(Assignment) | unserved(Reason)

pub data Assignment { car: Size, booking: Booking }

// Why a request is unserved. It's given the first of these that's true.
pub type Reason = too_few_seats | out_of_reach | busy

Reason is Shown {
  fn text(self) -> Text {
    match self {
      :too_few_seats => "no car has enough seats"
      :out_of_reach => "it's out of reach: no car could drive it, even with nothing else to do"
      :busy => "every car that could drive it is busy"
    }
  }
}

// Plans a batch, and gives each trip to the car with the shortest empty drive to it.
pub fn dispatch(service: Service, requests: [Request], fleet: [Car]) -> Dispatch {
  claim result.days.size == fleet.size
  claim every number, day in result.days {
    fleet_promises.can_drive_day(service, requests, fleet[number], day)
  }

  // Nobody is lost or carried twice, and nobody is left whom a car could still take.
  claim every index in 0..requests.size {
    fleet_promises.rides_of(result.days, index) + result.unserved.count(left => left == index) == 1
  }

  claim every index in result.unserved {
    index < requests.size
      and fleet_promises.none_could_take(service, fleet, result.days, requests[index])
  }

  // A pair is only split if its trip fits nowhere, and only the plan's other pairs share.
  claim every both in result.plan.shared {
    fleet_promises.is_driven(result.days, :shared(both))
      or any parted in result.split { promises.is_pair_of(parted, both) }
  }

  claim every parted in result.split {
    any both in result.plan.shared {
      promises.is_pair_of(parted, both)
        and fleet_promises.fits_nowhere(service, requests, fleet, result.days, :shared(both))
    }
  }

  claim every real: Trip {
    if fleet_promises.has_trip(result.days, :shared(real)) {
      (any both in result.plan.shared { fleet_promises.is_put_off(:shared(both), :shared(real)) })
        and every parted in result.split {
          not promises.is_on(real, parted.a) and not promises.is_on(real, parted.b)
        }
    }
  }

  claim result.split.strictly_sorted((one, other) => one.a < other.a)
  claim result.unserved.strictly_sorted((one, other) => one < other)
  claim identical(result.plan, plan(service, requests)) and result.fleet == fleet

  made = plan(service, requests)
  placed = rounds.place_all(service, requests, fleet, first_round(service, requests, made))
  Placed { days, split, unserved } = take placed
  spot_of = spots_of(days, requests.size)
  Dispatch { days, split, unserved, plan: made, fleet: copy fleet, spot_of }
}

// Returns a plan's trips, and one for each party that's too large for it, since a van may seat
// them.
fn first_round(service: Service, requests: [Request], made: Plan) -> List<AnyTrip> {
  claim every both: Trip { result.has(:shared(both)) == made.shared.has(both) }
  claim every index: Int {
    rounds.riding(result, index)
      == made.shared.count(offer => promises.is_on(offer, index))
        + made.solo.count(alone => alone.stops[0].request == index)
        + made.too_large.count(party => party == index)
  }

  made.shared.map(both => AnyTrip.shared(both))
    + made.solo.map(alone => AnyTrip.solo(alone))
    + made.too_large.map(index => AnyTrip.solo(trip.direct(service, requests, index)))
}

// Returns where each request's trip is, if it has one.
fn spots_of(days: [List<Booking>], requests: Size) -> List<Spot?> {
  claim result.size == requests and finds_bookings(result, days)
  claim every index, spot in result {
    (spot is none) == (fleet_promises.rides_of(days, index) == 0)
  }

  var spot_of = List<Spot?>.filled(requests, none)
  for car, day in days {
    invariant every index, spot in spot_of {
      (spot is none) == (fleet_promises.rides_of(days[..car], index) == 0)
    }

    spec before = spot_of
    for at, booking in day {
      invariant every index, spot in spot_of {
        (spot is none)
          == (before[index] is none
            and day[..at].count(done => fleet_promises.is_aboard(done.trip, index)) == 0)
      }

      (a, b) = booking.trip.riders()
      spot_of[a] = Spot { car, at }
      spot_of[b] = Spot { car, at }
    }
  }

  spot_of
}

// Whether each spot has a trip that its request is on.
spec fn finds_bookings(spot_of: [Spot?], days: [List<Booking>]) -> Bool {
  every index, spot in spot_of {
    if spot is some(Spot { car, at }) {
      car < days.size
        and at < days[car].size
        and fleet_promises.is_aboard(days[car][at].trip, index)
    }
  }
}

// Returns the car and the trip that a request of the batch is on, or else why it's unserved.
pub fn Dispatch.outcome_for(self, index: Size) -> Outcome {
  require index < @spot_of.size
  claim (result is :unserved(_)) == @unserved.has(index)
  claim if result is :served(Assignment { car, booking }) {
    car < @days.size and @days[car].has(booking) and fleet_promises.is_aboard(booking.trip, index)
  }

  claim if result is :unserved(reason) {
    fleet_promises.is_first_reason(@plan.service, @fleet, @plan.requests[index].unpacked(), reason)
  }

  claim never panics

  if @spot_of[index] is some(Spot { car, at }) {
    return :served(Assignment { car, booking: @days[car][at] })
  }

  :unserved(why_unserved(@plan.service, @fleet, @plan.requests[index].unpacked()))
}

fn why_unserved(service: Service, fleet: [Car], asked: Request) -> Reason {
  claim fleet_promises.is_first_reason(service, fleet, asked, result)

  if not fleet.any(car => car.seats >= asked.seats) { return :too_few_seats }
  if not fleet.any(car => could_drive_if_idle(service, car, asked)) { return :out_of_reach }
  :busy
}

inline fn could_drive_if_idle(service: Service, car: Car, asked: Request) -> Bool {
  claim result == fleet_promises.could_take(service, car, [], asked)

  // The car's number only settles ties between fits, so any will do.
  (shift, job) = (fit.Gap.whole_shift(car, 0), fit.Job.alone(service, asked))
  proof fit_is_room(service, car, shift, job)
  shift.fit(service, job) is not none
}
