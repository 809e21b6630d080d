// The terms that the claims about dispatching are written in. As in promises.stet, none of this is
// compiled, and it calls none of the code that it judges.

import ./pairing { Reason }
import ./promises { can_drive, drive_time }
import ./request { Car, Point, Request, Service }
import ./schedule { Booking }
import ./trip { AnyTrip, Stop }

pub spec fn first_of(trip: AnyTrip) -> Stop {
  match trip {
    :shared(both) => both.stops[0]
    :solo(alone) => alone.stops[0]
  }
}

pub spec fn last_of(trip: AnyTrip) -> Stop {
  match trip {
    :shared(both) => both.stops[3]
    :solo(alone) => alone.stops[1]
  }
}

pub spec fn is_aboard(trip: AnyTrip, index: Int) -> Bool {
  match trip {
    :shared(both) => promises.is_on(both, index)
    :solo(alone) => alone.stops[0].request == index
  }
}

pub spec fn seats_taken(requests: [Request], trip: AnyTrip) -> Int {
  match trip {
    :shared(both) => seats_of(requests, both.a.request) + seats_of(requests, both.b.request)
    :solo(alone) => seats_of(requests, alone.stops[0].request)
  }
}

spec fn seats_of(requests: [Request], index: Int) -> Int { requests.get(index)?.seats else 0 }

// Whether a trip can be driven in its times, keeps its passengers' windows and detour limits, and
// is charged by the tariff for its own stops, with nobody paying more than alone.
pub spec fn is_good_ride(service: Service, requests: [Request], trip: AnyTrip) -> Bool {
  opaque

  match trip {
    :shared(both) => promises.is_rideable(service, requests, both)
      and promises.is_fairly_priced(service, requests, both)
      and promises.is_rightly_divided(service, requests, both)
    :solo(alone) => {
      [on, off] = alone.stops
      promises.carries(service, requests, on.request, on, off)
        and off.time - on.time == drive_time(service, on.place, off.place)
        and alone.fare_cents == promises.solo_fare(service, requests[on.request])
    }
  }
}

// Whether a trip is the planned one, with every stop put off by the same number of seconds.
pub spec fn is_put_off(planned: AnyTrip, real: AnyTrip) -> Bool {
  delay = first_of(real).time - first_of(planned).time
  delay >= 0 and match (planned, real) {
    (:shared(one), :shared(other)) => (one.fare_cents, one.a, one.b, one.seconds_saved)
        == (other.fare_cents, other.a, other.b, other.seconds_saved)
      and is_later(one.stops[0], other.stops[0], delay)
      and is_later(one.stops[1], other.stops[1], delay)
      and is_later(one.stops[2], other.stops[2], delay)
      and is_later(one.stops[3], other.stops[3], delay)
    (:solo(one), :solo(other)) => one.fare_cents == other.fare_cents
      and is_later(one.stops[0], other.stops[0], delay)
      and is_later(one.stops[1], other.stops[1], delay)
    else => false
  }
}

spec fn is_later(planned: Stop, real: Stop, delay: Int) -> Bool {
  (real.request, real.action, real.place) == (planned.request, planned.action, planned.place)
    and real.time == planned.time + delay
}

// Where a car is, and from when it's free, once it has driven the first `at` trips of its day.
pub spec fn place_after(car: Car, day: [Booking], at: Int) -> Point {
  if day.get(at - 1) is some(booking) { last_of(booking.trip).place } else { car.place }
}

pub spec fn time_after(car: Car, day: [Booking], at: Int) -> Int {
  if day.get(at - 1) is some(booking) { last_of(booking.trip).time } else { car.shift_start }
}

// Whether a car can get to each of a day's trips in time, by the empty drive that's stated, and can
// drive it within its shift and its seats.
pub spec fn can_drive_day(service: Service, requests: [Request], car: Car, day: [Booking]) -> Bool {
  opaque

  every at, booking in day {
    first = first_of(booking.trip)
    booking.empty_seconds == drive_time(service, place_after(car, day, at), first.place)
      and time_after(car, day, at) + booking.empty_seconds <= first.time
      and last_of(booking.trip).time <= car.shift_end
      and seats_taken(requests, booking.trip) <= car.seats
      and is_good_ride(service, requests, booking.trip)
  }
}

// Whether a car could be at one place at `start`, and at another at `end`, after the first `at`
// trips of its day and without moving the rest.
pub spec fn has_room(
  service: Service,
  car: Car,
  day: [Booking],
  at: Int,
  from: Point,
  start: Int,
  to: Point,
  end: Int,
) -> Bool {
  0 <= at <= day.size
    and can_drive(service, place_after(car, day, at), time_after(car, day, at), from, start)
    and end <= car.shift_end
    and if day.get(at) is some(next) {
      can_drive(service, to, end, first_of(next.trip).place, first_of(next.trip).time)
    } else {
      true
    }
}

// Whether a trip that's put off by `delay` keeps its pickups in their windows.
pub spec fn can_wait(requests: [Request], trip: AnyTrip, delay: Int) -> Bool {
  delay >= 0 and match trip {
    :shared(both) =>
      is_in_time(requests, both.stops[0], delay) and is_in_time(requests, both.stops[1], delay)
    :solo(alone) => is_in_time(requests, alone.stops[0], delay)
  }
}

spec fn is_in_time(requests: [Request], pickup: Stop, delay: Int) -> Bool {
  requests.get(pickup.request) is some(asked) and pickup.time + delay <= asked.latest
}

// Whether a trip that's put off by `delay` could go after the first `at` trips of a car's day.
pub spec fn fits(
  service: Service,
  requests: [Request],
  car: Car,
  day: [Booking],
  at: Int,
  trip: AnyTrip,
  delay: Int,
) -> Bool {
  opaque

  (first, last) = (first_of(trip), last_of(trip))
  seats_taken(requests, trip) <= car.seats
    and can_wait(requests, trip, delay)
    and has_room(
      service,
      car,
      day,
      at,
      first.place,
      first.time + delay,
      last.place,
      last.time + delay,
    )
}

pub spec fn fits_nowhere(
  service: Service,
  requests: [Request],
  fleet: [Car],
  days: [List<Booking>],
  trip: AnyTrip,
) -> Bool {
  opaque

  every number in 0..min(fleet.size, days.size), at: Int, delay: Int {
    not fits(service, requests, fleet[number], days[number], at, trip, delay)
  }
}

// Whether a car could drive a request by itself, at any time in its window and at any place in a
// day.
pub spec fn could_take(service: Service, car: Car, day: [Booking], asked: Request) -> Bool {
  opaque

  direct = drive_time(service, asked.pickup, asked.dropoff)
  asked.seats <= car.seats and any at: Int, start: Int {
    asked.earliest <= start <= asked.latest
      and has_room(service, car, day, at, asked.pickup, start, asked.dropoff, start + direct)
  }
}

pub spec fn none_could_take(
  service: Service,
  fleet: [Car],
  days: [List<Booking>],
  asked: Request,
) -> Bool {
  days.size == fleet.size
    and every number, car in fleet { not could_take(service, car, days[number], asked) }
}

// Whether a reason is the first that's true of a request that no car could take.
pub spec fn is_first_reason(
  service: Service,
  fleet: [Car],
  asked: Request,
  reason: Reason,
) -> Bool {
  has_seats = any car in fleet { asked.seats <= car.seats }
  is_in_reach = any car in fleet { could_take(service, car, [], asked) }
  match reason {
    :too_few_seats => not has_seats
    :out_of_reach => has_seats and not is_in_reach
    :busy => has_seats and is_in_reach
  }
}

// The number of the fleet's trips that a request is on.
pub spec fn rides_of(days: [List<Booking>], index: Int) -> Int {
  days.sum(day => day.count(booking => is_aboard(booking.trip, index)))
}

pub spec fn has_trip(days: [List<Booking>], real: AnyTrip) -> Bool {
  opaque

  any day in days {
    any booking in day { booking.trip == real }
  }
}

// Whether some car drives a planned trip, at its own time or later.
pub spec fn is_driven(days: [List<Booking>], planned: AnyTrip) -> Bool {
  opaque

  any day in days {
    any booking in day { is_put_off(planned, booking.trip) }
  }
}
