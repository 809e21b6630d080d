// The cars' days while they're being filled, a trip at a time.

import ./fit { Fit, Gap, Job }
import ./request { Car, Request, Service }
import ./trip { AnyTrip }

// A trip in a car's day, at its real times, and the empty drive that takes the car to it.
pub data Booking { trip: AnyTrip, empty_seconds: Int }

pub type Schedule {
  service: Service,
  fleet: List<Car>,

  // Each car's trips, in driving order.
  pub readonly days: List<List<Booking>>,
}

pub fn Schedule.new(service: Service, fleet: [Car]) -> Schedule {
  Schedule { service, fleet: copy fleet, days: List.filled(fleet.size, List<Booking>()) }
}

// Puts a trip where it fits best. Returns false, and changes nothing, if it fits nowhere.
pub fn Schedule.place(edit self, requests: [Request], planned: AnyTrip) -> Bool {
  job = Job.new(requests, planned)
  var best: (Fit, Size)? = none
  for number, day in @days {
    for at in 0..=day.size {
      found = gap_at(@fleet[number], number, day, at).fit(@service, job) else continue
      if best is some((rival, _)) and not found.beats(rival) { continue }
      best = (found, at)
    }
  }

  (chosen, at) = best else return false
  book(
    @service,
    edit @days[chosen.car],
    at,
    trip.put_off(planned, chosen.start - job.earliest),
    chosen.empty_seconds,
  )
  true
}

// Returns the gap before a day's trip, or after them all if `at` is their number.
fn gap_at(car: Car, number: Size, day: [Booking], at: Size) -> Gap {
  require at <= day.size

  var gap = Gap.whole_shift(car, number)
  if at > 0 {
    before = day[at - 1].trip.last_stop()
    (gap.from, gap.opens) = (before.place, before.time)
  }

  if at < day.size {
    after = day[at].trip.first_stop()
    (gap.to, gap.closes) = (after.place, after.time)
  }

  gap
}

// Inserts a trip in a day. The car then drives to the next one from a different place.
fn book(service: Service, edit day: List<Booking>, at: Size, trip: AnyTrip, empty_seconds: Int) {
  require at <= day.size

  if at < day.size {
    next = day[at].trip.first_stop()
    day[at].empty_seconds = service.travel_time(trip.last_stop().place, next.place)
  }

  day.insert(at, Booking { trip, empty_seconds })
}
