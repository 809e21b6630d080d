// The cars' days while they're being filled, a trip at a time.

import ./fit { Fit, Gap, Job }
import ./gaps { Gaps }
import ./request { Car, Request, Service }
import ./trip { AnyTrip }

// A trip in a car's day, at its real times, and the empty drive that takes the car to it.
pub data Booking { trip: AnyTrip, empty_seconds: Int }

pub type Schedule {
  service: Service,
  fleet: List<Car>,

  // Each car's trips, in driving order.
  pub readonly days: List<List<Booking>>,
  gaps: Gaps,
}

// Makes an empty day for each car. It's quickest if the trips are spread evenly among the `marks`.
pub fn Schedule.new(service: Service, fleet: [Car], take marks: List<Int>) -> Schedule {
  var free = Gaps.new(marks)
  for number, car in fleet { free.add(Gap.whole_shift(car, number)) }
  Schedule {
    service,
    fleet: copy fleet,
    days: List.filled(fleet.size, List<Booking>()),
    gaps: free,
  }
}

// Puts a trip where it fits best. Returns false, and changes nothing, if it fits nowhere.
pub fn Schedule.place(edit self, requests: [Request], planned: AnyTrip) -> Bool {
  job = Job.new(requests, planned)
  best = @gaps.best_fit(@service, job) else return false
  car = @fleet[best.car]
  edit day = @days[best.car]
  at = position_of(@service, car, day, job, best)

  @gaps.remove(gap_at(car, best.car, day, at))
  book(@service, edit day, at, trip.put_off(planned, best.start - job.earliest), best.empty_seconds)
  @gaps.add(gap_at(car, best.car, day, at))
  @gaps.add(gap_at(car, best.car, day, at + 1))
  true
}

// Returns the earliest place in a day at which a job has this fit.
fn position_of(service: Service, car: Car, day: [Booking], job: Job, best: Fit) -> Size {
  begun = day.partition_point(booking => booking.trip.first_stop().time < best.start)
  for at in begun..=day.size {
    if gap_at(car, best.car, day, at).fit(service, job) == best { return at }
  }

  panic("the fit was found in one of this day's gaps")
}

// Returns the gap before a day's trip, or after them all if `at` is their number.
fn gap_at(car: Car, number: Size, day: [Booking], at: Size) -> Gap {
  require at <= day.size

  var gap = Gap.whole_shift(car, number)
  if at > 0 {
    before = day[at - 1].trip.last_stop()
    (gap.from, gap.opens) = (before.place, before.time)
  }

  if at < day.size {
    after = day[at].trip.first_stop()
    (gap.to, gap.closes) = (after.place, after.time)
  }

  gap
}

// Inserts a trip in a day. The car then drives to the next one from a different place.
fn book(service: Service, edit day: List<Booking>, at: Size, trip: AnyTrip, empty_seconds: Int) {
  require at <= day.size

  if at < day.size {
    next = day[at].trip.first_stop()
    day[at].empty_seconds = service.travel_time(trip.last_stop().place, next.place)
  }

  day.insert(at, Booking { trip, empty_seconds })
}
