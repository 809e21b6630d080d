// The cars' days while they're being filled, a trip at a time.

part proofs/schedule

import ./filing { Periods }
import ./fit { Fit, Gap, Job }
import ./fleet_promises {
  can_drive_day, can_wait, first_of, fits, fits_nowhere, has_trip, is_aboard, is_driven,
  is_good_ride, is_put_off, last_of, place_after, rides_of, time_after,
}
import ./gaps { Gaps }
import ./promises { drive_time }
import ./request { Car, Point, Request, Service }
import ./trip { AnyTrip }

// A trip in a car's day, at its real times, and the empty drive that takes the car to it.
pub data Booking { trip: AnyTrip, empty_seconds: Int }

pub type Schedule {
  pub readonly service: Service,
  pub readonly requests: [Request],
  pub readonly fleet: [Car],

  // Each car's trips, in driving order.
  pub readonly days: List<List<Booking>>,
  gaps: Gaps,
}
  claim @days.size == @fleet.size
  claim every number, day in @days { can_drive_day(@service, @requests, @fleet[number], day) }
  claim every number, day in @days, at in 0..=day.size {
    @gaps.has(gap_of(@fleet[number], number, day, at))
  }

// Where a trip goes: after the first `at` trips of a car's day, and put off by `delay` seconds.
data Choice { car: Size, at: Size, delay: Int }

// Makes an empty day for each car.
pub fn Schedule.new(service: Service, requests: [Request], fleet: [Car]) -> Schedule {
  claim result.service == service and result.requests == requests and result.fleet == fleet
  claim every day in result.days { day.is_empty() }

  var free = Gaps.new(Periods.for_batch(requests))
  for number, car in fleet {
    invariant every done in 0..number { free.has(gap_of(fleet[done], done, [], 0)) }

    free.add(Gap.whole_shift(car, number))
  }

  Schedule { service, requests, fleet, days: List.filled(fleet.size, List<Booking>()), gaps: free }
}

// Puts a trip where it fits best. Returns false, and changes nothing, if it fits nowhere.
internal fn Schedule.place(edit self, planned: AnyTrip) -> Bool {
  proved require is_good_ride(@service, @requests, planned)
  claim @service == old @service and @requests == old @requests and @fleet == old @fleet
  claim if result {
    is_driven(@days, planned)
  } else {
    fits_nowhere(@service, @requests, @fleet, @days, planned)
  }

  claim every index: Int {
    rides_of(@days, index) == rides_of(old @days, index) + Int(result and is_aboard(planned, index))
  }

  // The trip goes where it fits best, and no other is moved.
  claim if result {
    any choice: Choice, real: AnyTrip {
      (old self).is_best(planned, choice)
        and is_put_off(planned, real)
        and first_of(real).time == first_of(planned).time + choice.delay
        and has_one_more(@service, @fleet, old @days, @days, choice.car, choice.at, real)
    }
  } else {
    @days == old @days
  }

  claim follows(@service, @requests, @fleet, old @days, @days)
  claim every real: AnyTrip {
    if has_trip(@days, real) { has_trip(old @days, real) or is_put_off(planned, real) }
  }

  choice = @choose(planned) else return false
  spec before = @days
  real = trip.put_off(planned, choice.delay)
  proof stays_good(@service, @requests, planned, real)
  @book(choice.car, choice.at, real)
  proof insertion_follows(@service, @requests, @fleet, before, @days, choice.car, choice.at, real)
  true
}

// Returns a trip's best fit, or none if it has none.
fn Schedule.choose(self, planned: AnyTrip) -> Choice? {
  proved require is_good_ride(@service, @requests, planned)
  claim if result is some(choice) {
    @is_best(planned, choice)
  } else {
    fits_nowhere(@service, @requests, @fleet, @days, planned)
  }

  job = Job.new(@requests, planned)

  // Every way to fit the trip is in a gap that the search knows of, and starts no sooner than the
  // search would have it.
  prove every number in 0..@fleet.size, at: Int, delay: Int {
    if fits(@service, @requests, @fleet[number], @days[number], at, planned, delay) {
      gap = gap_of(@fleet[number], number, @days[number], at)
      0 <= at <= @days[number].size
        and @gaps.has(gap)
        and gap.admits(@service, job)
        and gap.start_of(@service, job) <= job.earliest + delay
    }
  }

  best = @gaps.best_fit(@service, job) else return none
  (car, day) = (@fleet[best.car], @days[best.car])
  proof times_rise(@service, @requests, car, day)
  at = position_of(@service, car, day, job, best)
  Choice { car: best.car, at, delay: best.start - job.earliest }
}

// Whether a choice fits, and no other that does has a shorter empty drive, or else an earlier
// start, car, or place in that car's day.
spec fn Schedule.is_best(self, planned: AnyTrip, choice: Choice) -> Bool {
  (car, place) = (Int(choice.car), Int(choice.at))
  car < @fleet.size
    and fits(@service, @requests, @fleet[car], @days[car], place, planned, choice.delay)
    and every number in 0..@fleet.size, at: Int, delay: Int {
      if fits(@service, @requests, @fleet[number], @days[number], at, planned, delay) {
        (@empty_drive(car, place, planned), choice.delay, car, place)
          <= (@empty_drive(number, at, planned), delay, number, at)
      }
    }
}

spec fn Schedule.empty_drive(self, number: Int, at: Int, trip: AnyTrip) -> Int {
  car = @fleet.get(number) else return 0
  drive_time(@service, place_after(car, @days[number], at), first_of(trip).place)
}

// Inserts a trip in a car's day, which divides one of its gaps in two.
fn Schedule.book(edit self, number: Size, at: Size, real: AnyTrip) {
  proved require number < @fleet.size and is_good_ride(@service, @requests, real)
  proved require fits(@service, @requests, @fleet[number], @days[number], at, real, 0)
  claim @service == old @service and @requests == old @requests and @fleet == old @fleet
  claim has_one_more(@service, @fleet, old @days, @days, number, at, real)
  claim every index: Int {
    rides_of(@days, index) == rides_of(old @days, index) + Int(is_aboard(real, index))
  }

  car = @fleet[number]
  spec before = @days[number]
  @gaps.remove(gap_at(car, number, @days[number], at))
  insert(@service, car, edit @days[number], at, real)
  @gaps.add(gap_at(car, number, @days[number], at))
  @gaps.add(gap_at(car, number, @days[number], at + 1))

  proof stays_drivable(@service, @requests, car, before, @days[number], at, real)
  prove every other in 0..=@days[number].size {
    @gaps.has(gap_of(car, number, @days[number], other))
  } by {
    keeps_other_gaps(@service, @requests, car, number, before, @days[number], at, real, other)
  }
}

// Returns the earliest place in a day at which a job has this fit.
fn position_of(service: Service, car: Car, day: [Booking], job: Job, best: Fit) -> Size {
  proved require is_in_order(day) and job.seconds >= 0
  claim result <= day.size and gap_of(car, best.car, day, result).gives(service, job, best)
  claim every at in 0..result { not gap_of(car, best.car, day, at).gives(service, job, best) }

  begun = day.partition_point(booking => booking.trip.first_stop().time < best.start)
  for at in begun..=day.size {
    if gap_at(car, best.car, day, at).fit(service, job) == best { return at }
  }

  panic("the fit was found in one of this day's gaps")
}

// Returns the gap before a day's trip, or after them all if `at` is their number.
fn gap_at(car: Car, number: Size, day: [Booking], at: Size) -> Gap {
  require at <= day.size
  claim result == gap_of(car, number, day, at)

  var gap = Gap.whole_shift(car, number)
  if at > 0 {
    before = day[at - 1].trip.last_stop()
    (gap.from, gap.opens) = (before.place, before.time)
  }

  if at < day.size {
    after = day[at].trip.first_stop()
    (gap.to, gap.closes) = (after.place, after.time)
  }

  gap
}

// Inserts a trip in a day. The car then drives to the next one from a different place.
fn insert(service: Service, car: Car, edit day: List<Booking>, at: Size, real: AnyTrip) {
  require at <= day.size
  claim is_inserted(service, car, old day, day, at, real)
  claim every index: Int {
    day.count(booking => is_aboard(booking.trip, index))
      == (old day).count(booking => is_aboard(booking.trip, index)) + Int(is_aboard(real, index))
  }

  if at < day.size {
    next = day[at].trip.first_stop()
    day[at].empty_seconds = service.travel_time(real.last_stop().place, next.place)
  }

  from = if at > 0 { day[at - 1].trip.last_stop().place } else { car.place }
  day.insert(at, Booking {
    trip: real,
    empty_seconds: service.travel_time(from, real.first_stop().place),
  })
}
