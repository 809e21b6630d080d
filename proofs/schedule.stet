// Why a day can still be driven once a trip is put in it, and why that never makes room for
// another.

part of schedule

spec fn gap_of(car: Car, number: Size, day: [Booking], at: Int) -> Gap {
  next = day.get(at)
  Gap {
    car: number,
    seats: car.seats,
    from: place_after(car, day, at),
    opens: time_after(car, day, at),
    to: if next is some(booking) { first_of(booking.trip).place } else { none },
    closes: if next is some(booking) { first_of(booking.trip).time } else { car.shift_end },
  }
}

spec fn is_in_order(day: [Booking]) -> Bool {
  (every booking in day { first_of(booking.trip).time <= last_of(booking.trip).time })
    and every later in 0..day.size, at in 0..later {
      last_of(day[at].trip).time <= first_of(day[later].trip).time
    }
}

// Whether one day is another with a trip put in it, and the two empty drives beside that made true.
spec fn is_inserted(
  service: Service,
  car: Car,
  before: [Booking],
  after: [Booking],
  at: Int,
  real: AnyTrip,
) -> Bool {
  0 <= at <= before.size
    and after.size == before.size + 1
    and after[at].trip == real
    and (every other in 0..at { after[other] == before[other] })
    and (every other in at + 1..after.size {
      after[other].trip == before[other - 1].trip
        and (other == at + 1 or after[other].empty_seconds == before[other - 1].empty_seconds)
    })
    and every other in at..min(at + 2, after.size) {
      after[other].empty_seconds
        == drive_time(service, place_after(car, after, other), first_of(after[other].trip).place)
    }
}

spec fn has_one_more(
  service: Service,
  fleet: [Car],
  before: [List<Booking>],
  after: [List<Booking>],
  number: Int,
  at: Int,
  real: AnyTrip,
) -> Bool {
  0 <= number < fleet.size
    and before.size == fleet.size
    and after.size == fleet.size
    and is_inserted(service, fleet[number], before[number], after[number], at, real)
    and every other in 0..fleet.size { other == number or after[other] == before[other] }
}

// Whether later days still have the earlier ones' trips, and no room that those didn't have.
internal spec fn follows(
  service: Service,
  requests: [Request],
  fleet: [Car],
  before: [List<Booking>],
  after: [List<Booking>],
) -> Bool {
  (every planned: AnyTrip {
    if is_driven(before, planned) { is_driven(after, planned) }
  })
    and every planned: AnyTrip {
      if fits_nowhere(service, requests, fleet, before, planned) {
        fits_nowhere(service, requests, fleet, after, planned)
      }
    }
}

proof fn no_shortcut(service: Service, from: Point, via: Point, to: Point) {
  claim drive_time(service, from, to)
    <= drive_time(service, from, via) + drive_time(service, via, to)

  prove promises.distance(from, to) <= promises.distance(from, via) + promises.distance(via, to)
}

proof fn takes_its_time(service: Service, requests: [Request], real: AnyTrip) {
  require is_good_ride(service, requests, real)
  claim promises.can_reach(service, first_of(real), last_of(real))

  if real is :shared(both) {
    [one, two, three, four] = both.stops
    no_shortcut(service, one.place, two.place, three.place)
    no_shortcut(service, one.place, three.place, four.place)
  }
}

proof fn stays_good(service: Service, requests: [Request], planned: AnyTrip, real: AnyTrip) {
  require is_good_ride(service, requests, planned), is_put_off(planned, real)
  require can_wait(requests, planned, first_of(real).time - first_of(planned).time)
  claim is_good_ride(service, requests, real)
}

proof fn times_rise(service: Service, requests: [Request], car: Car, day: [Booking]) {
  require can_drive_day(service, requests, car, day)
  claim is_in_order(day)

  // No trip ends before it starts, or starts before the last one ended.
  prove every booking in day { first_of(booking.trip).time <= last_of(booking.trip).time } by {
    takes_its_time(service, requests, booking.trip)
  }

  prove every at in 1..day.size {
    last_of(day[at - 1].trip).time <= first_of(day[at].trip).time
  }
}

proof fn stays_drivable(
  service: Service,
  requests: [Request],
  car: Car,
  before: [Booking],
  after: [Booking],
  at: Int,
  real: AnyTrip,
) {
  require can_drive_day(service, requests, car, before), is_good_ride(service, requests, real)
  require fits(service, requests, car, before, at, real, 0)
  require is_inserted(service, car, before, after, at, real)
  claim can_drive_day(service, requests, car, after)
}

// Each gap of the longer day is one of the two new ones, or an old one that wasn't removed. If the
// removed one had a twin, neither had any length, and so the first new one is just like it.
proof fn keeps_other_gaps(
  service: Service,
  requests: [Request],
  car: Car,
  number: Size,
  before: [Booking],
  after: [Booking],
  at: Int,
  real: AnyTrip,
  other: Int,
) {
  require can_drive_day(service, requests, car, before), is_good_ride(service, requests, real)
  require fits(service, requests, car, before, at, real, 0)
  require is_inserted(service, car, before, after, at, real), 0 <= other <= after.size

  gap = gap_of(car, number, after, other)
  claim if other != at and other != at + 1 {
    gap == gap_of(car, number, before, if other < at { other } else { other - 1 })
      and (gap != gap_of(car, number, before, at) or gap == gap_of(car, number, after, at))
  }

  times_rise(service, requests, car, before)
  takes_its_time(service, requests, real)
  prove every from: Point, to: Point {
    if drive_time(service, from, to) == 0 { from == to }
  }
}

proof fn insertion_follows(
  service: Service,
  requests: [Request],
  fleet: [Car],
  before: [List<Booking>],
  after: [List<Booking>],
  number: Int,
  at: Int,
  real: AnyTrip,
) {
  require has_one_more(service, fleet, before, after, number, at, real)
  require is_good_ride(service, requests, real)
  require fits(service, requests, fleet[number], before[number], at, real, 0)
  claim follows(service, requests, fleet, before, after)
  claim every other: AnyTrip {
    if has_trip(after, other) { other == real or has_trip(before, other) }
  }

  prove every planned: AnyTrip, other: Int, delay: Int {
    if fits(service, requests, fleet[number], after[number], other, planned, delay) {
      fits(
        service,
        requests,
        fleet[number],
        before[number],
        if other <= at { other } else { other - 1 },
        planned,
        delay,
      )
    }
  } by {
    (first, last) = (first_of(real).place, last_of(real).place)
    takes_its_time(service, requests, real)
    from = place_after(fleet[number], before[number], at)
    no_shortcut(service, from, first, last)
    no_shortcut(service, from, last, first_of(planned).place)
    if before[number].get(at) is some(next) {
      no_shortcut(service, first, last, first_of(next.trip).place)
      no_shortcut(service, last_of(planned).place, first, first_of(next.trip).place)
    }
  }
}
