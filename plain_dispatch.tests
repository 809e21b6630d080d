// A slow and obvious dispatcher, for tests to compare the package with. It starts from the
// package's plan, but calls none of its functions.

import ./pairing {
  AnyTrip, Booking, Car, Pair, Plan, Reason, Request, Service, SoloTrip, Stop, Trip,
}
import ./plain { seconds }

pub fn stops_of(trip: AnyTrip) -> List<Stop> {
  match trip {
    :shared(both) => copy both.stops[..]
    :solo(alone) => copy alone.stops[..]
  }
}

pub fn alone(service: Service, requests: [Request], index: Size) -> AnyTrip {
  asked = requests[index]
  drive = seconds(service, asked.pickup, asked.dropoff)
  :solo(SoloTrip {
    stops: [
      Stop { request: index, action: :pickup, place: asked.pickup, time: asked.earliest },
      Stop { request: index, action: :dropoff, place: asked.dropoff, time: asked.earliest + drive },
    ],
    fare_cents: service.base_cents + drive / service.seconds_per_block * service.cents_per_block,
  })
}

fn put_off(take trip: AnyTrip, delay: Int) -> AnyTrip {
  match edit trip {
    :shared(both) => for edit stop in both.stops { stop.time += delay }
    :solo(single) => for edit stop in single.stops { stop.time += delay }
  }

  trip
}

// Drives a car through its day. Returns the day with each empty drive, or none if the car can't
// make a stop in time, overfills, works past its shift or picks someone up outside their window.
pub fn drive(service: Service, requests: [Request], car: Car, day: [AnyTrip]) -> List<Booking>? {
  var place = car.place, now: Int = car.shift_start, seated = 0, driven = List<Booking>()
  for trip in day {
    stops = stops_of(trip)
    driven.push(Booking { trip, empty_seconds: seconds(service, place, stops[0].place) })
    for stop in stops {
      asked = requests[stop.request]
      is_pickup = stop.action is :pickup
      if now + seconds(service, place, stop.place) > stop.time { return none }
      if is_pickup and not asked.earliest <= stop.time <= asked.latest { return none }
      (place, now) = (stop.place, stop.time)
      seated += if is_pickup { asked.seats } else { -asked.seats }
      if seated > car.seats or now > car.shift_end { return none }
    }
  }

  driven
}

// Returns a day with one more trip in it, and that trip's empty drive and start, if the car can
// drive that day.
pub fn insert(
  service: Service,
  requests: [Request],
  car: Car,
  day: [AnyTrip],
  at: Size,
  trip: AnyTrip,
) -> (List<AnyTrip>, Int, Int)? {
  before = day[..at].flat_map(stops_of).last()
  first = stops_of(trip)[0]
  empty = seconds(service, before?.place else car.place, first.place)
  delay = max(0, (before?.time else car.shift_start) + empty - first.time)
  longer = day[..at] + [put_off(trip, delay)] + day[at..]
  _ = try drive(service, requests, car, longer)
  (longer, empty, first.time + delay)
}

// Places trips in turn, and returns those that fit nowhere.
fn round(
  service: Service,
  requests: [Request],
  fleet: [Car],
  edit days: List<List<AnyTrip>>,
  trips: [AnyTrip],
) -> List<AnyTrip> {
  var refused = List<AnyTrip>()
  for trip in trips.sorted_by(trip => (stops_of(trip)[0].time, riders(trip)[0])) {
    var fits = List<((Int, Int, Int, Int), List<AnyTrip>)>()
    for number, car in fleet {
      for at in 0..=days[number].size {
        (longer, empty, start) =
          insert(service, requests, car, days[number], at, trip) else continue
        fits.push(((empty, start, number, at), longer))
      }
    }

    if fits.min_by(fit => fit.0) is some((rank, longer)) {
      days[rank.2] = longer
    } else {
      refused.push(trip)
    }
  }

  refused
}

pub fn riders(trip: AnyTrip) -> List<Size> {
  stops_of(trip).filter(stop => stop.action is :pickup).map(stop => stop.request).sorted()
}

// Returns the days, the split pairs and the unserved requests.
pub fn dispatch(
  service: Service,
  requests: [Request],
  fleet: [Car],
  made: Plan,
) -> (List<List<Booking>>, List<List<Size>>, List<Size>) {
  var days = List.filled(fleet.size, List<AnyTrip>())
  var trips = made.shared.map(both => AnyTrip.shared(both))
  paired = trips.flat_map(riders)
  for index in 0..requests.size {
    if not paired.has(index) { trips.push(alone(service, requests, index)) }
  }

  refused = round(service, requests, fleet, edit days, trips).map(riders)
  split = refused.filter(party => party.size == 2)
  apart = split.flat_map(pair => pair.map(index => alone(service, requests, index)))
  left = refused.filter(party => party.size == 1)
    + round(service, requests, fleet, edit days, apart).map(riders)

  driven = List.filled_by(fleet.size, number => {
    drive(service, requests, fleet[number], days[number]) else panic("each trip fitted")
  })

  (driven, split.sorted(), left.map(party => party[0]).sorted())
}

pub fn reason(service: Service, requests: [Request], fleet: [Car], index: Size) -> Reason {
  trip = alone(service, requests, index)
  if fleet.all(car => car.seats < requests[index].seats) { return :too_few_seats }
  if fleet.all(car => insert(service, requests, car, [], 0, trip) is none) { return :out_of_reach }
  :busy
}
