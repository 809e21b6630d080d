// Gives a plan's trips to cars, in two rounds.

import ./feasible { Pair }
import ./fleet_promises { can_drive_day, is_good_ride }
import ./request { Car, Request, Service }
import ./schedule { Booking, Schedule }
import ./trip { AnyTrip }

pub data Placed { days: List<List<Booking>>, split: List<Pair>, unserved: List<Size> }

// Places the trips, and then the passengers of each shared one that fitted no car, alone.
internal fn place_all(
  service: Service,
  requests: [Request],
  fleet: [Car],
  take trips: List<AnyTrip>,
) -> Placed {
  proved require every planned in trips { is_good_ride(service, requests, planned) }
  claim result.days.size == fleet.size
  claim every number, day in result.days { can_drive_day(service, requests, fleet[number], day) }

  var filling = Schedule.new(service, requests, fleet, marks_of(requests))
  var split = List<Pair>(), unserved = List<Size>(), apart = List<AnyTrip>()
  for refused in place_round(edit filling, trips) {
    match refused {
      :solo(alone) => unserved.push(alone.stops[0].request)
      :shared(both) => {
        (a, b) = (both.a.request, both.b.request)
        split.push(Pair { a, b, seconds_saved: both.seconds_saved })
        apart.push(:solo(trip.direct(service, requests, a)))
        apart.push(:solo(trip.direct(service, requests, b)))
      }
    }
  }

  for refused in place_round(edit filling, apart) { unserved.push(refused.first_stop().request) }

  split.sort_by(pair => pair.a)
  unserved.sort()
  Placed { days: filling.days, split, unserved }
}

// Places trips one at a time, and returns those that fit nowhere.
fn place_round(edit filling: Schedule, take trips: List<AnyTrip>) -> List<AnyTrip> {
  proved require every planned in trips { is_good_ride(filling.service, filling.requests, planned) }
  spec service = old filling.service
  spec requests = old filling.requests
  spec fleet = old filling.fleet
  claim filling.service == service and filling.requests == requests and filling.fleet == fleet

  trips.sort_by(planned => (planned.first_stop().time, lowest_request(planned)))
  var refused = List<AnyTrip>()
  for planned in trips {
    if not filling.place(planned) { refused.push(planned) }
  }

  refused
}

fn lowest_request(planned: AnyTrip) -> Size {
  (a, b) = planned.riders()
  min(a, b)
}

// Returns up to 128 times, with about as many windows opening between each and the next.
fn marks_of(requests: [Request]) -> List<Int> {
  count = min(requests.size / 16, 128)
  List<Int>.filled_by(count, at => requests[at * requests.size / count].earliest)
}
