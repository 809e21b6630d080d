// Made-up days of 100,000 requests and 2,000 cars.

import pairing { Car, Request, Service }
import random

pub const midnight = 1_799_366_400
pub const hour = 3600
const all_day = 24 * hour

pub data Day {
  name: Text,

  // The city's width, its pace, and how far a trip goes along each axis at most.
  side: Int = 200,
  pace: Int = 20,
  reach: Int = 200,

  // Windows open within `span` seconds of midnight, and last for up to `window`. A few last all
  // day.
  span: Int = all_day,
  window: Int = 600,
  patient: F64 = 0.0,

  // Every car has from 1 to this many seats.
  seats: Int = 6,
  shift: Int = 2 * all_day,
  has_depot: Bool = false,

  // Whether every trip goes to the same corner.
  has_airport: Bool = false,
}

pub const all: List<Day> = [
  Day { name: "ordinary" },
  Day { name: "quiet", side: 60, pace: 10 },
  Day { name: "overloaded", pace: 60 },
  Day { name: "rush", span: hour },
  Day { name: "shifts", shift: 8 * hour, side: 100 },
  Day { name: "depot", has_depot: true, side: 60, pace: 5 },
  Day { name: "airport", has_airport: true, side: 40, pace: 5 },
  Day { name: "small-cars", seats: 1, side: 60, pace: 10 },
  Day { name: "region", side: 20_000, pace: 1, reach: 300 },
  Day { name: "patient", window: 4 * hour },
  Day { name: "some-patient", patient: 0.1, seats: 2, side: 100, pace: 10 },
  Day { name: "patient-small-cars", patient: 0.7, seats: 1, side: 100, pace: 10 },
  Day { name: "any-time", patient: 1.0 },
  Day { name: "parcels", patient: 1.0, side: 2000, pace: 2, reach: 10 },
]

pub fn Day.inputs(self) -> (Service, List<Request>, List<Car>) {
  var rng = random.new(1)
  service = Service.new(4, @pace, 250, 45, cents_per_detour_minute: 30)
  (service, @requests(edit rng), @fleet(edit rng))
}

fn Day.requests(self, edit rng: random.Rng) -> List<Request> {
  var requests = List<Request>()
  for _ in 0..100_000 {
    pickup = (rng.below(@side), rng.below(@side))
    dropoff = if @has_airport {
      (0, 0)
    } else {
      (@near(edit rng, pickup.0), @near(edit rng, pickup.1))
    }

    opens = midnight + rng.below(@span)
    window = if rng.chance(@patient) {
      (midnight, midnight + all_day)
    } else {
      (opens, opens + @window / 3 + rng.below(@window * 2 / 3))
    }

    seats = if rng.chance(0.8) { 1 } else { 1 + rng.below(6) }
    requests.push(Request.new(pickup, dropoff, window, 180 + rng.below(421), seats))
  }

  requests
}

fn Day.near(self, edit rng: random.Rng, at: Int) -> Int {
  (low, high) = (max(at - @reach, 0), min(at + @reach, @side - 1))
  low + rng.below(high - low + 1)
}

fn Day.fleet(self, edit rng: random.Rng) -> List<Car> {
  var fleet = List<Car>()
  for _ in 0..2000 {
    place = if @has_depot { (0, 0) } else { (rng.below(@side), rng.below(@side)) }
    start = midnight + rng.below(max(all_day - @shift, 0) + 1)
    fleet.push(Car.new(place, (start, start + @shift), 1 + rng.below(@seats)))
  }

  fleet
}
