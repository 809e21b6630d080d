// Decides whether a trip fits in a gap in a car's day, and which of two fits is better.

import ./fleet_promises { first_of, last_of }
import ./promises
import ./request { Car, Point, Request, Service }
import ./trip { AnyTrip }

// What a trip asks of a car.
pub data Job {
  pickup: Point,
  dropoff: Point,
  seats: Int,

  // It may start at any time from `earliest` to `latest`, and then takes `seconds`.
  earliest: Int,
  latest: Int,
  seconds: Int,
}

pub fn Job.new(requests: [Request], trip: AnyTrip) -> Job {
  claim result.pickup == first_of(trip).place and result.dropoff == last_of(trip).place
  claim result.earliest == first_of(trip).time
    and result.earliest + result.seconds == last_of(trip).time
  claim every service: Service {
    if fleet_promises.is_good_ride(service, requests, trip) {
      result.seats == fleet_promises.seats_taken(requests, trip)
    }
  }

  claim every delay: Int {
    fleet_promises.can_wait(requests, trip, delay)
      == (0 <= delay <= result.latest - result.earliest)
  }

  (first, last) = (trip.first_stop(), trip.last_stop())
  rider = requests[first.request]
  var seats: Int = rider.seats, latest: Int = rider.latest
  if trip is :shared(both) {
    second = both.stops[1]
    seats += requests[second.request].seats
    latest = min(latest, requests[second.request].latest - (second.time - first.time))
  }

  Job {
    pickup: first.place,
    dropoff: last.place,
    seats,
    earliest: first.time,
    latest,
    seconds: last.time - first.time,
  }
}

// The job of driving one request by itself.
pub fn Job.alone(service: Service, asked: Request) -> Job {
  Job {
    pickup: asked.pickup,
    dropoff: asked.dropoff,
    seats: asked.seats,
    earliest: asked.earliest,
    latest: asked.latest,
    seconds: service.direct_time(asked),
  }
}

// A stretch of a car's day with no passengers. The car may leave `from` when the gap opens, and has
// to be at `to` when it closes. A day's last gap has no `to`, and closes as the shift ends.
pub data Gap { car: Size, seats: Int, from: Point, opens: Int, to: Point?, closes: Int }

// The only gap in the day of a car that has no trips.
pub fn Gap.whole_shift(car: Car, number: Size) -> Gap {
  Gap {
    car: number,
    seats: car.seats,
    from: car.place,
    opens: car.shift_start,
    to: none,
    closes: car.shift_end,
  }
}

// The fields are in the order that they count in, so the lesser of two fits is the better.
pub data Fit { empty_seconds: Int, start: Int, car: Size }

pub fn Fit.beats(self, other: Fit) -> Bool {
  (@empty_seconds, @start, @car) < (other.empty_seconds, other.start, other.car)
}

// Returns how a job would go in a gap, starting as soon as it can, or none if it doesn't fit.
pub inline fn Gap.fit(self, service: Service, job: Job) -> Fit? {
  claim (result is not none) == @admits(service, job)
  claim if result is some(found) { @gives(service, job, found) }

  empty_seconds = service.travel_time(@from, job.pickup)
  start = max(job.earliest, @opens + empty_seconds)
  if job.seats > @seats or start > job.latest { return none }

  onward = if @to is some(next) { service.travel_time(job.dropoff, next) } else { 0 }
  if start + job.seconds + onward > @closes { return none }
  Fit { empty_seconds, start, car: @car }
}

internal spec fn Gap.start_of(self, service: Service, job: Job) -> Int {
  max(job.earliest, @opens + promises.drive_time(service, @from, job.pickup))
}

internal spec fn Gap.admits(self, service: Service, job: Job) -> Bool {
  start = @start_of(service, job)
  onward = if @to is some(next) { promises.drive_time(service, job.dropoff, next) } else { 0 }
  job.seats <= @seats and start <= job.latest and start + job.seconds + onward <= @closes
}

internal spec fn Gap.gives(self, service: Service, job: Job, found: Fit) -> Bool {
  @admits(service, job)
    and found.empty_seconds == promises.drive_time(service, @from, job.pickup)
    and found.start == @start_of(service, job)
    and found.car == @car
}

// Whether a job fits in a gap, and better than `best` if there's one of those.
internal spec fn Gap.improves_on(self, service: Service, job: Job, best: Fit?) -> Bool {
  if not @admits(service, job) { return false }
  rival = best else return true
  (promises.drive_time(service, @from, job.pickup), @start_of(service, job), Int(@car))
    < (rival.empty_seconds, rival.start, Int(rival.car))
}

internal spec fn is_no_worse(best: Fit?, before: Fit?) -> Bool {
  earlier = before else return true
  best is some(later) and not earlier.beats(later)
}
