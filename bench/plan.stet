// Times planning a large city's batches, asking about the plans, and listing pairs. That's the load
// that the pair search is tuned on. Give it numbers of requests to try batches of other sizes. Each
// digest covers the answers, so that two builds can be compared.

import pairing { Plan, Request, Service }
import random
import /support/days { hour, midnight }
import /support/digest { mixed }

const service = Service { seats: 4, seconds_per_block: 20, base_cents: 250, cents_per_block: 45 }
const side = 200
const stadium = (130, 75)

const busy_places = [
  (100, 100),
  (85, 120),
  (40, 45),
  (160, 35),
  (170, 150),
  (30, 165),
  (115, 180),
  (70, 70),
]

fn near(edit rng: random.Rng, center: (Int, Int), radius: Int) -> (Int, Int) {
  across = 2 * radius + 1
  (center.0 - radius + rng.below(across), center.1 - radius + rng.below(across))
}

fn any_place(edit rng: random.Rng) -> (Int, Int) {
  if rng.chance(0.5) { return (rng.below(side), rng.below(side)) }
  center = busy_places[rng.below(busy_places.size)]
  near(edit rng, center, 10)
}

// Requests whose windows open within `span` seconds of `start`.
fn batch(seed: Int, size: Size, start: Int, span: Int, from: (Int, Int)? = none) -> List<Request> {
  var rng = random.new(seed), requests = List<Request>()
  requests.reserve(size)
  for _ in 0..size {
    pickup = if from is some(place) { near(edit rng, place, 2) } else { any_place(edit rng) }
    dropoff = any_place(edit rng)
    opens = start + rng.below(span)
    closes = opens + 180 + rng.below(421)
    detour = 180 + rng.below(421)
    tenth = rng.below(10)
    seats = 1 + Int(tenth >= 7) + Int(tenth >= 9)
    requests.push(Request.new(pickup, dropoff, (opens, closes), detour, seats))
  }

  requests
}

// The time that one kind of batch has taken.
type Tally {
  planning: Duration = 0s,
  asking: Duration = 0s,
  listing: Duration = 0s,
  trips: Int = 0,
  pairs: Int = 0,
  digest: Int = 0,
}

// Looks up each request's trip, and asks why it isn't with some other request.
fn ask_about_each(plan: Plan, size: Size) -> Int {
  var digest = 0
  for index in 0..size {
    if plan.trip_for(index) is some(trip) {
      digest = mixed(digest, trip.a.request + trip.b.cents + trip.stops[3].time)
    }

    other = (index + 1 + index * 7919 % (size - 1)) % size
    digest = mixed(digest, match plan.explain(index, other) {
      :paired => 0
      :outranked(lost) => lost.would_save + lost.rival.b
      :refused(:breaks_limits(breaches)) => breaches.sum(breach => breach.excess)
      :refused(:too_many_seats(n) | :saves_nothing(n)) => n
    })
  }

  digest
}

fn Tally.plan(edit self, requests: [Request]) {
  start = Clock.monotonic()
  plan = pairing.plan(service, requests)
  planned = Clock.monotonic()
  @digest = mixed(@digest, ask_about_each(plan, requests.size))
  @asking += Clock.monotonic() - planned
  @planning += planned - start
  @trips += plan.shared.size
}

fn Tally.list_pairs(edit self, requests: [Request]) {
  start = Clock.monotonic()
  pairs = pairing.feasible_pairs(service, requests)
  @listing += Clock.monotonic() - start
  @pairs += pairs.size
  for pair in pairs {
    @digest = mixed(@digest, pair.a * requests.size + pair.b + pair.seconds_saved)
  }
}

fn Tally.report(self, name: Str) -> Duration {
  Console.print("{name}: {@trips} trips, {@pairs} pairs, digest {@digest}")
  Log.line("plan {@planning}, look up and explain {@asking}, list {@listing}")
  @planning + @asking + @listing
}

// The times are totals: for 20 rush hours, of which 2 are listed, for 2 crowds, and for 1 day.
fn time_loads(size: Size, day_size: Size) {
  var rush = Tally {}, crowd = Tally {}, day = Tally {}
  for seed in 0..20 {
    requests = batch(seed, size, midnight + 8 * hour, 15 * 60)
    rush.plan(requests)
    if seed % 10 == 0 { rush.list_pairs(requests) }
  }

  for seed in 20..22 {
    crowd.plan(batch(seed, size, midnight + 22 * hour, 20 * 60, stadium))
  }

  day.plan(batch(22, day_size, midnight, 24 * hour))
  Log.line("in all {rush.report("rush hour") + crowd.report("stadium") + day.report("day")}")
}

fn main() -> u8 {
  if Env.args().is_empty() { time_loads(20_000, day_size: 100_000) }
  for argument in Env.args() {
    if argument.to_int() is some(size) and size >= 2 {
      time_loads(size, day_size: size)
    } else {
      Log.line("each argument has to be a number of requests, and at least 2")
      return 2
    }
  }

  0
}
