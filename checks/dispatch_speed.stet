// Checks that 100,000 requests are dispatched quickly when every window lasts all day. It exits
// with 1 if a day takes over five times as long as one whose rides go all over town. It also prints
// a digest of each day's answers.

import pairing { Car, Dispatch, Request, Service }
import random
import /support/by_turns
import /support/digest { mixed }

const service = Service {
  seats: 4,
  seconds_per_block: 20,
  base_cents: 250,
  cents_per_block: 45,
  cents_per_detour_minute: 30,
}

const size = 100_000

type Place = (Int, Int)

// Parties of 3 can't share, so there's a trip for each.
fn day_of(ride: fn(Int) -> (Place, Place)) -> List<Request> {
  List.filled_by(size, i => {
    (from, to) = ride(i)
    Request.new(from, to, (0, 86_400), max_detour: 300, seats: 3)
  })
}

fn in_town(i: Int) -> Place { (i % 20, i / 20 % 20) }

fn all_over_town() -> List<Request> {
  var rng = random.new(1)
  day_of(_ => (in_town(rng.below(400)), in_town(rng.below(400))))
}

// A stop, or a square district.
data Area { corner: Place, side: Int }

fn Area.any(edit rng: random.Rng) -> Area {
  Area {
    corner: (rng.below(3) * 10, rng.below(3) * 10),
    side: if rng.chance(0.6) { 1 } else { 20 },
  }
}

fn Area.place(self, edit rng: random.Rng) -> Place {
  (@corner.0 + rng.below(@side), @corner.1 + rng.below(@side))
}

// A day of up to four lines, each of which starts where the last one ends. They're listed one after
// another, or else by turns.
fn any_day(seed: Int) -> List<Request> {
  var rng = random.new(seed)
  lines = 1 + rng.below(4)
  var ends: List<Area> = [Area.any(edit rng)]
  while ends.size <= lines {
    next = Area.any(edit rng)
    if next != ends.last() { ends.push(next) }
  }

  is_by_turns = rng.chance(0.25)
  day_of(i => {
    line = if is_by_turns { i % lines } else { i * lines / size }
    (ends[line].place(edit rng), ends[line + 1].place(edit rng))
  })
}

fn dispatch(requests: [Request]) -> Dispatch {
  fleet = List.filled_by(2000, j => Car.new(in_town(j), (0, 172_800), seats: 4))
  pairing.dispatch(service, requests, fleet)
}

fn digest_of(done: Dispatch) -> Int {
  var digest = 0
  for number, day in done.days {
    for booking in day {
      start = booking.trip.first_stop()
      digest = mixed(digest, number + 2000 * (start.request + size * start.time))
    }
  }

  digest
}

fn keeps_up(name: Str, requests: [Request], usual: [Request]) -> Bool {
  done = dispatch(requests)
  trips = done.days.sum(day => day.size)
  Console.print("{name}: {trips} trips, {done.unserved.size} unserved, digest {digest_of(done)}")
  by_turns.keeps_up(name, () => { _ = dispatch(requests) }, () => { _ = dispatch(usual) })
}

fn main() -> u8 {
  usual = all_over_town()
  lines = [((0, 0), (20, 0)), ((20, 0), (20, 10))]
  var kept_up: List<Bool> = [
    keeps_up("to a station", day_of(i => (in_town(i), (10, 10))), usual),
    keeps_up("from it", day_of(i => ((10, 10), in_town(i))), usual),
    keeps_up("one line after another", day_of(i => lines[i / 50_000]), usual),
    keeps_up("two lines by turns", day_of(i => lines[i % 2]), usual),
  ]

  for seed in 0..12 { kept_up.push(keeps_up("day {seed}", any_day(seed), usual)) }

  if kept_up.has(false) { 1 } else { 0 }
}
