// Checks that 100,000 requests are planned quickly when their windows differ, but overlap. It exits
// with 1 if a batch takes over five times as long as with windows of the whole week. It also prints
// a digest of each batch's answers.

import pairing { Plan, Request, Service }
import /support/by_turns
import /support/digest { mixed }

const size = 100_000
const day = 86_400
const week = 7 * day

type Rides = to_a_station | along_a_road

fn Rides.service(self) -> Service {
  Service.new(4, if self is :along_a_road { 2 } else { 10 }, 250, 45, cents_per_detour_minute: 30)
}

fn Rides.request(self, i: Int, window: (Int, Int)) -> Request {
  match self {
    :to_a_station => Request.new((i % 20, i / 20 % 20), (10, 10), window, 300)
    :along_a_road => Request.new((i % 40, 0), (40, 0), window, 300, if i % 2 == 0 { 3 } else { 1 })
  }
}

fn digest_of(made: Plan) -> Int {
  var digest = 0
  for trip in made.shared {
    digest = mixed(digest, trip.a.request + size * (trip.b.request + size * trip.stops[0].time))
  }

  digest
}

fn keeps_up(name: Str, rides: Rides, window: fn(Int) -> (Int, Int)) -> Bool {
  service = rides.service()
  requests = List.filled_by(size, i => rides.request(i, window(i)))
  whole_week = List.filled_by(size, i => rides.request(i, (0, week)))
  made = pairing.plan(service, requests)
  title = "{rides.name}, {name}"
  Console.print(
    "{title}: {made.shared.size} shared, {made.solo.size} alone, digest {digest_of(made)}"
  )
  by_turns.keeps_up(
    title,
    () => { _ = pairing.plan(service, requests) },
    () => { _ = pairing.plan(service, whole_week) },
  )
}

fn ready(i: Int) -> Int { i * 7919 % week }

fn main() -> u8 {
  var kept_up = List<Bool>()
  for rides in Rides.all {
    kept_up.extend([
      keeps_up("closing together", rides, i => (ready(i), week)),
      keeps_up("closing within an hour", rides, i => (ready(i), week + i * 13 % 3600)),
      keeps_up("never closing", rides, i => (ready(i), 4_000_000_000)),
      keeps_up("opening together", rides, i => (0, ready(i))),
      keeps_up("closing each midnight", rides, i => (ready(i), (ready(i) + 1).round_up(day))),
      keeps_up("lasting a day", rides, i => (ready(i), ready(i) + day)),
      keeps_up(
        "with a few in a hurry",
        rides,
        i => (ready(i), if i % 97 == 0 { ready(i) + 600 } else { week }),
      ),
    ])
  }

  if kept_up.has(false) { 1 } else { 0 }
}
