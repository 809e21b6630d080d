// A slow and obvious version of the package, for tests to compare it with. It takes the package's
// types, but calls none of its functions.

import ./feasible { Pair }
import ./request { Point, Request, Service }
import ./trip { Stop }

pub fn seconds(service: Service, from: Point, to: Point) -> Int {
  ((from.x - to.x).abs() + (from.y - to.y).abs()) * service.seconds_per_block
}

// Drives through four stops, such as "abba", with the first at `start`. Returns the driving time,
// or none if a limit is broken on the way.
pub fn drive(service: Service, riders: [Request; 2], stops: Str, start: Int) -> Int? {
  var place = riders[Int(stops[0] - 'a')].pickup, now = start, driven = 0, seated = 0
  var boarded: [Int?; 2] = [none, none]
  for letter in stops.bytes {
    who = Int(letter - 'a')
    rider = riders[who]
    next = if boarded[who] is none { rider.pickup } else { rider.dropoff }
    leg = seconds(service, place, next)
    (place, now, driven) = (next, now + leg, driven + leg)

    if boarded[who] is some(since) {
      detour = now - since - seconds(service, rider.pickup, rider.dropoff)
      if detour > rider.max_detour { return none }
      seated -= rider.seats
    } else {
      now = max(now, rider.earliest)
      seated += rider.seats
      if now > rider.latest or seated > service.seats { return none }
      boarded[who] = now
    }
  }

  driven
}

// The most driving time that a pair can save within its limits, or none if it isn't feasible.
pub fn saving(service: Service, a: Request, b: Request) -> Int? {
  alone = seconds(service, a.pickup, a.dropoff) + seconds(service, b.pickup, b.dropoff)
  var best: Int? = none
  for stops in ["abab", "abba", "baab", "baba"] {
    // Starting as late as both windows allow leaves the least waiting.
    (first, second) = if stops[0] == 'a' { (a, b) } else { (b, a) }
    start = min(first.latest, second.latest - seconds(service, first.pickup, second.pickup))
    driven = drive(service, [a, b], stops, start) else continue
    best = max(best else (alone - driven), alone - driven)
  }

  best
}

pub fn feasible_pairs(service: Service, requests: [Request]) -> List<Pair> {
  var pairs = List<Pair>()
  for a in 0..requests.size {
    for b in a + 1..requests.size {
      seconds_saved = saving(service, requests[a], requests[b]) else continue
      pairs.push(Pair { a, b, seconds_saved })
    }
  }

  pairs
}

// Sorts the pairs that save something, and takes each one whose requests are both still free.
pub fn partners(service: Service, requests: [Request]) -> List<Size?> {
  var partner_of = List<Size?>.filled(requests.size, none)
  for pair in feasible_pairs(service, requests).sorted_by(p => (-p.seconds_saved, p.a, p.b)) {
    if pair.seconds_saved > 0 and partner_of[pair.a] is none and partner_of[pair.b] is none {
      partner_of[pair.a] = pair.b
      partner_of[pair.b] = pair.a
    }
  }

  partner_of
}

// What two passengers pay for an itinerary, the earlier in the batch first.
pub fn shares(service: Service, stops: [Stop; 4]) -> List<Int> {
  var solo = List<Int>(), detours = List<Int>()
  for index in stops[..2].map(stop => stop.request).sorted() {
    [on, off] = stops.filter(stop => stop.request == index) else panic("two stops each")
    solo.push(tariff(service, [on, off]))
    detours.push(off.time - on.time - seconds(service, on.place, off.place))
  }

  fare = tariff(service, stops)
  if fare == 0 { return [0, 0] }
  first = fare.mul_div(solo[0], solo.sum(), :half_up) else panic("it's at most the fare")
  var paid: List<Int> = [first, fare - first]

  (longer, other) = if detours[0] > detours[1] { (0, 1) } else { (1, 0) }
  owed = (detours[longer] - detours[other]) * service.cents_per_detour_minute / 60
  moved = min(owed, paid[longer])
  paid[longer] -= moved
  paid[other] += moved

  // Whatever the other would pay beyond their solo fare is moved back.
  if paid[other] > solo[other] {
    paid[longer] += paid[other] - solo[other]
    paid[other] = solo[other]
  }

  paid
}

fn tariff(service: Service, stops: [Stop]) -> Int {
  var driven = 0
  for at in 1..stops.size {
    driven += seconds(service, stops[at - 1].place, stops[at].place)
  }

  service.base_cents + driven / service.seconds_per_block * service.cents_per_block
}
