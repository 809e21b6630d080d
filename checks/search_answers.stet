// Tests run vector code a lane at a time. This program runs the built search, on batches too large
// for a test, and compares it with `explain`, which checks one pair without vectors.

import pairing { Pair, Plan, Request, Service }
import random

type Wrong { what: Text }

Wrong is Shown {
  fn text(self) -> Text { @what }
}

// How far each number can be from the low end of its range.
data Spread { blocks: Int, seconds: Int, window: Int, detour: Int }

// Half of all numbers are at an end of their range, which makes for ties and the largest sums.
fn up_to(edit rng: random.Rng, most: Int) -> Int {
  if rng.chance(0.5) { most * rng.below(2) } else { rng.below(most + 1) }
}

fn batch(size: Size, spread: Spread) -> List<Request> {
  var rng = random.new(size), requests = List<Request>()
  for _ in 0..size {
    at = List.filled_by(4, _ => up_to(edit rng, spread.blocks) - 30_000)
    opens = up_to(edit rng, spread.seconds)
    closes = min(opens + up_to(edit rng, spread.window), 4_000_000_000)
    detour = up_to(edit rng, spread.detour)
    seats = 1 + rng.below(3)
    requests.push(Request.new((at[0], at[1]), (at[2], at[3]), (opens, closes), detour, seats))
  }

  requests
}

// Returns what a pair saves, or none if it isn't feasible. It fails if the plan passed it over for
// less.
fn checked_saving(plan: Plan, a: Size, b: Size) -> Int? {
  match plan.explain(a, b) {
    :paired => plan.trip_for(a)?.seconds_saved
    :refused(:saves_nothing(extra)) => -extra
    :refused(_) => none
    :outranked(lost) if lost.would_save <= lost.rival.seconds_saved => lost.would_save
    :outranked(_) => fail Wrong { what: "{a} and {b} were passed over for a smaller saving" }
  }
}

// Whether a request's trip is with this pair, or with one that sorting by saving puts before it.
fn is_taken_by_then(plan: Plan, index: Size, pair: Pair) -> Bool {
  plan.trip_for(index) is some(trip)
    and (-trip.seconds_saved, trip.a.request, trip.b.request)
      <= (-pair.seconds_saved, pair.a, pair.b)
}

// Only one choice passes this for every feasible pair, and it's the one that sorting gives.
fn check_choice(plan: Plan, pairs: [Pair]) {
  for pair in pairs {
    if pair.seconds_saved > 0
        and not [pair.a, pair.b].any(one => is_taken_by_then(plan, one, pair)) {
      fail Wrong { what: "{pair.a} and {pair.b} should have been chosen" }
    }
  }
}

fn check_all_pairs(service: Service, requests: [Request]) {
  plan = pairing.plan(service, requests)
  var expected = List<Pair>()
  for a in 0..requests.size {
    for b in a + 1..requests.size {
      seconds_saved = checked_saving(plan, a, b) else continue
      expected.push(Pair { a, b, seconds_saved })
    }
  }

  if expected.is_empty() {
    fail Wrong { what: "a batch of {requests.size} has no feasible pair to check" }
  }

  if pairing.feasible_pairs(service, requests) != expected {
    fail Wrong { what: "the feasible pairs differ" }
  }

  check_choice(plan, expected)
}

// This has more requests than 16 bits can number, and about two billion pairs.
fn check_large_batch(service: Service, requests: [Request]) {
  plan = pairing.plan(service, requests)
  var placed = plan.solo.map(alone => alone.stops[0].request)
  for trip in plan.shared { placed.extend([trip.a.request, trip.b.request]) }
  if placed.sorted() != List<Size>.filled_by(requests.size, index => index) {
    fail Wrong { what: "a request was lost or placed twice" }
  }

  for a in 0..requests.size by 5000 { check_choice(plan, pairs_with(plan, requests.size, a)) }
}

fn pairs_with(plan: Plan, size: Size, one: Size) -> List<Pair> {
  var pairs = List<Pair>()
  for other in 0..size {
    if other == one { continue }
    seconds_saved = checked_saving(plan, one, other) else continue
    pairs.push(Pair { a: min(one, other), b: max(one, other), seconds_saved })
  }

  pairs
}

// A large batch that's spread out in time has few enough feasible pairs to list.
fn check_large_list(service: Service, requests: [Request]) {
  (plan, listed) = (pairing.plan(service, requests), pairing.feasible_pairs(service, requests))
  check_choice(plan, listed)
  for one in 0..requests.size by 2500 {
    if listed.filter(pair => pair.a == one or pair.b == one)
        != pairs_with(plan, requests.size, one) {
      fail Wrong { what: "the feasible pairs of {one} differ" }
    }
  }
}

// Sizes on each side of a block, a group, the first use of threads, a wave and a rank's next step,
// in cities of many shapes.
fn check_edges() {
  var rng = random.new(1)
  for edge in [64, 1024, 2048, 4096] {
    for size in edge - 1..=edge + 1 {
      for _ in 0..if edge < 2048 { 8 } else { 2 } {
        pace = 1 + up_to(edit rng, 599)
        blocks = [2, 20, 666, 667, 60_000][rng.below(5)]
        crossing = blocks * pace
        spread = Spread {
          blocks,
          seconds: up_to(edit rng, 4 * crossing),
          window: up_to(edit rng, crossing),
          detour: up_to(edit rng, crossing),
        }

        service = Service {
          seats: 2 + rng.below(4),
          seconds_per_block: pace,
          base_cents: 250,
          cents_per_block: 45,
        }

        // Twins at its two ends give even the strictest batch a feasible pair.
        var requests = batch(size, spread)
        requests[0].seats = 1
        requests[size - 1] = requests[0]
        check_all_pairs(service, requests)
      }
    }
  }
}

fn main() {
  town = Service { seats: 4, seconds_per_block: 2, base_cents: 250, cents_per_block: 45 }
  city = Spread { blocks: 100, seconds: 90, window: 60, detour: 40 }
  widest = Spread {
    blocks: 60_000,
    seconds: 4_000_000_000,
    window: 4_000_000_000,
    detour: 100_000_000,
  }

  check_all_pairs(town, batch(3001, Spread { blocks: 3, seconds: 12, window: 8, detour: 6 }))
  check_all_pairs(town, batch(3002, city))
  check_all_pairs(Service { ..town, seconds_per_block: 7 }, batch(3004, Spread {
    ..city,
    blocks: 12,
  }))

  check_all_pairs(Service { ..town, seconds_per_block: 600 }, batch(3003, widest))
  check_edges()
  check_large_batch(town, batch(66_000, city))

  // The first of these fits 16-bit lanes, and the second doesn't.
  for spacing in [1, 9] {
    requests = batch(40_000, city)
    check_large_list(town, List.filled_by(requests.size, index => {
      (asked, delay) = (requests[index], index * 7919 % requests.size * spacing)
      Request { ..asked, earliest: asked.earliest + delay, latest: asked.latest + delay }
    }))
  }
}
