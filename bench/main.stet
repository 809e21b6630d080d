// Times the package on made-up batches. Its arguments are the sizes of batch to try.

import pairing { Request, Service }
import random

const service = Service { seats: 4, seconds_per_block: 20, base_cents: 250, cents_per_block: 45 }

// Requests all over a city of 100 by 100 blocks, whose windows open within `span` seconds.
fn city(size: Size, span: Int) -> List<Request> {
  var rng = random.new(1), requests = List<Request>()
  for _ in 0..size {
    pickup = (rng.below(100), rng.below(100))
    dropoff = (rng.below(100), rng.below(100))
    opens = rng.below(span)
    requests.push(Request.new(pickup, dropoff, (opens, opens + 300), 300, 1 + rng.below(2)))
  }

  requests
}

// Everyone leaves one place at once for one district, so every pair is feasible.
fn stadium(size: Size) -> List<Request> {
  var rng = random.new(1), requests = List<Request>()
  for _ in 0..size {
    requests.push(Request.new((0, 0), (50 + rng.below(20), 50 + rng.below(20)), (0, 600), 900))
  }

  requests
}

fn time_plan(name: Str, requests: [Request]) {
  start = Clock.monotonic()
  trips = pairing.plan(service, requests).shared.size
  Console.print("{requests.size} {name}: {trips} shared trips in {Clock.monotonic() - start}")
}

fn time_pairs(name: Str, requests: [Request]) {
  start = Clock.monotonic()
  pairs = pairing.feasible_pairs(service, requests).size
  Console.print("{requests.size} {name}: {pairs} feasible pairs in {Clock.monotonic() - start}")
}

fn main() -> u8 {
  for argument in Env.args() {
    size = Size.of(argument.to_int() else -1) else {
      Log.line("each argument has to be a number of requests")
      return 2
    }

    (rush, day) = (city(size, 900), city(size, 86_400))
    time_plan("in 15 minutes", rush)
    time_plan("in a day", day)
    time_plan("at a stadium", stadium(size))
    time_pairs("in 15 minutes", rush)
    time_pairs("in a day", day)
  }

  0
}
