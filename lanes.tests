import random
import ./plain
import ./samples { World, along, block_of, town }

fn expect_plain_savings<N: Width>(service: Service, requests: [Request]) {
  block = block_of<N>(Frame.new(service, requests), requests)
  for a in 0..requests.size {
    one = block.get(a)
    saved = block.savings(one, N.from_large(N.large(service.seats)) - one.seats)
    for b in 0..requests.size {
      seconds: Int? = if saved[b] == N.infeasible {
        none
      } else {
        saved[b].int() * service.seconds_per_block
      }

      expect seconds == plain.saving(service, requests[a], requests[b])
    }
  }
}

fn expect_in_each_width(service: Service, requests: [Request]) {
  expect_plain_savings<i32>(service, requests)
  if Frame.new(service, requests).fits_16_bits() { expect_plain_savings<i16>(service, requests) }
}

test "lanes save what the plain check says" (world: World, seed: u32) {
  (service, requests) = samples.batch(world, 12, seed)
  expect_in_each_width(service, requests)
}

test "limits hold to the second, though lanes count in ticks" (seed: u32) {
  var rng = random.new(seed)
  service = Service { ..town, seconds_per_block: 3 + rng.below(5) }
  expect_in_each_width(service, List.filled_by(16, _ => {
    earliest = rng.below(30)
    Request {
      ..along(rng.below(4), rng.below(6)),
      earliest,
      latest: earliest + rng.below(12),
      max_detour: rng.below(20),
    }
  }))
}

test "limits that stand for no limit don't need wide lanes" {
  free = Request { ..along(0, 9), latest: 4_000_000_000, max_detour: 100_000_000 }
  requests = [free, Request { ..along(9, 0), earliest: 900, seats: 1_000_000_000 }, along(9, 0)]
  expect Frame.new(town, requests).fits_16_bits()
  expect_in_each_width(town, requests)
}

test "16-bit lanes are right up to their limits, and aren't used past them" {
  (blocks, ticks, seats, fits) = each(
    (1333, 36_000, 20_000, true),
    (1334, 9, 4, false),
    (1333, 36_001, 4, false),
    (9, 9, 20_001, false),
  )

  var requests = List<Request>()
  for (from, to) in [(0, blocks), (blocks, 0), (0, 0), (blocks, blocks)] {
    for earliest in [0, ticks * 10] {
      requests.push(Request { ..along(from, to), earliest, latest: earliest, max_detour: 0 })
      requests.push(Request {
        ..along(from, to),
        earliest,
        latest: 4_000_000_000,
        max_detour: 100_000_000,
      })
    }
  }

  service = Service { ..town, seats }
  expect Frame.new(service, requests).fits_16_bits() == fits
  expect_in_each_width(service, requests)
}
