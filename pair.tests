import ./plain
import ./samples { World, along, town }

test "the shortest of the four orders is chosen" {
  (a, b, order) = each(
    (along(0, 8), along(2, 10), Order.abab),
    (along(0, 10), along(2, 8), Order.abba),
    (along(2, 8), along(0, 10), Order.baab),
    (along(2, 10), along(0, 8), Order.baba),
  )

  best = best_route(town, a, b)
  expect best.order == order and best.blocks == 10
  expect seconds_saved(town, a, b, best) == 60
}

test "a longer order is used if the shortest breaks a limit" {
  a = Request { ..along(0, 10), earliest: 50 }
  b = Request { ..along(2, 8), latest: 50 }
  best = best_route(town, a, b)
  expect best.order == :baba and best.blocks == 12
}

test "a pair may take all of the service's seats, but no more" {
  couple = Request { ..along(0, 9), seats: 2 }
  expect best_route(town, couple, couple) succeeds
  expect best_route(town, couple, Request { ..couple, seats: 3 }) fails :too_many_seats(5)
}

test "a refusal names what each order breaks" {
  a = Request.new((0, 0), (10, 0), window: (0, 10), max_detour: 15)
  b = Request.new((3, 2), (8, 2), window: (0, 60), max_detour: 0)
  reason = {
    _ = best_route(town, a, b)
    "none"
  } catch refusal {
    "{refusal}"
  }

  expect reason
    == "in ABAB, A rides 25 s too long; in ABBA, A rides 25 s too long; "
      + "in BAAB, A is picked up 40 s late; in BABA, A is picked up 40 s late"
}

fn saving(service: Service, a: Request, b: Request) -> Int? {
  seconds_saved(service, a, b, best_route(service, a, b)) catch _ { none }
}

test "a pair saves what the plain check says" (world: World, seed: u32) {
  (service, requests) = samples.batch(world, 8, seed)
  for a in requests {
    for b in requests { expect saving(service, a, b) == plain.saving(service, a, b) }
  }
}

test "a breach's excess is the least that its limit would have to give" (seed: u32) {
  (service, requests) = samples.batch(:tiny, 2, seed)
  roomy = Service { ..service, seats: 99 }
  for order in Order.all {
    :broken(breach) = route.attempt(roomy, requests[0], requests[1], order) else continue
    expect can_drive_with(roomy, requests, breach, breach.excess)
    expect not can_drive_with(roomy, requests, breach, breach.excess - 1)
  }
}

// Loosens the breached limit, lifts the other detour limits, and tries every starting time.
fn can_drive_with(service: Service, requests: [Request], breach: Breach, slack: Int) -> Bool {
  var riders = [
    Request { ..requests[0], max_detour: 999 },
    Request { ..requests[1], max_detour: 999 },
  ]
  who = Int(breach.rider)
  riders[who] = match breach.limit {
    :pickup_window => Request { ..riders[who], latest: requests[who].latest + slack }
    :detour => Request { ..riders[who], max_detour: requests[who].max_detour + slack }
  }

  for start in 0..60 {
    if plain.drive(service, riders, breach.order.name, start) is not none { return true }
  }

  false
}
