import ./samples { town }

fn divide_without_detours(total: Cents, solo_a: Cents, solo_b: Cents) -> (Cents, Cents) {
  a = Passenger { solo_cents: solo_a, detour: 0 }
  divide(town, total, a, Passenger { ..a, solo_cents: solo_b })
}

test divide_without_detours {
  900, 800, 400   => (600, 300)
  1000, 500, 1000 => (333, 667)
  1000, 1000, 500 => (667, 333)
  701, 400, 400   => (351, 350)
  1200, 800, 400  => (800, 400)
  5, 0, 9         => (0, 5)
  0, 0, 0         => (0, 0)
}

test "the dearest trip on the grid is divided without overflow" {
  service = Service {
    seats: 4,
    seconds_per_block: 1,
    base_cents: 1_000_000_000,
    cents_per_block: 1_000_000_000,
  }

  fare = solo(service, Request.new((-30_000, -30_000), (30_000, 30_000), (0, 0), 0))
  expect fare == 120_001_000_000_000
  expect divide_without_detours(fare, fare, fare) == (60_000_500_000_000, 60_000_500_000_000)
}

test "the longest detour is priced without overflow" {
  service = Service.new(4, 1, 0, 0, cents_per_detour_minute: 1_000_000_000)
  delayed = Passenger { solo_cents: 1 << 56, detour: 100_000_000 }
  direct = Passenger { ..delayed, detour: 0 }
  (half, owed) = (1 << 55, 1_666_666_666_666_666)
  expect divide(service, 1 << 56, delayed, direct) == (half - owed, half + owed)
  expect divide(service, 1 << 56, direct, delayed) == (half + owed, half - owed)
}
