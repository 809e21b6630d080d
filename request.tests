test "travel goes by city blocks" {
  service = Service { seats: 4, seconds_per_block: 30, base_cents: 250, cents_per_block: 40 }
  request = Request.new((-1, 5), (2, 1), window: (0, 60), max_detour: 0)
  expect service.direct_time(request) == 7 * 30
  expect service.travel_time(request.dropoff, request.pickup) == 7 * 30
}

test "a request keeps the numbers that it's given, up to the ends of their ranges" {
  expect Request.new((-30_000, 1), (2, 30_000), (0, 4_000_000_000), 100_000_000, 3) == Request {
    pickup: Point { x: -30_000, y: 1 },
    dropoff: Point { x: 2, y: 30_000 },
    seats: 3,
    earliest: 0,
    latest: 4_000_000_000,
    max_detour: 100_000_000,
  }
}

test "a number that's out of range is refused by name" {
  off_grid = each((30_001, 0), (0, -30_001))
  expect Request.new(off_grid, (0, 0), (0, 0), 0) fails :pickup
  expect Request.new((0, 0), off_grid, (0, 0), 0) fails :dropoff
  expect Request.new((0, 0), (0, 0), each((-1, 0), (0, 4_000_000_001), (2, 1)), 0) fails :window
  expect Request.new((0, 0), (0, 0), (0, 0), each(-1, 100_000_001)) fails :max_detour
  expect Request.new((0, 0), (0, 0), (0, 0), 0, seats: 0) fails :seats
}

test "packing a request loses nothing" (asked: Request) {
  expect Packed.new(asked).unpacked() == asked
}
