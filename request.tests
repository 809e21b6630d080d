test "travel goes by city blocks" {
  service = Service { seats: 4, seconds_per_block: 30, base_cents: 250, cents_per_block: 40 }
  request = Request.new((-1, 5), (2, 1), window: (0, 60), max_detour: 0)
  expect service.direct_time(request) == 7 * 30
  expect service.travel_time(request.dropoff, request.pickup) == 7 * 30
}

test "a request keeps the numbers that it's given, up to the ends of their ranges" {
  expect Request.new((-30_000, 1), (2, 30_000), (0, 4_000_000_000), 100_000_000, 3) == Request {
    pickup: Point { x: -30_000, y: 1 },
    dropoff: Point { x: 2, y: 30_000 },
    seats: 3,
    earliest: 0,
    latest: 4_000_000_000,
    max_detour: 100_000_000,
  }
}

test "a number that's out of range is refused by name" {
  off_grid = each((30_001, 0), (0, -30_001))
  expect Request.new(off_grid, (0, 0), (0, 0), 0) fails :pickup
  expect Request.new((0, 0), off_grid, (0, 0), 0) fails :dropoff
  expect Request.new((0, 0), (0, 0), each((-1, 0), (0, 4_000_000_001), (2, 1)), 0) fails :window
  expect Request.new((0, 0), (0, 0), (0, 0), each(-1, 100_000_001)) fails :max_detour
  expect Request.new((0, 0), (0, 0), (0, 0), 0, seats: 0) fails :seats
}

test "each bad part of a request has its words" {
  (pickup, dropoff, window, max_detour, seats, words) = each(
    ((30_001, 0), (0, 0), (0, 100), 300, 1, "the pickup is off the grid"),
    ((0, 0), (0, 30_001), (0, 100), 300, 1, "the drop-off is off the grid"),
    ((0, 0), (0, 0), (0, 100), 300, 0, "the number of seats is out of range"),
    ((0, 0), (0, 0), (2, 1), 300, 1, "the pickup window is out of range, or ends before it starts"),
    ((0, 0), (0, 0), (0, 100), -1, 1, "the detour limit is out of range"),
  )

  expect Request.new(pickup, dropoff, window, max_detour, seats) fails problem
    and "{problem}" == words
}

test "packing a request loses nothing" (asked: Request) {
  expect Packed.new(asked).unpacked() == asked
}

test "a service and a car keep their numbers, up to the ends of their ranges" {
  expect Service.new(1, 600, 0, 1_000_000_000)
    == Service { seats: 1, seconds_per_block: 600, base_cents: 0, cents_per_block: 1_000_000_000 }
  expect Car.new((-30_000, 30_000), shift: (7, 4_000_000_000), seats: 3) == Car {
    place: Point { x: -30_000, y: 30_000 },
    seats: 3,
    shift_start: 7,
    shift_end: 4_000_000_000,
  }

  expect Car.new((0, 0), shift: (5, 5), seats: 1).shift_end == 5
}

test "a service's bad number is refused by name" {
  expect Service.new(each(0, 1_000_000_001), 10, 100, 10) fails :seats
  expect Service.new(4, each(0, 601), 100, 10) fails :pace
  price = each(-1, 1_000_000_001)
  expect Service.new(4, 10, price, 10) fails :base_cents
  expect Service.new(4, 10, 100, price) fails :cents_per_block
  expect "{InvalidService.pace}" == "the pace is out of range"
}

test "a minute of detour has the range of the other prices, and is 0 unless it's given" {
  price = each(0, 1_000_000_000)
  expect Service.new(4, 10, 100, 10, price).cents_per_detour_minute == price
  expect Service.new(4, 10, 100, 10).cents_per_detour_minute == 0
  expect Service.new(4, 10, 100, 10, each(-1, 1_000_000_001)) fails :cents_per_detour_minute
  expect "{InvalidService.cents_per_detour_minute}"
    == "the price of a minute of detour is out of range"
}

test "a car's bad number is refused by name" {
  expect Car.new((0, 0), each((10, 9), (-1, 0), (0, 4_000_000_001)), 4) fails :shift
  expect Car.new(each((30_001, 0), (0, -30_001)), (0, 10_000), 4) fails :place
  expect Car.new((0, 0), (0, 10_000), each(0, 1_000_000_001)) fails :seats
  expect "{InvalidCar.shift}" == "the shift is out of range, or ends before it starts"
}
