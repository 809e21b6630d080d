// What a dispatcher passes in: ride requests, the service that they're made to, and its cars.
//
// The ranges are there so that every time that the pair search works out fits a 32-bit lane.

import ./promises

// A position along one axis of the grid, in blocks.
pub type Coordinate = Int where -30_000 <= it <= 30_000

// Seconds since a moment of the dispatcher's choosing. Unix time fits until 2096.
pub type Time = Int where 0 <= it <= 4_000_000_000

// Seconds. The largest is over three years, and can stand for no limit.
pub type Detour = Int where 0 <= it <= 100_000_000

pub type Seats = Int where 1 <= it <= 1_000_000_000
pub type Pace = Int where 1 <= it <= 600
pub type Price = Int where 0 <= it <= 1_000_000_000

pub data Point { x: Coordinate, y: Coordinate }

pub data Request {
  pickup: Point,
  dropoff: Point,
  seats: Seats = 1,

  // The pickup window, which includes both of its ends.
  earliest: Time,
  latest: Time,

  // How much longer than the direct drive the passenger is willing to spend in the car.
  max_detour: Detour,
} where earliest <= latest

// The seats that a plan counts on, the pace and the tariff. A trip costs the base fare, and a price
// for each block that's driven.
pub data Service {
  seats: Seats,
  seconds_per_block: Pace,
  base_cents: Price,
  cents_per_block: Price,

  // What a passenger's share goes down by, and the other's up, for each minute that their detour is
  // the longer of the two.
  cents_per_detour_minute: Price = 0,
}

pub data Car {
  // Where it is when its shift begins.
  place: Point,
  seats: Seats,

  // The shift includes both of its ends.
  shift_start: Time,
  shift_end: Time,
} where shift_start <= shift_end

// The part of a request that's out of range.
pub type InvalidRequest = pickup | dropoff | seats | window | max_detour

InvalidRequest is Shown {
  fn text(self) -> Text {
    match self {
      :pickup => "the pickup is off the grid"
      :dropoff => "the drop-off is off the grid"
      :seats => "the number of seats is out of range"
      :window => "the pickup window is out of range, or ends before it starts"
      :max_detour => "the detour limit is out of range"
    }
  }
}

// Makes a request from numbers that nothing has checked yet.
pub fn Request.new(
  pickup: (Int, Int),
  dropoff: (Int, Int),
  window: (Int, Int),
  max_detour: Int,
  seats: Int = 1,
) -> Request fails InvalidRequest {
  claim succeeds
    == (promises.is_on_grid(pickup)
      and promises.is_on_grid(dropoff)
      and 0 <= window.0 <= window.1 <= 4_000_000_000
      and 0 <= max_detour <= 100_000_000
      and 1 <= seats <= 1_000_000_000)

  claim if succeeds {
    pickup == (result.pickup.x, result.pickup.y)
      and dropoff == (result.dropoff.x, result.dropoff.y)
      and window == (result.earliest, result.latest)
      and max_detour == result.max_detour
      and seats == result.seats
  }

  earliest = Time.of(window.0) else fail :window
  latest = Time.of(window.1) else fail :window
  if latest < earliest { fail :window }

  Request {
    pickup: point_of(pickup) else fail :pickup,
    dropoff: point_of(dropoff) else fail :dropoff,
    seats: Seats.of(seats) else fail :seats,
    earliest,
    latest,
    max_detour: Detour.of(max_detour) else fail :max_detour,
  }
}

// The part of a service that's out of range.
pub type InvalidService = seats | pace | base_cents | cents_per_block | cents_per_detour_minute

InvalidService is Shown {
  fn text(self) -> Text {
    match self {
      :seats => "the number of seats is out of range"
      :pace => "the pace is out of range"
      :base_cents => "the base fare is out of range"
      :cents_per_block => "the price of a block is out of range"
      :cents_per_detour_minute => "the price of a minute of detour is out of range"
    }
  }
}

// Makes a service from numbers that nothing has checked yet.
pub fn Service.new(
  seats: Int,
  seconds_per_block: Int,
  base_cents: Int,
  cents_per_block: Int,
  cents_per_detour_minute: Int = 0,
) -> Service fails InvalidService {
  claim succeeds
    == (1 <= seats <= 1_000_000_000
      and 1 <= seconds_per_block <= 600
      and 0 <= base_cents <= 1_000_000_000
      and 0 <= cents_per_block <= 1_000_000_000
      and 0 <= cents_per_detour_minute <= 1_000_000_000)

  claim if succeeds {
    result
      == Service { seats, seconds_per_block, base_cents, cents_per_block, cents_per_detour_minute }
  }

  Service {
    seats: Seats.of(seats) else fail :seats,
    seconds_per_block: Pace.of(seconds_per_block) else fail :pace,
    base_cents: Price.of(base_cents) else fail :base_cents,
    cents_per_block: Price.of(cents_per_block) else fail :cents_per_block,
    cents_per_detour_minute: Price.of(cents_per_detour_minute) else fail :cents_per_detour_minute,
  }
}

// The part of a car that's out of range.
pub type InvalidCar = place | seats | shift

InvalidCar is Shown {
  fn text(self) -> Text {
    match self {
      :place => "the starting place is off the grid"
      :seats => "the number of seats is out of range"
      :shift => "the shift is out of range, or ends before it starts"
    }
  }
}

// Makes a car from numbers that nothing has checked yet.
pub fn Car.new(place: (Int, Int), shift: (Int, Int), seats: Int) -> Car fails InvalidCar {
  claim succeeds
    == (promises.is_on_grid(place)
      and 0 <= shift.0 <= shift.1 <= 4_000_000_000
      and 1 <= seats <= 1_000_000_000)

  claim if succeeds {
    place == (result.place.x, result.place.y)
      and shift == (result.shift_start, result.shift_end)
      and seats == result.seats
  }

  shift_start = Time.of(shift.0) else fail :shift
  shift_end = Time.of(shift.1) else fail :shift
  if shift_end < shift_start { fail :shift }

  Car {
    place: point_of(place) else fail :place,
    seats: Seats.of(seats) else fail :seats,
    shift_start,
    shift_end,
  }
}

fn point_of(position: (Int, Int)) -> Point? {
  Point { x: try Coordinate.of(position.0), y: try Coordinate.of(position.1) }
}

pub fn Point.blocks_to(self, other: Point) -> Int { (@x - other.x).abs() + (@y - other.y).abs() }

pub fn Service.travel_time(self, from: Point, to: Point) -> Int {
  claim result == promises.drive_time(self, from, to) and result <= 120_000 * 600

  from.blocks_to(to) * @seconds_per_block
}

// The seconds that a request's ride takes with no other stops.
pub fn Service.direct_time(self, request: Request) -> Int {
  @travel_time(request.pickup, request.dropoff)
}

// A Request in 24 bytes, where its Ints take 64.
pub type Packed {
  pickup_x: Coordinate16,
  pickup_y: Coordinate16,
  dropoff_x: Coordinate16,
  dropoff_y: Coordinate16,
  seats: Seats32,
  earliest: Time32,
  latest: Time32,
  max_detour: Detour32,
} where earliest <= latest

type Coordinate16 = i16 where -30_000 <= it <= 30_000
type Seats32 = u32 where 1 <= it <= 1_000_000_000
pub type Time32 = u32 where it <= 4_000_000_000
type Detour32 = u32 where it <= 100_000_000

pub fn Packed.new(request: Request) -> Packed {
  claim result.unpacked() == request

  Packed {
    pickup_x: i16(request.pickup.x),
    pickup_y: i16(request.pickup.y),
    dropoff_x: i16(request.dropoff.x),
    dropoff_y: i16(request.dropoff.y),
    seats: u32(request.seats),
    earliest: u32(request.earliest),
    latest: u32(request.latest),
    max_detour: u32(request.max_detour),
  }
}

pub inline fn Packed.unpacked(self) -> Request {
  Request {
    pickup: Point { x: @pickup_x, y: @pickup_y },
    dropoff: Point { x: @dropoff_x, y: @dropoff_y },
    seats: @seats,
    earliest: @earliest,
    latest: @latest,
    max_detour: @max_detour,
  }
}
