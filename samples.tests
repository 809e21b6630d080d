// Made-up batches of requests, and fleets, for the tests.

import random
import ./lanes { Block, Frame, Width }
import ./request { Car, Point, Request, Service }

pub const town = Service { seats: 4, seconds_per_block: 10, base_cents: 200, cents_per_block: 50 }

// A request along one street, with limits that are too loose to matter.
pub fn along(from: Int, to: Int) -> Request {
  Request {
    pickup: Point { x: from, y: 0 },
    dropoff: Point { x: to, y: 0 },
    earliest: 0,
    latest: 9999,
    max_detour: 9999,
  }
}

// In a tiny world, ties and limits that are only just kept are common. An extreme one has only
// numbers at the ends of their ranges, where a 32-bit lane would overflow if it could. A lopsided
// one is tiny, but for a few numbers that are as large as they can be.
pub type World = tiny | city | extreme | lopsided

pub fn batch(world: World, size: Size, seed: u32) -> (Service, List<Request>) {
  var rng = random.new(seed)
  service = Service {
    seats: draw(edit rng, world, 2, 5, 5, 1_000_000_000),
    seconds_per_block: draw(edit rng, world, 1, 2, 40, 600),
    base_cents: draw(edit rng, world, 0, 3, 500, 1_000_000_000),
    cents_per_block: draw(edit rng, world, 0, 3, 99, 1_000_000_000),
  }

  requests = List.filled_by(size, _ => any_request(edit rng, world))
  cents_per_detour_minute = draw(edit rng, world, 0, 120, 200, 1_000_000_000)
  (Service { ..service, cents_per_detour_minute }, requests)
}

// A batch of `count` tiny ones that are dealt together, so request i is in town i % count. Towns
// are too far apart in time for any pair to span two, so the plain version can check each by
// itself.
pub fn towns(count: Size, size: Size, seed: u32) -> (Service, List<Request>) {
  (service, requests) = batch(:tiny, count * size, seed)
  (
    service,
    List.filled_by(requests.size, index => {
      (asked, delay) = (requests[index], index % count * 50)
      Request { ..asked, earliest: asked.earliest + delay, latest: asked.latest + delay }
    }),
  )
}

pub fn one_town(requests: [Request], count: Size, which: Size) -> List<Request> {
  List.filled_by(requests.size / count, at => requests[at * count + which])
}

// A block with a lane for each request, in order.
pub fn block_of<N: Width>(frame: Frame, requests: [Request]) -> Block<N> {
  var block = Block<N>.blank()
  block.fill(frame, requests, List.filled_by(requests.size, index => u32(index)))
  block
}

// Half of the cars have shifts that end as late as they can.
pub fn fleet(world: World, size: Size, seed: u32) -> List<Car> {
  var rng = random.new(~seed)
  List.filled_by(size, _ => {
    shift_start = draw(edit rng, world, 0, 8, 2000, 4_000_000_000)
    length = if rng.chance(0.5) {
      4_000_000_000
    } else {
      draw(edit rng, world, 0, 30, 5000, 4_000_000_000)
    }

    Car {
      place: any_point(edit rng, world),
      seats: draw(edit rng, world, 1, 5, 6, 1_000_000_000),
      shift_start,
      shift_end: min(shift_start + length, 4_000_000_000),
    }
  })
}

// The same requests over a longer time, and with longer windows, so that a car can take several.
pub fn stretched(requests: [Request], opens: Int, lasts: Int) -> List<Request> {
  requests.map(asked => {
    earliest = min(asked.earliest * opens, 4_000_000_000)
    latest = min(earliest + (asked.latest - asked.earliest) * lasts, 4_000_000_000)
    Request { ..asked, earliest, latest }
  })
}

fn any_request(edit rng: random.Rng, world: World) -> Request {
  earliest = draw(edit rng, world, 0, 12, 3000, 4_000_000_000)
  Request {
    pickup: any_point(edit rng, world),
    dropoff: any_point(edit rng, world),
    seats: if rng.chance(0.7) { 1 } else { draw(edit rng, world, 1, 4, 4, 1_000_000_000) },
    earliest,
    latest: min(earliest + draw(edit rng, world, 0, 8, 900, 4_000_000_000), 4_000_000_000),
    max_detour: draw(edit rng, world, 0, 6, 600, 100_000_000),
  }
}

fn any_point(edit rng: random.Rng, world: World) -> Point {
  low = if world is :extreme { -30_000 } else { -1 }
  Point {
    x: draw(edit rng, world, low, 2, 25, 30_000),
    y: draw(edit rng, world, low, 2, 25, 30_000),
  }
}

// A number from `low` up to the world's own highest.
fn draw(edit rng: random.Rng, world: World, low: Int, tiny: Int, city: Int, extreme: Int) -> Int {
  match world {
    :tiny => low + rng.below(tiny - low + 1)
    :lopsided => if rng.chance(0.03) { extreme } else { low + rng.below(tiny - low + 1) }
    :city => low + rng.below(city - low + 1)
    :extreme => if rng.chance(0.5) { low + rng.below(2) } else { extreme - rng.below(2) }
  }
}

pub type Obstacle = seats | window | detour

// A tiny batch of several groups, whose first request can't share with any other because of just
// one kind of limit.
pub fn with_outsider(obstacle: Obstacle, seed: u32) -> (Service, List<Request>) {
  (service, crowd) = batch(:tiny, 3000, seed)
  outsider = match obstacle {
    :seats => Request { ..along(-1, 2), seats: service.seats }
    :window => Request { ..along(-1, 2), earliest: 5000 }
    :detour => Request { ..along(490, 500), max_detour: 0 }
  }

  (service, [outsider] + crowd)
}
