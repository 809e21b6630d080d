// The pair search. It tries one request against 16 others at once, in all four stop orders.
//
// It applies the rules of route.stet, but only works out how much a pair saves. Everything is in
// seconds, positions included, so the search never multiplies.

import masks
import ./request { Request, Service }

const lanes = 16

// Stands in for the saving of a pair that isn't feasible. Every real one is greater.
const infeasible: i32 = -(1 << 30)

// The seats that an empty lane asks for. No car has that many.
const vacant: i32 = 0x7fff_ffff

// Two requests whose limits all hold on some route. The saving may be 0 or negative.
pub data Pair { a: Size, b: Size, seconds_saved: Int }

// A request as the search sees it. The longest ride is the direct one plus the detour limit.
data Lane {
  index: u32,
  pickup_x: i32,
  pickup_y: i32,
  dropoff_x: i32,
  dropoff_y: i32,
  earliest: u32,
  latest: u32,
  direct: u32,
  longest_ride: u32,
  seats: i32,
}

// Sixteen Lanes, with a vector for each field.
data Block {
  index: [u32; lanes] = [0; lanes],
  pickup_x: [i32; lanes] = [0; lanes],
  pickup_y: [i32; lanes] = [0; lanes],
  dropoff_x: [i32; lanes] = [0; lanes],
  dropoff_y: [i32; lanes] = [0; lanes],
  earliest: [u32; lanes] = [0; lanes],
  latest: [u32; lanes] = [0; lanes],
  direct: [u32; lanes] = [0; lanes],
  longest_ride: [u32; lanes] = [0; lanes],
  seats: [i32; lanes] = [vacant; lanes],
}

fn Lane.new(service: Service, index: Size, request: Request) -> Lane {
  pace = service.seconds_per_block
  direct = service.direct_time(request)
  Lane {
    index: u32(index),
    pickup_x: i32(request.pickup.x * pace),
    pickup_y: i32(request.pickup.y * pace),
    dropoff_x: i32(request.dropoff.x * pace),
    dropoff_y: i32(request.dropoff.y * pace),
    earliest: u32(request.earliest),
    latest: u32(request.latest),
    direct: u32(direct),
    longest_ride: u32(direct + request.max_detour),
    seats: i32(request.seats),
  }
}

inline fn Block.get(self, k: masks.Lane16) -> Lane {
  Lane {
    index: @index[k],
    pickup_x: @pickup_x[k],
    pickup_y: @pickup_y[k],
    dropoff_x: @dropoff_x[k],
    dropoff_y: @dropoff_y[k],
    earliest: @earliest[k],
    latest: @latest[k],
    direct: @direct[k],
    longest_ride: @longest_ride[k],
    seats: @seats[k],
  }
}

fn Block.set(edit self, k: masks.Lane16, lane: Lane) {
  @index[k] = lane.index
  @pickup_x[k] = lane.pickup_x
  @pickup_y[k] = lane.pickup_y
  @dropoff_x[k] = lane.dropoff_x
  @dropoff_y[k] = lane.dropoff_y
  @earliest[k] = lane.earliest
  @latest[k] = lane.latest
  @direct[k] = lane.direct
  @longest_ride[k] = lane.longest_ride
  @seats[k] = lane.seats
}

// The arithmetic on lanes is written to wrap, which keeps guards out of the vector code, but it
// never does wrap. By the ranges in request.stet, a leg takes at most 72 million seconds, and the
// largest sum is a Time and three legs, which is under 2^32.

inline fn leg(from_x: i32, from_y: i32, to_x: i32, to_y: i32) -> u32 {
  u32.wrap(magnitude(from_x -% to_x) +% magnitude(from_y -% to_y))
}

inline fn magnitude(n: i32) -> i32 {
  if n < 0 { 0 -% n } else { n }
}

// The most driving that a pair saves in any order that keeps its limits, or else `infeasible`.
inline fn saving(a: Lane, b: Lane, car_seats: i32) -> i32 {
  pickups = leg(a.pickup_x, a.pickup_y, b.pickup_x, b.pickup_y)
  dropoffs = leg(a.dropoff_x, a.dropoff_y, b.dropoff_x, b.dropoff_y)

  // Every order drives between the pickups and between the drop-offs. Only its middle leg differs.
  middle = min(middle_leg(a, b, pickups, dropoffs), middle_leg(b, a, pickups, dropoffs))
  saved = i32.wrap(a.direct +% b.direct -% pickups -% dropoffs -% middle)
  if (middle != no_leg) & (b.seats <= car_seats -% a.seats) { saved } else { infeasible }
}

const no_leg: u32 = 0xffff_ffff

// The shorter middle leg of the two orders that start with `first`, of those that keep the limits.
inline fn middle_leg(first: Lane, second: Lane, pickups: u32, dropoffs: u32) -> u32 {
  is_on_time = first.earliest +% pickups <= second.latest

  // The least time that the first passenger can have spent in the car when the second gets in.
  ridden = max(first.latest +% pickups, second.earliest) -% first.latest

  across = leg(second.pickup_x, second.pickup_y, first.dropoff_x, first.dropoff_y)
  first_can_leave_first =
    (ridden +% across <= first.longest_ride) & (across +% dropoffs <= second.longest_ride)

  // In this order the second passenger rides direct, so only the first has a detour.
  first_can_leave_last = ridden +% second.direct +% dropoffs <= first.longest_ride

  shorter = min(
    if first_can_leave_first { across } else { no_leg },
    if first_can_leave_last { second.direct } else { no_leg },
  )

  if is_on_time { shorter } else { no_leg }
}

// The requests of a batch that are still looking for a partner.
pub type Pool {
  // The first `size` lanes are in use, and the rest are vacant.
  blocks: List<Block>,
  size: Size,

  // The lane of each request, or none once it has been removed.
  slots: List<Size?>,
  car_seats: i32,
}

pub fn Pool.new(service: Service, requests: [Request]) -> Pool {
  var blocks = List.filled(requests.size.ceil_div(lanes), Block {})
  for index, request in requests {
    blocks[index / lanes].set(index % lanes, Lane.new(service, index, request))
  }

  slots = List<Size?>.filled_by(requests.size, index => index)
  Pool { blocks, size: requests.size, slots, car_seats: i32(service.seats) }
}

pub fn Pool.has(self, index: Size) -> Bool { @slots[index] is not none }

fn Pool.slot_of(self, index: Size) -> Size {
  @slots[index] else panic("the request has left the pool")
}

inline fn Pool.lane_at(self, slot: Size) -> Lane { @blocks[slot / lanes].get(slot % lanes) }

// Moves the last request into the gap, so that later searches have fewer blocks to read.
pub fn Pool.remove(edit self, index: Size) {
  gap = @slot_of(index)
  @size -= 1
  last = @lane_at(@size)
  @blocks[gap / lanes].set(gap % lanes, last)
  @blocks[@size / lanes].seats[@size % lanes] = vacant
  @blocks.truncate(@size.ceil_div(lanes))
  @slots[last.index] = gap
  @slots[index] = none
}

// Returns the request that saves the most driving with this one, if any saves some. Of those that
// tie, it's the earliest in the batch.
pub simd fn Pool.best_partner(self, index: Size) -> Size? {
  one = @lane_at(@slot_of(index))
  car_seats = @car_seats

  // Each lane keeps the best that it has seen. No index is below 0, so a saving of 0 never wins.
  var best_saved = [i32(0); lanes], best_index = [u32(0); lanes]
  for block in @blocks {
    for k in 0..lanes {
      other = block.get(k)
      saved = saving(one, other, car_seats)
      is_better =
        (other.index != one.index) & beats(saved, other.index, best_saved[k], best_index[k])

      best_saved[k] = if is_better { saved } else { best_saved[k] }
      best_index[k] = if is_better { other.index } else { best_index[k] }
    }
  }

  var most_saved: i32 = 0, partner: u32 = 0
  for k in 0..lanes {
    if beats(best_saved[k], best_index[k], most_saved, partner) {
      (most_saved, partner) = (best_saved[k], best_index[k])
    }
  }

  if most_saved > 0 { Int(partner) } else { none }
}

inline fn beats(saved: i32, index: u32, rival_saved: i32, rival_index: u32) -> Bool {
  (saved > rival_saved) | ((saved == rival_saved) & (index < rival_index))
}

// Returns each feasible pair once, with a < b, in order of a and then b.
pub simd fn feasible_pairs(service: Service, requests: [Request]) -> List<Pair> {
  pool = Pool.new(service, requests)
  var pairs = List<Pair>()
  for a in 0..pool.size {
    one = pool.lane_at(a)
    for at in a / lanes..pool.blocks.size {
      block = pool.blocks[at]
      var saved = [infeasible; lanes]
      for k in 0..lanes { saved[k] = saving(one, block.get(k), pool.car_seats) }

      var found = u64(masks.bitmask_x16(k => saved[k] != infeasible))
      while found != 0 {
        k = masks.first_set_bit(found)
        b = at * lanes + k
        if a < b { pairs.push(Pair { a, b, seconds_saved: saved[k] }) }
        found = masks.clear_first_set_bit(found)
      }
    }
  }

  pairs
}
