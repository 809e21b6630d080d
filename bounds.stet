// Bounds on a set of requests, which say the most that any of them could save with another request.
// They settle all of a block's pairs at once when none can be good enough.

import masks
import ./lanes { Block, Lane, Place, Width, apart, ints, per_block }

data Area<N> { low: Place<N>, high: Place<N> }

// Times are in whole ticks. Each number is the most hopeful that any request in the set has.
pub data Bound<N> {
  pickups: Area<N>,
  dropoffs: Area<N>,
  direct: N,
  longest_ride: N,
  earliest: N,
  latest: N,
  deadline: N,
  seats: N,

  // Roughly how early in the batch its first request is, which settles most ties.
  rank: N,
}

// Whether a request with this lane and rank is within the bound.
pub spec fn Bound.covers<N: Width>(self, lane: Lane<Int>, rank: Int) -> Bool {
  opaque

  @pickups.has(lane.pickup)
    and @dropoffs.has(lane.dropoff)
    and lane.direct <= @direct.int()
    and lane.longest_ride <= @longest_ride.int()
    and lane.earliest.ticks >= @earliest.int()
    and lane.latest.ticks <= @latest.int()
    and lane.deadline.ticks <= @deadline.int()
    and lane.seats >= @seats.int()
    and rank >= @rank.int()
}

spec fn Area.has<N: Width>(self, place: Place<Int>) -> Bool {
  @low.u.int() <= place.u <= @high.u.int() and @low.v.int() <= place.v <= @high.v.int()
}

// Thirty-two Bounds, with a vector for each number.
pub type Bounds<N: Width> {
  // A bit for each lane whose set isn't empty.
  pub readonly occupied: u32,
  pickups: Areas<N>,
  dropoffs: Areas<N>,
  direct: [N.Small; per_block],
  longest_ride: [N.Small; per_block],
  earliest: [N.Large; per_block],
  latest: [N.Large; per_block],
  deadline: [N.Large; per_block],
  seats: [N.Large; per_block],
  rank: [N.Small; per_block],
}

data Areas<N: Width> {
  low_u: [N.Small; per_block],
  low_v: [N.Small; per_block],
  high_u: [N.Small; per_block],
  high_v: [N.Small; per_block],
}

// Whether it's within the bound in lane k. A lane that isn't occupied covers nothing.
pub spec fn Bounds.covers(self, k: Int, lane: Lane<Int>, rank: Int) -> Bool {
  opaque

  claim if result { has_bit32(@occupied, k) and @occupied != 0 }

  has_bit32(@occupied, k) and @get(k).covers(lane, rank)
}

pub fn Bounds.new() -> Bounds<N> {
  (small, large) = ([N.small(0); per_block], [N.large(0); per_block])
  areas = Areas<N> { low_u: small, low_v: small, high_u: small, high_v: small }
  Bounds {
    occupied: 0,
    pickups: areas,
    dropoffs: areas,
    direct: small,
    longest_ride: small,
    earliest: large,
    latest: large,
    deadline: large,
    seats: large,
    rank: small,
  }
}

inline fn Areas.get(self, k: masks.Lane32) -> Area<N> {
  Area {
    low: Place { u: N.from_small(@low_u[k]), v: N.from_small(@low_v[k]) },
    high: Place { u: N.from_small(@high_u[k]), v: N.from_small(@high_v[k]) },
  }
}

inline fn Areas.set(edit self, k: masks.Lane32, area: Area<N>) {
  (@low_u[k], @low_v[k]) = (N.small(area.low.u.int()), N.small(area.low.v.int()))
  (@high_u[k], @high_v[k]) = (N.small(area.high.u.int()), N.small(area.high.v.int()))
}

inline fn Bounds.get(self, k: masks.Lane32) -> Bound<N> {
  Bound {
    pickups: @pickups.get(k),
    dropoffs: @dropoffs.get(k),
    direct: N.from_small(@direct[k]),
    longest_ride: N.from_small(@longest_ride[k]),
    earliest: N.from_large(@earliest[k]),
    latest: N.from_large(@latest[k]),
    deadline: N.from_large(@deadline[k]),
    seats: N.from_large(@seats[k]),
    rank: N.from_small(@rank[k]),
  }
}

pub inline fn Bounds.set(edit self, k: masks.Lane32, bound: Bound<N>) {
  claim every lane: Lane<Int>, rank: Int {
    if bound.covers(lane, rank) { @covers(k, lane, rank) }
  }

  claim @keeps_all_but(k, old self)

  @occupied |= u32(1) << k
  @pickups.set(k, bound.pickups)
  @dropoffs.set(k, bound.dropoffs)
  @direct[k] = N.small(bound.direct.int())
  @longest_ride[k] = N.small(bound.longest_ride.int())
  @earliest[k] = N.large(bound.earliest.int())
  @latest[k] = N.large(bound.latest.int())
  @deadline[k] = N.large(bound.deadline.int())
  @seats[k] = N.large(bound.seats.int())
  @rank[k] = N.small(bound.rank.int())
}

pub inline fn Bounds.clear(edit self, k: masks.Lane32) {
  claim @keeps_all_but(k, old self)

  @occupied &= ~(u32(1) << k)
}

pub spec fn Bounds.keeps_all_but(self, changed: Int, before: Bounds<N>) -> Bool {
  every k in 0..per_block, lane: Lane<Int>, rank: Int {
    if k != changed and before.covers(k, lane, rank) { @covers(k, lane, rank) }
  }
}

// The bound on those of a block's requests that have a bit in `which`.
pub inline fn around_block<N: Width>(block: Block<N>, which: u32, rank: N) -> Bound<N> {
  claim every k in 0..per_block, later: Int {
    if has_bit32(which, k) and later >= rank.int() { result.covers(ints(block.get(k)), later) }
  }

  Bound { ..around(which, k => alone(block.get(k))), rank }
}

// The bound on all 32 sets together.
pub inline fn Bounds.joined(self) -> Bound<N> {
  claim every k in 0..per_block, lane: Lane<Int>, rank: Int {
    if @covers(k, lane, rank) { result.covers(lane, rank) }
  }

  around(@occupied, k => @get(k))
}

inline fn alone<N: Width>(lane: Lane<N>) -> Bound<N> {
  Bound {
    pickups: Area { low: lane.pickup, high: lane.pickup },
    dropoffs: Area { low: lane.dropoff, high: lane.dropoff },
    direct: lane.direct,
    longest_ride: lane.longest_ride,
    earliest: lane.earliest.ticks,
    latest: lane.latest.ticks,
    deadline: lane.deadline.ticks,
    seats: lane.seats,
    rank: 0,
  }
}

inline fn around<N: Width>(which: u32, at: fn(masks.Lane32) -> Bound<N>) -> Bound<N> {
  require which != 0

  Bound {
    pickups: area_around(which, k => at(k).pickups),
    dropoffs: area_around(which, k => at(k).dropoffs),
    direct: greatest(which, k => at(k).direct),
    longest_ride: greatest(which, k => at(k).longest_ride),
    earliest: least(which, k => at(k).earliest),
    latest: greatest(which, k => at(k).latest),
    deadline: greatest(which, k => at(k).deadline),
    seats: least(which, k => at(k).seats),
    rank: least(which, k => at(k).rank),
  }
}

inline fn area_around<N: Width>(which: u32, at: fn(masks.Lane32) -> Area<N>) -> Area<N> {
  Area {
    low: Place { u: least(which, k => at(k).low.u), v: least(which, k => at(k).low.v) },
    high: Place { u: greatest(which, k => at(k).high.u), v: greatest(which, k => at(k).high.v) },
  }
}

inline fn greatest<N: Width>(which: u32, at: fn(masks.Lane32) -> N) -> N {
  var most = N.infeasible
  for k in 0..per_block {
    invariant every j in 0..k {
      if has_bit32(which, j) { at(j) <= most }
    }

    n = at(k)
    most = max(most, if (which >> k) & 1 == 1 { n } else { N.infeasible })
  }

  most
}

inline fn least<N: Width>(which: u32, at: fn(masks.Lane32) -> N) -> N {
  var fewest = 0 - N.infeasible
  for k in 0..per_block {
    invariant every j in 0..k {
      if has_bit32(which, j) { at(j) >= fewest }
    }

    n = at(k)
    fewest = min(fewest, if (which >> k) & 1 == 1 { n } else { 0 - N.infeasible })
  }

  fewest
}

// Whether two requests' lanes save more than some number of blocks, if there are seats for them.
pub spec fn saves_over<N: Width>(one: Lane<Int>, other: Lane<Int>, blocks: Int) -> Bool {
  lanes.is_whole(one) and lanes.is_whole(other) and lanes.saved_in_ticks<N>(one, other) > blocks
}

// What the bounds below come to for a set of one. Shorter legs and looser limits only raise them.
proof fn leading_is_limited<N: Width>(first: Lane<Int>, second: Lane<Int>) {
  saved = lanes.saved_by_leading<N>(first, second)
  (pickups, dropoffs) = (apart(first.pickup, second.pickup), apart(first.dropoff, second.dropoff))
  (across, back) = (apart(first.dropoff, second.pickup), apart(first.pickup, second.dropoff))
  (rest_of_first, rest_of_second) = (first.direct - pickups, second.direct - dropoffs)

  require lanes.is_whole(first), lanes.is_whole(second)

  claim pickups == apart(second.pickup, first.pickup)
    and dropoffs == apart(second.dropoff, first.dropoff)
  claim across == apart(second.pickup, first.dropoff)
  claim if saved > N.infeasible.int() {
    first.earliest.ticks + pickups <= second.latest.ticks
      and second.earliest.ticks + across <= first.deadline.ticks
      and pickups + across <= first.longest_ride
      and (across + dropoffs <= second.longest_ride or back + dropoffs <= first.longest_ride)
      and (saved <= min(rest_of_first + rest_of_second - across, min(rest_of_first, rest_of_second))
        or saved <= min(rest_of_first - dropoffs, second.direct))
  }
}

// The shortest drive between a place and an area.
inline fn distance_to<N: Width>(place: Place<N>, area: Area<N>) -> N {
  beside = max(area.low.u - place.u, place.u - area.high.u)
  max(max(beside, 0), max(area.low.v - place.v, place.v - area.high.v))
}

// The shortest that each leg of a route could be, between one request and any of a set.
data Legs<N> { pickups: N, dropoffs: N, to_own_dropoff: N, to_their_dropoffs: N }

inline fn legs_between<N: Width>(one: Lane<N>, set: Bound<N>) -> Legs<N> {
  claim every other: Lane<Int>, rank: Int {
    if set.covers(other, rank) {
      result.pickups.int() <= apart(ints(one).pickup, other.pickup)
        and result.dropoffs.int() <= apart(ints(one).dropoff, other.dropoff)
        and result.to_own_dropoff.int() <= apart(ints(one).dropoff, other.pickup)
        and result.to_their_dropoffs.int() <= apart(ints(one).pickup, other.dropoff)
    }
  }

  Legs {
    pickups: distance_to(one.pickup, set.pickups),
    dropoffs: distance_to(one.dropoff, set.dropoffs),
    to_own_dropoff: distance_to(one.dropoff, set.pickups),
    to_their_dropoffs: distance_to(one.pickup, set.dropoffs),
  }
}

// In either order, the first passenger rides to the second's pickup, and from there to their own
// drop-off by some way or other.
inline fn may_get_in_first<N: Width>(one: Lane<N>, set: Bound<N>, legs: Legs<N>) -> Bool {
  (one.earliest.ticks + legs.pickups <= set.latest)
    & (set.earliest + legs.to_own_dropoff <= one.deadline.ticks)
    & (legs.pickups + legs.to_own_dropoff <= one.longest_ride)
}

inline fn may_get_in_second<N: Width>(one: Lane<N>, set: Bound<N>, legs: Legs<N>) -> Bool {
  (set.earliest + legs.pickups <= one.latest.ticks)
    & (one.earliest.ticks + legs.to_their_dropoffs <= set.deadline)
    & (legs.pickups + legs.to_their_dropoffs <= set.longest_ride)
}

// This is true if `one` makes a feasible pair with any request of the set.
inline fn may_share<N: Width>(one: Lane<N>, set: Bound<N>) -> Bool {
  claim every other: Lane<Int>, rank: Int {
    if set.covers(other, rank) and saves_over<N>(ints(one), other, N.infeasible.int()) { result }
  } by {
    // Either of the two may get in first.
    leading_is_limited<N>(ints(one), other)
    leading_is_limited<N>(other, ints(one))
  }

  legs = legs_between(one, set)

  // Whoever gets out last rides by way of the other's drop-off.
  may_get_out = (legs.to_their_dropoffs + legs.dropoffs <= one.longest_ride)
    | (legs.to_own_dropoff + legs.dropoffs <= set.longest_ride)

  may_get_out & (may_get_in_first(one, set, legs) | may_get_in_second(one, set, legs))
}

// At least as much as `one` saves with any request of the set.
inline fn most_saved<N: Width>(one: Lane<N>, set: Bound<N>) -> N {
  claim every other: Lane<Int>, rank: Int {
    if set.covers(other, rank) and saves_over<N>(ints(one), other, N.infeasible.int()) {
      not saves_over<N>(ints(one), other, result.int())
    }
  } by {
    leading_is_limited<N>(ints(one), other)
    leading_is_limited<N>(other, ints(one))
  }

  legs = legs_between(one, set)
  first = most_saved_from(one.direct, set.direct, legs.pickups, legs.to_own_dropoff, legs.dropoffs)
  second =
    most_saved_from(set.direct, one.direct, legs.pickups, legs.to_their_dropoffs, legs.dropoffs)
  max(
    if may_get_in_first(one, set, legs) { first } else { N.infeasible },
    if may_get_in_second(one, set, legs) { second } else { N.infeasible },
  )
}

// A part of a route is never shorter than the direct drive between its ends, which gives each order
// more than one bound.
inline fn most_saved_from<N: Width>(first: N, second: N, pickups: N, across: N, dropoffs: N) -> N {
  (rest_of_first, rest_of_second) = (first - pickups, second - dropoffs)
  leaving_first = min(rest_of_first + rest_of_second - across, min(rest_of_first, rest_of_second))
  leaving_last = min(rest_of_first - dropoffs, second)
  max(leaving_first, leaving_last)
}

// Whether `one` saves no more with any request that a lane covers than that lane's hope.
pub spec fn Bounds.are_hopes(self, hopes: [N; per_block], one: Lane<Int>) -> Bool {
  opaque

  every k in 0..per_block, other: Lane<Int>, rank: Int {
    if @covers(k, other, rank) and saves_over<N>(one, other, N.infeasible.int()) {
      not saves_over<N>(one, other, hopes[k].int())
    }
  }
}

// The most that one request could save with each set, or `infeasible`.
pub inline fn Bounds.most_saved(self, one: Lane<N>) -> [N; per_block] {
  claim @are_hopes(result, ints(one))

  var saved = [N.infeasible; per_block]
  for k in 0..per_block { saved[k] = most_saved(one, @get(k)) }
  saved
}

// A bit for each set that may have a request that `one` could share with.
pub inline fn Bounds.may_share(self, one: Lane<N>) -> u32 {
  claim every k in 0..per_block, other: Lane<Int>, rank: Int {
    if @covers(k, other, rank) and saves_over<N>(ints(one), other, N.infeasible.int()) {
      has_bit32(result, k)
    }
  }

  // An importer can't prove the claim if `may_share` is called in the mask's closure.
  var hopeful = [false; per_block]
  for k in 0..per_block { hopeful[k] = may_share(one, @get(k)) }
  @occupied & masks.bitmask_x32(k => hopeful[k])
}

// A bit for each set that may have a party that fits in this many seats.
pub inline fn Bounds.may_fit(self, spare_seats: N) -> u32 {
  claim every k in 0..per_block, other: Lane<Int>, rank: Int {
    if @covers(k, other, rank) and other.seats <= spare_seats.int() { has_bit32(result, k) }
  }

  masks.bitmask_x32(k => N.from_large(@seats[k]) <= spare_seats)
}

// A bit for each set that may beat a request of this rank and saving, given what `most_saved` said.
pub inline fn Bounds.may_beat(self, hopes: [N; per_block], saved: N, rank: N) -> u32 {
  claim every k in 0..per_block, other: Lane<Int>, its_rank: Int {
    if @covers(k, other, its_rank)
        and (hopes[k] > saved or (hopes[k] == saved and its_rank <= rank.int())) {
      has_bit32(result, k)
    }
  }

  more = saved + N.one
  @occupied
    & masks.bitmask_x32(k => hopes[k] >= if N.from_small(@rank[k]) > rank { more } else { saved })
}
