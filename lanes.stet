// Requests as vector code sees them, and the test of one request against 32 others in all four stop
// orders. It applies the rules of route.stet, but only works out how much a pair saves.
//
// Distances are in blocks, and times in ticks. A tick is the time that it takes to drive a block,
// so the two can be added. A city's batch then fits in 16-bit lanes, and any batch in 32-bit ones.

part proofs/lanes

import masks
import ./promises
import ./request { Point, Request, Service }
import ./route

pub const per_block = 32

// The integer that lanes compute in. What they store has narrower ranges, which let the compiler
// show that no sum overflows, and so leave guards out of the vector code.
pub trait Width: Number {
  type Small: Plain
  type Large: Plain

  // Stands in for the saving of a pair that isn't feasible. Every real one is greater.
  const infeasible: Self
  const one: Self

  small(n: Int) -> Self.Small
  large(n: Int) -> Self.Large
  from_small(n: Self.Small) -> Self
  from_large(n: Self.Large) -> Self
  int(self) -> Int
}

const small_limit = 4000
const large_limit = 20_000

pub type Small16 = i16 where 0 <= it <= small_limit
pub type Large16 = i16 where -large_limit <= it <= large_limit
pub type Small32 = i32 where 0 <= it <= 360_000
pub type Large32 = i32 where -2_100_000_000 <= it <= 2_100_000_000

i16 is Width {
  Small = Small16
  Large = Large16
  infeasible = -32_000
  one = 1
  inline fn small(n: Int) -> Small16 { i16(n) }
  inline fn large(n: Int) -> Large16 { i16(n) }
  inline fn from_small(n: Small16) -> i16 { n }
  inline fn from_large(n: Large16) -> i16 { n }
  inline fn int(self) -> Int { self }
}

i32 is Width {
  Small = Small32
  Large = Large32
  infeasible = -2_140_000_000
  one = 1
  inline fn small(n: Int) -> Small32 { i32(n) }
  inline fn large(n: Int) -> Large32 { i32(n) }
  inline fn from_small(n: Small32) -> i32 { n }
  inline fn from_large(n: Large32) -> i32 { n }
  inline fn int(self) -> Int { self }
}

// A position on the grid's diagonals, which are x + y and x - y. The distance between two is then
// the greater of their differences.
pub data Place<N> { u: N, v: N }

// A time in whole ticks, and the seconds that are left over.
pub data Instant<N> { ticks: N, seconds: N }

pub data Lane<N> {
  pickup: Place<N>,
  dropoff: Place<N>,
  direct: N,
  longest_ride: N,
  earliest: Instant<N>,
  latest: Instant<N>,

  // When the longest ride would end, if it began as the window closed.
  deadline: Instant<N>,
  seats: N,
}

// A lane's numbers, whatever their width.
pub spec fn ints<N: Width>(lane: Lane<N>) -> Lane<Int> {
  Lane {
    pickup: Place { u: lane.pickup.u.int(), v: lane.pickup.v.int() },
    dropoff: Place { u: lane.dropoff.u.int(), v: lane.dropoff.v.int() },
    direct: lane.direct.int(),
    longest_ride: lane.longest_ride.int(),
    earliest: Instant { ticks: lane.earliest.ticks.int(), seconds: lane.earliest.seconds.int() },
    latest: Instant { ticks: lane.latest.ticks.int(), seconds: lane.latest.seconds.int() },
    deadline: Instant { ticks: lane.deadline.ticks.int(), seconds: lane.deadline.seconds.int() },
    seats: lane.seats.int(),
  }
}

// Thirty-two Lanes, with a vector for each number.
pub data Block<N: Width> {
  pickup_u: [N.Small; per_block],
  pickup_v: [N.Small; per_block],
  dropoff_u: [N.Small; per_block],
  dropoff_v: [N.Small; per_block],
  direct: [N.Small; per_block],
  longest_ride: [N.Small; per_block],
  earliest: [N.Large; per_block],
  earliest_seconds: [N.Small; per_block],
  latest: [N.Large; per_block],
  latest_seconds: [N.Small; per_block],
  deadline: [N.Large; per_block],
  deadline_seconds: [N.Small; per_block],
  seats: [N.Large; per_block],
}

pub inline fn Block.get(self, k: masks.Lane32) -> Lane<N> {
  Lane {
    pickup: Place { u: N.from_small(@pickup_u[k]), v: N.from_small(@pickup_v[k]) },
    dropoff: Place { u: N.from_small(@dropoff_u[k]), v: N.from_small(@dropoff_v[k]) },
    direct: N.from_small(@direct[k]),
    longest_ride: N.from_small(@longest_ride[k]),
    earliest: instant<N>(@earliest[k], @earliest_seconds[k]),
    latest: instant<N>(@latest[k], @latest_seconds[k]),
    deadline: instant<N>(@deadline[k], @deadline_seconds[k]),
    seats: N.from_large(@seats[k]),
  }
}

inline fn instant<N: Width>(ticks: N.Large, seconds: N.Small) -> Instant<N> {
  Instant { ticks: N.from_large(ticks), seconds: N.from_small(seconds) }
}

// Where a batch's places and times are measured from.
pub data Frame {
  service: Service,
  corner: Place<Int>,

  // No two of the batch's places are further apart than this.
  across: Int,
  start: Int,

  // The seconds after `start` by which every trip could have ended. A later limit is never reached.
  horizon: Int,

  // Ticks are counted from the middle of that time, to use both signs.
  middle_tick: Int,
}

fn diagonals(point: Point) -> Place<Int> { Place { u: point.x + point.y, v: point.x - point.y } }

pub fn Frame.new(service: Service, requests: [Request]) -> Frame {
  require not requests.is_empty()
  claim result.service == service and result.suits<i32>()
  claim every request in requests { result.covers(request) }

  var low = diagonals(requests[0].pickup), high = low
  var start: Int = requests[0].earliest, last_start = start
  for at, request in requests {
    invariant -60_000 <= low.u <= high.u <= 60_000 and -60_000 <= low.v <= high.v <= 60_000
    invariant every done in requests[..at] {
      is_within(done.pickup, low, high)
        and is_within(done.dropoff, low, high)
        and start <= done.earliest <= last_start
    }

    (from, to) = (diagonals(request.pickup), diagonals(request.dropoff))
    low = Place { u: min(low.u, min(from.u, to.u)), v: min(low.v, min(from.v, to.v)) }
    high = Place { u: max(high.u, max(from.u, to.u)), v: max(high.v, max(from.v, to.v)) }
    (start, last_start) = (min(start, request.earliest), max(last_start, request.earliest))
  }

  across = max(high.u - low.u, high.v - low.v)
  horizon = last_start - start + 3 * across * service.seconds_per_block
  middle_tick = horizon / service.seconds_per_block / 2
  Frame { service, corner: low, across, start, horizon, middle_tick }
}

pub fn Frame.fits_16_bits(self) -> Bool {
  claim if result { @suits<i16>() }

  3 * @across <= small_limit and @middle_tick < large_limit and @service.seats <= large_limit
}

pub inline fn Frame.place(self, point: Point) -> Place<Int> {
  at = diagonals(point)
  Place { u: at.u - @corner.u, v: at.v - @corner.v }
}

inline fn Frame.instant(self, time: Int) -> Instant<Int> {
  claim @is_instant_of(result, time)

  (since, pace) = (u32(min(time - @start, @horizon)), u32(@service.seconds_per_block))
  Instant { ticks: Int(since / pace) - @middle_tick, seconds: since % pace }
}

// A limit that no pair of the batch could reach, such as one that stands for no limit, is replaced
// by a smaller one that none can reach either.
pub inline fn Frame.lane(self, request: Request) -> Lane<Int> {
  claim if @covers(request) { @is_lane_of(result, request) }

  pace = @service.seconds_per_block
  direct = request.pickup.blocks_to(request.dropoff)
  Lane {
    pickup: @place(request.pickup),
    dropoff: @place(request.dropoff),
    direct,
    longest_ride: min(direct + u32(request.max_detour) / u32(pace), 3 * @across),
    earliest: @instant(request.earliest),
    latest: @instant(request.latest),
    deadline: @instant(request.latest + direct * pace + request.max_detour),
    seats: min(request.seats, @service.seats),
  }
}

pub inline fn Block.blank() -> Block<N> {
  (small, large) = ([N.small(0); per_block], [N.large(0); per_block])
  Block<N> {
    pickup_u: small,
    pickup_v: small,
    dropoff_u: small,
    dropoff_v: small,
    direct: small,
    longest_ride: small,
    earliest: large,
    earliest_seconds: small,
    latest: large,
    latest_seconds: small,
    deadline: large,
    deadline_seconds: small,
    seats: large,
  }
}

// Gives a block's first lanes to the requests at these positions in a batch.
pub inline fn Block.fill(edit self, frame: Frame, requests: [Request], members: [u32]) {
  require members.size <= per_block
  claim every k, index in members {
    if requests.get(index) is some(request) and frame.covers(request) {
      frame.is_lane_of(ints(@get(k)), request)
    }
  }

  for index in members { requests.prefetch(index) }
  for k, index in members {
    lane = frame.lane(requests[index])
    @pickup_u[k] = N.small(lane.pickup.u)
    @pickup_v[k] = N.small(lane.pickup.v)
    @dropoff_u[k] = N.small(lane.dropoff.u)
    @dropoff_v[k] = N.small(lane.dropoff.v)
    @direct[k] = N.small(lane.direct)
    @longest_ride[k] = N.small(lane.longest_ride)
    @earliest[k] = N.large(lane.earliest.ticks)
    @earliest_seconds[k] = N.small(lane.earliest.seconds)
    @latest[k] = N.large(lane.latest.ticks)
    @latest_seconds[k] = N.small(lane.latest.seconds)
    @deadline[k] = N.large(lane.deadline.ticks)
    @deadline_seconds[k] = N.small(lane.deadline.seconds)
    @seats[k] = N.large(lane.seats)
  }
}

inline fn magnitude<N: Width>(n: N) -> N {
  if n < 0 { 0 - n } else { n }
}

inline fn leg<N: Width>(from: Place<N>, to: Place<N>) -> N {
  max(magnitude(from.u - to.u), magnitude(from.v - to.v))
}

// The tick of `start`, rounded so that a drive from then ends by `limit` exactly if it ends by the
// limit's tick.
inline fn tick_against<N: Width>(start: Instant<N>, limit: Instant<N>) -> N {
  if start.seconds > limit.seconds { start.ticks + N.one } else { start.ticks }
}

pub spec fn is_plain_answer<N: Width>(
  saved: Int,
  service: Service,
  a: Request,
  b: Request,
) -> Bool {
  if promises.is_feasible(service, a, b) {
    saved > N.infeasible.int() and saved == promises.blocks_saved(service, a, b)
  } else {
    saved == N.infeasible.int()
  }
}

// The most blocks that a pair saves in any order that keeps its limits, or else `infeasible`. Of
// the service's seats, `spare_seats` are left once `a` has theirs.
pub inline fn saving<N: Width>(a: Lane<N>, b: Lane<N>, spare_seats: N) -> N {
  claim result.int() == answer<N>(ints(a), ints(b), spare_seats.int())

  // For any two requests of a batch, in a width that suits it, that's what the plain check says.
  claim every frame: Frame, first: Request, second: Request {
    if frame.suits<N>()
        and frame.is_lane_of(ints(a), first)
        and frame.is_lane_of(ints(b), second)
        and spare_seats.int() == frame.service.seats - a.seats.int() {
      is_plain_answer<N>(result.int(), frame.service, first, second)
    }
  } by {
    answers_plainly<N>(frame, ints(a), ints(b), first, second)
  }

  (pickups, dropoffs) = (leg(a.pickup, b.pickup), leg(a.dropoff, b.dropoff))
  best = max(saving_from(a, b, pickups, dropoffs), saving_from(b, a, pickups, dropoffs))
  if b.seats <= spare_seats { best } else { N.infeasible }
}

// The same for the two orders that start with `first`.
inline fn saving_from<N: Width>(first: Lane<N>, second: Lane<N>, pickups: N, dropoffs: N) -> N {
  claim if pickups.int() == apart(ints(first).pickup, ints(second).pickup)
      and dropoffs.int() == apart(ints(first).dropoff, ints(second).dropoff) {
    result.int() == saved_by_leading<N>(ints(first), ints(second))
  }

  is_on_time = tick_against(first.earliest, second.latest) + pickups <= second.latest.ticks

  // Picture the first passenger getting in as late as they may. The car leaves the second pickup
  // once it has got there, and that window has opened.
  deadline = first.deadline.ticks
  leaves =
    max(deadline - first.longest_ride + pickups, tick_against(second.earliest, first.deadline))

  across = leg(second.pickup, first.dropoff)
  can_leave_first =
    is_on_time & (leaves + across <= deadline) & (across + dropoffs <= second.longest_ride)

  // In this order the second passenger rides direct, so only the first has a detour.
  can_leave_last = is_on_time & (leaves + second.direct + dropoffs <= deadline)

  // Every order drives between the pickups and between the drop-offs. Only its middle leg differs.
  spared = first.direct + second.direct - pickups - dropoffs
  leaving_first = if can_leave_first { spared - across } else { N.infeasible }
  if can_leave_last { max(leaving_first, spared - second.direct) } else { leaving_first }
}

// What one request saves with each of a block's.
pub inline fn Block.savings(self, one: Lane<N>, spare_seats: N) -> [N; per_block] {
  claim every k in 0..per_block {
    result[k].int() == answer<N>(ints(one), ints(@get(k)), spare_seats.int())
  }

  var saved = [N.infeasible; per_block]
  for k in 0..per_block { saved[k] = saving(one, @get(k), spare_seats) }
  saved
}

pub inline fn each_bit(mask: u32, visit: fn(Int)) {
  var left = mask
  while left != 0 {
    invariant every k in 0..per_block {
      has_bit32(left, k) == (has_bit32(mask, k) and k >= left.trailing_zeros())
    }

    visit(left.trailing_zeros())
    left &= left - 1
  }
}
