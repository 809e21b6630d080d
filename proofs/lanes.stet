// Why counting in ticks, with limits that are cut down, gives the plain check's answers.

part of lanes

// Whether a request's places are in the frame, and any trip with it would end by the horizon.
pub spec fn Frame.covers(self, request: Request) -> Bool {
  @has(request.pickup)
    and @has(request.dropoff)
    and @start <= request.earliest
    and request.earliest - @start + 3 * @across * @service.seconds_per_block <= @horizon
}

// Whether no real saving in the frame could be taken for a width's `infeasible`.
pub spec fn Frame.suits<N: Width>(self) -> Bool { N.infeasible.int() < -3 * @across }

spec fn is_within(point: Point, low: Place<Int>, high: Place<Int>) -> Bool {
  low.u <= point.x + point.y <= high.u and low.v <= point.x - point.y <= high.v
}

spec fn Frame.has(self, point: Point) -> Bool {
  0 <= point.x + point.y - @corner.u <= @across and 0 <= point.x - point.y - @corner.v <= @across
}

pub spec fn Frame.is_lane_of(self, lane: Lane<Int>, request: Request) -> Bool {
  opaque

  claim if result { is_whole(lane) }

  pace = @service.seconds_per_block
  @covers(request)
    and @is_place_of(lane.pickup, request.pickup)
    and @is_place_of(lane.dropoff, request.dropoff)
    and lane.direct == promises.distance(request.pickup, request.dropoff)
    and lane.longest_ride == min(lane.direct + request.max_detour / pace, 3 * @across)
    and @is_instant_of(lane.earliest, request.earliest)
    and @is_instant_of(lane.latest, request.latest)
    and @is_instant_of(lane.deadline, request.latest + lane.direct * pace + request.max_detour)
    and lane.seats == min(request.seats, @service.seats)
}

spec fn Frame.is_place_of(self, place: Place<Int>, point: Point) -> Bool {
  place.u == point.x + point.y - @corner.u and place.v == point.x - point.y - @corner.v
}

spec fn Frame.is_instant_of(self, instant: Instant<Int>, time: Int) -> Bool {
  pace = @service.seconds_per_block
  0 <= instant.seconds < pace
    and (instant.ticks + @middle_tick) * pace + instant.seconds == min(time - @start, @horizon)
}

pub spec fn apart(from: Place<Int>, to: Place<Int>) -> Int {
  opaque

  max(max(from.u - to.u, to.u - from.u), max(from.v - to.v, to.v - from.v))
}

// Stands in for the lane of a slot that doesn't exist.
pub spec fn nowhere() -> Lane<Int> {
  (place, instant) = (Place<Int> { u: 0, v: 0 }, Instant<Int> { ticks: 0, seconds: 0 })
  Lane {
    pickup: place,
    dropoff: place,
    direct: 0,
    longest_ride: 0,
    earliest: instant,
    latest: instant,
    deadline: instant,
    seats: 0,
  }
}

// Whether a lane's direct drive is the one between its places.
pub spec fn is_whole(lane: Lane<Int>) -> Bool { lane.direct == apart(lane.pickup, lane.dropoff) }

spec fn arrives_by(start: Instant<Int>, blocks: Int, limit: Instant<Int>) -> Bool {
  start.ticks + Int(start.seconds > limit.seconds) + blocks <= limit.ticks
}

// Whether both windows and the first passenger's detour limit can be kept, if that passenger rides
// `rest` blocks after the second gets in.
spec fn can_lead(first: Lane<Int>, second: Lane<Int>, rest: Int) -> Bool {
  pickups = apart(first.pickup, second.pickup)
  arrives_by(first.earliest, pickups, second.latest)
    and arrives_by(second.earliest, rest, first.deadline)
    and pickups + rest <= first.longest_ride
}

pub spec fn can_leave_first(first: Lane<Int>, second: Lane<Int>) -> Bool {
  across = apart(second.pickup, first.dropoff)
  can_lead(first, second, across)
    and across + apart(first.dropoff, second.dropoff) <= second.longest_ride
}

pub spec fn can_leave_last(first: Lane<Int>, second: Lane<Int>) -> Bool {
  can_lead(first, second, second.direct + apart(first.dropoff, second.dropoff))
}

// The most that's saved in the two orders that start with `first`, or else `infeasible`.
pub spec fn saved_by_leading<N: Width>(first: Lane<Int>, second: Lane<Int>) -> Int {
  opaque

  spared = first.direct
    + second.direct
    - apart(first.pickup, second.pickup)
    - apart(first.dropoff, second.dropoff)
  leaving_first = if can_leave_first(first, second) {
    spared - apart(second.pickup, first.dropoff)
  } else {
    N.infeasible.int()
  }

  if can_leave_last(first, second) {
    max(leaving_first, spared - second.direct)
  } else {
    leaving_first
  }
}

pub spec fn saved_in_ticks<N: Width>(one: Lane<Int>, other: Lane<Int>) -> Int {
  max(saved_by_leading<N>(one, other), saved_by_leading<N>(other, one))
}

// What a lane works out for a pair.
pub spec fn answer<N: Width>(one: Lane<Int>, other: Lane<Int>, spare_seats: Int) -> Int {
  if other.seats <= spare_seats { saved_in_ticks<N>(one, other) } else { N.infeasible.int() }
}

pub proof fn answers_plainly<N: Width>(
  frame: Frame,
  one: Lane<Int>,
  other: Lane<Int>,
  a: Request,
  b: Request,
) {
  saved = answer<N>(one, other, frame.service.seats - one.seats)

  require frame.suits<N>(), frame.is_lane_of(one, a), frame.is_lane_of(other, b)

  claim is_plain_answer<N>(saved, frame.service, a, b)

  led_savings<N>(frame, one, other, a, b)
  led_savings<N>(frame, other, one, b, a)
  promises.orders_mirror(frame.service, a, b)
  prove promises.blocks_saved_by(a, b, :baab) == promises.blocks_saved_by(b, a, :abba)
}

proof fn led_savings<N: Width>(
  frame: Frame,
  one: Lane<Int>,
  other: Lane<Int>,
  a: Request,
  b: Request,
) {
  (abab, abba) = (promises.blocks_saved_by(a, b, :abab), promises.blocks_saved_by(a, b, :abba))

  require frame.suits<N>(), frame.is_lane_of(one, a), frame.is_lane_of(other, b)

  claim min(abab, abba) > max(N.infeasible.int(), -1_000_000)
  claim saved_by_leading<N>(one, other) == max(
    if promises.is_possible(frame.service, a, b, :abab) { abab } else { N.infeasible.int() },
    if promises.is_possible(frame.service, a, b, :abba) { abba } else { N.infeasible.int() },
  )

  led_in_ticks(frame, one, other, a, b)
  leg_in_ticks(frame, one.pickup, other.pickup, a.pickup, b.pickup)
  leg_in_ticks(frame, other.pickup, one.dropoff, b.pickup, a.dropoff)
}

proof fn led_in_ticks(frame: Frame, one: Lane<Int>, other: Lane<Int>, a: Request, b: Request) {
  require frame.is_lane_of(one, a), frame.is_lane_of(other, b)
  claim promises.is_possible(frame.service, a, b, :abab) == can_leave_first(one, other)
  claim promises.is_possible(frame.service, a, b, :abba) == can_leave_last(one, other)

  service = frame.service
  (pickups, dropoffs) = (apart(one.pickup, other.pickup), apart(one.dropoff, other.dropoff))
  across = apart(other.pickup, one.dropoff)
  leg_in_ticks(frame, one.pickup, other.pickup, a.pickup, b.pickup)
  leg_in_ticks(frame, one.pickup, one.dropoff, a.pickup, a.dropoff)
  leg_in_ticks(frame, other.pickup, other.dropoff, b.pickup, b.dropoff)
  leg_in_ticks(frame, one.dropoff, other.dropoff, a.dropoff, b.dropoff)

  deadline = a.latest + one.direct * service.seconds_per_block + a.max_detour
  arrival_in_ticks(frame, one.earliest, pickups, other.latest, a.earliest, b.latest)
  arrival_in_ticks(frame, other.earliest, across, one.deadline, b.earliest, deadline)
  arrival_in_ticks(
    frame,
    other.earliest,
    other.direct + dropoffs,
    one.deadline,
    b.earliest,
    deadline,
  )
  ride_in_ticks(service.seconds_per_block, one.direct, a.max_detour, pickups + across)
  ride_in_ticks(
    service.seconds_per_block,
    one.direct,
    a.max_detour,
    pickups + other.direct + dropoffs,
  )
  ride_in_ticks(service.seconds_per_block, other.direct, b.max_detour, across + dropoffs)
  led_in_seconds(service, a, b)
}

proof fn leg_in_ticks(frame: Frame, one: Place<Int>, other: Place<Int>, from: Point, to: Point) {
  require frame.has(from), frame.has(to), frame.is_place_of(one, from), frame.is_place_of(other, to)
  claim apart(one, other) == promises.distance(from, to) <= frame.across
  claim promises.drive_time(frame.service, from, to)
    == apart(one, other) * frame.service.seconds_per_block
}

// A limit that was cut down to the horizon is still never reached.
proof fn arrival_in_ticks(
  frame: Frame,
  start: Instant<Int>,
  blocks: Int,
  limit: Instant<Int>,
  start_time: Int,
  limit_time: Int,
) {
  pace = frame.service.seconds_per_block

  require frame.is_instant_of(start, start_time), frame.is_instant_of(limit, limit_time)
  require 0 <= blocks <= 3 * frame.across
  require start_time - frame.start + 3 * frame.across * pace <= frame.horizon

  claim arrives_by(start, blocks, limit) == (start_time + blocks * pace <= limit_time)
}

proof fn ride_in_ticks(pace: Int, direct: Int, detour: Int, blocks: Int) {
  require pace > 0, detour >= 0
  claim (blocks <= direct + detour / pace) == (blocks * pace <= direct * pace + detour)
}

// `can_lead`, in seconds.
spec fn can_lead_plainly(service: Service, a: Request, b: Request, rest: Int) -> Bool {
  approach = promises.drive_time(service, a.pickup, b.pickup)
  longest = promises.drive_time(service, a.pickup, a.dropoff) + a.max_detour
  a.earliest + approach <= b.latest
    and b.earliest + rest <= a.latest + longest
    and approach + rest <= longest
}

// If any timing keeps the limits, then so does the one with the least waiting.
proof fn led_in_seconds(service: Service, a: Request, b: Request) {
  across = promises.drive_time(service, b.pickup, a.dropoff)
  direct = promises.drive_time(service, b.pickup, b.dropoff)
  onward = promises.drive_time(service, a.dropoff, b.dropoff)
  back = promises.drive_time(service, b.dropoff, a.dropoff)
  claim promises.is_possible(service, a, b, :abab)
    == (can_lead_plainly(service, a, b, across) and across + onward <= direct + b.max_detour)
  claim promises.is_possible(service, a, b, :abba) == can_lead_plainly(service, a, b, direct + back)

  prove (route.attempt(service, a, b, :abab) is :kept(_))
    == promises.is_possible(service, a, b, :abab)
  prove (route.attempt(service, a, b, :abba) is :kept(_))
    == promises.is_possible(service, a, b, :abba)
}
