// Outlines of gaps, which vector code tries a job against 16 at a time. An outline stands for one
// gap or for many, and each of its numbers is the most hopeful that any of them has.

part proofs/outline

import masks
import ./fit { Fit, Gap, Job }
import ./request { Point, Service, Time32 }

const per_strip = 16

// These ranges keep every sum in the vector code within a u32.
type Coordinate32 = i32 where -30_000 <= it <= 30_000
type Seconds32 = u32 where it <= 1_000_000_000
type Pace32 = u32 where it <= 600

data Area { low_x: Coordinate32, low_y: Coordinate32, high_x: Coordinate32, high_y: Coordinate32 }

const anywhere = Area { low_x: -30_000, low_y: -30_000, high_x: 30_000, high_y: 30_000 }
const nowhere = Area { low_x: 30_000, low_y: 30_000, high_x: -30_000, high_y: -30_000 }

inline fn Area.at(place: Point) -> Area {
  Area { low_x: i32(place.x), low_y: i32(place.y), high_x: i32(place.x), high_y: i32(place.y) }
}

inline fn Area.joined(self, other: Area) -> Area {
  Area {
    low_x: min(@low_x, other.low_x),
    low_y: min(@low_y, other.low_y),
    high_x: max(@high_x, other.high_x),
    high_y: max(@high_y, other.high_y),
  }
}

inline fn Area.blocks_to(self, x: Coordinate32, y: Coordinate32) -> u32 {
  u32(max(max(@low_x - x, x - @high_x), 0) + max(max(@low_y - y, y - @high_y), 0))
}

pub type Outline {
  from: Area,
  to: Area,
  seats: u32,
  opens: Time32,
  closes: u32,
  length: u32,
  car: u32,
}

// The outline of no gaps. It has no seats, so no job has any hope in it.
pub const blank = Outline {
  from: nowhere,
  to: nowhere,
  seats: 0,
  opens: 4_000_000_000,
  closes: 0,
  length: 0,
  car: 0xffff_ffff,
}

pub inline fn Outline.of(gap: Gap) -> Outline {
  claim result.covers(gap)

  Outline {
    from: Area.at(gap.from),
    to: if gap.to is some(next) { Area.at(next) } else { anywhere },
    seats: u32(gap.seats),
    opens: u32(gap.opens),
    closes: u32(gap.closes),
    length: u32(gap.closes - gap.opens),
    car: u32(gap.car),
  }
}

pub inline fn Outline.joined(self, other: Outline) -> Outline {
  claim every gap: Gap {
    if @covers(gap) or other.covers(gap) { result.covers(gap) }
  }

  Outline {
    from: @from.joined(other.from),
    to: @to.joined(other.to),
    seats: max(@seats, other.seats),
    opens: min(@opens, other.opens),
    closes: max(@closes, other.closes),
    length: max(@length, other.length),
    car: min(@car, other.car),
  }
}

// Sixteen outlines, with a vector for each number.
data Strip {
  closes: [u32; per_strip] = [blank.closes; per_strip],
  length: [u32; per_strip] = [blank.length; per_strip],
  seats: [u32; per_strip] = [blank.seats; per_strip],
  opens: [Time32; per_strip] = [blank.opens; per_strip],
  car: [u32; per_strip] = [blank.car; per_strip],
  from: Areas = Areas {},
  to: Areas = Areas {},
}

data Areas {
  low_x: [Coordinate32; per_strip] = [nowhere.low_x; per_strip],
  low_y: [Coordinate32; per_strip] = [nowhere.low_y; per_strip],
  high_x: [Coordinate32; per_strip] = [nowhere.high_x; per_strip],
  high_y: [Coordinate32; per_strip] = [nowhere.high_y; per_strip],
}

inline fn Areas.get(self, k: masks.Lane16) -> Area {
  Area { low_x: @low_x[k], low_y: @low_y[k], high_x: @high_x[k], high_y: @high_y[k] }
}

inline fn Areas.set(edit self, k: masks.Lane16, area: Area) {
  (@low_x[k], @low_y[k]) = (area.low_x, area.low_y)
  (@high_x[k], @high_y[k]) = (area.high_x, area.high_y)
}

inline fn Strip.get(self, k: masks.Lane16) -> Outline {
  Outline {
    from: @from.get(k),
    to: @to.get(k),
    seats: @seats[k],
    opens: @opens[k],
    closes: @closes[k],
    length: @length[k],
    car: @car[k],
  }
}

inline fn Strip.set(edit self, k: masks.Lane16, outline: Outline) {
  @from.set(k, outline.from)
  @to.set(k, outline.to)
  (@seats[k], @car[k]) = (outline.seats, outline.car)
  (@opens[k], @closes[k], @length[k]) = (outline.opens, outline.closes, outline.length)
}

// A list of outlines, which are blank until they're set. Outline n is in lane n % 16 of strip n
// / 16.
pub type Outlines { strips: List<Strip> }

pub fn Outlines.new() -> Outlines { Outlines { strips: [] } }

pub inline fn Outlines.get(self, at: Size) -> Outline {
  claim every gap: Gap {
    if @covers(at, gap) { result.covers(gap) }
  }

  if @strips.get(at / per_strip) is some(strip) { strip.get(at % per_strip) } else { blank }
}

pub inline fn Outlines.set(edit self, at: Size, outline: Outline) {
  claim every gap: Gap {
    if outline.covers(gap) { @covers(at, gap) }
  }

  claim every other: Int, gap: Gap {
    if other != at and (old self).covers(other, gap) { @covers(other, gap) }
  }

  if at / per_strip >= @strips.size { @strips.grow_to(at / per_strip + 1, Strip {}) }
  @strips[at / per_strip].set(at % per_strip, outline)
}

// The outline of all of them together.
pub simd fn Outlines.joined(self) -> Outline {
  claim every at: Int, gap: Gap {
    if @covers(at, gap) { result.covers(gap) }
  }

  var all = blank
  for number, strip in @strips {
    for k in 0..per_strip {
      invariant every at in 0..number * per_strip + k, gap: Gap {
        if @covers(at, gap) { all.covers(gap) }
      }

      all = all.joined(strip.get(k))
    }
  }

  all
}

// Returns the first outline from `from` on that has just this gap's car and opening time.
pub inline fn Outlines.next_like(self, from: Size, gap: Gap) -> Size? {
  (car, opens) = (u32(gap.car), u32(gap.opens))
  @next_where(
    from,
    strip => masks.bitmask_x16(k => (strip.car[k] == car) & (strip.opens[k] == opens)),
  )
}

// Returns the first outline from `from` on that may have a gap that a probe wants.
pub inline fn Outlines.next_hope(self, from: Size, probe: Probe) -> Size? {
  claim if result is some(at) { at >= from }
  claim every at: Int, gap: Gap {
    if at >= from and @covers(at, gap) and probe.wants(gap) { result is some(next) and next <= at }
  }

  @next_where(from, strip => strip.hopes(probe))
}

inline fn Outlines.next_where(self, from: Size, lanes_of: fn(Strip) -> u16) -> Size? {
  var wanted = u64(0xffff) << (from % per_strip)
  for number in from / per_strip..@strips.size {
    invariant wanted
      == if number == from / per_strip { u64(0xffff) << (from % per_strip) } else { 0xffff }
    invariant every at in from..number * per_strip {
      not has_bit(u64(lanes_of(@strips[at / per_strip])), at % per_strip)
    }

    lanes = u64(lanes_of(@strips[number])) & wanted
    if lanes != 0 { return number * per_strip + masks.first_set_bit(lanes) }
    wanted = 0xffff
  }

  none
}

// A job and the fit that it has to beat, as the lanes see them.
pub type Probe {
  pickup_x: Coordinate32,
  pickup_y: Coordinate32,
  dropoff_x: Coordinate32,
  dropoff_y: Coordinate32,
  pace: Pace32,
  seats: u32,
  earliest: Time32,
  latest: u32,
  seconds: Seconds32,
  best_empty: u32,
  best_start: u32,
  best_car: u32,
}

pub inline fn Probe.new(service: Service, job: Job, best: Fit?) -> Probe {
  claim every gap: Gap {
    if gap.improves_on(service, job, best) { result.wants(gap) }
  }

  // No empty drive is as long as this one.
  rival = best else Fit { empty_seconds: u32.max_value(), start: 0, car: 0 }
  Probe {
    pickup_x: i32(job.pickup.x),
    pickup_y: i32(job.pickup.y),
    dropoff_x: i32(job.dropoff.x),
    dropoff_y: i32(job.dropoff.y),
    pace: u32(service.seconds_per_block),
    seats: u32(job.seats),
    earliest: u32(job.earliest),
    latest: u32(job.latest),
    seconds: u32(job.seconds),
    best_empty: u32(rival.empty_seconds),
    best_start: u32(rival.start),
    best_car: u32(rival.car),
  }
}

// Returns a bit for each lane that may have a better fit.
inline fn Strip.hopes(self, probe: Probe) -> u16 {
  claim every k in 0..per_strip, gap: Gap {
    if @get(k).covers(gap) and probe.wants(gap) { has_bit(u64(result), k) }
  } by {
    hope_is_kept(@get(k), probe, gap)
  }

  // Most strips have no gap that's long enough and hasn't closed, or else no car that's both near
  // enough and large enough.
  soonest_end = probe.earliest.saturating_add(probe.seconds)
  long = masks.bitmask_x16(k => (@length[k] >= probe.seconds) & (@closes[k] >= soonest_end))
  if long == 0 { return 0 }

  var empty = [u32(0); per_strip]
  for k in 0..per_strip {
    empty[k] = @from.get(k).blocks_to(probe.pickup_x, probe.pickup_y) * probe.pace
  }

  near = long & masks.bitmask_x16(k => (empty[k] <= probe.best_empty) & (@seats[k] >= probe.seats))
  if near == 0 { return 0 }

  near & masks.bitmask_x16(k => {
    start = max(probe.earliest, @opens[k] + empty[k])
    busy = probe.seconds + @to.get(k).blocks_to(probe.dropoff_x, probe.dropoff_y) * probe.pace
    has_time = (start <= min(probe.latest, @closes[k]))
      & (max(@closes[k], start) - start >= busy)
      & (empty[k] + busy <= @length[k])
    wins_a_tie =
      (start < probe.best_start) | ((start == probe.best_start) & (@car[k] < probe.best_car))
    has_time & ((empty[k] < probe.best_empty) | wins_a_tie)
  })
}
