// A list of gaps that's searched with SIMD. Vector code passes over the gaps that can't improve on
// a job's best fit so far, and the few that are left are tried one by one.

part proofs/shelf

import masks
import ./fit { Fit, Gap, Job }
import ./promises
import ./request { Service }

const per_block = 16

// Gap g is outlined in lane g % 16 of block g / 16. Any later lanes mean nothing.
pub type Shelf { pub readonly gaps: List<Gap>, blocks: List<Block> }
  claim @gaps.size <= @blocks.size * per_block
  claim every at, gap in @gaps { is_outlined(@blocks, at, gap) }

// Sixteen gaps, apart from where they lead, with a vector for each number.
type Block {
  x: [Coordinate32; per_block] = [0; per_block],
  y: [Coordinate32; per_block] = [0; per_block],
  seats: [u32; per_block] = [0; per_block],
  opens: [Time32; per_block] = [0; per_block],
  closes: [u32; per_block] = [0; per_block],
  car: [u32; per_block] = [0; per_block],
}

// These ranges keep the end of any empty drive within a u32.
type Coordinate32 = i32 where -30_000 <= it <= 30_000
type Time32 = u32 where it <= 4_000_000_000
type Pace32 = u32 where it <= 600

pub fn Shelf.new() -> Shelf { Shelf { gaps: [], blocks: [] } }

pub fn Shelf.add(edit self, gap: Gap) {
  claim @gaps == old @gaps + [gap]

  if @gaps.size == @blocks.size * per_block { @blocks.push(Block {}) }
  outline(edit @blocks, @gaps.size, gap)
  @gaps.push(gap)
}

pub fn Shelf.remove(edit self, gap: Gap) {
  claim every other in old @gaps { other == gap or @gaps.has(other) }

  at = @find(gap) else panic("the gap was added")
  outline(edit @blocks, at, @gaps[@gaps.size - 1])
  _ = @gaps.swap_remove(at)
}

fn outline(edit blocks: [Block], at: Size, gap: Gap) {
  claim is_outlined(blocks, at, gap)
  claim every other in 0..blocks.size * per_block, there: Gap {
    if other != at and is_outlined(old blocks, other, there) { is_outlined(blocks, other, there) }
  }

  edit block = blocks[at / per_block]
  k = at % per_block
  (block.x[k], block.y[k]) = (i32(gap.from.x), i32(gap.from.y))
  (block.opens[k], block.closes[k]) = (u32(gap.opens), u32(gap.closes))
  (block.seats[k], block.car[k]) = (u32(gap.seats), u32(gap.car))
}

simd fn Shelf.find(self, gap: Gap) -> Size? {
  claim if result is some(at) { at < @gaps.size and @gaps[at] == gap }

  car = u32(gap.car)
  for number in 0..@gaps.size.ceil_div(per_block) {
    block = @blocks[number]
    if masks.bitmask_x16(k => block.car[k] == car) == 0 { continue }
    for at in number * per_block..min((number + 1) * per_block, @gaps.size) {
      if block.car[at % per_block] == car and @gaps[at] == gap { return at }
    }
  }

  none
}

// Replaces `best` with a job's best fit on this shelf, if that's better.
pub simd fn Shelf.search(self, service: Service, job: Job, edit best: Fit?) {
  claim fit.is_no_worse(best, old best)
  claim every gap in @gaps { not gap.improves_on(service, job, best) }

  var probe = Probe.new(service, job, best)
  for number in 0..@gaps.size.ceil_div(per_block) {
    invariant every at in 0..min(number * per_block, @gaps.size) {
      not @gaps[at].improves_on(service, job, best)
    }

    var hopes = u64(@blocks[number].hopes(probe))
    prove every at in number * per_block..min((number + 1) * per_block, @gaps.size) {
      if @gaps[at].improves_on(service, job, best) { has_bit(hopes, at % per_block) }
    } by {
      hope_is_kept(@blocks[number], at % per_block, probe, @gaps[at], service, job, best)
    }

    while hopes != 0 {
      invariant every at in 0..min((number + 1) * per_block, @gaps.size) {
        if @gaps[at].improves_on(service, job, best) {
          at >= number * per_block and has_bit(hopes, at - number * per_block)
        }
      }

      decreases hopes

      gap = @gaps.get(number * per_block + masks.first_set_bit(hopes)) else break
      hopes = masks.clear_first_set_bit(hopes)
      found = gap.fit(service, job) else continue
      if best is some(rival) and not found.beats(rival) { continue }
      best = found
      probe = Probe.new(service, job, best)
    }
  }
}

// A job and the fit that it has to beat, as the lanes see them.
data Probe {
  x: Coordinate32,
  y: Coordinate32,
  pace: Pace32,
  seats: u32,
  earliest: u32,
  latest: u32,
  seconds: u32,
  best_empty: u32,
  best_start: u32,
  best_car: u32,
}

inline fn Probe.new(service: Service, job: Job, best: Fit?) -> Probe {
  claim result.stands_for(service, job, best)

  // No empty drive is as long as this one.
  rival = best else Fit { empty_seconds: u32.max_value(), start: 0, car: 0 }
  Probe {
    x: i32(job.pickup.x),
    y: i32(job.pickup.y),
    pace: u32(service.seconds_per_block),
    seats: u32(job.seats),
    earliest: u32(job.earliest),
    latest: u32(job.latest),
    seconds: u32(job.seconds),
    best_empty: u32(rival.empty_seconds),
    best_start: u32(rival.start),
    best_car: u32(rival.car),
  }
}

// Returns a bit for each lane that has a better fit, if the drive to its next trip is left out.
inline fn Block.hopes(self, probe: Probe) -> u16 {
  claim every k in 0..per_block {
    if @is_hope(k, probe) { has_bit(u64(result), k) }
  }

  var empty = [u32(0); per_block]
  for k in 0..per_block {
    empty[k] = ((@x[k] - probe.x).abs() + (@y[k] - probe.y).abs()) * probe.pace
  }

  // Most blocks have no car that's both near enough and large enough.
  near = masks.bitmask_x16(k => (empty[k] <= probe.best_empty) & (@seats[k] >= probe.seats))
  if near == 0 { return 0 }

  near & masks.bitmask_x16(k => {
    start = max(probe.earliest, @opens[k] + empty[k])
    has_time = (start <= probe.latest) & (max(@closes[k], start) - start >= probe.seconds)
    wins_a_tie =
      (start < probe.best_start) | ((start == probe.best_start) & (@car[k] < probe.best_car))
    has_time & ((empty[k] < probe.best_empty) | wins_a_tie)
  })
}
