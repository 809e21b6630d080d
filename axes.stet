// The ways in which requests differ, and which of them some requests are best cut apart along.

import ./lanes { Frame }
import ./request { Request, Service }

// The u and v of a place are its positions on the grid's diagonals.
pub table Axis | is_time: Bool {
  pickup_u     | false
  pickup_v     | false
  dropoff_u    | false
  dropoff_v    | false
  length       | false
  seats        | false
  opens        | true
  closes       | true
}

const axis_count = Axis.all.size

// Where a request is on each axis.
pub type Keys { by_axis: [u32; axis_count] }

pub inline fn Keys.new(frame: Frame, request: Request) -> Keys {
  (from, to) = (frame.place(request.pickup), frame.place(request.dropoff))
  var by_axis = [u32(0); axis_count]
  for at, axis in Axis.all {
    by_axis[at] = u32(match axis {
      :pickup_u => from.u
      :pickup_v => from.v
      :dropoff_u => to.u
      :dropoff_v => to.v
      :length => request.pickup.blocks_to(request.dropoff)
      :seats => min(request.seats, frame.service.seats)
      :opens => request.earliest - frame.start
      :closes => min(request.latest - frame.start, frame.horizon)
    })
  }

  Keys { by_axis }
}

pub inline fn Keys.on(self, axis: Axis) -> u32 { @by_axis[Int(axis)] }

// How much it matters that requests are alike in each way, next to their drop-offs. `seats` is the
// number of blocks that a difference of all the service's seats counts as.
pub data Weights { pickup: F32, length: F32, time: F32, seats: F32 }

// The number of blocks that a step along each axis counts as.
pub type Scales { by_axis: [F32; axis_count] }

pub fn Scales.new(service: Service, weights: Weights) -> Scales {
  var by_axis = [F32(0); axis_count]
  for at, axis in Axis.all {
    by_axis[at] = match axis {
      :pickup_u | :pickup_v => weights.pickup
      :dropoff_u | :dropoff_v => 1.0
      :length => weights.length
      :seats => weights.seats / F32(service.seats)
      :opens | :closes => weights.time / F32(service.seconds_per_block)
    }
  }

  Scales { by_axis }
}

const sample_size = 16

// A few of some requests, which stand for them all, and their least and greatest key on each axis.
pub type Sample { members: [Keys; sample_size], low: Keys, high: Keys }

// Draws from the requests at these positions.
pub inline fn Sample.new(keys: [Keys], positions: [u32]) -> Sample {
  first = keys[positions[0]]
  var members = [first; sample_size], low = copy first.by_axis, high = copy first.by_axis
  for k in 1..sample_size {
    // Steps of the golden ratio spread the sample out, and don't fall in with a repeating batch.
    members[k] = keys[positions[k * 40_503 % 65_536 * positions.size / 65_536]]
    for at, key in members[k].by_axis {
      (low[at], high[at]) = (min(low[at], key), max(high[at], key))
    }
  }

  Sample { members, low: Keys { by_axis: low }, high: Keys { by_axis: high } }
}

// The share of the windows that's open, on average, from when the first closes until the last
// opens.
pub inline fn Sample.overlap(self) -> F32 {
  (first_closing, last_opening) = (Int(@low.on(:closes)), Int(@high.on(:opens)))
  if last_opening <= first_closing { return 1.0 }

  seconds = @members.sum(
    keys => min(Int(keys.on(:closes)), last_opening) - max(Int(keys.on(:opens)), first_closing)
  )
  F32(seconds) / F32(sample_size * (last_opening - first_closing))
}

// An axis, and the range that most keys have on it.
pub data Extent { axis: Axis, low: u32, high: u32 }

// Returns the axis on which the requests are most spread out. Of those that tie, it's the first.
pub inline fn Sample.widest(self, scales: Scales, time_counts: Bool) -> Extent {
  spreads = @spreads(scales)
  var widest = Axis.all[0], most = F32(0)
  for at, axis in Axis.all {
    if axis.is_time and not time_counts { continue }
    if spreads[at] > most { (widest, most) = (axis, spreads[at]) }
  }

  Extent { axis: widest, low: @low.on(widest), high: @high.on(widest) }
}

// The sum of the squared distances from the mean, on each axis. Keys are measured from the first
// member's, since an F32 is too coarse for a large one.
inline fn Sample.spreads(self, scales: Scales) -> [F32; axis_count] {
  origin = @members[0]
  var sums = [F32(0); axis_count], squares = [F32(0); axis_count]
  for keys in @members[1..] {
    for at in 0..axis_count {
      offset = F32(Int(keys.by_axis[at]) - Int(origin.by_axis[at])) * scales.by_axis[at]
      sums[at] += offset
      squares[at] += offset * offset
    }
  }

  for at in 0..axis_count { squares[at] -= sums[at] * sums[at] / F32(sample_size) }
  squares
}
