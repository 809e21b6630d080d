// Puts a batch in an order that keeps similar requests together, so that most blocks of them can be
// ruled out whole. The order only affects how fast a search is, and never what it finds.
//
// It's that of a k-d tree. The batch is cut into four along the axis on which it's most spread out,
// and so is each part, until the parts are single blocks. Time only counts as an axis where the
// windows are apart, since a cut between windows that overlap lets a search rule out neither side.

part proofs/layout

import parallel
import sorted/numbers
import ./lanes { Frame, per_block }
import ./request { Request }

const axes = 8
const most_parts = 4
const sample_size = 16
const buckets = 64

// A request's pickup, drop-off, length and seats, and last its window.
type Keys = [u32; axes]

const opens = 6
const closes = 7

inline fn keys_of(frame: Frame, request: Request) -> Keys {
  (from, to) = (frame.place(request.pickup), frame.place(request.dropoff))
  length = request.pickup.blocks_to(request.dropoff)
  seats = min(request.seats, frame.service.seats)
  (first, last) = (request.earliest - frame.start, min(request.latest - frame.start, frame.horizon))
  [u32(from.u), u32(from.v), u32(to.u), u32(to.v), u32(length), u32(seats), u32(first), u32(last)]
}

// Whether a batch is large enough for threads to pay.
pub fn is_large(size: Size) -> Bool { size > 1024 }

// How much it matters that a block's requests are alike in each way, next to their drop-offs.
// `seats` is the number of blocks that a whole car's worth of difference counts as. Time
// doesn't matter at all once `overlap` of the windows are open at a typical moment.
pub data Priorities { pickup: F32, length: F32, time: F32, seats: F32, overlap: F32 }

// These were found by trial. What a pair saves depends on both ends and its length, but whether
// it's feasible depends most on where and when it's picked up.
pub const for_choosing = Priorities {
  pickup: 1.4,
  length: 1.4,
  time: 0.5,
  seats: 120.0,
  overlap: 0.16,
}

pub const for_listing = Priorities {
  pickup: 2.5,
  length: 0.5,
  time: 1.5,
  seats: 10.0,
  overlap: 0.5,
}

// Whether a list of n numbers has each of those below n, and so has none twice.
pub spec fn has_each_once(order: [u32]) -> Bool {
  (every index in order { index < order.size })
    and (every index in 0..order.size {
      any slot in 0..order.size { order[slot] == index }
    })
    and every later in 0..order.size, slot in 0..later { order[slot] != order[later] }
}

pub spec fn rises_in_blocks(order: [u32]) -> Bool {
  every later in 0..order.size, slot in 0..later {
    if slot / per_block == later / per_block { order[slot] <= order[later] }
  }
}

// Returns each position in the batch once. Those in each block are in ascending order.
pub fn arrange(frame: Frame, requests: [Request], priorities: Priorities) -> List<u32> {
  claim result.size == requests.size and has_each_once(result)
  claim rises_in_blocks(result)

  var order = List.filled_by(requests.size, index => u32(index))
  if requests.size <= per_block { return order }

  keys = if is_large(order.size) {
    parallel.map(requests, request => keys_of(frame, request))
  } else {
    requests.map(request => keys_of(frame, request))
  }

  Priorities { pickup, length, time, seats, overlap } = priorities
  per_second = time / F32(frame.service.seconds_per_block)
  per_seat = seats / F32(frame.service.seats)
  weights = Weights {
    by_axis: [pickup, pickup, 1.0, 1.0, length, per_seat, per_second, per_second],
    overlap,
  }

  spec unsorted = order
  divide_with_room(keys, weights, edit order)
  proof no_room_for_repeats(order, unsorted)
  order
}

data Weights { by_axis: [F32; axes], overlap: F32 }
data Sorting { index: u32, bucket: u32 }

fn divide_with_room(keys: [Keys], weights: Weights, edit order: [u32]) {
  claim loses_none(order, old order) and rises_in_blocks(order)

  var spare = List.filled(order.size, Sorting { index: 0, bucket: 0 })
  divide(keys, weights, edit order, edit spare)
}

// allow(may-not-terminate): each part is smaller than what it was cut from, by about four times.
fn divide(keys: [Keys], weights: Weights, edit order: [u32], edit spare: [Sorting]) {
  claim loses_none(order, old order) and rises_in_blocks(order)

  if order.size <= per_block { return numbers.sort_u32s(edit order) }

  sort_roughly(keys, widest_axis(keys, weights, order), edit order, edit spare[..order.size])
  ends = cuts(order.size)
  if order.size > 8 * per_block * per_block {
    parallel.parts(edit order, ends, (k, edit part) => {
      invariant loses_none(order, old order) and rises_in_blocks(order[..ends[k]])

      divide_with_room(keys, weights, edit part)
    })
  } else {
    for k in 0..most_parts {
      invariant loses_none(order, old order) and rises_in_blocks(order[..ends[k]])

      divide(keys, weights, edit order[ends[k]..ends[k + 1]], edit spare)
    }
  }
}

// Where each part begins and ends. Some may be empty. No cut falls inside a block, or inside a
// group of blocks until there's only one.
fn cuts(size: Size) -> [Int; most_parts + 1] {
  claim result[0] == 0 and result[most_parts] == size
  claim every k in 0..most_parts { 0 <= result[k] <= result[k + 1] <= size }
  claim every end in result { end == size or end % per_block == 0 }

  unit = if size > per_block * per_block { per_block * per_block } else { per_block }
  var ends = [0; most_parts + 1]
  for part in 1..=most_parts {
    ends[part] = min(part * size.ceil_div(unit) / most_parts * unit, size)
  }

  ends
}

// An axis, and the range that most keys have on it.
data Extent { axis: Int where 0 <= it < axes, low: u32, high: u32 }

fn widest_axis(keys: [Keys], weights: Weights, order: [u32]) -> Extent {
  first = keys[order[0]]
  var sample = [first; sample_size]
  var low = copy first, high = copy first, sums = [F32(0); axes], squares = [F32(0); axes]
  for k in 1..sample_size {
    // Steps of the golden ratio spread the sample out, and don't fall in with a repeating batch.
    these = keys[order[k * 40_503 % 65_536 * order.size / 65_536]]
    sample[k] = these
    for axis in 0..axes {
      (low[axis], high[axis]) = (min(low[axis], these[axis]), max(high[axis], these[axis]))
      offset = F32(Int(these[axis]) - Int(first[axis])) * weights.by_axis[axis]
      sums[axis] += offset
      squares[axis] += offset * offset
    }
  }

  are_apart = share_open(sample, low[closes], high[opens]) < weights.overlap
  var widest = 0, most = F32(0)
  for axis in 0..if are_apart { axes } else { opens } {
    variance = squares[axis] - sums[axis] * sums[axis] / F32(sample_size)
    if variance > most { (widest, most) = (axis, variance) }
  }

  Extent { axis: widest, low: low[widest], high: high[widest] }
}

// The share of some windows that's open, on average, from when the first closes until the last
// opens.
fn share_open(sample: [Keys], first_closing: Int, last_opening: Int) -> F32 {
  if last_opening <= first_closing { return 1.0 }

  seconds = sample.sum(
    these => min(Int(these[closes]), last_opening) - max(Int(these[opens]), first_closing)
  )
  F32(seconds) / F32(sample.size * (last_opening - first_closing))
}

// A counting sort on the top bits of one key. Keys outside the extent go to its ends.
fn sort_roughly(keys: [Keys], extent: Extent, edit order: [u32], edit spare: [Sorting]) {
  require spare.size == order.size
  claim loses_none(order, old order)

  shift = ((extent.high - extent.low) / buckets).bit_width()
  var next = [u32(0); buckets]
  for at, index in order {
    invariant every i in 0..at { spare[i].index == order[i] }
    invariant every bucket in 0..buckets { next[bucket] == count_in(spare[..at], bucket) }

    bucket = min((max(keys[index][extent.axis], extent.low) - extent.low) >> shift, buckets - 1)
    spare[at] = Sorting { index, bucket }
    next[bucket] += 1
  }

  var total: u32 = 0
  for bucket, edit count in next {
    invariant total == count_below(spare, bucket)
    invariant every b in 0..buckets {
      next[b] == if b < bucket { count_below(spare, b) } else { count_in(spare, b) }
    }

    proof count_below_next(spare, bucket)
    total += replace(edit count, total)
  }

  for at, item in spare {
    invariant every b in 0..buckets { next[b] == count_below(spare, b) + count_in(spare[..at], b) }
    invariant every i in 0..at { order.get(destination(spare, i)) == spare[i].index }

    prove every i in 0..at { destination(spare, i) != destination(spare, at) } by {
      destinations_differ(spare, i, at)
    }

    order[next[item.bucket]] = item.index
    next[item.bucket] += 1
  }
}
