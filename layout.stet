// Puts a batch in an order that keeps similar requests together, so that most blocks of them can be
// ruled out whole. The order only affects how fast a search is, and never what it finds.
//
// It's that of a k-d tree. The batch is cut into four along the axis on which it's most spread out,
// and so is each part, until the parts are single blocks. Time only counts as an axis where the
// windows are apart, since a cut between windows that overlap lets a search rule out neither side.

part proofs/layout

import parallel
import sorted/numbers
import ./axes { Extent, Keys, Sample, Scales, Weights }
import ./lanes { Frame, per_block }
import ./request { Request }

const most_parts = 4
const buckets = 64

// Whether a batch is large enough for threads to pay.
pub fn is_large(size: Size) -> Bool { size > 1024 }

// What a layout is for. Time only counts while the windows' overlap is below `overlap_limit`.
pub data Priorities { weights: Weights, overlap_limit: F32 }

// These were found by trial. What a pair saves depends on both ends and its length, but whether
// it's feasible depends most on where and when it's picked up.
pub const for_choosing = Priorities {
  weights: Weights { pickup: 1.4, length: 1.4, time: 0.5, seats: 120.0 },
  overlap_limit: 0.16,
}

pub const for_listing = Priorities {
  weights: Weights { pickup: 2.5, length: 0.5, time: 1.5, seats: 10.0 },
  overlap_limit: 0.5,
}

// Whether a list of n numbers has each of those below n, and so has none twice.
pub spec fn has_each_once(order: [u32]) -> Bool {
  (every index in order { index < order.size })
    and (every index in 0..order.size {
      any slot in 0..order.size { order[slot] == index }
    })
    and every later in 0..order.size, slot in 0..later { order[slot] != order[later] }
}

pub spec fn rises_in_blocks(order: [u32]) -> Bool {
  every later in 0..order.size, slot in 0..later {
    if slot / per_block == later / per_block { order[slot] <= order[later] }
  }
}

// Returns each position in the batch once. Those in each block are in ascending order.
pub fn arrange(frame: Frame, requests: [Request], priorities: Priorities) -> List<u32> {
  claim result.size == requests.size and has_each_once(result)
  claim rises_in_blocks(result)

  var order = List.filled_by(requests.size, index => u32(index))
  if requests.size <= per_block { return order }

  keys = if is_large(order.size) {
    parallel.map(requests, request => Keys.new(frame, request))
  } else {
    requests.map(request => Keys.new(frame, request))
  }

  scales = Scales.new(frame.service, priorities.weights)
  space = Space { keys, scales, overlap_limit: priorities.overlap_limit }

  spec unsorted = order
  divide_with_room(space, edit order)
  proof no_room_for_repeats(order, unsorted)
  order
}

// A batch's keys, and what decides where it's cut.
data Space { keys: List<Keys>, scales: Scales, overlap_limit: F32 }

// Returns the axis to cut the requests at these positions along.
fn Space.axis_for(self, positions: [u32]) -> Extent {
  sample = Sample.new(@keys, positions)
  sample.widest(@scales, time_counts: sample.overlap() < @overlap_limit)
}

data Sorting { index: u32, bucket: u32 }

fn divide_with_room(space: Space, edit order: [u32]) {
  claim loses_none(order, old order) and rises_in_blocks(order)

  var spare = List.filled(order.size, Sorting { index: 0, bucket: 0 })
  divide(space, edit order, edit spare)
}

// allow(may-not-terminate): each part is smaller than what it was cut from, by about four times.
fn divide(space: Space, edit order: [u32], edit spare: [Sorting]) {
  claim loses_none(order, old order) and rises_in_blocks(order)

  if order.size <= per_block { return numbers.sort_u32s(edit order) }

  sort_roughly(space.keys, space.axis_for(order), edit order, edit spare[..order.size])
  ends = cuts(order.size)
  if order.size > 8 * per_block * per_block {
    parallel.parts(edit order, ends, (k, edit part) => {
      invariant loses_none(order, old order) and rises_in_blocks(order[..ends[k]])

      divide_with_room(space, edit part)
    })
  } else {
    for k in 0..most_parts {
      invariant loses_none(order, old order) and rises_in_blocks(order[..ends[k]])

      divide(space, edit order[ends[k]..ends[k + 1]], edit spare)
    }
  }
}

// Where each part begins and ends. Some may be empty. No cut falls inside a block, or inside a
// group of blocks until there's only one.
fn cuts(size: Size) -> [Int; most_parts + 1] {
  claim result[0] == 0 and result[most_parts] == size
  claim every k in 0..most_parts { 0 <= result[k] <= result[k + 1] <= size }
  claim every end in result { end == size or end % per_block == 0 }

  unit = if size > per_block * per_block { per_block * per_block } else { per_block }
  var ends = [0; most_parts + 1]
  for part in 1..=most_parts {
    ends[part] = min(part * size.ceil_div(unit) / most_parts * unit, size)
  }

  ends
}

// A counting sort on the top bits of one key. Keys outside the extent go to its ends.
fn sort_roughly(keys: [Keys], extent: Extent, edit order: [u32], edit spare: [Sorting]) {
  require spare.size == order.size
  claim loses_none(order, old order)

  shift = ((extent.high - extent.low) / buckets).bit_width()
  var next = [u32(0); buckets]
  for at, index in order {
    invariant every i in 0..at { spare[i].index == order[i] }
    invariant every bucket in 0..buckets { next[bucket] == count_in(spare[..at], bucket) }

    bucket = min((max(keys[index].on(extent.axis), extent.low) - extent.low) >> shift, buckets - 1)
    spare[at] = Sorting { index, bucket }
    next[bucket] += 1
  }

  var total: u32 = 0
  for bucket, edit count in next {
    invariant total == count_below(spare, bucket)
    invariant every b in 0..buckets {
      next[b] == if b < bucket { count_below(spare, b) } else { count_in(spare, b) }
    }

    proof count_below_next(spare, bucket)
    total += replace(edit count, total)
  }

  for at, item in spare {
    invariant every b in 0..buckets { next[b] == count_below(spare, b) + count_in(spare[..at], b) }
    invariant every i in 0..at { order.get(destination(spare, i)) == spare[i].index }

    prove every i in 0..at { destination(spare, i) != destination(spare, at) } by {
      destinations_differ(spare, i, at)
    }

    order[next[item.bucket]] = item.index
    next[item.bucket] += 1
  }
}
