// Puts a batch in an order that keeps similar requests together, so that most blocks of them can be
// ruled out whole. The order only affects how fast a search is, and never what it finds.
//
// It's that of a k-d tree. The batch is cut into four along the axis on which it's most spread out,
// and so is each part, until the parts are single blocks.

import ./lanes { Frame, per_block }
import ./request { Request }

const axes = 6
const most_parts = 4
const sample_size = 16
const buckets = 64

// A request's pickup, drop-off, length and time.
type Keys = [u32; axes]

inline fn keys_of(frame: Frame, request: Request) -> Keys {
  (from, to) = (frame.place(request.pickup), frame.place(request.dropoff))
  length = request.pickup.blocks_to(request.dropoff)
  time = (request.earliest + min(request.latest, frame.start + frame.horizon)) / 2 - frame.start
  [u32(from.u), u32(from.v), u32(to.u), u32(to.v), u32(length), u32(time)]
}

// Returns each position in the batch once.
pub fn arrange(frame: Frame, requests: [Request]) -> List<u32> {
  var order = List.filled_by(requests.size, index => u32(index))
  if requests.size <= per_block { return order }

  keys = requests.map(request => keys_of(frame, request))

  // How much a step along each axis matters to a pair. These were found by trial.
  weights: [F32; axes] = [1.0, 1.0, 1.0, 1.0, 1.4, 0.7 / F32(frame.service.seconds_per_block)]
  var spare = List.filled(order.size, Sorting { index: 0, bucket: 0 })
  divide(keys, weights, edit order, edit spare)
  order
}

data Sorting { index: u32, bucket: u32 }

fn divide(keys: [Keys], weights: [F32; axes], edit order: [u32], edit spare: [Sorting]) {
  if order.size <= per_block { return }

  sort_roughly(keys, widest_axis(keys, weights, order), edit order, edit spare[..order.size])

  // No cut falls inside a block, or inside a group of blocks until there's only one.
  unit = if order.size > per_block * per_block { per_block * per_block } else { per_block }
  units = order.size.ceil_div(unit)
  parts = min(units, most_parts)
  for part in 0..parts {
    (from, to) = (part * units / parts * unit, (part + 1) * units / parts * unit)
    divide(keys, weights, edit order[from..min(to, order.size)], edit spare)
  }
}

// An axis, and the range that most keys have on it.
data Extent { axis: Int where 0 <= it < axes, low: u32, high: u32 }

fn widest_axis(keys: [Keys], weights: [F32; axes], order: [u32]) -> Extent {
  first = keys[order[0]]
  var low = first, high = first, sums = [F32(0); axes], squares = [F32(0); axes]
  for sample in 1..sample_size {
    // Steps of the golden ratio spread the sample out, and don't fall in with a repeating batch.
    these = keys[order[sample * 40_503 % 65_536 * order.size / 65_536]]
    for axis in 0..axes {
      (low[axis], high[axis]) = (min(low[axis], these[axis]), max(high[axis], these[axis]))
      offset = F32(Int(these[axis]) - Int(first[axis])) * weights[axis]
      sums[axis] += offset
      squares[axis] += offset * offset
    }
  }

  var widest = 0, most = F32(0)
  for axis in 0..axes {
    variance = squares[axis] - sums[axis] * sums[axis] / F32(sample_size)
    if variance > most { (widest, most) = (axis, variance) }
  }

  Extent { axis: widest, low: low[widest], high: high[widest] }
}

// A counting sort on the top bits of one key. Keys outside the extent go to its ends.
fn sort_roughly(keys: [Keys], extent: Extent, edit order: [u32], edit spare: [Sorting]) {
  require spare.size == order.size

  shift = ((extent.high - extent.low) / buckets).bit_width()
  var next = [u32(0); buckets]
  for at, index in order {
    bucket = min((max(keys[index][extent.axis], extent.low) - extent.low) >> shift, buckets - 1)
    spare[at] = Sorting { index, bucket }
    next[bucket] += 1
  }

  var total: u32 = 0
  for edit count in next { total += replace(edit count, total) }
  for item in spare {
    order[next[item.bucket]] = item.index
    next[item.bucket] += 1
  }
}
