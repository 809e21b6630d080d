// A batch, arranged for searching. Similar requests share a block, 32 blocks make a group, and
// there's a bound on each block and each group. A request's slot is its position in this order.

import parallel
import cpu/simd512
import ./bounds { Bound, Bounds }
import ./lanes { Block, Frame, Lane, Width, per_block }
import ./layout
import ./request { Request }

pub type Tree<N: Width> {
  pub readonly size: Size,
  pub readonly blocks: List<Block<N>>,

  // The position in the batch of each slot's request. It rises within a block, but is 0 for the
  // last one's spare lanes.
  pub readonly indexes: List<u32>,

  // Block b's bound is in lane b % 32 of item b / 32, and likewise for a group.
  pub readonly on_blocks: List<Bounds<N>>,
  pub readonly on_groups: List<Bounds<N>>,
  car_seats: N.Large,
  rank_shift: Int where 0 <= it < 64,
}

pub fn Tree.new(frame: Frame, requests: [Request], priorities: layout.Priorities) -> Tree<N> {
  var order = layout.arrange(frame, requests, priorities)
  blocks = parallel.filled_by(order.size.ceil_div(per_block), block => {
    members = order.chunk_up_to(block, per_block)
    for index in members { requests.prefetch(index) }
    Block<N>.new(members.size, k => frame.lane(requests[members[k]]))
  })

  order.grow_to(blocks.size * per_block, 0)
  var made = Tree {
    size: requests.size,
    blocks,
    indexes: order,
    on_blocks: [],
    on_groups: [],
    car_seats: N.large(frame.service.seats),
    rank_shift: (requests.size / ranks).bit_width(),
  }

  made.add_bounds()
  made
}

simd fn Tree.add_bounds(edit self) {
  simd512.enable()
  @on_blocks.grow_to(@blocks.size.ceil_div(per_block), Bounds.new())
  for block in 0..@blocks.size {
    @on_blocks[block / per_block].set(block % per_block, @bound(block, lanes_in_use(@size, block)))
  }

  @on_groups.grow_to(@on_blocks.size.ceil_div(per_block), Bounds.new())
  for group in 0..@on_blocks.size {
    @on_groups[group / per_block].set(group % per_block, @on_blocks[group].joined())
  }
}

// The bound on those of a block's requests that have a bit in `which`.
pub inline fn Tree.bound(self, block: Size, which: u32) -> Bound<N> {
  first = @index(block * per_block + which.trailing_zeros())
  bounds.around_block(@blocks[block], which, @rank(first))
}

const ranks = 2048

// An index cut down to fit a lane. A later index never has a lower rank, even one past the batch.
pub inline fn Tree.rank(self, index: u32) -> N {
  N.from_small(N.small(min(Int(index) >> @rank_shift, ranks)))
}

// A bit for each lane of a block that has a request.
pub fn lanes_in_use(size: Size, block: Size) -> u32 {
  u32((1 << min(size - block * per_block, per_block)) - 1)
}

pub inline fn Tree.lane(self, slot: Size) -> Lane<N> {
  @blocks[slot / per_block].get(slot % per_block)
}

pub inline fn Tree.index(self, slot: Size) -> u32 { @indexes[slot] }

pub inline fn Tree.spare_seats(self, one: Lane<N>) -> N { N.from_large(@car_seats) - one.seats }

// The slot of each request.
pub fn Tree.slots(self) -> List<u32> {
  var slots = List.filled(@size, u32(0))
  for slot, index in @indexes[..@size] { slots[index] = u32(slot) }
  slots
}
