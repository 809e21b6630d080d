// A batch, arranged for searching. Similar requests share a block, 32 blocks make a group, and
// there's a bound on each block and each group. A request's slot is its position in this order.

import parallel
import ./bounds { Bounds }
import ./lanes { Block, Frame, Lane, Width, per_block }
import ./layout
import ./request { Request }

pub type Tree<N: Width> {
  pub readonly size: Size,
  pub readonly blocks: List<Block<N>>,

  // The position in the batch of each slot's request. It's 0 for the last block's spare lanes.
  pub readonly indexes: List<u32>,

  // Block b's bound is in lane b % 32 of item b / 32, and likewise for a group.
  pub readonly on_blocks: List<Bounds<N>>,
  pub readonly on_groups: List<Bounds<N>>,
  car_seats: N.Large,
}

pub fn Tree.new(frame: Frame, requests: [Request], priorities: layout.Priorities) -> Tree<N> {
  var order = layout.arrange(frame, requests, priorities)
  blocks = parallel.filled_by(order.size.ceil_div(per_block), block => {
    members = order.chunk_up_to(block, per_block)
    for index in members { requests.prefetch(index) }
    Block<N>.new(members.size, k => frame.lane(requests[members[k]]))
  })

  size = requests.size
  order.grow_to(blocks.size * per_block, 0)
  on_blocks =
    List.filled_by(blocks.size.ceil_div(per_block), group => bound_blocks(blocks, size, group))
  on_groups = on_blocks.chunks(per_block).map(groups => bound_groups(groups))
  Tree {
    size,
    blocks,
    indexes: order,
    on_blocks,
    on_groups,
    car_seats: N.large(frame.service.seats),
  }
}

simd fn bound_blocks<N: Width>(blocks: [Block<N>], size: Size, group: Size) -> Bounds<N> {
  var made = Bounds<N>.new()
  for k, block in blocks[group * per_block..].first_items(per_block) {
    made.set(k, bounds.around_block(block, lanes_in_use(size, group * per_block + k)))
  }

  made
}

simd fn bound_groups<N: Width>(groups: [Bounds<N>]) -> Bounds<N> {
  var made = Bounds<N>.new()
  for k, group in groups { made.set(k, group.joined()) }
  made
}

// A bit for each lane of a block that has a request.
pub fn lanes_in_use(size: Size, block: Size) -> u32 {
  u32((1 << min(size - block * per_block, per_block)) - 1)
}

pub inline fn Tree.lane(self, slot: Size) -> Lane<N> {
  @blocks[slot / per_block].get(slot % per_block)
}

pub inline fn Tree.index(self, slot: Size) -> u32 { @indexes[slot] }

pub inline fn Tree.spare_seats(self, one: Lane<N>) -> N { N.from_large(@car_seats) - one.seats }

// The slot of each request.
pub fn Tree.slots(self) -> List<u32> {
  var slots = List.filled(@size, u32(0))
  for slot, index in @indexes[..@size] { slots[index] = u32(slot) }
  slots
}
