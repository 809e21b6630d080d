// A batch, arranged for searching. Similar requests share a block, 32 blocks make a group, and
// there's a bound on each block and each group. A request's slot is its position in this order.

part proofs/tree

import cpu/simd512
import ./bounds { Bound, Bounds }
import ./lanes { Block, Frame, Lane, Width, ints, per_block }
import ./layout
import ./promises
import ./request { Request, Service }

pub type Tree<N: Width> {
  pub readonly size: Size,
  pub readonly blocks: List<Block<N>>,

  // The position in the batch of each slot's request. It rises within a block, but is 0 for the
  // last one's spare lanes.
  pub readonly indexes: List<u32>,

  // Block b's bound is in lane b % 32 of item b / 32, and likewise for a group.
  pub readonly on_blocks: List<Bounds<N>>,
  pub readonly on_groups: List<Bounds<N>>,
  service_seats: N.Large,
  rank_shift: Int where 0 <= it < 64,
}
  claim @size <= most_requests and @blocks.size == (@size + per_block - 1) / per_block
  claim @indexes.size == @blocks.size * per_block and is_layout(@indexes, @size)
  claim are_whole(@blocks, @size)

// What one request saves with each of a block's, and a bit in `lanes` for each that a search wants.
pub data Hit<N> { saved: [N; per_block], block: u32, lanes: u32 }

// Every index fits a u32, and leaves its greatest value free.
const most_requests = 0xffff_ffff

internal fn Tree.new(frame: Frame, requests: [Request], priorities: layout.Priorities) -> Tree<N> {
  require requests.size <= most_requests
  proved require frame.suits<N>() and every request in requests { frame.covers(request) }
  claim result.size == requests.size and result.has_bounds()
  claim result.stands_for(frame.service, requests)

  var order = layout.arrange(frame, requests, priorities)

  // An importer can't prove the claims if this is a `parallel.filled_by`, whose closure may panic.
  var blocks = List.filled(order.size.ceil_div(per_block), Block<N>.blank())
  blocks.parallel_each((at, edit block) => {
    invariant every slot in 0..min(at * per_block, order.size) {
      frame.is_lane_of(lane_in(blocks, slot), requests[order[slot]])
    }

    block.fill(frame, requests, order.chunk_up_to(at, per_block))
  })

  order.grow_to(blocks.size * per_block, 0)
  var made = Tree {
    size: requests.size,
    blocks,
    indexes: order,
    on_blocks: [],
    on_groups: [],
    service_seats: N.large(frame.service.seats),
    rank_shift: (requests.size / ranks).bit_width(),
  }

  made.add_bounds()
  proof made.saves_plainly(frame, requests)
  made
}

simd fn Tree.add_bounds(edit self) {
  proved require @on_blocks.is_empty() and @on_groups.is_empty()
  claim @has_bounds()

  simd512.enable()
  @on_blocks.grow_to(@blocks.size.ceil_div(per_block), Bounds.new())
  for block in 0..@blocks.size {
    invariant every slot in 0..min(block * per_block, @size) { @is_under_block(@on_blocks, slot) }

    @on_blocks[block / per_block].set(block % per_block, @bound(block, lanes_in_use(@size, block)))
  }

  @on_groups.grow_to(@on_blocks.size.ceil_div(per_block), Bounds.new())
  for group in 0..@on_blocks.size {
    invariant every slot in 0..min(group * per_group, @size) { @is_under_group(@on_groups, slot) }

    @on_groups[group / per_block].set(group % per_block, @on_blocks[group].joined())
  }
}

// The bound on those of a block's requests that have a bit in `which`.
pub inline fn Tree.bound(self, block: Size, which: u32) -> Bound<N> {
  claim every slot in 0..@size {
    if slot / per_block == block and has_bit32(which, slot % per_block) {
      result.covers(@lane_of(slot), @rank_of(@index_of(slot)))
    }
  } by {
    // A block's first lane is its earliest request, and so has its lowest rank.
    @rises(block * per_block + which.trailing_zeros(), slot)
  }

  first = @index(block * per_block + which.trailing_zeros())
  bounds.around_block(@blocks[block], which, @rank(first))
}

const ranks = 2048

// An index cut down to fit a lane. A later index never has a lower rank, even one past the batch.
pub inline fn Tree.rank(self, index: u32) -> N {
  claim result.int() == @rank_of(index)

  N.from_small(N.small(min(Int(index) >> @rank_shift, ranks)))
}

// A bit for each lane of a block that has a request.
pub fn lanes_in_use(size: Size, block: Size) -> u32 {
  claim every k in 0..per_block { has_bit32(result, k) == (block * per_block + k < size) }

  u32((1 << min(size - block * per_block, per_block)) - 1)
}

pub inline fn Tree.lane(self, slot: Size) -> Lane<N> {
  claim ints(result) == @lane_of(slot)

  @blocks[slot / per_block].get(slot % per_block)
}

pub inline fn Tree.index(self, slot: Size) -> u32 { @indexes[slot] }

// How many of the service's seats are left once a request's party has theirs.
pub inline fn Tree.spare_seats(self, one: Lane<N>) -> N { N.from_large(@service_seats) - one.seats }

// What one request saves with each of a block's.
pub inline fn Tree.savings(self, block: Size, one: Lane<N>) -> [N; per_block] {
  claim every slot in 0..@size {
    if ints(one) == @lane_of(slot) { @are_savings(result, slot, block) }
  } by {
    prove every k in 0..per_block {
      @lane_of(block * per_block + k) == ints(@blocks[block].get(k))
    }
  }

  @blocks[block].savings(one, @spare_seats(one))
}

// The slot of each request.
pub fn Tree.slots(self) -> List<u32> {
  claim result.size == @size
  claim every index, slot in result { slot < @size and @index_of(slot) == index }

  var slots = List.filled(@size, u32(0))
  for slot, index in @indexes[..@size] { slots[index] = u32(slot) }
  slots
}
