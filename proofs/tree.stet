// What a Tree's slots stand for. The searches are proved in these terms.

part of tree

pub const per_group = per_block * per_block

spec fn lane_in<N: Width>(blocks: [Block<N>], slot: Int) -> Lane<Int> {
  opaque

  if 0 <= slot < blocks.size * per_block {
    ints(blocks[slot / per_block].get(slot % per_block))
  } else {
    lanes.nowhere()
  }
}

spec fn shifted(index: Int, shift: Int) -> Int {
  opaque

  if 0 <= index <= 0xffff_ffff and 0 <= shift < 64 { min(index >> shift, ranks) } else { 0 }
}

pub spec fn Tree.lane_of(self, slot: Int) -> Lane<Int> { lane_in(@blocks, slot) }

pub spec fn Tree.index_of(self, slot: Int) -> Int { @indexes.get(slot) else 0 }

pub spec fn Tree.slot_of(self, index: Int) -> Int {
  opaque

  claim if 0 <= index < @size { 0 <= result < @size and @index_of(result) == index }

  @indexes[..@size].find_where(each => each == index) else 0
}

pub spec fn Tree.rank_of(self, index: Int) -> Int { shifted(index, @rank_shift) }

// The blocks that two slots' requests save together, or `infeasible`.
pub spec fn Tree.saved(self, slot: Int, other: Int) -> Int {
  opaque

  claim result < 1 << 65

  one = @lane_of(slot)
  lanes.answer<N>(one, @lane_of(other), N.from_large(@service_seats).int() - one.seats)
}

pub spec fn Tree.are_savings(self, saved: [N; per_block], slot: Int, block: Int) -> Bool {
  opaque

  0 <= block < @blocks.size and every other in block * per_block..(block + 1) * per_block {
    saved[other % per_block].int() == @saved(slot, other)
  }
}

spec fn is_layout(indexes: [u32], size: Int) -> Bool {
  opaque

  0 <= size <= indexes.size
    and layout.has_each_once(indexes[..size])
    and layout.rises_in_blocks(indexes[..size])
    and every slot in size..indexes.size { indexes[slot] == 0 }
}

spec fn are_whole<N: Width>(blocks: [Block<N>], size: Int) -> Bool {
  opaque

  every slot in 0..size { lanes.is_whole(lane_in(blocks, slot)) }
}

// Whether a slot's request is within the bound in lane k.
pub spec fn Tree.is_under(self, sets: Bounds<N>, k: Int, slot: Int) -> Bool {
  sets.covers(k, @lane_of(slot), @rank_of(@index_of(slot)))
}

pub spec fn Tree.is_under_block(self, on_blocks: [Bounds<N>], slot: Int) -> Bool {
  on_blocks.get(slot / per_group) is some(sets)
    and @is_under(sets, slot / per_block % per_block, slot)
}

pub spec fn Tree.is_under_group(self, on_groups: [Bounds<N>], slot: Int) -> Bool {
  on_groups.get(slot / per_group / per_block) is some(sets)
    and @is_under(sets, slot / per_group % per_block, slot)
}

pub spec fn Tree.has_bounds(self) -> Bool {
  opaque

  @on_blocks.size == (@blocks.size + per_block - 1) / per_block
    and @on_groups.size == (@on_blocks.size + per_block - 1) / per_block
    and every slot in 0..@size {
      @is_under_block(@on_blocks, slot) and @is_under_group(@on_groups, slot)
    }
}

// Whether every two slots save what the plain check says of their requests.
pub spec fn Tree.stands_for(self, service: Service, requests: [Request]) -> Bool {
  opaque

  every slot in 0..@size, other in 0..@size {
    requests.get(@index_of(slot)) is some(a)
      and requests.get(@index_of(other)) is some(b)
      and lanes.is_plain_answer<N>(@saved(slot, other), service, a, b)
  }
}

proof fn Tree.saves_plainly(self, frame: Frame, requests: [Request]) {
  require frame.suits<N>(), N.from_large(@service_seats).int() == frame.service.seats
  require every slot in 0..@size {
    requests.get(@index_of(slot)) is some(request) and frame.is_lane_of(@lane_of(slot), request)
  }

  claim @stands_for(frame.service, requests)

  prove every slot in 0..@size, other in 0..@size {
    lanes.is_plain_answer<N>(
      @saved(slot, other),
      frame.service,
      requests[@index_of(slot)],
      requests[@index_of(other)],
    )
  } by {
    lanes.answers_plainly<N>(
      frame,
      @lane_of(slot),
      @lane_of(other),
      requests[@index_of(slot)],
      requests[@index_of(other)],
    )
  }
}

pub proof fn Tree.saves_as_checked(
  self,
  service: Service,
  requests: [Request],
  slot: Int,
  other: Int,
) {
  require @stands_for(service, requests), 0 <= slot < @size, 0 <= other < @size
  claim @index_of(slot) < requests.size
    and @index_of(other) < requests.size
    and max(@saved(slot, other), 0) == max(
      promises.blocks_saved(service, requests[@index_of(slot)], requests[@index_of(other)]),
      0,
    )
}

pub proof fn Tree.rises(self, slot: Int, later: Int) {
  claim if 0 <= slot <= later < @size and slot / per_block == later / per_block {
    @index_of(slot) <= @index_of(later)
  }
}

pub proof fn Tree.ranks_rise(self, index: Int, later: Int) {
  claim if 0 <= index <= later <= 0xffff_ffff { @rank_of(index) <= @rank_of(later) }
}

pub proof fn Tree.indexes_differ(self, slot: Int, other: Int) {
  claim if 0 <= slot < @size { @index_of(slot) < @size } else { @index_of(slot) == 0 }
  claim if 0 <= slot < @size and 0 <= other < @size and slot != other {
    @index_of(slot) != @index_of(other)
  }
}

// A pair that's feasible is one that the bounds' claims are about.
pub proof fn Tree.saves_in_ticks(self, slot: Int, other: Int) {
  require 0 <= slot < @size, 0 <= other < @size
  claim if @saved(slot, other) > N.infeasible.int() {
    bounds.saves_over<N>(@lane_of(slot), @lane_of(other), N.infeasible.int())
      and @saved(slot, other) == lanes.saved_in_ticks<N>(@lane_of(slot), @lane_of(other))
  }
}

pub proof fn Tree.saving_is_mutual(self, slot: Int, other: Int) {
  claim @saved(slot, other) == @saved(other, slot)
}
