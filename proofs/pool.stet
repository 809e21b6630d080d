// The terms in which the search for a partner is proved.

part of pool

spec fn has_slot(waiting: [u32], slot: Int) -> Bool {
  opaque

  slot >= 0 and waiting.get(slot / per_block) is some(mask) and has_bit32(mask, slot % per_block)
}

pub spec fn Pool.waits(self, slot: Int) -> Bool { has_slot(@waiting, slot) }

// Whether each waiting request is one of the tree's, and is within the pool's bounds.
pub spec fn Pool.is_of(self, all: Tree<N>) -> Bool {
  are_bounded(all, @waiting, @on_blocks, @on_groups)
}

spec fn are_bounded<N: Width>(
  all: Tree<N>,
  waiting: [u32],
  on_blocks: [Bounds<N>],
  on_groups: [Bounds<N>],
) -> Bool {
  every slot: Int {
    if has_slot(waiting, slot) {
      0 <= slot < all.size
        and all.is_under_block(on_blocks, slot)
        and all.is_under_group(on_groups, slot)
    }
  }
}

// Whether `other` is a better partner for `slot` than a candidate: it saves more, or as much and is
// earlier in the batch.
pub spec fn beats<N: Width>(all: Tree<N>, slot: Int, other: Int, best: Candidate<N>) -> Bool {
  all.saved(slot, other) > best.saved.int()
    or (all.saved(slot, other) == best.saved.int() and all.index_of(other) < best.index)
}

pub spec fn improves<N: Width>(
  all: Tree<N>,
  slot: Int,
  found: Candidate<N>,
  rival: Candidate<N>,
) -> Bool {
  found.saved.int() == all.saved(slot, found.slot)
    and found.index == all.index_of(found.slot)
    and beats(all, slot, found.slot, rival)
}

spec fn Pool.is_no_worse(
  self,
  all: Tree<N>,
  slot: Int,
  found: Candidate<N>,
  rival: Candidate<N>,
) -> Bool {
  found == rival or (@waits(found.slot) and improves(all, slot, found, rival))
}

// How far it is from `first` to `top`, going round a circle of `count`.
spec fn steps_to(top: Int, first: Int, count: Int) -> Int {
  if top >= first { top - first } else { top + count - first }
}

spec fn is_left(left: u32, home: Int, lane: Int) -> Bool {
  has_bit32(left, (lane - home).floor_mod(per_block))
}

spec fn is_queued(queue: [Queued; queue_size], from: Int, to: Int, block: Int) -> Bool {
  opaque

  block >= 0 and any at in max(from, 0)..min(to, queue_size) {
    queue[at].group == block / per_block and has_bit32(queue[at].blocks, block % per_block)
  }
}

spec fn queued_blocks(queue: [Queued; queue_size], from: Int, to: Int) -> Int {
  if 0 <= from <= to <= queue_size {
    queue[from..to].sum(entry => entry.blocks.count_ones())
  } else {
    0
  }
}

spec fn has_no_empty_entry(queue: [Queued; queue_size], from: Int, to: Int) -> Bool {
  every at in max(from, 0)..min(to, queue_size) { queue[at].blocks != 0 }
}

// Whether the queue starts with this many entries, which have this many blocks in all.
spec fn has_queued(queue: [Queued; queue_size], groups: Int, blocks: Int) -> Bool {
  0 <= groups <= queue_size
    and has_no_empty_entry(queue, 0, groups)
    and queued_blocks(queue, 0, groups) == blocks
}

proof fn clears_first_bit(mask: u32) {
  require mask != 0
  claim (mask & (mask - 1)).count_ones() == mask.count_ones() - 1
  claim every k in 0..per_block {
    has_bit32(mask & (mask - 1), k) == (has_bit32(mask, k) and k != mask.trailing_zeros())
  }
}

// Whether a hit has a bit for just those of its block's waiting requests that save at least
// `least`.
spec fn is_hit<N: Width>(all: Tree<N>, slot: Int, waiting: [u32], least: N, hit: Hit<N>) -> Bool {
  hit.lanes != 0 and all.are_savings(hit.saved, slot, hit.block) and every k in 0..per_block {
    has_bit32(hit.lanes, k)
      == (has_slot(waiting, hit.block * per_block + k) and hit.saved[k] >= least)
  }
}

// Whether each lane has the most that's saved in it by any hit, or else less than `least`.
spec fn are_most<N: Width>(most: [N; per_block], hits: [Hit<N>], least: N) -> Bool {
  (every hit in hits, k in 0..per_block {
    if has_bit32(hit.lanes, k) { hit.saved[k] <= most[k] }
  })
    and every k in 0..per_block {
      most[k] < least or any hit in hits { has_bit32(hit.lanes, k) and hit.saved[k] == most[k] }
    }
}

proof fn turns_round(mask: u32, by_lanes: masks.Lane32, k: masks.Lane32) {
  claim has_bit32(mask.rotate_right(by_lanes), (k + per_block - by_lanes) % per_block)
    == has_bit32(mask, k)
}
