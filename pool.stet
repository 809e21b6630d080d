// The search for a request's best partner, among those that are still waiting for one.

import masks
import cpu/simd512
import ./bounds { Bounds }
import ./lanes { Lane, Width, per_block }
import ./tree { Tree }

// The requests of a Tree that are still looking for a partner.
pub type Pool<N: Width> {
  blocks: List<Members>,

  // These start as the tree's, and are tightened as requests leave.
  on_blocks: List<Bounds<N>>,
  on_groups: List<Bounds<N>>,

  // A bit for each group whose blocks' bounds have changed since its own was worked out.
  loose_groups: List<u32>,

  // Space for a search to work in.
  queue: [Queued; queue_size],
  hits: [Hit<N>; queue_size + per_block],
}

// A bit for each of a block's requests that's waiting. Its bound is due to be tightened once there
// are only `loose_at` of them.
data Members { waiting: u32, loose_at: i32 }

// The blocks of a group that are still to be tried.
data Queued { group: u32, blocks: u32 }

// A block with a bit in `lanes` for each request that's at least as good as the best so far.
data Hit<N> { saved: [N; per_block], block: u32, lanes: u32 }

// A search tries the blocks that it has queued once there are this many. Until then it queues
// more, against a best saving that may be out of date.
const queue_size = 12

// Comes after every request of a batch.
pub const no_index: u32 = 0xffff_ffff

// A possible partner, and the blocks that it saves.
pub data Candidate<N> { saved: N, index: u32, slot: u32 }

inline fn members(waiting: u32) -> Members {
  Members { waiting, loose_at: if waiting == 0 { -1 } else { i32(waiting.count_ones() * 7 / 8) } }
}

pub fn Pool.new(all: Tree<N>) -> Pool<N> {
  Pool {
    blocks: List.filled_by(all.blocks.size, block => members(tree.lanes_in_use(all.size, block))),
    on_blocks: all.on_blocks,
    on_groups: all.on_groups,
    loose_groups: List.filled(all.on_groups.size, 0),
    queue: [Queued { group: 0, blocks: 0 }; queue_size],
    hits: [Hit { saved: [N.infeasible; per_block], block: 0, lanes: 0 }; queue_size + per_block],
  }
}

inline fn bit(slot: Size) -> u32 { u32(1) << (slot % per_block) }

pub inline fn Pool.has(self, slot: Size) -> Bool {
  @blocks[slot / per_block].waiting & bit(slot) != 0
}

pub inline fn Pool.remove(edit self, slot: Size) { @blocks[slot / per_block].waiting &= ~bit(slot) }

simd fn Pool.tighten_block(edit self, all: Tree<N>, block: Size) {
  simd512.enable()
  (group, waiting) = (block / per_block, @blocks[block].waiting)
  @blocks[block] = members(waiting)
  @loose_groups[group / per_block] |= bit(group)
  if waiting == 0 {
    @on_blocks[group].clear(block % per_block)
  } else {
    @on_blocks[group].set(block % per_block, bounds.around_block(all.blocks[block], waiting))
  }
}

// Searches are faster if this is called from time to time.
pub simd fn Pool.tighten_groups(edit self) {
  simd512.enable()
  for top in 0..@on_groups.size {
    lanes.each_bit(replace(edit @loose_groups[top], 0), k => {
      group = @on_blocks[top * per_block + k]
      if group.occupied == 0 {
        @on_groups[top].clear(k)
      } else {
        @on_groups[top].set(k, group.joined())
      }
    })
  }
}

// Returns the request that saves the most driving with this one, or `rival` if none beats it. Of
// those that tie, it's the earliest in the batch.
pub simd fn Pool.best_partner(
  edit self,
  all: Tree<N>,
  slot: Size,
  rival: Candidate<N>,
) -> Candidate<N> {
  one = all.lane(slot)
  var best = rival, loose: Int = -1, groups = 0, blocks = 0
  @remove(slot)
  @remove(rival.slot)
  if rival.index == no_index {
    @queue[0] = Queued { group: u32(slot / per_block / per_block), blocks: bit(slot / per_block) }
    @try_queued(all, one, 1, edit best, edit loose)
  }

  home = slot / per_block / per_block
  var top = home / per_block
  for _ in 0..@on_groups.size {
    group_hopes = @on_groups[top].most_saved(one)
    var left = (@on_groups[top].occupied
      & masks.bitmask_x32(k => group_hopes[k] >= best.saved)).rotate_right(home % per_block)
    while left != 0 {
      group = top * per_block + (left.trailing_zeros() + home) % per_block
      left &= left - 1
      hopes = @on_blocks[group].most_saved(one)
      hopeful = @on_blocks[group].occupied & masks.bitmask_x32(k => hopes[k] >= best.saved)
      @queue[groups] = Queued { group: u32(group), blocks: hopeful }
      groups += Int(hopeful != 0)
      blocks += hopeful.count_ones()
      if blocks >= queue_size {
        @try_queued(all, one, blocks, edit best, edit loose)
        (groups, blocks) = (0, 0)
        left &= masks.bitmask_x32(k => group_hopes[k] >= best.saved).rotate_right(home % per_block)
      }
    }

    top = if top + 1 == @on_groups.size { 0 } else { top + 1 }
  }

  @try_queued(all, one, blocks, edit best, edit loose)
  @blocks[slot / per_block].waiting |= bit(slot)
  @blocks[rival.slot / per_block].waiting |= bit(rival.slot)
  if loose >= 0 { @tighten_block(all, loose) }
  best
}

inline fn Pool.try_queued(
  edit self,
  all: Tree<N>,
  one: Lane<N>,
  blocks: Size,
  edit best: Candidate<N>,
  edit loose: Int,
) {
  var at = 0, hits = 0, tops = [N.infeasible; per_block]
  spare_seats = all.spare_seats(one)
  for _ in 0..blocks {
    Queued { group, blocks: left } = @queue[at]
    block = Int(group) * per_block + left.trailing_zeros()
    rest = left & (left - 1)
    @queue[at].blocks = rest
    at += Int(rest == 0)

    Members { waiting, loose_at } = @blocks[block]
    loose = if waiting.count_ones() <= loose_at { block } else { loose }
    saved = all.blocks[block].savings(one, spare_seats)
    good = waiting & masks.bitmask_x32(k => saved[k] >= best.saved)
    for k in 0..per_block {
      tops[k] = if (waiting >> k) & 1 == 1 { max(tops[k], saved[k]) } else { tops[k] }
    }

    @hits[hits] = Hit { saved, block: u32(block), lanes: good }
    hits += Int(good != 0)
  }

  if hits == 0 { return }
  var most = N.infeasible
  for k in 0..per_block { most = max(most, tops[k]) }
  var first = if most > best.saved {
    u64.max_value()
  } else {
    (u64(best.index) << 32) | u64(best.slot)
  }

  for hit in @hits[..hits] {
    lanes.each_bit(hit.lanes & masks.bitmask_x32(k => hit.saved[k] == most), k => {
      other = Int(hit.block) * per_block + k
      first = min(first, (u64(all.index(other)) << 32) | u64(other))
    })
  }

  best = Candidate { saved: most, index: u32(first >> 32), slot: u32.wrap(first) }
}
