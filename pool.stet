// The search for a request's best partner, among those that are still waiting for one.

import masks
import cpu/simd512
import ./bounds { Bounds }
import ./lanes { Lane, Width, each_bit, per_block }
import ./tree { Tree }

// The requests of a Tree that are still looking for a partner.
pub type Pool<N: Width> {
  // For each block, a bit for each request that's waiting.
  waiting: List<u32>,

  // A block's bound is due to be tightened once it has fewer requests than this.
  loose_below: List<u32>,

  // These start as the tree's, and are tightened as requests leave.
  on_blocks: List<Bounds<N>>,
  on_groups: List<Bounds<N>>,

  // A bit for each group that has been searched since the bounds were last tightened.
  searched: List<u32>,

  // Space for a search to work in.
  queue: [Queued; queue_size],
  hits: [Hit<N>; queue_size + per_block],
}

// The blocks of a group that are still to be tried.
data Queued { group: u32, blocks: u32 }

// A block with a bit in `lanes` for each request that's at least as good as the best so far.
data Hit<N> { saved: [N; per_block], block: u32, lanes: u32 }

// A search tries the blocks that it has queued once there are this many. Until then it queues
// more, against a best saving that may be out of date.
const queue_size = 12

// Comes after every request of a batch.
pub const no_index: u32 = 0xffff_ffff

// A possible partner, and the blocks that it saves.
pub data Candidate<N> { saved: N, index: u32, slot: u32 }

pub fn Pool.new(all: Tree<N>) -> Pool<N> {
  var waiting = List.filled_by(all.blocks.size, block => tree.lanes_in_use(all.size, block))
  waiting.grow_to(all.on_blocks.size * per_block, 0)
  Pool {
    loose_below: waiting.map(threshold),
    waiting,
    on_blocks: all.on_blocks,
    on_groups: all.on_groups,
    searched: List.filled(all.on_groups.size, 0),
    queue: [Queued { group: 0, blocks: 0 }; queue_size],
    hits: [Hit { saved: [N.infeasible; per_block], block: 0, lanes: 0 }; queue_size + per_block],
  }
}

inline fn bit(slot: Size) -> u32 { u32(1) << (slot % per_block) }

pub inline fn Pool.has(self, slot: Size) -> Bool { @waiting[slot / per_block] & bit(slot) != 0 }

pub inline fn Pool.remove(edit self, slot: Size) { @waiting[slot / per_block] &= ~bit(slot) }

// Bounds are worked out again when an eighth of their requests have gone.
fn threshold(waiting: u32) -> u32 { u32((waiting.count_ones() * 7 + 8) / 8 * Int(waiting != 0)) }

// Shrinks the bounds that searches have been using to the requests that are left. It changes no
// answer, but searches slow down unless it's called from time to time.
pub simd fn Pool.tighten(edit self, all: Tree<N>) {
  simd512.enable()
  for top in 0..@on_groups.size {
    each_bit(replace(edit @searched[top], 0), at => {
      group = top * per_block + at
      waiting = @waiting.chunk(group, per_block)
      edit loose_below = @loose_below.chunk(group, per_block)
      loose = masks.bitmask_x32(k => u32(waiting[k].count_ones()) < loose_below[k])
      if loose == 0 { return }

      edit on_blocks = @on_blocks[group]
      each_bit(loose, k => all.blocks.prefetch(group * per_block + k))
      each_bit(loose, k => {
        loose_below[k] = threshold(waiting[k])
        if waiting[k] == 0 {
          on_blocks.clear(k)
        } else {
          on_blocks.set(k, all.bound(group * per_block + k, waiting[k]))
        }
      })

      if on_blocks.occupied == 0 {
        @on_groups[top].clear(at)
      } else {
        @on_groups[top].set(at, on_blocks.joined())
      }
    })
  }
}

// Returns the request that saves the most driving with this one, or `rival` if none beats it. Of
// those that tie, it's the earliest in the batch. Both have to be waiting.
pub simd fn Pool.best_partner(
  edit self,
  all: Tree<N>,
  slot: Size,
  rival: Candidate<N>,
) -> Candidate<N> {
  one = all.lane(slot)
  var best = rival, groups = 0, blocks = 0

  // Neither of these can beat the rival, so they step out until the search is over.
  @remove(slot)
  @remove(rival.slot)

  // The sooner a good partner is found, the more it rules out. So this starts close to home.
  home = slot / per_block / per_block
  if rival.index == no_index {
    @queue[0] = Queued { group: u32(home), blocks: bit(slot / per_block) }
    @try_queued(all, one, 1, edit best)
  }

  var top = home / per_block, rank = all.rank(best.index)
  for _ in 0..@on_groups.size {
    group_hopes = @on_groups[top].most_saved(one)
    var left =
      @on_groups[top].may_beat(group_hopes, best.saved, rank).rotate_right(home % per_block)
    while left != 0 {
      group = top * per_block + (left.trailing_zeros() + home) % per_block
      left &= left - 1
      @searched[top] |= bit(group)
      hopeful = @on_blocks[group].may_beat(@on_blocks[group].most_saved(one), best.saved, rank)
      @queue[groups] = Queued { group: u32(group), blocks: hopeful }
      groups += Int(hopeful != 0)
      blocks += hopeful.count_ones()
      if blocks >= queue_size {
        @try_queued(all, one, blocks, edit best)
        (groups, blocks, rank) = (0, 0, all.rank(best.index))
        left &= @on_groups[top].may_beat(group_hopes, best.saved, rank)
          .rotate_right(home % per_block)
      }
    }

    top = if top + 1 == @on_groups.size { 0 } else { top + 1 }
  }

  @try_queued(all, one, blocks, edit best)
  @waiting[slot / per_block] |= bit(slot)
  @waiting[rival.slot / per_block] |= bit(rival.slot)
  best
}

// Tries `one` against this many blocks from the queue. Nothing in the first loop branches on what
// it finds, so the processor can work on several blocks at once.
inline fn Pool.try_queued(
  edit self,
  all: Tree<N>,
  one: Lane<N>,
  blocks: Size,
  edit best: Candidate<N>,
) {
  var at = 0, hits = 0, most_by_lane = [N.infeasible; per_block]
  spare_seats = all.spare_seats(one)
  for _ in 0..blocks {
    Queued { group, blocks: left } = @queue[at]
    block = Int(group) * per_block + left.trailing_zeros()
    rest = left & (left - 1)
    @queue[at].blocks = rest
    at += Int(rest == 0)

    waiting = @waiting[block]
    saved = all.blocks[block].savings(one, spare_seats)
    for k in 0..per_block {
      so_far = most_by_lane[k]
      most_by_lane[k] = if (waiting >> k) & 1 == 1 { max(so_far, saved[k]) } else { so_far }
    }

    good = waiting & masks.bitmask_x32(k => saved[k] >= best.saved)
    @hits[hits] = Hit { saved, block: u32(block), lanes: good }
    hits += Int(good != 0)
  }

  if hits == 0 { return }
  var most = N.infeasible
  for k in 0..per_block { most = max(most, most_by_lane[k]) }
  if most > best.saved { best = Candidate { ..best, saved: most, index: no_index } }
  for hit in @hits[..hits] {
    tied = hit.lanes & masks.bitmask_x32(k => hit.saved[k] == most)

    // A block's first lane is its earliest request.
    other = Int(hit.block) * per_block + tied.trailing_zeros() % per_block
    index = if tied == 0 { no_index } else { all.index(other) }
    (best.slot, best.index) =
      (if index < best.index { u32(other) } else { best.slot }, min(index, best.index))
  }
}
