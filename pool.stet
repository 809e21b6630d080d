// The search for a request's best partner, among those that are still waiting for one.

part proofs/pool

import masks
import cpu/simd512
import ./bounds { Bounds }
import ./lanes { Lane, Width, each_bit, ints, per_block }
import ./tree { Hit, Tree, per_group }

// The requests of a Tree that are still looking for a partner.
pub type Pool<N: Width> {
  // For each block, a bit for each request that's waiting.
  waiting: List<u32>,

  // A block's bound is due to be tightened once it has fewer requests than this.
  loose_below: List<u32>,

  // These start as the tree's, and are tightened as requests leave.
  on_blocks: List<Bounds<N>>,
  on_groups: List<Bounds<N>>,

  // A bit for each group that has been searched since the bounds were last tightened.
  searched: List<u32>,

  // Space for a search to work in. A hit has a bit for each request that's at least as good as the
  // best so far.
  queue: [Queued; queue_size],
  hits: [Hit<N>; queue_size + per_block],
}

// The blocks of a group that are still to be tried.
data Queued { group: u32, blocks: u32 }

// A search tries the blocks that it has queued once there are this many. Until then it queues
// more, against a best saving that may be out of date.
const queue_size = 12

// Comes after every request of a batch.
pub const no_index: u32 = 0xffff_ffff

// A possible partner, and the blocks that it saves.
pub data Candidate<N> { saved: N, index: u32, slot: u32 }

internal fn Pool.new(all: Tree<N>) -> Pool<N> {
  proved require all.has_bounds()
  claim result.is_of(all)
  claim every slot in 0..all.size { result.waits(slot) }

  var waiting = List.filled_by(all.blocks.size, block => tree.lanes_in_use(all.size, block))
  waiting.grow_to(all.on_blocks.size * per_block, 0)
  Pool {
    loose_below: waiting.map(threshold),
    waiting,
    on_blocks: all.on_blocks,
    on_groups: all.on_groups,
    searched: List.filled(all.on_groups.size, 0),
    queue: [Queued { group: 0, blocks: 0 }; queue_size],
    hits: [Hit { saved: [N.infeasible; per_block], block: 0, lanes: 0 }; queue_size + per_block],
  }
}

inline fn bit(slot: Size) -> u32 {
  claim every k in 0..per_block { has_bit32(result, k) == (k == slot % per_block) }

  u32(1) << (slot % per_block)
}

pub inline fn Pool.has(self, slot: Size) -> Bool {
  claim result == @waits(slot)

  @waiting[slot / per_block] & bit(slot) != 0
}

pub inline fn Pool.remove(edit self, slot: Size) {
  claim every other: Int { @waits(other) == ((old self).waits(other) and other != slot) }
  claim every all: Tree<N> {
    if (old self).is_of(all) { @is_of(all) }
  }

  @waiting[slot / per_block] &= ~bit(slot)
}

inline fn Pool.put_back(edit self, slot: Size) {
  claim every other: Int { @waits(other) == ((old self).waits(other) or other == slot) }

  @waiting[slot / per_block] |= bit(slot)
}

// Bounds are worked out again when an eighth of their requests have gone.
fn threshold(waiting: u32) -> u32 { u32((waiting.count_ones() * 7 + 8) / 8 * Int(waiting != 0)) }

// Shrinks the bounds that searches have been using to the requests that are left. It changes no
// answer, but searches slow down unless it's called from time to time.
internal simd fn Pool.tighten(edit self, all: Tree<N>) {
  proved require @is_of(all)
  claim @is_of(all) and @waiting == old @waiting

  simd512.enable()
  for top in 0..@on_groups.size {
    each_bit(replace(edit @searched[top], 0), at => {
      invariant @is_of(all)

      group = top * per_block + at
      waiting = @waiting.chunk(group, per_block)
      edit loose_below = @loose_below.chunk(group, per_block)
      loose = masks.bitmask_x32(k => u32(waiting[k].count_ones()) < loose_below[k])
      if loose == 0 { return }

      edit on_blocks = @on_blocks[group]
      each_bit(loose, k => all.blocks.prefetch(group * per_block + k))
      each_bit(loose, k => {
        invariant every slot in 0..all.size {
          if slot / per_group == group and has_slot(@waiting, slot) {
            all.is_under(on_blocks, slot / per_block % per_block, slot)
          }
        }

        loose_below[k] = threshold(waiting[k])
        if waiting[k] == 0 {
          on_blocks.clear(k)
        } else {
          on_blocks.set(k, all.bound(group * per_block + k, waiting[k]))
        }
      })

      if on_blocks.occupied == 0 {
        @on_groups[top].clear(at)
      } else {
        @on_groups[top].set(at, on_blocks.joined())
      }
    })
  }
}

// Returns the request that saves the most driving with this one, or `rival` if none beats it. Of
// those that tie, it's the earliest in the batch. Both have to be waiting.
internal simd fn Pool.best_partner(
  edit self,
  all: Tree<N>,
  slot: Size,
  rival: Candidate<N>,
) -> Candidate<N> {
  proved require @is_of(all) and @waits(slot) and @waits(rival.slot) and rival.saved > 0
  claim @is_of(all) and every other: Int { @waits(other) == (old self).waits(other) }
  claim result == rival
    or (@waits(result.slot)
      and result.slot != slot
      and result.slot != rival.slot
      and improves(all, slot, result, rival))
  claim every other in 0..all.size {
    if @waits(other) and other != slot and other != rival.slot {
      not beats(all, slot, other, result)
    }
  }

  // Neither of these can beat the rival, so they step out until the search is over.
  @remove(slot)
  @remove(rival.slot)
  best = @search(all, slot, rival)
  @put_back(slot)
  @put_back(rival.slot)
  best
}

inline fn Pool.search(edit self, all: Tree<N>, slot: Size, rival: Candidate<N>) -> Candidate<N> {
  proved require @is_of(all) and slot < all.size and rival.saved > 0
  proved require slot / per_group / per_block < @on_groups.size
  claim @is_no_worse(all, slot, result, rival)
  claim every other in 0..all.size {
    if @waits(other) { not beats(all, slot, other, result) }
  }

  one = all.lane(slot)
  var best = rival, groups = 0, blocks = 0

  // The sooner a good partner is found, the more it rules out. So this starts close to home.
  home = slot / per_block / per_block
  if rival.index == no_index {
    @queue[0] = Queued { group: u32(home), blocks: bit(slot / per_block) }
    @try_queued(all, one, proof_only(slot), proof_only(1), 1, edit best)
  }

  var top = home / per_block, rank = all.rank(best.index)
  for done in 0..@on_groups.size {
    invariant done == @on_groups.size or steps_to(top, home / per_block, @on_groups.size) == done

    // Any request that beats the best so far is queued, or under bounds that are yet to be tried.
    invariant every other in 0..all.size {
      if @waits(other) and beats(all, slot, other, best) {
        is_queued(@queue, 0, groups, other / per_block)
          or steps_to(other / per_group / per_block, home / per_block, @on_groups.size) >= done
      }
    }

    group_hopes = @on_groups[top].most_saved(one)
    var left = from_home(
      contenders(all, one, proof_only(slot), @on_groups[top], group_hopes, best, rank),
      home,
    )
    while left != 0 {
      invariant @is_no_worse(all, slot, best, rival) and rank.int() == all.rank_of(best.index)
      invariant every other in 0..all.size {
        if @waits(other) and beats(all, slot, other, best) {
          is_queued(@queue, 0, groups, other / per_block)
            or steps_to(other / per_group / per_block, home / per_block, @on_groups.size) > done
            or (other / per_group / per_block == top
              and is_left(left, home, other / per_group % per_block))
        }
      }

      group = top * per_block + take_next(edit left, home)
      @searched[top] |= bit(group)
      hopes = @on_blocks[group].most_saved(one)
      hopeful = contenders(all, one, proof_only(slot), @on_blocks[group], hopes, best, rank)
      enqueue(edit @queue, edit groups, edit blocks, Queued { group: u32(group), blocks: hopeful })
      if blocks >= queue_size {
        @try_queued(all, one, proof_only(slot), proof_only(groups), blocks, edit best)
        (groups, blocks, rank) = (0, 0, all.rank(best.index))
        left &= from_home(
          contenders(all, one, proof_only(slot), @on_groups[top], group_hopes, best, rank),
          home,
        )
      }
    }

    top = if top + 1 == @on_groups.size { 0 } else { top + 1 }
  }

  @try_queued(all, one, proof_only(slot), proof_only(groups), blocks, edit best)
  best
}

// A bit for each of 32 sets that may have a request that beats the best so far. Here and below,
// `slot` only tells the proof whose partner is sought, and isn't compiled.
inline fn contenders<N: Width>(
  all: Tree<N>,
  one: Lane<N>,
  slot: ProofOnly<Size>,
  sets: Bounds<N>,
  hopes: [N; per_block],
  best: Candidate<N>,
  rank: N,
) -> u32 {
  proved require slot < all.size and ints(one) == all.lane_of(slot)
  proved require sets.are_hopes(hopes, all.lane_of(slot))
  proved require best.saved > 0 and rank.int() == all.rank_of(best.index)
  claim every other in 0..all.size, k in 0..per_block {
    if all.is_under(sets, k, other) and beats(all, slot, other, best) { has_bit32(result, k) }
  } by {
    all.ranks_rise(all.index_of(other), best.index)
  }

  sets.may_beat(hopes, best.saved, rank) & sets.may_fit(all.spare_seats(one))
}

// Turns a mask of groups round, so that its lowest bit is for the one in home's lane.
inline fn from_home(groups: u32, home: Size) -> u32 {
  claim every k in 0..per_block { is_left(result, home, k) == has_bit32(groups, k) } by {
    turns_round(groups, home % per_block, k)
  }

  groups.rotate_right(home % per_block)
}

// Removes the first group from such a mask, and returns its lane.
inline fn take_next(edit left: u32, home: Size) -> masks.Lane32 {
  proved require left != 0
  claim every k in 0..per_block {
    if k != result and is_left(old left, home, k) { is_left(left, home, k) }
  }

  lane = (left.trailing_zeros() + home) % per_block
  left &= left - 1
  lane
}

// Adds to the queue without a branch. An entry with no blocks is written over by the next.
inline fn enqueue(
  edit queue: [Queued; queue_size],
  edit groups: Int,
  edit blocks: Int,
  entry: Queued,
) {
  proved require has_queued(queue, groups, blocks)
  claim has_queued(queue, groups, blocks)
  claim every block: Int {
    if is_queued(old queue, 0, old groups, block) { is_queued(queue, 0, groups, block) }
  }

  claim every block in entry.group * per_block..(entry.group + 1) * per_block {
    if has_bit32(entry.blocks, block % per_block) { is_queued(queue, 0, groups, block) }
  }

  queue[groups] = entry
  groups += Int(entry.blocks != 0)
  blocks += entry.blocks.count_ones()
}

// Takes the next block off the queue.
inline fn dequeue(edit queue: [Queued; queue_size], edit at: Int, groups: ProofOnly<Int>) -> Size {
  proved require 0 <= at <= groups <= queue_size
    and queued_blocks(queue, at, groups) > 0
    and has_no_empty_entry(queue, at, groups)
  claim 0 <= at <= groups and has_no_empty_entry(queue, at, groups)
  claim queued_blocks(queue, at, groups) == queued_blocks(old queue, old at, groups) - 1
  claim every block: Int {
    if block != result and is_queued(old queue, old at, groups, block) {
      is_queued(queue, at, groups, block)
    }
  }

  Queued { group, blocks: left } = queue[at]
  rest = left & (left - 1)
  proof clears_first_bit(left)
  queue[at].blocks = rest
  at += Int(rest == 0)
  Int(group) * per_block + left.trailing_zeros()
}

// Tries `one` against this many blocks from the queue. Nothing in the first loop branches on what
// it finds, so the processor can work on several blocks at once.
inline fn Pool.try_queued(
  edit self,
  all: Tree<N>,
  one: Lane<N>,
  slot: ProofOnly<Size>,
  groups: ProofOnly<Int>,
  blocks: Size,
  edit best: Candidate<N>,
) {
  proved require @is_of(all) and slot < all.size and ints(one) == all.lane_of(slot)
  proved require has_queued(@queue, groups, blocks) and best.saved > 0
  claim @is_no_worse(all, slot, best, old best)
  claim every other in 0..all.size {
    if @waits(other) and is_queued(old @queue, 0, groups, other / per_block) {
      not beats(all, slot, other, best)
    }
  }

  var at = 0, hits = 0, most_by_lane = [N.infeasible; per_block]
  for done in 0..blocks {
    invariant 0 <= at <= groups
      and has_no_empty_entry(@queue, at, groups)
      and queued_blocks(@queue, at, groups) == blocks - done
    invariant 0 <= hits <= @hits.size
      and every hit in @hits[..hits] { is_hit(all, slot, @waiting, best.saved, hit) }
    invariant are_most(most_by_lane, @hits[..hits], best.saved)
    invariant every other in 0..all.size {
      if @waits(other)
          and is_queued(old @queue, 0, groups, other / per_block)
          and all.saved(slot, other) >= best.saved.int() {
        is_queued(@queue, at, groups, other / per_block)
          or any hit in @hits[..hits] { hit.block == other / per_block }
      }
    }

    block = dequeue(edit @queue, edit at, groups)
    waiting = @waiting[block]
    saved = all.savings(block, one)
    spec before = most_by_lane
    for k in 0..per_block {
      invariant every j in 0..per_block {
        most_by_lane[j]
          == if j < k and has_bit32(waiting, j) { max(before[j], saved[j]) } else { before[j] }
      }

      so_far = most_by_lane[k]
      most_by_lane[k] = if (waiting >> k) & 1 == 1 { max(so_far, saved[k]) } else { so_far }
    }

    good = waiting & masks.bitmask_x32(k => saved[k] >= best.saved)
    prove every k in 0..per_block {
      has_bit32(good, k) == (has_bit32(waiting, k) and saved[k] >= best.saved)
    }

    @hits[hits] = Hit { saved, block: u32(block), lanes: good }
    prove if good != 0 { is_hit(all, slot, @waiting, best.saved, @hits[hits]) }
    prove every other in 0..all.size {
      if other / per_block == block
          and @waits(other)
          and all.saved(slot, other) >= best.saved.int() {
        has_bit32(good, other % per_block)
      }
    }

    hits += Int(good != 0)
  }

  prove at == groups
  if hits == 0 { return }
  var most = N.infeasible
  for k in 0..per_block {
    invariant (every j in 0..k { most_by_lane[j] <= most })
      and (most == N.infeasible or any j in 0..k { most_by_lane[j] == most })

    most = max(most, most_by_lane[k])
  }

  prove has_bit32(@hits[0].lanes, @hits[0].lanes.trailing_zeros())
  take_earliest(all, proof_only(slot), proof_only(@waiting), @hits[..hits], most, edit best)
}

// Makes `best` the earliest request of those that save the most.
inline fn take_earliest<N: Width>(
  all: Tree<N>,
  slot: ProofOnly<Size>,
  waiting: ProofOnly<List<u32>>,
  hits: [Hit<N>],
  most: N,
  edit best: Candidate<N>,
) {
  proved require every other: Int {
    if has_slot(waiting, other) { 0 <= other < all.size }
  }

  proved require every hit in hits { is_hit(all, slot, waiting, best.saved, hit) }
  proved require every hit in hits, k in 0..per_block {
    if has_bit32(hit.lanes, k) { hit.saved[k] <= most }
  }

  proved require any hit in hits, k in 0..per_block {
    has_bit32(hit.lanes, k) and hit.saved[k] == most
  }

  claim best == old best or (has_slot(waiting, best.slot) and improves(all, slot, best, old best))
  claim every hit in hits, other in 0..all.size {
    if other / per_block == hit.block and has_slot(waiting, other) {
      not beats(all, slot, other, best)
    }
  }

  if most > best.saved { best = Candidate { ..best, saved: most, index: no_index } }
  for done, hit in hits {
    invariant best.saved == most >= old best.saved
    invariant best == old best
      or (best.index == no_index and most > old best.saved)
      or (has_slot(waiting, best.slot) and improves(all, slot, best, old best))
    invariant every earlier in hits[..done], k in 0..per_block {
      if has_bit32(earlier.lanes, k) and earlier.saved[k] == most {
        best.index <= all.index_of(earlier.block * per_block + k) and best.index < no_index
      }
    }

    tied = hit.lanes & masks.bitmask_x32(k => hit.saved[k] == most)
    prove every k in 0..per_block {
      has_bit32(tied, k) == (has_bit32(hit.lanes, k) and hit.saved[k] == most)
    }

    // A block's first lane is its earliest request.
    other = Int(hit.block) * per_block + tied.trailing_zeros() % per_block
    index = if tied == 0 { no_index } else { all.index(other) }
    prove if tied != 0 {
      has_bit32(tied, other % per_block)
        and has_slot(waiting, other)
        and all.saved(slot, other) == most.int()
        and index < no_index
    } by {
      all.indexes_differ(other, other)
    }

    prove every k in 0..per_block {
      if has_bit32(tied, k) { index <= all.index_of(hit.block * per_block + k) }
    } by {
      all.rises(other, hit.block * per_block + k)
    }

    (best.slot, best.index) =
      (if index < best.index { u32(other) } else { best.slot }, min(index, best.index))
  }
}
