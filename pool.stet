// The search for a request's best partner, among those that are still waiting for one.

import hint
import masks
import cpu/simd512
import ./bounds { Bounds }
import ./lanes { Lane, Width, per_block }
import ./tree { Tree }

// The requests of a Tree that are still looking for a partner.
pub type Pool<N: Width> {
  blocks: List<Members>,

  // These start as the tree's, and are tightened as requests leave.
  on_blocks: List<Bounds<N>>,
  on_groups: List<Bounds<N>>,
}

// A bit for each of a block's requests that's waiting, and for each that its bound covers.
data Members { waiting: u32, bounded: u32 }

// Comes after every request of a batch.
pub const no_index: u32 = 0xffff_ffff

// A possible partner, and the blocks that it saves.
pub data Candidate<N> { saved: N, index: u32, slot: u32 }

pub fn Pool.new(all: Tree<N>) -> Pool<N> {
  blocks = List.filled_by(all.blocks.size, block => {
    in_use = tree.lanes_in_use(all.size, block)
    Members { waiting: in_use, bounded: in_use }
  })

  Pool { blocks, on_blocks: all.on_blocks, on_groups: all.on_groups }
}

inline fn bit(slot: Size) -> u32 { u32(1) << (slot % per_block) }

pub inline fn Pool.has(self, slot: Size) -> Bool {
  @blocks[slot / per_block].waiting & bit(slot) != 0
}

pub inline fn Pool.remove(edit self, slot: Size) { @blocks[slot / per_block].waiting &= ~bit(slot) }

simd fn Pool.tighten(edit self, all: Tree<N>, block: Size) {
  hint.no_inline()
  simd512.enable()
  (group, waiting) = (block / per_block, @blocks[block].waiting)
  @blocks[block].bounded = waiting
  edit on_blocks = @on_blocks[group]
  if waiting == 0 {
    on_blocks.clear(block % per_block)
  } else {
    on_blocks.set(block % per_block, bounds.around_block(all.blocks[block], waiting))
  }

  if on_blocks.occupied == 0 {
    @on_groups[group / per_block].clear(group % per_block)
  } else {
    @on_groups[group / per_block].set(group % per_block, on_blocks.joined())
  }
}

// Returns the request that saves the most driving with this one, or `rival` if none beats it. Of
// those that tie, it's the earliest in the batch.
pub simd fn Pool.best_partner(
  edit self,
  all: Tree<N>,
  slot: Size,
  rival: Candidate<N>,
) -> Candidate<N> {
  one = all.lane(slot)
  var best = rival
  home = slot / per_block / per_block
  @search_group(all, one, slot, home, edit best)
  for top in 0..@on_groups.size {
    hopes = @on_groups[top].most_saved(one)
    var left = @on_groups[top].occupied & ~(if top == home / per_block { bit(home) } else { 0 })
    while take_best(hopes, edit left, best.saved) is some(k) {
      @search_group(all, one, slot, top * per_block + k, edit best)
    }
  }

  best
}

inline fn take_best<N: Width>(hopes: [N; per_block], edit left: u32, least: N) -> Size? {
  left &= masks.bitmask_x32(k => hopes[k] >= least)
  if left == 0 { return none }
  at = masks.first_set_bit(left)
  left &= ~bit(at)
  at
}

inline fn Pool.search_group(
  edit self,
  all: Tree<N>,
  one: Lane<N>,
  slot: Size,
  group: Size,
  edit best: Candidate<N>,
) {
  hopes = @on_blocks[group].most_saved(one)
  var left = @on_blocks[group].occupied
  while take_best(hopes, edit left, best.saved) is some(at) {
    block = group * per_block + at
    members = @blocks[block]
    others = members.waiting & ~(if block == slot / per_block { bit(slot) } else { 0 })
    saved = all.blocks[block].savings(one, all.spare_seats(one))
    found = others & masks.bitmask_x32(k => saved[k] >= best.saved)
    if found != 0 {
      most = bounds.greatest(found, k => saved[k])
      var tied = u64(found & masks.bitmask_x32(k => saved[k] == most))
      if most > best.saved { best = Candidate { saved: most, index: no_index, slot: 0 } }

      while tied != 0 {
        other = block * per_block + masks.first_set_bit(tied)
        if all.index(other) < best.index {
          (best.index, best.slot) = (all.index(other), u32(other))
        }

        tied = masks.clear_first_set_bit(tied)
      }
    }

    if members.waiting.count_ones() * 8 <= members.bounded.count_ones() * 7 { @tighten(all, block) }
  }
}
