// Why chains, followed by any number of workers in any turns, choose what sorting by saving would.
//
// `is_chosen` defines the sort's choice. Each pool stays closed under it: a waiting request's
// chosen partner is waiting too. In such a pool, two that are each other's best are a chosen pair.

part of choose

spec fn is_wanted<N: Width>(all: Tree<N>, one: Int, other: Int) -> Bool {
  0 <= one < all.size and 0 <= other < all.size and one != other and all.saved(one, other) > 0
}

// Of two pairs that have a request in common, the stronger goes first.
spec fn strength<N: Width>(all: Tree<N>, one: Int, other: Int) -> Int {
  all.saved(one, other) * 0x1_0000_0000 - all.index_of(one) - all.index_of(other)
}

// A wanted pair is chosen unless a stronger one that's chosen has either of its requests.
spec fn is_chosen<N: Width>(all: Tree<N>, one: Int, other: Int) -> Bool {
  opaque

  decreases (1 << 97) - strength(all, one, other)
  claim if result { is_wanted(all, one, other) }

  is_wanted(all, one, other) and every rival in 0..all.size {
    not (strength(all, one, rival) > strength(all, one, other) and is_chosen(all, one, rival))
      and not (strength(all, other, rival) > strength(all, one, other)
        and is_chosen(all, other, rival))
  }
}

// A slot's chosen partner, or itself if it has none.
spec fn mate<N: Width>(all: Tree<N>, slot: Int) -> Int {
  opaque

  claim result == slot or is_chosen(all, slot, result)
  claim if result == slot {
    every other in 0..all.size { not is_chosen(all, slot, other) }
  }

  range_list(0, all.size).find_where(other => is_chosen(all, slot, other)) else slot
}

proof fn chosen_are_mates<N: Width>(all: Tree<N>, one: Int, other: Int) {
  require is_chosen(all, one, other)
  claim mate(all, one) == other and is_chosen(all, other, one)
}

proof fn mates_are_mutual<N: Width>(all: Tree<N>) {
  claim every slot: Int { mate(all, mate(all, slot)) == slot } by {
    if mate(all, slot) != slot { chosen_are_mates(all, slot, mate(all, slot)) }
  }
}

// Whether a request's mate is at least as strong a partner as `other`.
spec fn is_content<N: Width>(all: Tree<N>, one: Int, other: Int) -> Bool {
  mate(all, one) != one and strength(all, one, mate(all, one)) >= strength(all, one, other)
}

proof fn one_is_content<N: Width>(all: Tree<N>, one: Int, other: Int) {
  require is_wanted(all, one, other)
  claim is_content(all, one, other) or is_content(all, other, one)

  all.saving_is_mutual(one, other)
  prove every rival in 0..all.size {
    if is_chosen(all, one, rival) { mate(all, one) == rival }
  }

  prove every rival in 0..all.size {
    if is_chosen(all, other, rival) { mate(all, other) == rival }
  }

  unfold is_chosen(all, one, other)
}

proof fn mates_are_best_first<N: Width>(
  all: Tree<N>,
  service: Service,
  requests: [Request],
  partner_of: [u32],
) {
  require all.stands_for(service, requests), all.size == requests.size == partner_of.size
  require every slot in 0..all.size {
    partner_of.get(all.index_of(slot)) is some(partner) and partner == all.index_of(mate(all, slot))
  }

  claim promises.is_best_first(service, requests, partner_of)

  mates_are_mutual(all)
  prove every one, partner in partner_of {
    partner < requests.size
      and partner_of[partner] == one
      and (partner == one or promises.blocks_saved(service, requests[one], requests[partner]) > 0)
  } by {
    slot = all.slot_of(one)
    prove partner == all.index_of(mate(all, slot)) and mate(all, mate(all, slot)) == slot
    all.saves_as_checked(service, requests, slot, mate(all, slot))
  }

  prove every a in 0..requests.size, b in 0..requests.size {
    if a != b and promises.blocks_saved(service, requests[a], requests[b]) > 0 {
      promises.does_as_well(service, requests, a, partner_of[a], b)
        or promises.does_as_well(service, requests, b, partner_of[b], a)
    }
  } by {
    (one, other) = (all.slot_of(a), all.slot_of(b))
    prove partner_of[a] == all.index_of(mate(all, one))
      and partner_of[b] == all.index_of(mate(all, other))
    all.saves_as_checked(service, requests, one, other)
    all.saves_as_checked(service, requests, other, one)
    all.saves_as_checked(service, requests, one, mate(all, one))
    all.saves_as_checked(service, requests, other, mate(all, other))
    all.saving_is_mutual(one, other)
    all.indexes_differ(one, mate(all, one))
    all.indexes_differ(other, mate(all, other))
    one_is_content(all, one, other)
  }
}

spec fn is_right<N: Width>(all: Tree<N>, found: Match) -> Bool {
  found.one < all.size
    and found.other < all.size
    and mate(all, found.one) == found.other
    and mate(all, found.other) == found.one
}

spec fn are_right<N: Width>(all: Tree<N>, matches: [Match]) -> Bool {
  every found in matches { is_right(all, found) }
}

spec fn has_match(matches: [Match], slot: Int) -> Bool {
  opaque

  any found in matches { found.one == slot or found.other == slot }
}

proof fn joins_matches(one: [Match], other: [Match]) {
  claim every slot: Int {
    has_match(one + other, slot) == (has_match(one, slot) or has_match(other, slot))
  }
}

spec fn is_closed<N: Width>(all: Tree<N>, waiting: Pool<N>) -> Bool {
  waiting.is_of(all) and every slot in 0..all.size {
    if waiting.waits(slot) { waiting.waits(mate(all, slot)) }
  }
}

// Whether no waiting request is a stronger partner for `one` than `other` is.
spec fn is_best<N: Width>(all: Tree<N>, waiting: Pool<N>, one: Int, other: Int) -> Bool {
  every rival in 0..all.size {
    if waiting.waits(rival) and rival != one {
      strength(all, one, rival) <= strength(all, one, other)
    }
  }
}

proof fn rides_alone<N: Width>(all: Tree<N>, waiting: Pool<N>, slot: Int) {
  require is_closed(all, waiting), waiting.waits(slot), 0 <= slot < all.size
  require every other in 0..all.size {
    if waiting.waits(other) and other != slot { all.saved(slot, other) <= 0 }
  }

  claim mate(all, slot) == slot
}

proof fn ride_together<N: Width>(all: Tree<N>, waiting: Pool<N>, one: Int, other: Int) {
  require is_closed(all, waiting),
    waiting.waits(one),
    waiting.waits(other),
    is_wanted(all, one, other)
  require is_best(all, waiting, one, other), is_best(all, waiting, other, one)
  claim mate(all, one) == other and mate(all, other) == one

  one_is_content(all, one, other)
  mates_are_mutual(all)
  all.indexes_differ(other, mate(all, one))
}

// Whether each link is waiting, is the best partner of the one before, and is stronger than all
// before it.
spec fn is_chain<N: Width>(all: Tree<N>, waiting: Pool<N>, chain: [Candidate<N>]) -> Bool {
  (every link in chain {
    waiting.waits(link.slot) and link.index == all.index_of(link.slot)
  })
    and (every at in 1..chain.size { is_link(all, waiting, chain[at - 1].slot, chain[at]) })
    and (every later in 0..chain.size, at in 0..later { chain[at].slot != chain[later].slot })
    and every later in 1..chain.size, at in 1..later {
      strength(all, chain[at - 1].slot, chain[at].slot)
        < strength(all, chain[later - 1].slot, chain[later].slot)
    }
}

spec fn is_link<N: Width>(all: Tree<N>, waiting: Pool<N>, from: Int, link: Candidate<N>) -> Bool {
  link.saved.int() == all.saved(from, link.slot)
    and is_wanted(all, from, link.slot)
    and is_best(all, waiting, from, link.slot)
}

// A new link can't be one that's in the chain already, as that one would then have had a better
// partner than it chose.
proof fn lengthens_chain<N: Width>(
  all: Tree<N>,
  waiting: Pool<N>,
  chain: [Candidate<N>],
  link: Candidate<N>,
) {
  last = chain.size - 1

  require last >= 0, is_chain(all, waiting, chain)
  require waiting.waits(link.slot),
    link.index == all.index_of(link.slot),
    is_link(all, waiting, chain[last].slot, link)
  require last == 0
    or strength(all, chain[last - 1].slot, chain[last].slot)
      < strength(all, chain[last].slot, link.slot)

  claim is_chain(all, waiting, chain + [link])

  all.saving_is_mutual(chain[last].slot, link.slot)
  prove every at in 0..last { chain[at].slot != link.slot } by {
    prove is_link(all, waiting, chain[at].slot, chain[at + 1])
  }
}

spec fn has_start(starts: [u32], slot: Int) -> Bool {
  opaque

  any start in starts { start == slot }
}

// Whether a slot is one that a worker has yet to see settled.
spec fn is_owed<N: Width>(starts: [u32], chain: [Candidate<N>], slot: Int) -> Bool {
  has_start(starts, slot) or (chain.size > 0 and chain[0].slot == slot)
}

spec fn Worker.owes(self, slot: Int) -> Bool { is_owed(@starts, @chain, slot) }

spec fn Worker.is_sound(self, all: Tree<N>) -> Bool { is_sound(all, @waiting, @chain) }

spec fn is_sound<N: Width>(all: Tree<N>, waiting: Pool<N>, chain: [Candidate<N>]) -> Bool {
  opaque

  is_closed(all, waiting) and is_chain(all, waiting, chain)
}

// Whether a worker's pool has all but what's been settled.
spec fn Worker.only_lacks(self, all: Tree<N>, settled: [Match]) -> Bool {
  every slot in 0..all.size { @waiting.waits(slot) or has_match(settled, slot) }
}

// Whether a turn has settled only right matches, and has lost no request.
spec fn Worker.follows(self, all: Tree<N>, before: Worker<N>, news: [Match]) -> Bool {
  @is_sound(all) and are_right(all, @matches) and every slot in 0..all.size {
    (not before.waiting.waits(slot)
        or @waiting.waits(slot)
        or has_match(news, slot)
        or has_match(@matches, slot))
      and (not before.owes(slot) or not @waiting.waits(slot) or @owes(slot))
  }
}

// The worker whose share has a slot.
spec fn share_of(slot: Int, size: Int, workers: Int) -> Int {
  require 0 <= slot < size, workers > 0
  claim 0 <= result < workers and result * size / workers <= slot < (result + 1) * size / workers

  ((slot + 1) * workers - 1) / size
}
