// Chooses disjoint pairs, the greatest saving first.
//
// The answer is what you'd get by sorting all pairs and taking each whose requests are both free.
// But when a crowd leaves a stadium nearly every pair is feasible, so the pairs are never stored.
// Instead this follows a chain from a request to its best partner, and on to that one's best, until
// two are each other's best. No better pair can take either of them, so the sort would choose them
// too. It needs at most three searches for every two requests, and memory in proportion to them.
//
// That holds whichever of the sort's other pairs have been taken out already. So several workers
// can follow chains at once, each with its own pool, and tell each other what they've settled every
// so often. One that hasn't heard yet may settle a pair again, but never a different one.

part proofs/choose

import parallel
import ./lanes { Frame, Width }
import ./layout
import ./pool { Candidate, Pool }
import ./promises
import ./request { Request, Service }
import ./tree { Tree }

// Returns the partner of each request, or its own index if it's left alone.
pub fn partners(service: Service, requests: [Request]) -> List<u32> {
  claim promises.is_best_first(service, requests, result)

  workers = if layout.is_large(requests.size) { 4 } else { 1 }
  partners_by(Team { workers, turn: 128 }, service, requests)
}

// A turn is the number of searches that a worker makes before it hears from the others.
data Team { workers: Size where it > 0, turn: Size where it > 0 }

fn partners_by(team: Team, service: Service, requests: [Request]) -> List<u32> {
  claim promises.is_best_first(service, requests, result)

  if requests.size < 2 { return List.filled(requests.size, 0) }
  frame = Frame.new(service, requests)
  if frame.fits_16_bits() {
    choose<i16>(team, frame, requests)
  } else {
    choose<i32>(team, frame, requests)
  }
}

// The slots of two requests that ride together. One that's left alone is both.
data Match { one: u32, other: u32 }

// Follows chains from its own share of the batch, wherever they lead.
type Worker<N: Width> {
  waiting: Pool<N>,

  // The last is the next.
  starts: List<u32>,
  chain: List<Candidate<N>> = [],

  // What it has settled in this turn.
  matches: List<Match> = [],
}

fn choose<N: Width>(team: Team, frame: Frame, requests: [Request]) -> List<u32> {
  proved require frame.suits<N>() and every request in requests { frame.covers(request) }
  claim promises.is_best_first(frame.service, requests, result)

  all = Tree<N>.new(frame, requests, layout.for_choosing)
  settled = settle(team, all)
  var partner_of = List.filled(requests.size, u32(0))
  for done, found in settled {
    invariant every slot in 0..all.size {
      if has_match(settled[..done], slot) {
        partner_of.get(all.index_of(slot)) is some(partner)
          and partner == all.index_of(mate(all, slot))
      }
    }

    (one, other) = (all.index(found.one), all.index(found.other))
    (partner_of[one], partner_of[other]) = (other, one)
    prove every slot in 0..all.size {
      (all.index_of(slot) == one) == (slot == found.one)
        and (all.index_of(slot) == other) == (slot == found.other)
    }
  }

  proof mates_are_best_first(all, frame.service, requests, partner_of)
  partner_of
}

// Returns a match for every slot. Some may be there more than once.
fn settle<N: Width>(team: Team, all: Tree<N>) -> List<Match> {
  proved require all.has_bounds()
  claim are_right(all, result) and every slot in 0..all.size { has_match(result, slot) }

  var workers = parallel.filled_by(team.workers, share => Worker<N>.new(all, team, share))
  prove every slot in 0..all.size {
    any worker in workers { worker.owes(slot) }
  } by {
    share = share_of(slot, all.size, team.workers)
    prove workers[share].owes(slot)
  }

  var settled = List<Match>(), heard = 0
  while workers.any(worker => not worker.is_done()) {
    invariant are_right(all, settled) and 0 <= heard <= settled.size
    invariant every worker in workers { worker.is_sound(all) and worker.only_lacks(all, settled) }

    // No request is forgotten, so once no worker owes any, all are settled.
    invariant every slot in 0..all.size {
      has_match(settled, slot) or any worker in workers { worker.owes(slot) }
    }

    spec (before, known) = (workers, settled)
    workers.parallel_each((at, edit worker) => {
      invariant every k in 0..at { workers[k].follows(all, before[k], settled[heard..]) }
      invariant every k in at..workers.size { identical(workers[k], before[k]) }

      worker.take_turn(all, settled[heard..], team.turn)
    })

    prove every slot: Int {
      if has_match(settled[heard..], slot) { has_match(settled, slot) }
    }

    heard = settled.size
    for done, worker in workers {
      invariant are_right(all, settled) and heard <= settled.size
      invariant every slot: Int {
        if has_match(known, slot) { has_match(settled, slot) }
      }

      invariant every k in 0..done, slot: Int {
        if has_match(workers[k].matches, slot) { has_match(settled, slot) }
      }

      proof joins_matches(settled, worker.matches)
      settled.extend(worker.matches)
    }

    prove every k in 0..workers.size { workers[k].only_lacks(all, settled) } by {
      prove before[k].only_lacks(all, known)
    }

    prove every slot in 0..all.size {
      has_match(settled, slot) or any worker in workers { worker.owes(slot) }
    }

    rebalance(edit workers, team.turn)
  }

  settled
}

fn Worker.new(all: Tree<N>, team: Team, share: Size) -> Worker<N> {
  proved require all.has_bounds()
  claim result.is_sound(all) and every slot in 0..all.size { result.waiting.waits(slot) }
  claim every slot in share * all.size / team.workers..(share + 1) * all.size / team.workers {
    result.owes(slot)
  }

  Worker {
    waiting: Pool<N>.new(all),
    starts: by_length(all, share * all.size / team.workers, (share + 1) * all.size / team.workers),
  }
}

// Returns a range of slots, with the longest rides last. A pair saves no more than its shorter
// ride, so the longest rides have the first choice, and chains that start with them are short.
fn by_length<N: Width>(all: Tree<N>, from: Size, to: Size) -> List<u32> {
  claim every slot in from..to { has_start(result, slot) }

  var slots = List.filled_by(to - from, at => u32(from + at))
  prove every slot in from..to { slots[slot - from] == slot }
  slots.sort_by_int(slot => all.lane(slot).direct.int())
  slots
}

// Gives a worker that has run out half of another's share.
fn rebalance<N: Width>(edit workers: [Worker<N>], turn: Size) {
  claim every k, worker in workers {
    identical(worker.waiting, (old workers)[k].waiting) and worker.chain == (old workers)[k].chain
  }

  claim every was in old workers, slot: Int {
    if was.owes(slot) and was.waiting.waits(slot) {
      any worker in workers { worker.owes(slot) }
    }
  }

  idle = workers.find_where(worker => worker.starts.is_empty()) else return
  busiest = workers.find_max_by(worker => worker.starts.size) else return
  if workers[busiest].starts.size <= 4 * turn { return }

  left = workers[busiest].starts.filter(slot => workers[busiest].waiting.has(slot))
  middle = left.sum(slot => Int(slot)) / max(left.size, 1)
  workers[busiest].starts = left.filter(slot => slot <= middle)
  workers[idle].starts = left.filter(slot => slot > middle)
}

fn Worker.is_done(self) -> Bool { @starts.is_empty() and @chain.is_empty() }

fn Worker.take_turn(edit self, all: Tree<N>, news: [Match], searches: Size) {
  proved require @is_sound(all) and are_right(all, news)
  claim @follows(all, old self, news)

  hear(all, edit @waiting, news)
  @waiting.tighten(all)

  // Workers lie side by side in memory, and would slow each other down by editing these in place.
  var starts = @starts.take(), chain = @chain.take(), matches = @matches.take()
  matches.clear()

  // A link is only known to be the best while all before it stand.
  if chain.find_where(link => not @waiting.has(link.slot)) is some(gone) { chain.truncate(gone) }

  for _ in 0..searches {
    // Whatever this worker hasn't heard yet, it only settles what the sort would.
    invariant is_closed(all, @waiting)
      and is_chain(all, @waiting, chain)
      and are_right(all, matches)

    start_chain(all, @waiting, edit starts, edit chain)
    if chain.is_empty() { break }
    if advance(all, edit @waiting, edit chain) is some(found) { matches.push(found) }
  }

  (@starts, @chain, @matches) = (starts, chain, matches)
}

// Takes what's been settled out of a pool.
inline fn hear<N: Width>(all: Tree<N>, edit waiting: Pool<N>, news: [Match]) {
  proved require is_closed(all, waiting) and are_right(all, news)
  claim is_closed(all, waiting)
  claim every slot: Int {
    waiting.waits(slot) == ((old waiting).waits(slot) and not has_match(news, slot))
  }

  for found in news { leave(all, edit waiting, found) }
}

inline fn leave<N: Width>(all: Tree<N>, edit waiting: Pool<N>, found: Match) {
  proved require is_closed(all, waiting) and is_right(all, found)
  claim is_closed(all, waiting) by { mates_are_mutual(all) }
  claim every slot: Int {
    waiting.waits(slot) == ((old waiting).waits(slot) and slot != found.one and slot != found.other)
  }

  waiting.remove(found.one)
  waiting.remove(found.other)
}

// If there's no chain, begins one at the next start that's still waiting.
inline fn start_chain<N: Width>(
  all: Tree<N>,
  waiting: Pool<N>,
  edit starts: List<u32>,
  edit chain: List<Candidate<N>>,
) {
  proved require is_chain(all, waiting, chain)
  claim is_chain(all, waiting, chain)
  claim every slot: Int {
    if is_owed(old starts, old chain, slot) and waiting.waits(slot) { is_owed(starts, chain, slot) }
  }

  while chain.is_empty() and starts.pop() is some(start) {
    if waiting.has(start) {
      chain.push(Candidate { saved: 0, index: all.index(start), slot: start })
    }
  }
}

// Adds a link to the chain, or settles its end. Each link beats the one before it, and best_partner
// breaks ties the same way from both ends of a pair, so the chain can't run in a circle.
inline fn advance<N: Width>(
  all: Tree<N>,
  edit waiting: Pool<N>,
  edit chain: List<Candidate<N>>,
) -> Match? {
  proved require is_closed(all, waiting) and is_chain(all, waiting, chain) and not chain.is_empty()
  claim is_closed(all, waiting) and is_chain(all, waiting, chain)
  claim if result is some(found) { is_right(all, found) }
  claim every slot: Int {
    waiting.waits(slot)
      == ((old waiting).waits(slot)
        and not (result is some(found) and (slot == found.one or slot == found.other)))
  }

  claim if waiting.waits((old chain)[0].slot) {
    not chain.is_empty() and chain[0] == (old chain)[0]
  }

  tip = chain[chain.size - 1]

  // The chain's first request has only itself to fall back on, which any saving beats.
  rival = if chain.get(chain.size - 2) is some(before) {
    Candidate { ..before, saved: tip.saved }
  } else {
    Candidate { saved: N.one, index: pool.no_index, slot: tip.slot }
  }

  proof all.saving_is_mutual(tip.slot, rival.slot)
  best = waiting.best_partner(all, tip.slot, rival)
  prove is_closed(all, waiting) and is_chain(all, waiting, chain)
  if best.slot == rival.slot {
    found = Match { one: tip.slot, other: best.slot }

    // Either nobody wants the chain's only request, or its last two are each other's best.
    proof if chain.size == 1 {
      rides_alone(all, waiting, tip.slot)
    } else {
      ride_together(all, waiting, tip.slot, best.slot)
    }

    chain.truncate(max(chain.size - 2, 0))
    leave(all, edit waiting, found)
    found
  } else {
    proof lengthens_chain(all, waiting, chain, best)
    chain.push(best)
    none
  }
}
