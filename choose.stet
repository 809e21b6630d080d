// Chooses disjoint pairs, the greatest saving first.
//
// The answer is what you'd get by sorting all pairs and taking each whose requests are both free.
// But when a crowd leaves a stadium nearly every pair is feasible, so the pairs are never stored.
// Instead this follows a chain from a request to its best partner, and on to that one's best, until
// two are each other's best. No better pair can take either of them, so the sort would choose them
// too. It needs at most three searches for every two requests, and memory in proportion to them.
//
// That holds whichever of the sort's other pairs have been taken out already. So several workers
// can follow chains at once, each with its own pool, and tell each other what they've settled every
// so often. One that hasn't heard yet may settle a pair again, but never a different one.

import parallel
import ./lanes { Frame, Width }
import ./layout
import ./pool { Candidate, Pool }
import ./request { Request, Service }
import ./tree { Tree }

// Returns the partner of each request, or its own index if it's left alone.
pub fn partners(service: Service, requests: [Request]) -> List<u32> {
  workers = if layout.is_large(requests.size) { 4 } else { 1 }
  partners_by(Team { workers, turn: 128 }, service, requests)
}

// A turn is the number of searches that a worker makes before it hears from the others.
data Team { workers: Size where it > 0, turn: Size where it > 0 }

fn partners_by(team: Team, service: Service, requests: [Request]) -> List<u32> {
  if requests.size < 2 { return List.filled(requests.size, 0) }
  frame = Frame.new(service, requests)
  if frame.fits_16_bits() {
    choose<i16>(team, frame, requests)
  } else {
    choose<i32>(team, frame, requests)
  }
}

// The slots of two requests that ride together. One that's left alone is both.
data Match { one: u32, other: u32 }

// Follows chains from its own share of the batch, wherever they lead.
type Worker<N: Width> {
  waiting: Pool<N>,

  // The last is the next.
  starts: List<u32>,
  chain: List<Candidate<N>> = [],

  // What it has settled in this turn.
  matches: List<Match> = [],
}

fn choose<N: Width>(team: Team, frame: Frame, requests: [Request]) -> List<u32> {
  proved require frame.suits<N>() and every request in requests { frame.covers(request) }

  all = Tree<N>.new(frame, requests, layout.for_choosing)
  var workers = parallel.filled_by(team.workers, share => Worker {
    waiting: Pool<N>.new(all),
    starts: by_length(all, share * all.size / team.workers, (share + 1) * all.size / team.workers),
  })

  var settled = List<Match>(), heard = 0
  while workers.any(worker => not worker.is_done()) {
    workers.parallel_each((_, edit worker) => worker.take_turn(all, settled[heard..], team.turn))
    heard = settled.size
    for worker in workers { settled.extend(worker.matches) }
    rebalance(edit workers, team.turn)
  }

  var partner_of = List.filled(requests.size, u32(0))
  for found in settled {
    (one, other) = (all.index(found.one), all.index(found.other))
    (partner_of[one], partner_of[other]) = (other, one)
  }

  partner_of
}

// Returns a range of slots, with the longest rides last. A pair saves no more than its shorter
// ride, so the longest rides have the first choice, and chains that start with them are short.
fn by_length<N: Width>(all: Tree<N>, from: Size, to: Size) -> List<u32> {
  var slots = List.filled_by(to - from, at => u32(from + at))
  slots.sort_by_int(slot => all.lane(slot).direct.int())
  slots
}

// Gives a worker that has run out half of another's share.
fn rebalance<N: Width>(edit workers: [Worker<N>], turn: Size) {
  idle = workers.find_where(worker => worker.starts.is_empty()) else return
  busiest = workers.find_max_by(worker => worker.starts.size) else return
  if workers[busiest].starts.size <= 4 * turn { return }

  left = workers[busiest].starts.filter(slot => workers[busiest].waiting.has(slot))
  middle = left.sum(slot => Int(slot)) / max(left.size, 1)
  workers[busiest].starts = left.filter(slot => slot <= middle)
  workers[idle].starts = left.filter(slot => slot > middle)
}

fn Worker.is_done(self) -> Bool { @starts.is_empty() and @chain.is_empty() }

fn Worker.take_turn(edit self, all: Tree<N>, news: [Match], searches: Size) {
  for found in news {
    @waiting.remove(found.one)
    @waiting.remove(found.other)
  }

  @waiting.tighten(all)

  // Workers lie side by side in memory, and would slow each other down by editing these in place.
  var starts = @starts.take(), chain = @chain.take(), matches = @matches.take()
  matches.clear()

  // A link is only known to be the best while all before it stand.
  if chain.find_where(link => not @waiting.has(link.slot)) is some(gone) { chain.truncate(gone) }

  for _ in 0..searches {
    while chain.is_empty() and starts.pop() is some(start) {
      if @waiting.has(start) {
        chain.push(Candidate { saved: 0, index: all.index(start), slot: start })
      }
    }

    if chain.is_empty() { break }
    if advance(all, edit @waiting, edit chain) is some(found) { matches.push(found) }
  }

  (@starts, @chain, @matches) = (starts, chain, matches)
}

// Adds a link to the chain, or settles its end. Each link beats the one before it, and best_partner
// breaks ties the same way from both ends of a pair, so the chain can't run in a circle.
inline fn advance<N: Width>(
  all: Tree<N>,
  edit waiting: Pool<N>,
  edit chain: List<Candidate<N>>,
) -> Match? {
  tip = chain[chain.size - 1]

  // The chain's first request has only itself to fall back on, which any saving beats.
  rival = if chain.get(chain.size - 2) is some(before) {
    Candidate { ..before, saved: tip.saved }
  } else {
    Candidate { saved: N.one, index: pool.no_index, slot: tip.slot }
  }

  best = waiting.best_partner(all, tip.slot, rival)
  if best.slot == rival.slot {
    chain.truncate(max(chain.size - 2, 0))
    waiting.remove(tip.slot)
    waiting.remove(best.slot)
    Match { one: tip.slot, other: best.slot }
  } else {
    chain.push(best)
    none
  }
}
