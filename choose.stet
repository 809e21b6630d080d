// Chooses disjoint pairs, the greatest saving first.
//
// The answer is what you'd get by sorting all pairs and taking each whose requests are both free.
// But when a crowd leaves a stadium nearly every pair is feasible, so the pairs are never stored.
// Instead this follows a chain from a request to its best partner, and on to that one's best, until
// two are each other's best. No better pair can take either of them, so the sort would choose them
// too. It needs at most three searches for every two requests, and memory in proportion to them.

import ./lanes { Frame, Width }
import ./pool { Candidate, Pool }
import ./request { Request, Service }
import ./tree { Tree }

// Returns the partner of each request, or none for one that's left alone.
pub fn partners(service: Service, requests: [Request]) -> List<Size?> {
  if requests.is_empty() { return [] }
  frame = Frame.new(service, requests)
  if frame.fits_16_bits() { choose<i16>(frame, requests) } else { choose<i32>(frame, requests) }
}

fn choose<N: Width>(frame: Frame, requests: [Request]) -> List<Size?> {
  all = Tree<N>.new(frame, requests)
  var waiting = Pool<N>.new(all), chain = List<Candidate<N>>()
  var partner_of = List<Size?>.filled(requests.size, none)
  for start in longest_first(all, frame.across) {
    if waiting.has(start) {
      chain.push(Candidate { saved: 0, index: all.index(start), slot: start })
    }

    // Each link beats the one before it, and best_partner breaks ties the same way from both ends
    // of a pair, so the chain can't run in a circle.
    while chain.pop() is some(tip) {
      // The chain's first request has only itself to fall back on, which any saving beats.
      rival = if chain.last() is some(before) {
        Candidate { ..before, saved: tip.saved }
      } else {
        Candidate { saved: N.one, index: pool.no_index, slot: tip.slot }
      }

      best = waiting.best_partner(all, tip.slot, rival)
      if best.slot != rival.slot {
        chain.push(tip)
        chain.push(best)
      } else {
        waiting.remove(tip.slot)
        if chain.pop() is some(before) {
          waiting.remove(before.slot)
          partner_of[tip.index] = before.index
          partner_of[before.index] = tip.index
        }
      }
    }
  }

  partner_of
}

// Returns every slot, in roughly the order of their rides' lengths. A pair saves no more than its
// shorter ride, so the longest rides choose first, and chains that start with them are short.
fn longest_first<N: Width>(all: Tree<N>, across: Int) -> List<u32> {
  var slots = List.filled_by(all.size, slot => u32(slot))
  slots.sort_by_int(slot => across - all.lane(slot).direct.int())
  slots
}
