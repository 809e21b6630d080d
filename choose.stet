// Chooses disjoint pairs, the greatest saving first.
//
// The answer is what you'd get by sorting all pairs and taking each whose requests are both free.
// But when a crowd leaves a stadium nearly every pair is feasible, so the pairs are never stored.
// Instead this follows a chain from a request to its best partner, and on to that one's best, until
// two are each other's best. No better pair can take either of them, so the sort would choose them
// too. It needs at most three searches for every two requests, and memory in proportion to them.

import ./lanes { Frame, Width }
import ./pool { Pool }
import ./request { Request, Service }

// Returns the partner of each request, or none for one that's left alone.
pub fn partners(service: Service, requests: [Request]) -> List<Size?> {
  if requests.is_empty() { return [] }
  frame = Frame.new(service, requests)
  if frame.fits_16_bits() { choose<i16>(frame, requests) } else { choose<i32>(frame, requests) }
}

fn choose<N: Width>(frame: Frame, requests: [Request]) -> List<Size?> {
  var waiting = Pool<N>.new(frame, requests), chain = List<Size>()
  var partner_of = List<Size?>.filled(requests.size, none)
  for start in 0..requests.size {
    if waiting.has(start) { chain.push(start) }

    // Each link beats the one before it, and best_partner breaks ties the same way from both ends
    // of a pair, so the chain can't run in a circle.
    while chain.pop() is some(tip) {
      match waiting.best_partner(tip) {
        none => waiting.remove(tip)
        some(best) if chain.last() == best => {
          _ = chain.pop()
          waiting.remove(tip)
          waiting.remove(best)
          partner_of[tip] = best
          partner_of[best] = tip
        }
        some(best) => chain.extend([tip, best])
      }
    }
  }

  partner_of
}
