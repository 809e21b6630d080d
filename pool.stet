// The pair search. It tries one request against a block of others at once.

import masks
import ./lanes { Block, Frame, Width, per_block }
import ./request { Request, Service }

// Two requests whose limits all hold on some route. The saving may be 0 or negative.
pub data Pair { a: Size, b: Size, seconds_saved: Int }

// The requests of a batch that are still looking for a partner.
pub type Pool<N: Width> {
  blocks: List<Block<N>>,

  // A bit for each lane whose request hasn't been removed.
  waiting: List<u32>,
  car_seats: N.Large,
}

pub fn Pool.new(frame: Frame, requests: [Request]) -> Pool<N> {
  var blocks = List<Block<N>>(), waiting = List<u32>()
  for some_requests in requests.chunks(per_block) {
    blocks.push(Block<N>.new(some_requests.size, k => frame.lane(some_requests[k])))
    waiting.push(u32((1 << some_requests.size) - 1))
  }

  Pool { blocks, waiting, car_seats: N.large(frame.service.seats) }
}

fn bit(index: Size) -> u32 { u32(1) << (index % per_block) }

pub fn Pool.has(self, index: Size) -> Bool { @waiting[index / per_block] & bit(index) != 0 }

pub fn Pool.remove(edit self, index: Size) { @waiting[index / per_block] &= ~bit(index) }

// Returns the request that saves the most driving with this one, if any saves some. Of those that
// tie, it's the earliest in the batch.
pub simd fn Pool.best_partner(self, index: Size) -> Size? {
  one = @blocks[index / per_block].get(index % per_block)
  spare_seats = N.from_large(@car_seats) - one.seats
  var most_saved: N = 0, partner: Size? = none
  for at, block in @blocks {
    if @waiting[at] == 0 { continue }
    saved = block.savings(one, spare_seats)
    var better = u64(masks.bitmask_x32(k => saved[k] > most_saved) & @waiting[at])
    while better != 0 {
      k = masks.first_set_bit(better)
      other = at * per_block + k
      if other != index and saved[k] > most_saved { (most_saved, partner) = (saved[k], other) }
      better = masks.clear_first_set_bit(better)
    }
  }

  partner
}

// Returns each feasible pair once, with a < b, in order of a and then b.
pub fn feasible_pairs(service: Service, requests: [Request]) -> List<Pair> {
  if requests.is_empty() { return [] }
  frame = Frame.new(service, requests)
  if frame.fits_16_bits() { pairs_in<i16>(frame, requests) } else { pairs_in<i32>(frame, requests) }
}

simd fn pairs_in<N: Width>(frame: Frame, requests: [Request]) -> List<Pair> {
  pool = Pool<N>.new(frame, requests)
  var pairs = List<Pair>()
  for a in 0..requests.size {
    one = pool.blocks[a / per_block].get(a % per_block)
    spare_seats = N.from_large(pool.car_seats) - one.seats
    for at in a / per_block..pool.blocks.size {
      saved = pool.blocks[at].savings(one, spare_seats)
      var found = u64(masks.bitmask_x32(k => saved[k] != N.infeasible) & pool.waiting[at])
      while found != 0 {
        k = masks.first_set_bit(found)
        b = at * per_block + k
        seconds_saved = saved[k].int() * frame.service.seconds_per_block
        if a < b { pairs.push(Pair { a, b, seconds_saved }) }
        found = masks.clear_first_set_bit(found)
      }
    }
  }

  pairs
}
