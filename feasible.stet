// Lists every feasible pair of a batch.
//
// A request's row is its pairs with later requests. Threads find a wave of rows in a compact form,
// and then write them into place, so that little memory is needed besides the list itself.

import masks
import parallel
import sorted/numbers
import ./lanes { Frame, Lane, Width, each_bit, per_block }
import ./layout
import ./request { Request, Service }
import ./tree { Tree }

// Two requests whose limits all hold on some route. The saving may be 0 or negative.
pub data Pair { a: Size, b: Size, seconds_saved: Int }

// Returns each feasible pair once, with a < b, in order of a and then b.
pub fn feasible_pairs(service: Service, requests: [Request]) -> List<Pair> {
  pairs_by(Wave { jobs: 32, rows_per_job: 64 }, service, requests)
}

data Wave { jobs: Size where it > 0, rows_per_job: Size where it > 0 }

fn pairs_by(wave: Wave, service: Service, requests: [Request]) -> List<Pair> {
  if requests.size < 2 { return [] }
  frame = Frame.new(service, requests)
  if frame.fits_16_bits() {
    pairs_in<i16>(wave, frame, requests)
  } else {
    pairs_in<i32>(wave, frame, requests)
  }
}

const blank = Pair { a: 0, b: 0, seconds_saved: 0 }

fn pairs_in<N: Width>(wave: Wave, frame: Frame, requests: [Request]) -> List<Pair> {
  proved require frame.suits<N>() and every request in requests { frame.covers(request) }

  per_wave = wave.jobs * wave.rows_per_job
  var jobs = List.filled(min(wave.jobs, requests.size.ceil_div(wave.rows_per_job)), Job<N> {})
  var pairs = List<Pair>(), written = 0, start = 0
  while start < requests.size {
    // A row has no use for earlier requests, so the tree is remade once half of them are behind.
    later = Tree<N>.new(frame, requests[start..], layout.for_listing)
    slots = later.slots()
    if start == 0 and requests.size > per_wave {
      // Zeros take no memory until they're written over, and then each thread pays for its own.
      pairs = List.filled(estimate(later, slots, edit jobs), blank)
    }

    rows = slots.first_items(max(slots.size / 2, per_wave))
    for these in rows.chunks(per_wave) {
      find_rows(later, these, edit jobs)
      var ends: List<Int> = [written]
      for job in jobs {
        written += job.found.size
        ends.push(written)
      }

      pairs.grow_to(written, blank)
      parallel.parts(
        edit pairs,
        ends,
        (k, edit part) => jobs[k].write(frame.service, start, edit part),
      )
    }

    start += rows.size
  }

  pairs.truncate(written)
  pairs
}

// Returns a little more than the number of pairs, going by a sample of the rows.
fn estimate<N: Width>(all: Tree<N>, slots: [u32], edit jobs: [Job<N>]) -> Size {
  one_in = 64
  find_rows(
    all,
    List.filled_by(slots.size / one_in, k => slots[k * one_in + k * 41 % one_in]),
    edit jobs,
  )
  jobs.sum(job => job.found.size) * one_in * 5 / 4
}

// Divides some rows among the jobs, in order.
fn find_rows<N: Width>(all: Tree<N>, slots: [u32], edit jobs: [Job<N>]) {
  count = jobs.size
  jobs.parallel_each(
    (k, edit job) => job.find(all, slots[k * slots.size / count..(k + 1) * slots.size / count])
  )
}

// A few rows, and the space to find them in.
type Job<N: Width> {
  rows: List<Row> = [],

  // Each has a partner's index in its high half, and the blocks that it saves in its low half.
  found: List<u64> = [],
  nearby: List<u32> = [],
  hits: List<Hit<N>> = [],
}

data Row { index: u32, size: Size }

// A block with a bit in `lanes` for each of a row's partners.
data Hit<N> { saved: [N; per_block], block: u32, lanes: u32 }

// Each stage has a loop of its own, so that the vector code doesn't wait on the others' branches.
simd fn Job.find(edit self, all: Tree<N>, slots: [u32]) {
  @rows.clear()
  @found.clear()
  for slot in slots {
    (one, index) = (all.lane(slot), all.index(slot))
    find_nearby(all, one, edit @nearby)

    @hits.grow_to(@nearby.size, Hit { saved: [N.infeasible; per_block], block: 0, lanes: 0 })
    edit hits = @hits[..]
    var hit_count = 0, size = 0
    for block in @nearby {
      saved = all.blocks[block].savings(one, all.spare_seats(one))
      indexes = all.indexes.chunk(block, per_block)
      is_later = masks.bitmask_x32(k => indexes[k] > index)
      partners = is_later & masks.bitmask_x32(k => saved[k] != N.infeasible)
      hits[hit_count] = Hit { saved, block, lanes: partners }
      hit_count += Int(partners != 0)
      size += partners.count_ones()
    }

    @rows.push(Row { index, size })
    @found.grow_by(size, 0)
    edit row = @found[@found.size - size..]
    gather(all, hits[..hit_count], edit row)
    numbers.sort_u64s(edit row)
  }
}

// Lists the blocks that their bounds don't rule out.
inline fn find_nearby<N: Width>(all: Tree<N>, one: Lane<N>, edit nearby: List<u32>) {
  nearby.clear()
  for top, on_groups in all.on_groups {
    each_bit(on_groups.may_share(one), k => {
      group = top * per_block + k
      each_bit(all.on_blocks[group].may_share(one), at => nearby.push(u32(group * per_block + at)))
    })
  }
}

inline fn gather<N: Width>(all: Tree<N>, hits: [Hit<N>], edit row: [u64]) {
  var at = 0
  for hit in hits {
    indexes = all.indexes.chunk(hit.block, per_block)
    each_bit(hit.lanes, k => {
      row[at] = (u64(indexes[k]) << 32) | u64(u32.wrap(hit.saved[k].int()))
      at += 1
    })
  }
}

// Its indexes count from `start` in the batch.
fn Job.write(self, service: Service, start: Size, edit pairs: [Pair]) {
  var at = 0
  for row in @rows {
    for k in at..at + row.size {
      pairs[k] = Pair {
        a: start + row.index,
        b: start + Int(@found[k] >> 32),
        seconds_saved: Int(i32.wrap(@found[k])) * service.seconds_per_block,
      }
    }

    at += row.size
  }
}
