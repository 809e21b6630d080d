// Lists every feasible pair of a batch.
//
// A request's row is its pairs with later requests. Threads find all the rows in a compact form,
// which gives the list's exact size, and then write them into place.

part proofs/feasible

import masks
import parallel
import sorted/numbers
import ./lanes { Frame, Lane, Width, each_bit, ints, per_block }
import ./layout
import ./promises
import ./request { Request, Service }
import ./tree { Hit, Tree, per_group }

// Two requests whose limits all hold on some route. The saving may be 0 or negative.
pub data Pair { a: Size, b: Size, seconds_saved: Int }

// Returns each feasible pair once, with a < b, in order of a and then b.
pub fn feasible_pairs(service: Service, requests: [Request]) -> List<Pair> {
  claim promises.lists_pairs(service, requests, result, 0, requests.size)

  pairs_by(Wave { pages: 32, rows_per_page: 64 }, service, requests)
}

// A wave is the rows that are found with one tree. It has at least this many pages, unless it's the
// last.
data Wave { pages: Size where it > 0, rows_per_page: Size where it > 0 }

fn pairs_by(wave: Wave, service: Service, requests: [Request]) -> List<Pair> {
  claim promises.lists_pairs(service, requests, result, 0, requests.size)

  if requests.size < 2 { return [] }
  frame = Frame.new(service, requests)
  if frame.fits_16_bits() {
    pairs_in<i16>(wave, frame, requests)
  } else {
    pairs_in<i32>(wave, frame, requests)
  }
}

const blank = Pair { a: 0, b: 0, seconds_saved: 0 }

fn pairs_in<N: Width>(wave: Wave, frame: Frame, requests: [Request]) -> List<Pair> {
  proved require frame.suits<N>() and every request in requests { frame.covers(request) }
  claim promises.lists_pairs(frame.service, requests, result, 0, requests.size)

  var pages = List<Page>(), start = 0
  while start < requests.size {
    // The pages so far have the row of every request before `start`.
    invariant 0 <= start <= requests.size and are_pages(frame.service, requests, pages, 0, start)

    // A row has no use for earlier requests, so the tree is remade once half of them are behind.
    later = Tree<N>.new(frame, requests[start..], layout.for_listing)
    slots = later.slots()
    rows = slots.first_items(max(slots.size / 2, wave.pages * wave.rows_per_page))
    more = find_rows(later, start, rows, wave.rows_per_page)
    proof does_a_wave(frame.service, requests, start, later, rows, wave.rows_per_page, more)
    proof joins_pages(frame.service, requests, pages, more, start, start + rows.size)
    pages.append(more)
    start += rows.size
  }

  pairs = write_rows(frame.service, pages)
  proof lists_pages(frame.service, requests, pages, requests.size, pairs, pages.size)
  pairs
}

// Returns the pages' rows, one page after another.
fn write_rows(service: Service, pages: [Page]) -> List<Pair> {
  claim result.size == found_by(pages)
  claim every k in 0..pages.size { has_written(service, pages, k, result) }

  var ends: List<Int> = [0], end = 0
  for done, page in pages {
    invariant ends.size == done + 1 and end == found_by(pages[..done])
    invariant every k in 0..ends.size { ends[k] == found_by(pages[..k]) }

    end += page.found.size
    ends.push(end)
  }

  var pairs = List.filled(end, blank)
  parallel.parts(edit pairs, ends, (k, edit part) => {
    invariant every j in 0..k { has_written(service, pages, j, pairs) }

    pages[k].write(service, edit part)
  })

  pairs
}

// Divides some rows among pages, in order. The tree has the requests from `start` on.
fn find_rows<N: Width>(all: Tree<N>, start: Size, slots: [u32], per_page: Size) -> List<Page> {
  proved require all.has_bounds() and per_page > 0 and every slot in slots { slot < all.size }
  claim result.size == slots.size.ceil_div(per_page)
  claim every k, page in result { page.has_share(all, start, slots, k, per_page) }

  var pages = List.filled(slots.size.ceil_div(per_page), Page { start })
  pages.parallel_each((k, edit page) => page.find(all, slots.chunk_up_to(k, per_page)))
  pages
}

// A few rows, which one thread finds and writes. Their indexes count from `start` in the batch.
type Page {
  start: Size,
  rows: List<Row> = [],

  // Each has a partner's index in its high half, and the blocks that it saves in its low half.
  found: List<u64> = [],
}

data Row { index: u32, size: Size }

// Each stage has a loop of its own, so that the vector code doesn't wait on the others' branches.
simd fn Page.find<N: Width>(edit self, all: Tree<N>, slots: [u32]) {
  proved require all.has_bounds() and every slot in slots { slot < all.size }
  proved require @rows.is_empty() and @found.is_empty()
  claim are_rows(all, slots, @rows, @found)

  var nearby = List<u32>(), hits = List<Hit<N>>()
  @rows.reserve(slots.size)
  for slot in slots {
    (one, index) = (all.lane(slot), all.index(slot))
    find_nearby(all, one, proof_only(slot), edit nearby)

    hits.grow_to(nearby.size, Hit { saved: [N.infeasible; per_block], block: 0, lanes: 0 })
    (hit_count, size) = try_blocks(all, one, index, proof_only(slot), nearby, edit hits[..])

    @rows.push(Row { index, size })
    @found.grow_by(size, 0)
    edit row = @found[@found.size - size..]
    gather(all, proof_only(slot), hits[..hit_count], edit row)
    spec unsorted = row
    numbers.sort_u64s(edit row)
    proof sorting_makes_a_row(all, slot, unsorted, row)
  }

  @found.shrink_to_fit()
}

// Keeps a hit for each block that has a partner, with a bit for each of them. Returns the numbers
// of hits and of partners.
inline fn try_blocks<N: Width>(
  all: Tree<N>,
  one: Lane<N>,
  index: u32,
  slot: ProofOnly<Size>,
  nearby: [u32],
  edit hits: [Hit<N>],
) -> (Size, Size) {
  proved require slot < all.size and ints(one) == all.lane_of(slot) and index == all.index_of(slot)
  proved require is_nearby(all, slot, nearby, all.on_groups.size * per_group) and all.has_bounds()
  claim result.0 <= hits.size and are_hits(all, slot, hits[..result.0], all.size)
  claim result.1 == partners_in(hits[..result.0])

  var hit_count = 0, size = 0
  for done, block in nearby {
    invariant are_hits(
      all,
      slot,
      hits[..hit_count],
      if done < nearby.size { nearby[done] * per_block } else { all.size },
    )

    saved = all.savings(block, one)
    indexes = all.indexes.chunk(block, per_block)
    is_later = masks.bitmask_x32(k => indexes[k] > index)
    partners = is_later & masks.bitmask_x32(k => saved[k] > N.infeasible)
    hits[hit_count] = Hit { saved, block, lanes: partners }
    prove is_hit(all, slot, hits[hit_count])
    hit_count += Int(partners != 0)
    size += partners.count_ones()
  }

  (hit_count, size)
}

// Lists the blocks that their bounds don't rule out.
inline fn find_nearby<N: Width>(
  all: Tree<N>,
  one: Lane<N>,
  slot: ProofOnly<Size>,
  edit nearby: List<u32>,
) {
  proved require all.has_bounds() and slot < all.size and ints(one) == all.lane_of(slot)
  claim is_nearby(all, slot, nearby, all.on_groups.size * per_group)

  nearby.clear()
  spare_seats = all.spare_seats(one)
  for top, on_groups in all.on_groups {
    invariant is_nearby(all, slot, nearby, top * per_group)

    groups = on_groups.may_share(one) & on_groups.may_fit(spare_seats)
    prove every other in 0..all.size {
      if other / per_group / per_block == top and is_feasible(all, slot, other) {
        has_bit32(groups, other / per_group % per_block)
      }
    } by {
      all.saves_in_ticks(slot, other)
      prove all.is_under_group(all.on_groups, other)
    }

    each_bit(groups, k => {
      invariant is_nearby(all, slot, nearby, (top * per_block + k) * per_block)

      group = top * per_block + k
      blocks = all.on_blocks[group].may_share(one) & all.on_blocks[group].may_fit(spare_seats)
      prove every other in 0..all.size {
        if other / per_group == group and is_feasible(all, slot, other) {
          has_bit32(blocks, other / per_block % per_block)
        }
      } by {
        all.saves_in_ticks(slot, other)
        prove all.is_under_block(all.on_blocks, other)
      }

      each_bit(blocks, at => {
        invariant is_nearby(all, slot, nearby, group * per_block + at)

        nearby.push(u32(group * per_block + at))
      })
    })
  }
}

inline fn gather<N: Width>(all: Tree<N>, slot: ProofOnly<Size>, hits: [Hit<N>], edit row: [u64]) {
  proved require are_hits(all, slot, hits, all.size) and row.size == partners_in(hits)
  claim gathers(all, slot, row, all.size)

  var at = 0
  for done, hit in hits {
    invariant at == partners_in(hits[..done]) and 0 <= at <= row.size
    invariant gathers(
      all,
      slot,
      row[..at],
      if done < hits.size { hits[done].block * per_block } else { all.size },
    )

    indexes = all.indexes.chunk(hit.block, per_block)
    spec var next = 0
    each_bit(hit.lanes, k => {
      invariant 0 <= next <= k and every j in next..k { not has_bit32(hit.lanes, j) }
      invariant 0 <= at <= row.size
        and at + bits_from(hit.lanes, next) == partners_in(hits[..done + 1])
      invariant gathers(all, slot, row[..at], hit.block * per_block + next)

      proof skips_clear_bits(hit.lanes, next, k)
      prove gathers(all, slot, row[..at], hit.block * per_block + k)
      row[at] = entry(indexes[k], hit.saved[k].int())
      proof gathers_one_more(all, slot, row[..at], hit.block * per_block + k, row[at])
      prove row[..at + 1] == row[..at] + [row[at]]
      at += 1
      spec next = k + 1
    })

    proof skips_clear_bits(hit.lanes, next, per_block)
    prove gathers(all, slot, row[..at], (hit.block + 1) * per_block)
  }
}

inline fn entry(partner: u32, saved: Int) -> u64 {
  claim partner_in(result) == partner
  claim if i32.min_value() <= saved <= i32.max_value() { saved_in(result) == saved }

  (u64(partner) << 32) | u64(u32.wrap(saved))
}

fn Page.write(self, service: Service, edit pairs: [Pair]) {
  claim if pairs.size == @found.size == @rows.sum(row => row.size) {
    are_written(service, @start, @rows, @found, pairs)
  }

  var at = 0
  for done, row in @rows {
    invariant at == @rows[..done].sum(each => each.size) and at <= min(pairs.size, @found.size)
    invariant are_written(service, @start, @rows[..done], @found[..at], pairs[..at])

    for k in at..at + row.size {
      pairs[k] = Pair {
        a: @start + row.index,
        b: @start + Int(@found[k] >> 32),
        seconds_saved: Int(i32.wrap(@found[k])) * service.seconds_per_block,
      }
    }

    at += row.size
  }
}
