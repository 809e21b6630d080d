// Why the list has each feasible pair once, in order, and nothing else.

part of feasible

spec fn is_feasible<N: Width>(all: Tree<N>, slot: Int, other: Int) -> Bool {
  all.saved(slot, other) > N.infeasible.int()
}

// Whether some blocks are in order, and hold all of a request's feasible pairs before block `end`.
spec fn is_nearby<N: Width>(all: Tree<N>, slot: Int, blocks: [u32], end: Int) -> Bool {
  (every later in 0..blocks.size, at in 0..later { blocks[at] < blocks[later] })
    and (every block in blocks { block < end })
    and every other in 0..min(end * per_block, all.size) {
      if is_feasible(all, slot, other) {
        any block in blocks { block == other / per_block }
      }
    }
}

// Whether a pair belongs in the row of `slot`.
spec fn is_partner<N: Width>(all: Tree<N>, slot: Int, other: Int) -> Bool {
  0 <= other < all.size
    and all.index_of(other) > all.index_of(slot)
    and is_feasible(all, slot, other)
}

spec fn is_hit<N: Width>(all: Tree<N>, slot: Int, hit: Hit<N>) -> Bool {
  all.are_savings(hit.saved, slot, hit.block)
    and every other in hit.block * per_block..(hit.block + 1) * per_block {
      has_bit32(hit.lanes, other % per_block) == is_partner(all, slot, other)
    }
}

// Whether some hits are in order, and hold all of a row's partners before the slot `end`.
spec fn are_hits<N: Width>(all: Tree<N>, slot: Int, hits: [Hit<N>], end: Int) -> Bool {
  (every later in 0..hits.size, at in 0..later { hits[at].block < hits[later].block })
    and (every hit in hits { hit.block * per_block < end and is_hit(all, slot, hit) })
    and every other in 0..end {
      if is_partner(all, slot, other) {
        any hit in hits { hit.block == other / per_block }
      }
    }
}

spec fn partners_in<N: Width>(hits: [Hit<N>]) -> Int { hits.sum(hit => hit.lanes.count_ones()) }

spec fn bits_from(mask: u32, k: Int) -> Int {
  opaque

  claim if k == 0 { result == mask.count_ones() }

  if 0 <= k < per_block { (mask >> k).count_ones() } else { 0 }
}

proof fn skips_clear_bits(mask: u32, from: Int, to: Int) {
  require 0 <= from <= to <= per_block, every k in from..to { not has_bit32(mask, k) }
  decreases to - from
  claim bits_from(mask, from) == Int(has_bit32(mask, to)) + bits_from(mask, to + 1)
  claim if to == per_block { bits_from(mask, from) == 0 }

  counts_one_bit(mask, from)
  if from < to { skips_clear_bits(mask, from + 1, to) }
}

proof fn counts_one_bit(mask: u32, k: Int) {
  require 0 <= k <= per_block
  claim bits_from(mask, k) == Int(has_bit32(mask, k)) + bits_from(mask, k + 1)
}

spec fn partner_in(item: u64) -> Int {
  opaque

  item >> 32
}

spec fn saved_in(item: u64) -> Int {
  opaque

  i32.wrap(item)
}

spec fn is_entry<N: Width>(all: Tree<N>, slot: Int, other: Int, item: u64) -> Bool {
  partner_in(item) == all.index_of(other) and saved_in(item) == all.saved(slot, other)
}

// Whether there's one item for each of a row's partners before the slot `end`, and no others.
spec fn gathers<N: Width>(all: Tree<N>, slot: Int, items: [u64], end: Int) -> Bool {
  items.all_distinct(item => partner_in(item))
    and (every item in items {
      any other in 0..end {
        is_partner(all, slot, other) and is_entry(all, slot, other, item)
      }
    })
    and every other in 0..end {
      if is_partner(all, slot, other) {
        any item in items { is_entry(all, slot, other, item) }
      }
    }
}

proof fn gathers_one_more<N: Width>(all: Tree<N>, slot: Int, items: [u64], other: Int, item: u64) {
  require gathers(all, slot, items, other),
    is_partner(all, slot, other),
    is_entry(all, slot, other, item)
  claim gathers(all, slot, items + [item], other + 1)
}

spec fn is_row<N: Width>(all: Tree<N>, slot: Int, items: [u64]) -> Bool {
  opaque

  gathers(all, slot, items, all.size) and every later in 0..items.size, at in 0..later {
    partner_in(items[at]) < partner_in(items[later])
  }
}

proof fn sorting_makes_a_row<N: Width>(all: Tree<N>, slot: Int, items: [u64], sorted: [u64]) {
  require gathers(all, slot, items, all.size), is_permutation(sorted, items)
  require every at in 1..sorted.size { sorted[at - 1] <= sorted[at] }
  claim is_row(all, slot, sorted)

  prove every later in 0..sorted.size, at in 0..later { sorted[at] <= sorted[later] }
}

// Whether `found` is the rows of these slots, one after another.
spec fn are_rows<N: Width>(all: Tree<N>, slots: [u32], rows: [Row], found: [u64]) -> Bool {
  decreases rows.size
  claim if result {
    rows.size == slots.size and found.size == rows.sum(row => row.size)
  }

  row = rows.last() else return slots.is_empty() and found.is_empty()
  slot = slots.last() else return false
  at = found.size - row.size
  at >= 0
    and row.index == all.index_of(slot)
    and is_row(all, slot, found[at..])
    and are_rows(all, slots[..slots.size - 1], rows[..rows.size - 1], found[..at])
}

spec fn Page.has_share<N: Width>(
  self,
  all: Tree<N>,
  start: Int,
  slots: [u32],
  k: Int,
  per_page: Int,
) -> Bool {
  (from, to) = (k * per_page, min((k + 1) * per_page, slots.size))
  @start == start and 0 <= from <= to and are_rows(all, slots[from..to], @rows, @found)
}

spec fn is_written(service: Service, start: Int, index: Int, item: u64, pair: Pair) -> Bool {
  pair.a == start + index
    and pair.b == start + partner_in(item)
    and pair.seconds_saved == saved_in(item) * service.seconds_per_block
}

spec fn are_written(
  service: Service,
  start: Int,
  rows: [Row],
  found: [u64],
  pairs: [Pair],
) -> Bool {
  decreases rows.size

  row = rows.last() else return found.is_empty() and pairs.is_empty()
  at = found.size - row.size
  at >= 0
    and pairs.size == found.size
    and (every k in at..found.size { is_written(service, start, row.index, found[k], pairs[k]) })
    and are_written(service, start, rows[..rows.size - 1], found[..at], pairs[..at])
}

spec fn found_by(pages: [Page]) -> Int { pages.sum(page => page.found.size) }

// Whether page k's rows are in their place among the pairs.
spec fn has_written(service: Service, pages: [Page], k: Int, pairs: [Pair]) -> Bool {
  page = pages.get(k) else return false
  (from, to) = (found_by(pages[..k]), found_by(pages[..k + 1]))
  0 <= from <= to <= pairs.size
    and (page.found.size != page.rows.sum(row => row.size)
      or are_written(service, page.start, page.rows, page.found, pairs[from..to]))
}

// Whether writing a page would list the pairs of the requests from `first` on, one for each row. It
// doesn't mention the page's tree, which is gone by the time that it's written.
spec fn Page.would_list(self, service: Service, requests: [Request], first: Int) -> Bool {
  opaque

  @found.size == @rows.sum(row => row.size) and every pairs: List<Pair> {
    if are_written(service, @start, @rows, @found, pairs) {
      promises.lists_pairs(service, requests, pairs, first, first + @rows.size)
    }
  }
}

spec fn rows_in(pages: [Page]) -> Int { pages.sum(page => page.rows.size) }

// Whether some pages have the rows of the requests from `from` up to `to`, in order.
spec fn are_pages(
  service: Service,
  requests: [Request],
  pages: [Page],
  from: Int,
  to: Int,
) -> Bool {
  from + rows_in(pages) == to and every k, page in pages {
    page.would_list(service, requests, from + rows_in(pages[..k]))
  }
}

// Whether a tree has the requests from `start` on, and these are the slots of those from `first`
// on.
spec fn are_slots<N: Width>(
  service: Service,
  requests: [Request],
  start: Int,
  all: Tree<N>,
  slots: [u32],
  first: Int,
) -> Bool {
  0 <= start <= requests.size
    and all.size == requests.size - start
    and all.stands_for(service, requests[start..])
    and every at, slot in slots { slot < all.size and start + all.index_of(slot) == first + at }
}

proof fn lists_a_row<N: Width>(
  service: Service,
  requests: [Request],
  start: Int,
  all: Tree<N>,
  slot: u32,
  a: Int,
  found: [u64],
  pairs: [Pair],
) {
  require are_slots(service, requests, start, all, [slot], a),
    is_row(all, slot, found),
    pairs.size == found.size
  require every k in 0..found.size {
    is_written(service, start, all.index_of(slot), found[k], pairs[k])
  }

  claim promises.lists_pairs(service, requests, pairs, a, a + 1)

  unfold is_row(all, slot, found)
  unfold all.stands_for(service, requests[start..])
  prove start + all.index_of(slot) == a and slot < all.size
  prove every k in 0..pairs.size { promises.is_feasible_pair(service, requests, pairs[k]) }
  prove every b in a + 1..requests.size {
    if promises.is_feasible(service, requests[a], requests[b]) {
      any pair in pairs { pair.a == a and pair.b == b }
    }
  } by {
    other = all.slot_of(b - start)
    prove is_partner(all, slot, other)
  }
}

proof fn lists_a_page<N: Width>(
  service: Service,
  requests: [Request],
  start: Int,
  all: Tree<N>,
  slots: [u32],
  first: Int,
  rows: [Row],
  found: [u64],
  pairs: [Pair],
) {
  require are_slots(service, requests, start, all, slots, first)
  require are_rows(all, slots, rows, found), are_written(service, start, rows, found, pairs)
  decreases rows.size
  claim promises.lists_pairs(service, requests, pairs, first, first + slots.size)

  if rows.last() is some(row) {
    (last, at) = (slots.size - 1, found.size - row.size)
    lists_a_page(
      service,
      requests,
      start,
      all,
      slots[..last],
      first,
      rows[..rows.size - 1],
      found[..at],
      pairs[..at],
    )
    lists_a_row(service, requests, start, all, slots[last], first + last, found[at..], pairs[at..])
  }
}

proof fn does_a_wave<N: Width>(
  service: Service,
  requests: [Request],
  start: Int,
  all: Tree<N>,
  slots: [u32],
  per_page: Int,
  pages: [Page],
) {
  require are_slots(service, requests, start, all, slots, start), per_page > 0
  require every k, page in pages { page.has_share(all, start, slots, k, per_page) }
  decreases pages.size
  claim are_pages(service, requests, pages, start, start + min(pages.size * per_page, slots.size))

  if pages.last() is some(page) {
    last = pages.size - 1
    (from, to) = (last * per_page, min(pages.size * per_page, slots.size))
    does_a_wave(service, requests, start, all, slots, per_page, pages[..last])
    prove every pairs: List<Pair> {
      if are_written(service, start, page.rows, page.found, pairs) {
        promises.lists_pairs(service, requests, pairs, start + from, start + to)
      }
    } by {
      lists_a_page(
        service,
        requests,
        start,
        all,
        slots[from..to],
        start + from,
        page.rows,
        page.found,
        pairs,
      )
    }
  }
}

proof fn joins_pages(
  service: Service,
  requests: [Request],
  one: [Page],
  other: [Page],
  middle: Int,
  to: Int,
) {
  require are_pages(service, requests, one, 0, middle),
    are_pages(service, requests, other, middle, to)
  claim are_pages(service, requests, one + other, 0, to)
}

// What the first `count` pages have written.
proof fn lists_pages(
  service: Service,
  requests: [Request],
  pages: [Page],
  to: Int,
  pairs: [Pair],
  count: Int,
) {
  require are_pages(service, requests, pages, 0, to), 0 <= count <= pages.size
  require every k in 0..pages.size { has_written(service, pages, k, pairs) }
  decreases count
  claim found_by(pages[..count]) <= pairs.size
    and promises.lists_pairs(
      service,
      requests,
      pairs[..found_by(pages[..count])],
      0,
      rows_in(pages[..count]),
    )

  if count > 0 {
    first = rows_in(pages[..count - 1])
    lists_pages(service, requests, pages, to, pairs, count - 1)
    prove has_written(service, pages, count - 1, pairs)
    unfold pages[count - 1].would_list(service, requests, first)
  }
}
