// Why arranging a batch loses no request, and repeats none.

part of layout

spec fn loses_none(order: [u32], before: [u32]) -> Bool {
  every index in before { order.has(index) }
}

spec fn count_in(items: [Sorting], bucket: Int) -> Int {
  items.count(item => item.bucket == bucket)
}

spec fn count_below(items: [Sorting], bucket: Int) -> Int {
  items.count(item => item.bucket < bucket)
}

// Where the counting sort puts an item.
spec fn destination(items: [Sorting], at: Int) -> Int {
  require 0 <= at < items.size

  count_below(items, items[at].bucket) + count_in(items[..at], items[at].bucket)
}

proof fn count_below_next(items: [Sorting], bucket: Int) {
  claim count_below(items, bucket + 1) == count_below(items, bucket) + count_in(items, bucket)
}

proof fn count_below_grows(items: [Sorting], low: Int, high: Int) {
  claim if low < high {
    count_below(items, low) + count_in(items, low) <= count_below(items, high)
  }
}

proof fn destinations_differ(items: [Sorting], at: Int, later: Int) {
  require 0 <= at < later < items.size
  claim destination(items, at) != destination(items, later)

  count_below_grows(items, items[at].bucket, items[later].bucket)
  count_below_grows(items, items[later].bucket, items[at].bucket)
}

spec fn slot_of(order: [u32], index: Int) -> Int { order.find_where(each => each == index) else -1 }

// It takes every slot to hold n different numbers in n of them.
proof fn no_room_for_repeats(order: [u32], unsorted: [u32]) {
  require order.size == unsorted.size, loses_none(order, unsorted)
  require every index in 0..unsorted.size { unsorted[index] == index }
  claim has_each_once(order)

  pigeonhole_in_range(unsorted, index => slot_of(order, index), 0, order.size)
}
