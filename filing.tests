import ./samples { along }

fn period_of(periods: Periods, opens: Int) -> u32 {
  place = Point { x: 0, y: 0 }
  Key.new(periods, Gap { car: 0, seats: 4, from: place, opens, to: none, closes: 9999 }).period
}

test "a larger batch has more periods, up to a limit" {
  (size, marks) = each((0, 0), (127, 0), (128, 1), (1000, 7), (5000, 32))
  expect Periods.for_batch(List.filled(size, along(0, 9))).marks.size == marks
}

test "a gap is in the period that it opens in, whatever the batch's order" {
  requests = List.filled_by(384, index => Request { ..along(0, 9), earliest: 384 - index })
  periods = Periods.for_batch(requests)
  expect [127, 128, 255, 256, 384].map(opens => period_of(periods, opens)) == [0, 1, 1, 2, 3]
}
