import ./samples { town }

test "each order visits the stops that its name spells" {
  a = Request.new((0, 0), (10, 0), window: (0, 999), max_detour: 999)
  b = Request.new((2, 1), (7, 0), window: (0, 999), max_detour: 999)
  (order, a_in, a_out, b_in, b_out) = each(
    (Order.abab, 0, 120, 30, 150),
    (Order.abba, 0, 120, 30, 90),
    (Order.baab, 30, 130, 0, 160),
    (Order.baba, 30, 130, 0, 100),
  )

  expect attempt(town, a, b, order) == :kept(Route {
    order,
    a: Ride { pickup_at: a_in, dropoff_at: a_out },
    b: Ride { pickup_at: b_in, dropoff_at: b_out },
    blocks: max(a_out, b_out) / 10,
  })
}

test "a pickup may be on the last second of its window, and no later" {
  a = Request.new((0, 0), (10, 0), window: (100, 200), max_detour: 0)
  b = Request.new((3, 0), (10, 0), window: (0, 130), max_detour: 0)
  expect attempt(town, a, b, :abab) is :kept(route) and route.b.pickup_at == 130
  expect attempt(town, a, Request { ..b, latest: 129 }, :abab)
    == :broken(Breach { order: :abab, rider: :b, limit: :pickup_window, excess: 1 })
}

test "a detour may be as long as its limit, and no longer" {
  a = Request.new((0, 0), (10, 0), window: (0, 99), max_detour: 20)
  b = Request.new((3, 1), (9, 0), window: (0, 99), max_detour: 20)
  expect attempt(town, a, b, :abab) is :kept(_)
  expect attempt(town, Request { ..a, max_detour: 19 }, b, :abab)
    == :broken(Breach { order: :abab, rider: :a, limit: :detour, excess: 1 })
  expect attempt(town, a, Request { ..b, max_detour: 19 }, :abab)
    == :broken(Breach { order: :abab, rider: :b, limit: :detour, excess: 1 })
}

test "the first pickup is put off, so that its passenger doesn't wait in the car" {
  a = Request.new((0, 0), (10, 0), window: (0, 600), max_detour: 0)
  b = Request.new((3, 0), (10, 0), window: (500, 600), max_detour: 0)
  expect attempt(town, a, b, :abab) is :kept(route) and route.a.pickup_at == 470
}

test "waiting that can't be avoided counts as detour" {
  a = Request.new((0, 0), (10, 0), window: (0, 400), max_detour: 60)
  b = Request.new((3, 0), (10, 0), window: (500, 600), max_detour: 0)
  expect attempt(town, a, b, :abab)
    == :broken(Breach { order: :abab, rider: :a, limit: :detour, excess: 10 })
}
