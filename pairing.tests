import ./plain
import ./samples { World, along, town }

fn riders(offer: Trip) -> (Size, Size) { (offer.a.request, offer.b.request) }

test "a batch is divided into shared trips, solo trips and parties that don't fit" {
  requests = [along(0, 10), along(50, 40), Request { ..along(0, 10), seats: 5 }, along(2, 8)]
  made = plan(town, requests)
  expect made.shared.map(riders) == [(0, 3)]
  expect made.solo.map(alone => alone.stops[0].request) == [1]
  expect made.too_large == [2]
}

test "an empty batch has an empty plan" {
  made = plan(town, [])
  expect made.shared.is_empty() and made.solo.is_empty() and made.too_large.is_empty()
}

test "every request is in the plan exactly once" (world: World, size: u8, seed: u32) {
  (service, requests) = samples.batch(world, size, seed)
  made = plan(service, requests)
  var placed = copy made.too_large
  for offer in made.shared { placed.extend([offer.a.request, offer.b.request]) }
  for alone in made.solo { placed.push(alone.stops[0].request) }
  expect placed.sorted() == List<Size>.filled_by(requests.size, index => index)
  expect made.too_large.all(index => requests[index].seats > service.seats)
}

test "a plan has the plain version's pairs and savings" (world: World, size: u8, seed: u32) {
  (service, requests) = samples.batch(world, size % 40, seed)
  possible = plain.feasible_pairs(service, requests)
  partners = plain.partners(service, requests)
  expect feasible_pairs(service, requests) == possible

  offered = plan(service, requests).shared.map(offer => {
    Pair { a: offer.a.request, b: offer.b.request, seconds_saved: offer.seconds_saved }
  })

  expect offered == possible.filter(found => partners[found.a] == found.b)
}

test "a plan has the plain version's shares" (world: World, size: u8, seed: u32) {
  (service, requests) = samples.batch(world, size, seed)
  for offer in plan(service, requests).shared {
    expect plain.shares(service, offer.stops) == [offer.a.cents, offer.b.cents]
  }
}

test "each kind of verdict has its words" {
  made = plan(town, [
    along(0, 10),
    along(2, 8),
    along(7, 12),
    Request { ..along(0, 10), seats: 4 },
    along(10, 20),
    along(-5, -9),
  ])

  expect "{made.explain(1, 0)}" == "they share a trip"
  expect "{made.explain(2, 0)}" == "they would save 30 s, but 0 and 1 save 60 s"
  expect "{made.explain(0, 3)}"
    == "together they need 5 seats, which is more than the service allows on a shared trip"
  expect "{made.explain(0, 4)}" == "sharing saves no driving"
  expect "{made.explain(0, 5)}" == "sharing adds 140 s of driving"
}

test "a request's trip can be looked up" (world: World, size: u8, seed: u32) {
  (service, requests) = samples.batch(world, size % 40, seed)
  made = plan(service, requests)
  for index in 0..requests.size {
    expect made.trip_for(index)
      == made.shared.first_where(offer => offer.a.request == index or offer.b.request == index)
  }
}

test "every pair's verdict is true" (world: World, size: u8, seed: u32) {
  (service, requests) = samples.batch(world, size % 24, seed)
  made = plan(service, requests)
  offered = made.shared.map(riders)
  for a in 0..requests.size {
    for b in 0..requests.size {
      if a == b { continue }
      saving = plain.saving(service, requests[a], requests[b])
      seats = requests[a].seats + requests[b].seats
      verdict = made.explain(a, b)
      expect (verdict is :paired) == offered.has((min(a, b), max(a, b)))

      match verdict {
        :paired => {}
        :refused(:too_many_seats(needed)) => expect needed == seats and seats > service.seats
        :refused(:saves_nothing(extra)) => expect saving == -extra and extra >= 0
        :refused(:breaks_limits(breaches)) => {
          expect saving is none and seats <= service.seats
          expect breaches.map(breach => breach.order.name) == ["abab", "abba", "baab", "baba"]
        }
        :outranked(Outranked { would_save, rival }) => {
          expect saving == would_save and 0 < would_save <= rival.seconds_saved
          expect offered.has((rival.a, rival.b))
            and [rival.a, rival.b].any(one => one == a or one == b)
          expect plain.saving(service, requests[rival.a], requests[rival.b]) == rival.seconds_saved
        }
      }
    }
  }
}

test "of two rivals, a verdict names the one that saves more, or else A's" {
  made =
    plan(town, [along(0, 10), along(0, 10), along(5, 15), along(5, 15), along(8, 20), along(8, 20)])
  (a, b, rival) = each((0, 2, 0), (2, 0, 2), (0, 4, 4), (4, 0, 4))
  expect made.explain(a, b) is :outranked(lost) and lost.rival.a == rival
}
