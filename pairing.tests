import ./plain
import ./samples { World, along, town }

fn riders(offer: Trip) -> (Size, Size) { (offer.a.request, offer.b.request) }

test "a batch is divided into shared trips, solo trips and parties that don't fit" {
  requests = [along(0, 10), along(50, 40), Request { ..along(0, 10), seats: 5 }, along(2, 8)]
  made = plan(town, requests)
  expect made.shared.map(riders) == [(0, 3)]
  expect made.solo.map(alone => alone.stops[0].request) == [1]
  expect made.too_large == [2]
}

test "an empty batch has an empty plan" {
  made = plan(town, [])
  expect made.shared.is_empty() and made.solo.is_empty() and made.too_large.is_empty()
}

test "every request is in the plan exactly once" (world: World, size: u8, seed: u32) {
  (service, requests) = samples.batch(world, size, seed)
  made = plan(service, requests)
  var placed = copy made.too_large
  for offer in made.shared { placed.extend([offer.a.request, offer.b.request]) }
  for alone in made.solo { placed.push(alone.stops[0].request) }
  expect placed.sorted() == List<Size>.filled_by(requests.size, index => index)
  expect made.too_large.all(index => requests[index].seats > service.seats)
}

test "a plan has the plain version's pairs and savings" (world: World, size: u8, seed: u32) {
  (service, requests) = samples.batch(world, size % 40, seed)
  feasible = plain.feasible_pairs(service, requests)
  partners = plain.partners(service, requests)
  expect feasible_pairs(service, requests) == feasible

  offered = plan(service, requests).shared.map(offer => {
    Pair { a: offer.a.request, b: offer.b.request, seconds_saved: offer.seconds_saved }
  })

  expect offered == feasible.filter(found => partners[found.a] == found.b)
}
