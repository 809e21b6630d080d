import tasks
import ./plain
import ./samples { Obstacle, World, along, town }

test "the feasible pairs are those of the plain check" (world: World, size: u8, seed: u32) {
  (service, requests) = samples.batch(world, size % 50, seed)
  expect feasible_pairs(service, requests) == plain.feasible_pairs(service, requests)
}

test "each world has feasible and infeasible pairs, and the search tells them apart" {
  (service, requests) = samples.batch(each(World.all), 70, u32(each(0..4)))
  found = feasible_pairs(service, requests)
  expect found == plain.feasible_pairs(service, requests)
  expect 0 < found.size < 70 * 69 / 2
}

test "no pair is lost or made up at the edge of a block" {
  size = each(0, 1, 2, 15, 16, 17, 32, 33)

  // These would all pair with the zeros of an empty lane, if it weren't ruled out.
  requests = List.filled(size, along(0, 5))
  expect feasible_pairs(Service { ..town, seats: 1_000_000_000 }, requests).size
    == size * (size - 1) / 2
}

test "the feasible pairs are those of the plain check, in waves of any size" (
  world: World,
  seed: u32,
  pages: u8,
  rows: u8,
) {
  (service, requests) = samples.batch(world, 70, seed)
  wave = Wave { pages: 1 + pages % 4, rows_per_page: 1 + rows % 9 }
  expect pairs_by(wave, service, requests) == plain.feasible_pairs(service, requests)
}

// Past 2,048 requests there are several waves, each with its own tree.
test "the feasible pairs are those of the plain check, in a batch of several groups" {
  set_time_limit(120s)
  (service, requests) = samples.batch(each(World.all), 2100, 7)
  expect feasible_pairs(service, requests) == plain.feasible_pairs(service, requests)
}

fn expect_plain_in_each_town(count: Size, size: Size, seed: u32) {
  (service, requests) = samples.towns(count, size, seed)
  var expected = List<Pair>()
  for which in 0..count {
    for found in plain.feasible_pairs(service, samples.one_town(requests, count, which)) {
      expected.push(Pair { ..found, a: found.a * count + which, b: found.b * count + which })
    }
  }

  expect feasible_pairs(service, requests) == expected.sorted_by(found => (found.a, found.b))
}

test "each town's feasible pairs are the plain check's, in a batch of several groups" (
  seed: u32,
  towns: u8,
) {
  expect_plain_in_each_town(90 + towns % 120, 12, seed)
}

test "each town's feasible pairs are the plain check's, in a batch of more than 32 groups" {
  set_time_limit(120s)
  expect_plain_in_each_town(1101, 31, 7)
}

// Most requests have a few partners, in their own town. The patient ones have thousands, and are
// put anywhere: together, or at even steps.
test "memory goes by the requests and the pairs, in any order" (
  patient: u8,
  first: u8,
  step: u8,
  seed: u32,
) {
  (service, ordinary) = samples.towns(300, 8, seed)
  var requests = copy ordinary
  for k in 0..1 + patient % 8 {
    requests.insert(Int(first) + k * Int(step), Request {
      ..along(0, 2),
      latest: 99_999,
      max_detour: 99_999,
    })
  }

  pairs = feasible_pairs(service, requests)
  limits = tasks.Limits { memory: 32 * pairs.size + 200 * requests.size }
  expect tasks.isolated(limits: limits, () => feasible_pairs(service, requests).size) == pairs.size
}

// The number of blocks that the first request of a batch is tried against, lane by lane.
fn blocks_tried(service: Service, requests: [Request]) -> Size {
  all = Tree<i16>.new(Frame.new(service, requests), requests, layout.for_listing)
  slot = all.slots()[0]
  var nearby = List<u32>()
  find_nearby(all, all.lane(slot), proof_only(slot), edit nearby)
  nearby.size
}

test "parties that can't fit together aren't tried one by one" {
  expect blocks_tried(town, List.filled(320, Request { ..along(0, 9), seats: 3 })) == 0
}

test "whichever limit keeps a request from a crowd, only its own block is tried" (
  obstacle: Obstacle,
  seed: u32,
) {
  (service, requests) = samples.with_outsider(obstacle, seed)
  expect blocks_tried(service, requests) <= 1
}
