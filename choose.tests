import ./plain
import ./samples { World, along, town }

// Puts a choice in the plain version's form, where a request that's left alone has none.
fn optional(partner_of: [u32]) -> List<Size?> {
  List<Size?>.filled_by(partner_of.size, i => if partner_of[i] == i {
    none
  } else {
    Int(partner_of[i])
  })
}

test "the pairs are those that sorting by saving gives" (world: World, size: u8, seed: u32) {
  (service, requests) = samples.batch(world, size % 70, seed)
  expect optional(partners(service, requests)) == plain.partners(service, requests)
}

test "the pairs are those that sorting gives, in a batch of many blocks" {
  (service, requests) = samples.batch(each(World.all), 150, 7)
  chosen = optional(partners(service, requests))
  expect chosen == plain.partners(service, requests)
  expect chosen.any(partner => partner is not none)
}

test "the best pair is taken first, even if two lesser ones would save more" {
  requests = [along(0, 4), along(0, 10), along(4, 14), along(10, 14)]
  expect optional(partners(town, requests)) == [none, 2, 1, none]
}

test "ties go to the earliest requests" {
  expect optional(partners(town, List.filled(5, along(0, 9)))) == [1, 0, 3, 2, none]
}

test "a chain can run through the whole batch" {
  // Each request overlaps the next by a block more than it does the one before.
  requests = List.filled_by(40, i => along(100 * i, 100 * (i + 1) + i + 1))
  expect optional(partners(town, requests)) == List<Size?>.filled_by(40, i => i ^ 1)
}

test "workers that search at the same time choose the pairs that sorting gives" (
  world: World,
  seed: u32,
  workers: u8,
  turn: u8,
) {
  (service, requests) = samples.batch(world, 70, seed)
  team = Team { workers: 1 + workers % 5, turn: 1 + turn % 9 }
  expect optional(partners_by(team, service, requests)) == plain.partners(service, requests)
}

test "workers that all want the same partner still give ties to the earliest requests" {
  team = Team { workers: 4, turn: each(1, 2, 3, 50) }
  expect optional(partners_by(team, town, List.filled(100, along(0, 9))))
    == List<Size?>.filled_by(100, i => i ^ 1)
}

// Past 1,024 requests there are several groups and workers, and past 2,048 a rank stands for
// several requests. Short turns have workers take over each other's shares.
test "any team chooses the pairs that sorting gives, in a batch of several groups" {
  set_time_limit(120s)
  (service, requests) = samples.batch(each(World.all), 2100, 7)
  expected = plain.partners(service, requests)
  expect optional(partners(service, requests)) == expected
  for team in [
    Team { workers: 1, turn: 5000 },
    Team { workers: 3, turn: 1 },
    Team { workers: 7, turn: 9 },
  ] {
    expect optional(partners_by(team, service, requests)) == expected
  }
}

fn expect_plain_in_each_town(team: Team, count: Size, size: Size, seed: u32) {
  (service, requests) = samples.towns(count, size, seed)
  chosen = optional(partners_by(team, service, requests))
  for which in 0..count {
    for at, partner in plain.partners(service, samples.one_town(requests, count, which)) {
      expect chosen[at * count + which] == partner.map(other => other * count + which)
    }
  }
}

test "each town's pairs are those that sorting gives, in a batch of several groups" (
  seed: u32,
  towns: u8,
  workers: u8,
  turn: u8,
) {
  team = Team { workers: 1 + workers % 5, turn: 1 + turn % 40 }
  expect_plain_in_each_town(team, 90 + towns % 120, 12, seed)
}

test "each town's pairs are those that sorting gives, in a batch of more than 32 groups" {
  set_time_limit(120s)
  expect_plain_in_each_town(Team { workers: 4, turn: 128 }, 1101, 31, 7)
}

test "ties go to the earliest requests when a rank stands for several" {
  // These three kinds can't share with each other, and the tree keeps each kind together.
  requests = List.filled_by(4200, i => along(i % 3 * 5000, i % 3 * 5000 + 9))
  expect optional(partners(town, requests))
    == List<Size?>.filled_by(4200, i => ((i / 3) ^ 1) * 3 + i % 3)
}

test "a worker that has run out takes over half of another's waiting starts" {
  requests = List.filled(40, along(0, 9))
  all = Tree<i16>.new(Frame.new(town, requests), requests, layout.for_choosing)
  var workers =
    List.filled_by(2, share => Worker<i16>.new(all, Team { workers: 2, turn: 1 }, share))
  workers[0].starts.clear()
  for slot in 20..30 { workers[1].waiting.remove(slot) }
  rebalance(edit workers, 1)
  expect workers[0].starts == [35, 36, 37, 38, 39] and workers[1].starts == [30, 31, 32, 33, 34]
}
