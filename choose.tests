import ./plain
import ./samples { World, along, town }

// Puts a choice in the plain version's form, where a request that's left alone has none.
fn optional(partner_of: [u32]) -> List<Size?> {
  List<Size?>.filled_by(partner_of.size, i => if partner_of[i] == i {
    none
  } else {
    Int(partner_of[i])
  })
}

test "the pairs are those that sorting by saving gives" (world: World, size: u8, seed: u32) {
  (service, requests) = samples.batch(world, size % 70, seed)
  expect optional(partners(service, requests)) == plain.partners(service, requests)
}

test "they're also the same in a batch of many blocks" {
  (service, requests) = samples.batch(each(World.all), 150, 7)
  chosen = optional(partners(service, requests))
  expect chosen == plain.partners(service, requests)
  expect chosen.any(partner => partner is not none)
}

test "the best pair is taken first, even if two lesser ones would save more" {
  requests = [along(0, 4), along(0, 10), along(4, 14), along(10, 14)]
  expect optional(partners(town, requests)) == [none, 2, 1, none]
}

test "ties go to the earliest requests" {
  expect optional(partners(town, List.filled(5, along(0, 9)))) == [1, 0, 3, 2, none]
}

test "a chain can run through the whole batch" {
  // Each request overlaps the next by a block more than it does the one before.
  requests = List.filled_by(40, i => along(100 * i, 100 * (i + 1) + i + 1))
  expect optional(partners(town, requests)) == List<Size?>.filled_by(40, i => i ^ 1)
}

test "workers that search at the same time agree" (world: World, seed: u32, workers: u8, turn: u8) {
  (service, requests) = samples.batch(world, 70, seed)
  team = Team { workers: 1 + workers % 5, turn: 1 + turn % 9 }
  expect optional(partners_by(team, service, requests)) == plain.partners(service, requests)
}

test "so do workers that all want the same partner" {
  team = Team { workers: 4, turn: each(1, 2, 3, 50) }
  expect optional(partners_by(team, town, List.filled(100, along(0, 9))))
    == List<Size?>.filled_by(100, i => i ^ 1)
}
