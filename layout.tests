import random
import ./samples { World, along, town }

fn positions(size: Size) -> List<u32> { List.filled_by(size, index => u32(index)) }

test "each request gets one slot" (world: World, size: u8, seed: u32) {
  (service, requests) = samples.batch(world, 1 + Int(size), seed)
  expect arrange(Frame.new(service, requests), requests, for_choosing).sorted()
    == positions(requests.size)
}

test "each request gets one slot in a batch of several groups" {
  (service, requests) = samples.batch(each(World.all), 2100, 1)
  expect arrange(Frame.new(service, requests), requests, for_choosing).sorted() == positions(2100)
}

test "similar requests share a block" {
  requests = List.filled_by(128, index => along(index % 4 * 100, 0))
  for block in arrange(Frame.new(town, requests), requests, for_choosing).chunks(per_block) {
    expect block.all(index => index % 4 == block[0] % 4)
  }
}

test "requests that differ in any one way that decides a pair don't share a block" {
  usual = along(0, 9)
  other = each(
    along(50, 9),
    along(0, 50),
    Request { ..usual, earliest: 15_000, latest: 24_999 },
    Request { ..usual, seats: 3 },
  )

  requests = List.filled_by(128, index => if index % 2 == 0 { usual } else { other })
  order = arrange(Frame.new(town, requests), requests, each(for_choosing, for_listing))
  expect order.chunks(per_block).all(block => block.all(index => index % 2 == block[0] % 2))
}

// Such windows tell no two requests apart, so a block that's kept to some of them rules out
// nothing.
test "windows that all overlap are laid out as if they were all the same" (
  moment: u32,
  before: u32,
  after: u32,
  seed: u32,
) {
  var rng = random.new(seed)
  (service, requests) = samples.batch(:city, 300, seed)
  common = moment % 4_000_000_000
  alike = requests.map(asked => Request { ..asked, earliest: common, latest: common })
  overlapping = requests.map(asked => Request {
    ..asked,
    earliest: max(common - rng.below(Int(before) + 1), 0),
    latest: min(common + rng.below(Int(after) + 1), 4_000_000_000),
  })

  priorities = each(for_choosing, for_listing)
  expect arrange(Frame.new(service, overlapping), overlapping, priorities)
    == arrange(Frame.new(service, alike), alike, priorities)
}

test "each block is in the batch's order" (world: World, size: u8, seed: u32) {
  (service, requests) = samples.batch(world, 1 + Int(size), seed)
  order = arrange(Frame.new(service, requests), requests, for_listing)
  expect order.chunks(per_block).all(block => block.is_sorted())
}
