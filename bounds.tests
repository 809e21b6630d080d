import ./lanes { Frame }
import ./request { Request }
import ./samples { World, along, block_of, town }

// Small sets have tight bounds, so these are a lone request, a pair, and then the two together.
fn expect_sound<N: Width>(frame: Frame, requests: [Request]) {
  block = block_of<N>(frame, requests)
  var sets = Bounds<N>.new()
  sets.set(0, around_block(block, 0b001, 0))
  sets.set(1, around_block(block, 0b110, 0))
  sets.set(2, sets.joined())
  for a in 0..requests.size {
    one = block.get(a)
    (saved, hopes) =
      (block.savings(one, N.from_large(N.large(frame.service.seats))), sets.most_saved(one))
    for (set, member) in [(0, 0), (1, 1), (1, 2), (2, 0), (2, 1), (2, 2)] {
      expect hopes[set] >= saved[member]
      expect saved[member] == N.infeasible or (sets.may_share(one) >> set) & 1 == 1
    }
  }
}

test "no pair saves more than its bound" (world: World, seed: u32) {
  (service, requests) = samples.batch(world, 32, seed)
  frame = Frame.new(service, requests)
  expect_sound<i32>(frame, requests)
  if frame.fits_16_bits() { expect_sound<i16>(frame, requests) }
}

test "a bound rules out what's too late, or goes the other way" {
  requests = [
    along(0, 10),
    along(2, 8),
    Request { ..along(0, 10), earliest: 50_000, latest: 50_000 },
    along(10, 0),
  ]
  block = block_of<i16>(Frame.new(town, requests), requests)
  var sets = Bounds<i16>.new()
  for k in 1..4 { sets.set(k, around_block(block, u32(1) << k, 0)) }
  hopes = sets.most_saved(block.get(0))
  expect hopes[1] == 6 and hopes[2] < 0 and hopes[3] <= 0
}

test "a set that can only tie is ruled out if it comes later in the batch" {
  requests = [along(0, 10)]
  block = block_of<i16>(Frame.new(town, requests), requests)
  var sets = Bounds<i16>.new()
  for k in 0..3 { sets.set(k, around_block(block, 1, i16(k))) }
  hopes = sets.most_saved(block.get(0))
  expect sets.may_beat(hopes, 10, rank: 1) == 0b011
  expect sets.may_beat(hopes, 9, rank: 0) == 0b111
}
