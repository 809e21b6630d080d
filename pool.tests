import ./lanes { Frame }
import ./layout
import ./samples { Obstacle }

test "whichever limit keeps a request from a crowd, only its own group is searched" (
  obstacle: Obstacle,
  seed: u32,
) {
  (service, requests) = samples.with_outsider(obstacle, seed)
  all = Tree<i16>.new(Frame.new(service, requests), requests, layout.for_choosing)
  var waiting = Pool<i16>.new(all)
  alone = Candidate<i16> { saved: 1, index: no_index, slot: all.slots()[0] }
  expect waiting.best_partner(all, alone.slot, alone) == alone
  expect waiting.searched.sum(groups => groups.count_ones()) <= 1
}
