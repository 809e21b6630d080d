// Why the lanes never pass over a gap that has a better fit.

part of shelf

spec fn is_outlined(blocks: [Block], at: Int, gap: Gap) -> Bool {
  at >= 0 and blocks.get(at / per_block) is some(block) and block.outlines(at % per_block, gap)
}

spec fn Block.outlines(self, k: Int, gap: Gap) -> Bool {
  0 <= k < per_block
    and @x[k] == gap.from.x
    and @y[k] == gap.from.y
    and @seats[k] == gap.seats
    and @opens[k] == gap.opens
    and @closes[k] == gap.closes
    and @car[k] == gap.car
}

spec fn Probe.stands_for(self, service: Service, job: Job, best: Fit?) -> Bool {
  @x == job.pickup.x
    and @y == job.pickup.y
    and @pace == service.seconds_per_block
    and @seats == job.seats
    and @earliest == job.earliest
    and @latest == job.latest
    and @seconds == job.seconds
    and if best is some(rival) {
      @best_empty == rival.empty_seconds and @best_start == rival.start and @best_car == rival.car
    } else {
      @best_empty == u32.max_value()
    }
}

spec fn Block.is_hope(self, k: Int, probe: Probe) -> Bool {
  if not 0 <= k < per_block { return false }
  empty = ((Int(@x[k]) - probe.x).abs() + (Int(@y[k]) - probe.y).abs()) * probe.pace
  start = max(Int(probe.earliest), @opens[k] + empty)
  @seats[k] >= probe.seats
    and start <= probe.latest
    and start + probe.seconds <= @closes[k]
    and (empty, start, Int(@car[k]))
      < (Int(probe.best_empty), Int(probe.best_start), Int(probe.best_car))
}

proof fn hope_is_kept(
  block: Block,
  k: Int,
  probe: Probe,
  gap: Gap,
  service: Service,
  job: Job,
  best: Fit?,
) {
  require block.outlines(k, gap), probe.stands_for(service, job, best)
  require gap.improves_on(service, job, best)
  claim block.is_hope(k, probe)
}
