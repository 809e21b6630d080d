// What it means for an outline to stand for a gap.

part of outline

spec fn Area.has(self, place: Point) -> Bool {
  @low_x <= place.x <= @high_x and @low_y <= place.y <= @high_y
}

pub spec fn Outline.covers(self, gap: Gap) -> Bool {
  opaque

  @from.has(gap.from)
    and (if gap.to is some(next) { @to.has(next) } else { @to == anywhere })
    and gap.seats <= @seats
    and gap.opens >= @opens
    and gap.closes <= @closes
    and gap.closes - gap.opens <= @length
    and gap.car >= @car
}

pub spec fn Outlines.covers(self, at: Int, gap: Gap) -> Bool {
  opaque

  at >= 0 and @strips.get(at / per_strip) is some(strip) and strip.get(at % per_strip).covers(gap)
}

// Whether a probe's job fits a gap better than its best so far.
pub spec fn Probe.wants(self, gap: Gap) -> Bool {
  opaque

  empty = ((gap.from.x - @pickup_x).abs() + (gap.from.y - @pickup_y).abs()) * @pace
  onward = if gap.to is some(next) {
    ((next.x - @dropoff_x).abs() + (next.y - @dropoff_y).abs()) * @pace
  } else {
    0
  }

  start = max(Int(@earliest), gap.opens + empty)
  gap.seats >= @seats
    and start <= @latest
    and start + @seconds + onward <= gap.closes
    and (empty, start, Int(gap.car)) < (Int(@best_empty), Int(@best_start), Int(@best_car))
}

// Neither empty drive is shorter for a gap than for its outline, and so no start is sooner.
proof fn hope_is_kept(outline: Outline, probe: Probe, gap: Gap) {
  empty = Int(outline.from.blocks_to(probe.pickup_x, probe.pickup_y)) * probe.pace
  busy = probe.seconds + Int(outline.to.blocks_to(probe.dropoff_x, probe.dropoff_y)) * probe.pace
  start = max(Int(probe.earliest), outline.opens + empty)

  require outline.covers(gap), probe.wants(gap)

  claim outline.seats >= probe.seats
    and start <= probe.latest
    and start + busy <= outline.closes
    and empty + busy <= outline.length
    and (empty, start, Int(outline.car))
      < (Int(probe.best_empty), Int(probe.best_start), Int(probe.best_car))
}
