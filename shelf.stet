// A few gaps, each with its outline. Vector code passes over those that can't improve on a job's
// best fit so far.

import ./fit { Fit, Gap, Job }
import ./outline { Outline, Outlines, Probe }
import ./request { Service }

pub type Shelf { pub readonly gaps: List<Gap>, outlines: Outlines }
  claim every at, gap in @gaps { @outlines.covers(at, gap) }

pub fn Shelf.new() -> Shelf { Shelf { gaps: [], outlines: Outlines.new() } }

pub fn Shelf.add(edit self, gap: Gap) {
  claim @gaps == old @gaps + [gap]

  @outlines.set(@gaps.size, Outline.of(gap))
  @gaps.push(gap)
}

pub fn Shelf.remove(edit self, gap: Gap) {
  claim every other in old @gaps { other == gap or @gaps.has(other) }

  at = @find(gap) else panic("the gap was added")
  last = @gaps.size - 1
  @outlines.set(at, @outlines.get(last))
  @outlines.set(last, outline.blank)
  _ = @gaps.swap_remove(at)
}

pub simd fn Shelf.find(self, gap: Gap) -> Size? {
  claim if result is some(at) { at < @gaps.size and @gaps[at] == gap }

  var from = 0
  while @outlines.next_like(from, gap) is some(at) and at < @gaps.size {
    decreases @gaps.size - from

    if @gaps[at] == gap { return at }
    from = at + 1
  }

  none
}

pub fn Shelf.outline(self) -> Outline {
  claim every gap in @gaps { result.covers(gap) }

  @outlines.joined()
}

// Replaces `best` with a job's best fit on this shelf, if that's better.
pub simd fn Shelf.search(self, service: Service, job: Job, edit best: Fit?) {
  claim fit.is_no_worse(best, old best)
  claim every gap in @gaps { not gap.improves_on(service, job, best) }

  var probe = Probe.new(service, job, best), from = 0
  while @outlines.next_hope(from, probe) is some(at) {
    invariant every done in 0..min(from, @gaps.size) {
      not @gaps[done].improves_on(service, job, best)
    }

    invariant every gap: Gap {
      if gap.improves_on(service, job, best) { probe.wants(gap) }
    }

    decreases @gaps.size - from

    from = at + 1
    found = @gaps[at].fit(service, job) else continue
    if best is some(rival) and not found.beats(rival) { continue }
    best = found
    probe = Probe.new(service, job, best)
  }
}
