// The gaps in all the cars' days, filed so that a trip is only tried in those that are long enough,
// and open at about the right time.

import ./fit { Fit, Gap, Job }
import ./request { Service }
import ./shelf { Shelf }

pub type Gaps {
  // The times that divide one period from the next, in order. They only affect the speed.
  marks: List<Int>,

  // A gap goes on the rack for the number of bits in its length, so those on one rack are all at
  // least half as long as its longest.
  racks: List<Rack>,
}
  claim @marks.is_sorted()
  claim every rack in @racks { rack.shelves.size == @marks.size + 1 }

// Whether a gap is where a search will look for it.
internal spec fn Gaps.has(self, gap: Gap) -> Bool {
  opaque

  0 <= gap.opens <= gap.closes <= u32.max_value()
    and @racks.get(rack_of(gap)) is some(rack)
    and gap.closes - gap.opens <= rack.longest
    and rack.shelves.get(period_of(@marks, gap.opens)) is some(filed)
    and filed.gaps.has(gap)
}

// A rack has a shelf for each period, with the gaps that open in it.
type Rack { longest: Int, shelves: List<Shelf> }

pub fn Gaps.new(take marks: List<Int>) -> Gaps {
  marks.sort()
  rack = Rack { longest: -1, shelves: List.filled(marks.size + 1, Shelf.new()) }
  Gaps { marks, racks: List.filled(33, rack) }
}

fn rack_of(gap: Gap) -> Size {
  require 0 <= gap.opens <= gap.closes <= u32.max_value()
  claim never panics

  (gap.closes - gap.opens).bit_width()
}

fn period_of(marks: [Int], time: Int) -> Size { marks.partition_point(mark => mark <= time) }

pub fn Gaps.add(edit self, gap: Gap) {
  claim @has(gap)
  claim every other: Gap {
    if (old self).has(other) { @has(other) }
  }

  edit rack = @racks[rack_of(gap)]
  rack.longest = max(rack.longest, gap.closes - gap.opens)
  rack.shelves[period_of(@marks, gap.opens)].add(gap)
}

pub fn Gaps.remove(edit self, gap: Gap) {
  claim every other: Gap {
    if other != gap and (old self).has(other) { @has(other) }
  }

  @racks[rack_of(gap)].shelves[period_of(@marks, gap.opens)].remove(gap)
}

// Returns a job's best fit in any of the gaps, or none if it has none.
pub fn Gaps.best_fit(self, service: Service, job: Job) -> Fit? {
  claim every gap: Gap {
    if @has(gap) { not gap.improves_on(service, job, result) }
  }

  var best: Fit? = none
  last = period_of(@marks, job.latest)
  for number, rack in reverse @racks {
    invariant every gap: Gap {
      if @has(gap) and rack_of(gap) >= number { not gap.improves_on(service, job, best) }
    }

    if rack.longest < job.seconds { continue }

    // A gap that opens any earlier has closed before the job could end. The latest are tried first,
    // since a crowd of cars that haven't left their depot would otherwise all tie.
    first = period_of(@marks, job.earliest + job.seconds - rack.longest)
    spec before = best
    for period in reverse first..last + 1 {
      invariant fit.is_no_worse(best, before)
      invariant every done in period..last + 1, gap in rack.shelves[done].gaps {
        not gap.improves_on(service, job, best)
      }

      rack.shelves[period].search(service, job, edit best)
    }
  }

  best
}
