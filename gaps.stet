// The gaps in all the cars' days, filed so that a trip is only tried in those that are long enough,
// and open at about the right time.

import ./fit { Fit, Gap, Job }
import ./request { Service }
import ./shelf { Shelf }

pub type Gaps {
  // The times that divide one period from the next, in order. They only affect the speed.
  marks: List<Int>,

  // A gap goes on the rack for the number of bits in its length, so those on one rack are all at
  // least half as long as its longest.
  racks: List<Rack>,
}

// A rack has a shelf for each period, with the gaps that open in it.
type Rack { longest: Int, shelves: List<Shelf> }

pub fn Gaps.new(take marks: List<Int>) -> Gaps {
  marks.sort()
  rack = Rack { longest: -1, shelves: List.filled(marks.size + 1, Shelf.new()) }
  Gaps { marks, racks: List.filled(33, rack) }
}

fn rack_of(gap: Gap) -> Size { 32 - u32(gap.closes - gap.opens).leading_zeros() }

fn period_of(marks: [Int], time: Int) -> Size { marks.partition_point(mark => mark <= time) }

pub fn Gaps.add(edit self, gap: Gap) {
  edit rack = @racks[rack_of(gap)]
  rack.longest = max(rack.longest, gap.closes - gap.opens)
  rack.shelves[period_of(@marks, gap.opens)].add(gap)
}

pub fn Gaps.remove(edit self, gap: Gap) {
  @racks[rack_of(gap)].shelves[period_of(@marks, gap.opens)].remove(gap)
}

// Returns a job's best fit in any of the gaps, or none if it has none.
pub fn Gaps.best_fit(self, service: Service, job: Job) -> Fit? {
  var best: Fit? = none
  last = period_of(@marks, job.latest)
  for rack in reverse @racks {
    if rack.longest < job.seconds { continue }

    // A gap that opens any earlier has closed before the job could end.
    first = period_of(@marks, job.earliest + job.seconds - rack.longest)
    for gaps in reverse rack.shelves[first..last + 1] { gaps.search(service, job, edit best) }
  }

  best
}
