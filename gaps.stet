// The gaps in all the cars' days. Similar gaps share a shelf, and a trip is only tried on the
// shelves whose outlines don't rule it out. Which shelf a gap is on only affects the speed.

import ./filing { Key, Periods }
import ./fit { Fit, Gap, Job }
import ./outline { Outline, Outlines, Probe }
import ./request { Service }
import ./shelf { Shelf }

// The number of gaps at which a shelf is split in two.
type ShelfSize = Int where it >= 4

pub type Gaps {
  periods: Periods,
  shelf_size: ShelfSize,
  shelves: List<Shelf>,
  outlines: Outlines,

  // A gap goes on the shelf of the last label that isn't after its key. These are in order.
  labels: List<Label>,

  // The shelves that have been emptied, and have no label.
  spare: List<Size>,
}
  claim every number, filed in @shelves, gap in filed.gaps { @outlines.covers(number, gap) }

data Label { first: Key, shelf: Size }

// Whether a gap is where a search will look for it.
internal spec fn Gaps.has(self, gap: Gap) -> Bool {
  opaque

  any filed in @shelves { filed.gaps.has(gap) }
}

pub fn Gaps.new(take periods: Periods, shelf_size: ShelfSize = 128) -> Gaps {
  Gaps {
    periods,
    shelf_size,
    shelves: [Shelf.new()],
    outlines: Outlines.new(),
    labels: [Label { first: filing.least_key, shelf: 0 }],
    spare: [],
  }
}

// Returns the position of a gap's label.
fn Gaps.look_up(self, gap: Gap) -> Size {
  key = Key.new(@periods, gap)
  @labels.partition_point(label => label.first <= key) - 1
}

// A gap is only kept once. Rides of no length can leave thousands that are just alike, and no split
// could part them.
pub fn Gaps.add(edit self, gap: Gap) {
  claim @has(gap)
  claim every other: Gap {
    if (old self).has(other) { @has(other) }
  }

  at = @look_up(gap)
  number = @labels[at].shelf
  if @shelves[number].find(gap) is not none { return }
  @put(number, gap)
  if @shelves[number].gaps.size >= @shelf_size { @split(at) }
}

fn Gaps.put(edit self, number: Size, gap: Gap) {
  claim @has(gap)
  claim every other: Gap {
    if (old self).has(other) { @has(other) }
  }

  @shelves[number].add(gap)
  @outlines.set(number, @outlines.get(number).joined(Outline.of(gap)))
}

// Moves the later gaps of a label's shelf to another.
fn Gaps.split(edit self, at: Size) {
  claim every gap: Gap {
    if (old self).has(gap) { @has(gap) }
  }

  if @spare.is_empty() {
    @spare.push(@shelves.size)
    @shelves.push(Shelf.new())
  }

  (low, high) = (@labels[at].shelf, @spare.pop() else panic("there's a spare shelf"))
  full = replace(edit @shelves[low], Shelf.new())
  @outlines.set(low, outline.blank)

  keys = full.gaps.map(gap => Key.new(@periods, gap))
  first = filing.widest_step(keys.sorted())
  @labels.insert(at + 1, Label { first, shelf: high })
  for done, gap in full.gaps {
    invariant every other: Gap {
      if (old self).has(other) { @has(other) or full.gaps[done..].has(other) }
    }

    @put(if keys[done] < first { low } else { high }, gap)
  }
}

// Removes a gap that was added, however many times that was. So a caller that has two gaps that are
// just alike, and only removes one, has to add the other again. `Schedule.book` always does: a
// car's two gaps are only alike if they have no length, and booking a trip in one then adds the
// same gap back. `keeps_other_gaps` proves that.
pub fn Gaps.remove(edit self, gap: Gap) {
  claim every other: Gap {
    if other != gap and (old self).has(other) { @has(other) }
  }

  at = @look_up(gap)
  number = @labels[at].shelf
  @shelves[number].remove(gap)
  @outlines.set(number, @shelves[number].outline())

  // The first label stays even if its shelf is empty, so that no key is before every label.
  if at > 0 and @shelves[number].gaps.is_empty() { @spare.push(@labels.remove(at).shelf) }
}

// Returns a job's best fit in any of the gaps, or none if it has none.
pub simd fn Gaps.best_fit(self, service: Service, job: Job) -> Fit? {
  claim every gap: Gap {
    if @has(gap) { not gap.improves_on(service, job, result) }
  }

  var best: Fit? = none, from = 0
  while @outlines.next_hope(from, Probe.new(service, job, best)) is some(number) {
    invariant every done in 0..min(from, @shelves.size), gap in @shelves[done].gaps {
      not gap.improves_on(service, job, best)
    }

    decreases @shelves.size - from

    @shelves[number].search(service, job, edit best)
    from = number + 1
  }

  best
}
