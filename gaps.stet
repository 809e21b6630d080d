// The gaps in all the cars' days. Similar gaps share a shelf, and a trip is only tried on the
// shelves whose outlines don't rule it out. Which shelf a gap is on only affects the speed.

import ./fit { Fit, Gap, Job }
import ./outline { Outline, Outlines, Probe }
import ./request { Coordinate, Point, Service }
import ./shelf { Shelf }

// The number of gaps at which a shelf is split in two.
type ShelfSize = Int where it >= 4

pub type Gaps {
  // The times that divide one period from the next, in order.
  marks: List<Int>,
  shelf_size: ShelfSize,
  shelves: List<Shelf>,
  outlines: Outlines,

  // A gap goes on the shelf of the last label that isn't after its key. These are in order.
  labels: List<Label>,

  // The shelves that have been emptied, and have no label.
  spare: List<Size>,
}
  claim every number, filed in @shelves, gap in filed.gaps { @outlines.covers(number, gap) }

data Label { first: Key, shelf: Size }

// Whether a gap is where a search will look for it.
internal spec fn Gaps.has(self, gap: Gap) -> Bool {
  opaque

  any filed in @shelves { filed.gaps.has(gap) }
}

pub fn Gaps.new(take marks: List<Int>, shelf_size: ShelfSize = 128) -> Gaps {
  marks.sort()
  Gaps {
    marks,
    shelf_size,
    shelves: [Shelf.new()],
    outlines: Outlines.new(),
    labels: [Label { first: (0, 0, 0), shelf: 0 }],
    spare: [],
  }
}

// Gaps are in order of their rough length and period, then their two places, and then their time
// and car. A day's last gap leads nowhere, and so is kept apart from those that do.
type Key = (u64, u64, u64)

fn key_of(marks: [Int], gap: Gap) -> Key {
  kind = (gap.closes - gap.opens).bit_width() * 2 + Int(gap.to is none)
  period = marks.partition_point(mark => mark <= gap.opens)
  (
    (u64(kind) << 32) | u64(period),
    interleaved(gap.from, gap.to else gap.from),
    (u64(gap.opens) << 32) | u64(gap.car),
  )
}

// Takes a bit from each coordinate in turn, so drives that are close in order are close at both
// ends.
fn interleaved(from: Point, to: Point) -> u64 {
  (spread(from.x) << 3) | (spread(from.y) << 2) | (spread(to.x) << 1) | spread(to.y)
}

// Counts a coordinate from the grid's edge, and puts its 16 bits four places apart.
fn spread(coordinate: Coordinate) -> u64 {
  var bits = u64(coordinate + 30_000)
  bits = (bits | (bits << 24)) & 0x0000_00ff_0000_00ff
  bits = (bits | (bits << 12)) & 0x000f_000f_000f_000f
  bits = (bits | (bits << 6)) & 0x0303_0303_0303_0303
  (bits | (bits << 3)) & 0x1111_1111_1111_1111
}

// Returns the position of a gap's label.
fn Gaps.look_up(self, gap: Gap) -> Size {
  key = key_of(@marks, gap)
  @labels.partition_point(label => label.first <= key) - 1
}

// A gap is only kept once. Rides of no length can leave thousands that are just alike, and no split
// could part them.
pub fn Gaps.add(edit self, gap: Gap) {
  claim @has(gap)
  claim every other: Gap {
    if (old self).has(other) { @has(other) }
  }

  at = @look_up(gap)
  number = @labels[at].shelf
  if @shelves[number].find(gap) is not none { return }
  @put(number, gap)
  if @shelves[number].gaps.size >= @shelf_size { @split(at) }
}

fn Gaps.put(edit self, number: Size, gap: Gap) {
  claim @has(gap)
  claim every other: Gap {
    if (old self).has(other) { @has(other) }
  }

  @shelves[number].add(gap)
  @outlines.set(number, @outlines.get(number).joined(Outline.of(gap)))
}

// Moves the later gaps of a label's shelf to another.
fn Gaps.split(edit self, at: Size) {
  claim every gap: Gap {
    if (old self).has(gap) { @has(gap) }
  }

  if @spare.is_empty() {
    @spare.push(@shelves.size)
    @shelves.push(Shelf.new())
  }

  (low, high) = (@labels[at].shelf, @spare.pop() else panic("there's a spare shelf"))
  full = replace(edit @shelves[low], Shelf.new())
  @outlines.set(low, outline.blank)

  keys = full.gaps.map(gap => key_of(@marks, gap))
  first = widest_step(keys.sorted())
  @labels.insert(at + 1, Label { first, shelf: high })
  for done, gap in full.gaps {
    invariant every other: Gap {
      if (old self).has(other) { @has(other) or full.gaps[done..].has(other) }
    }

    @put(if keys[done] < first { low } else { high }, gap)
  }
}

// Of the middle half of some sorted keys, returns the one that differs from the one before it in
// the highest bit. The outlines are tightest if a shelf is split there.
fn widest_step(keys: [Key]) -> Key {
  var widest = keys[keys.size / 2], most: Key = (0, 0, 0)
  for at in keys.size / 4..keys.size * 3 / 4 {
    (before, key) = (keys[at - 1], keys[at])
    step = (before.0 ^ key.0, before.1 ^ key.1, before.2 ^ key.2)
    if step > most { (widest, most) = (key, step) }
  }

  widest
}

pub fn Gaps.remove(edit self, gap: Gap) {
  claim every other: Gap {
    if other != gap and (old self).has(other) { @has(other) }
  }

  at = @look_up(gap)
  number = @labels[at].shelf
  @shelves[number].remove(gap)
  @outlines.set(number, @shelves[number].outline())
  if at > 0 and @shelves[number].gaps.is_empty() { @spare.push(@labels.remove(at).shelf) }
}

// Returns a job's best fit in any of the gaps, or none if it has none.
pub simd fn Gaps.best_fit(self, service: Service, job: Job) -> Fit? {
  claim every gap: Gap {
    if @has(gap) { not gap.improves_on(service, job, result) }
  }

  var best: Fit? = none, from = 0
  while @outlines.next_hope(from, Probe.new(service, job, best)) is some(number) {
    invariant every done in 0..min(from, @shelves.size), gap in @shelves[done].gaps {
      not gap.improves_on(service, job, best)
    }

    decreases @shelves.size - from

    @shelves[number].search(service, job, edit best)
    from = number + 1
  }

  best
}
