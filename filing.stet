// The order that gaps are filed in, which keeps similar ones together. It only affects how fast a
// search is, and never what it finds.

import ./fit { Gap }
import ./request { Coordinate, Point, Request }

// Gaps are filed by period before place, so that a search can pass over those at other times of
// day. But each period needs shelves of its own for the same places, so there shouldn't be many,
// and each should have about enough gaps to fill a shelf.
const most_marks = 32
const requests_per_mark = 128

// `marks` are the times that divide one period from the next, in order.
pub type Periods { marks: List<Int> }

pub fn Periods.new(take marks: List<Int>) -> Periods {
  marks.sort()
  Periods { marks }
}

// Returns periods in each of which about as many of a batch's windows open.
pub fn Periods.for_batch(requests: [Request]) -> Periods {
  count = min(requests.size / requests_per_mark, most_marks)
  Periods.new(List<Int>.filled_by(count, at => requests[at * requests.size / count].earliest))
}

// A gap's place in the order. The fields are in the order that they count in.
pub type Key {
  // The number of bits in its length, which is the same for lengths within about a factor of two.
  rough_length: u8,

  // 1 for a day's last gap. That leads nowhere, and so is kept apart from those that do.
  is_last: u8,
  period: u32,

  // The places at its two ends, interleaved.
  places: u64,
  opens: u32,
  car: u32,
}

Key is Ordered

pub const least_key = Key { rough_length: 0, is_last: 0, period: 0, places: 0, opens: 0, car: 0 }

pub inline fn Key.new(periods: Periods, gap: Gap) -> Key {
  Key {
    rough_length: u8((gap.closes - gap.opens).bit_width()),
    is_last: u8(Int(gap.to is none)),
    period: u32(periods.marks.partition_point(mark => mark <= gap.opens)),
    places: interleaved(gap.from, gap.to else gap.from),
    opens: u32(gap.opens),
    car: u32(gap.car),
  }
}

// Takes a bit from each coordinate in turn, so drives that are close in order are close at both
// ends.
fn interleaved(from: Point, to: Point) -> u64 {
  (spread(from.x) << 3) | (spread(from.y) << 2) | (spread(to.x) << 1) | spread(to.y)
}

// Counts a coordinate from the grid's edge, and puts its 16 bits four places apart.
fn spread(coordinate: Coordinate) -> u64 {
  var bits = u64(coordinate + 30_000)
  bits = (bits | (bits << 24)) & 0x0000_00ff_0000_00ff
  bits = (bits | (bits << 12)) & 0x000f_000f_000f_000f
  bits = (bits | (bits << 6)) & 0x0303_0303_0303_0303
  (bits | (bits << 3)) & 0x1111_1111_1111_1111
}

// Of the middle half of some sorted keys, returns the one that differs from the one before it in
// the highest bit. The outlines are tightest if a shelf is split there.
pub fn widest_step(keys: [Key]) -> Key {
  var widest = keys[keys.size / 2], most = least_key
  for at in keys.size / 4..keys.size * 3 / 4 {
    step = differing_bits(keys[at - 1], keys[at])
    if step > most { (widest, most) = (keys[at], step) }
  }

  widest
}

fn differing_bits(one: Key, other: Key) -> Key {
  Key {
    rough_length: one.rough_length ^ other.rough_length,
    is_last: one.is_last ^ other.is_last,
    period: one.period ^ other.period,
    places: one.places ^ other.places,
    opens: one.opens ^ other.opens,
    car: one.car ^ other.car,
  }
}
