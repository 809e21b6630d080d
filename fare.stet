// What a trip costs, and how two passengers divide that.

import ./promises
import ./request { Detour, Request, Service }

// An amount that a tariff can come to. The limit keeps the product of two within an i128.
pub type Cents = Int where 0 <= it <= 1 << 56

// The fare for a drive of this many blocks, however many people are in the car.
pub fn metered(service: Service, blocks: Int) -> Cents {
  service.base_cents + blocks * service.cents_per_block
}

pub fn solo(service: Service, request: Request) -> Cents {
  metered(service, request.pickup.blocks_to(request.dropoff))
}

// Divides a fare in proportion to two solo fares, so that both passengers get the same discount.
// Shares are rounded to the nearest cent, and the first passenger pays a cent that's evenly split.
pub fn divide(total: Cents, solo_a: Cents, solo_b: Cents) -> (Cents, Cents) {
  require total <= solo_a + solo_b
  claim result.0 + result.1 == total
  claim result.0 <= solo_a and result.1 <= solo_b

  // A share is within half a cent of the exact one, and the first is never a whole half below it.
  claim 2 * (result.0 * (solo_a + solo_b) - total * solo_a).abs() <= solo_a + solo_b
  claim total == 0 or 2 * (total * solo_a - result.0 * (solo_a + solo_b)) < solo_a + solo_b
  claim result.0 == promises.share_in_proportion(total, solo_a, solo_b)

  if total == 0 { return (0, 0) }
  both = i128(solo_a + solo_b)
  share_a = Int((2 * i128(total) * solo_a + both) / (2 * both))
  (share_a, total - share_a)
}

// Returns the cents that move from one passenger's share to the other's, when the first's detour is
// longer by this many seconds. `headroom` is how much less the other is paying than they would
// alone.
pub fn compensation(service: Service, seconds: Detour, share: Cents, headroom: Cents) -> Cents {
  owed = seconds * service.cents_per_detour_minute / 60

  // Nobody is paid to ride, and nobody pays more than for riding alone.
  min(owed, min(share, headroom))
}
