// What a trip costs, and how two passengers divide that.

import ./promises
import ./request { Detour, Request, Service }
import ./route { Ride }

// An amount that a tariff can come to. The limit keeps the product of two within an i128.
pub type Cents = Int where 0 <= it <= 1 << 56

// The fare for a drive of this many blocks, however many people are in the car.
pub fn metered(service: Service, blocks: Int) -> Cents {
  service.base_cents + blocks * service.cents_per_block
}

pub fn solo(service: Service, request: Request) -> Cents {
  metered(service, request.pickup.blocks_to(request.dropoff))
}

// What a passenger's share goes by: their fare alone, and the seconds that sharing adds to their
// ride.
pub data Passenger { solo_cents: Cents, detour: Detour }

pub fn Passenger.new(service: Service, request: Request, ride: Ride) -> Passenger {
  Passenger { solo_cents: solo(service, request), detour: route.detour(service, request, ride) }
}

// Returns what each of two passengers pays of a fare. It's divided in proportion to their solo
// fares, and then the price of the difference between their detours goes from the share of the one
// with the longer detour to the other's.
pub fn divide(service: Service, total: Cents, a: Passenger, b: Passenger) -> (Cents, Cents) {
  require total <= a.solo_cents + b.solo_cents
  claim result.0 + result.1 == total
  claim result.0 <= a.solo_cents and result.1 <= b.solo_cents

  spec usual = promises.share_in_proportion(total, a.solo_cents, b.solo_cents)
  spec owed = promises.detour_price(service, (a.detour - b.detour).abs())
  claim if a.detour >= b.detour {
    result.0 == max(usual - owed, max(0, total - b.solo_cents))
  } else {
    result.1 == max(total - usual - owed, max(0, total - a.solo_cents))
  }

  // This is negative if B's detour is the longer. Either way, it's rounded toward 0.
  owed_to_a = (a.detour - b.detour) * service.cents_per_detour_minute / 60
  usual_a = in_proportion(total, a.solo_cents, b.solo_cents)

  // Nobody is paid to ride, and nobody pays more than for riding alone.
  share_a = (usual_a - owed_to_a).clamp(max(0, total - b.solo_cents), min(total, a.solo_cents))
  (share_a, total - share_a)
}

// Returns the share for A that gives both passengers the same discount. It's rounded to the nearest
// cent, and A pays a cent that's evenly split.
fn in_proportion(total: Cents, solo_a: Cents, solo_b: Cents) -> Cents {
  require total <= solo_a + solo_b
  claim result <= min(total, solo_a) and total - result <= solo_b
  claim result == promises.share_in_proportion(total, solo_a, solo_b)

  if total == 0 { return 0 }
  both = i128(solo_a + solo_b)
  Int((2 * i128(total) * solo_a + both) / (2 * both))
}
