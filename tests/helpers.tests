// What the cases that were worked out by hand have in common.

import pairing { Car, Request, Service, Stop }

pub const service = Service {
  seats: 4,
  seconds_per_block: 10,
  base_cents: 100,
  cents_per_block: 10,
}

pub fn ask(from: (Int, Int), to: (Int, Int), window: (Int, Int) = (0, 100)) -> Request {
  Request.new(from, to, window, max_detour: 300) catch e { panic("{e}") }
}

pub fn car(place: (Int, Int), shift: (Int, Int) = (0, 10_000), seats: Int = 4) -> Car {
  Car.new(place, shift, seats) catch e { panic("{e}") }
}

// Spells out an itinerary. Requests are lettered from A, with a + for a pickup.
pub fn spell_stops(stops: [Stop]) -> Text {
  stops
    .map(stop => {
      sign = if stop.action is :pickup { "+" } else { "-" }
      "{sign}{Char(u8('A' + stop.request))}@{stop.time}"
    })
    .join(" ")
}
