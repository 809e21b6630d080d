// Plans a morning's handful of requests, and says why some pairs weren't offered a trip.

import pairing { Cents, Request, Service, Stop }

const names: List<Text> = ["Ana", "Ben", "Cho", "Dev", "Eli", "Fay"]

fn dollars(cents: Cents) -> Text { "${cents / 100}.{(cents % 100).zero_pad(2)}" }

fn print_stops(stops: [Stop]) {
  for stop in stops {
    time = "{(stop.time / 60).zero_pad(2)}:{(stop.time % 60).zero_pad(2)}"
    verb = if stop.action is :pickup { "pick up" } else { "drop off" }
    Console.print("  {time} {verb} {names[stop.request]} at ({stop.place.x}, {stop.place.y})")
  }
}

fn main() {
  service = Service { seats: 4, seconds_per_block: 30, base_cents: 250, cents_per_block: 45 }

  // Request.new fails if a number is out of range. Times are in seconds.
  requests = [
    Request.new((0, 0), (12, 8), window: (0, 300), max_detour: 240),
    Request.new((2, 1), (11, 9), window: (120, 420), max_detour: 180),
    Request.new((3, 3), (9, 6), window: (0, 600), max_detour: 0),
    Request.new((1, 0), (12, 7), window: (0, 300), max_detour: 300, seats: 4),
    Request.new((20, 2), (4, 2), window: (900, 960), max_detour: 120),
    Request.new((5, 5), (6, 9), window: (0, 600), max_detour: 600, seats: 6),
  ]

  plan = pairing.plan(service, requests)
  for trip in plan.shared {
    Console.print("Shared trip for {dollars(trip.fare_cents)}, saving {trip.seconds_saved} s")
    print_stops(trip.stops)
    for share in [trip.a, trip.b] {
      alone = dollars(share.solo_cents)
      Console.print("  {names[share.request]} pays {dollars(share.cents)} instead of {alone}")
    }
  }

  for trip in plan.solo {
    Console.print("Solo trip for {dollars(trip.fare_cents)}")
    print_stops(trip.stops)
  }

  for index in plan.too_large { Console.print("No car is large enough for {names[index]}") }

  for other in 2..5 {
    Console.print("Why not Ana and {names[other]}? {plan.explain(0, other)}")
  }
}
