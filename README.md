# pairing
A Stet package that pairs ride requests into shared trips. It decides every pair in all four stop
orders with SIMD, chooses disjoint pairs by the driving time that they save, and returns itineraries,
divided fares, and the reason that any pair was refused. Given a fleet, it also gives every trip a car.
It uses no ports.

Add it with `stet add PATH_TO_THIS_FOLDER rides/pairing`, and then:

```stet
import rides/pairing { Car, Request, Service }

fn main() {
  service = Service.new(seats: 4, seconds_per_block: 30, base_cents: 250, cents_per_block: 45)
  requests = [
    Request.new((0, 0), (12, 8), window: (0, 300), max_detour: 240),
    Request.new((2, 1), (11, 9), window: (120, 420), max_detour: 180),
    Request.new((1, 0), (12, 7), window: (0, 300), max_detour: 300, seats: 4),
  ]

  plan = pairing.plan(service, requests)
  for trip in plan.shared {
    for stop in trip.stops { Console.print("{stop.time} s: {stop.action} {stop.request}") }
    Console.print("{trip.a.cents} + {trip.b.cents} = {trip.fare_cents} cents")
  }

  Console.print("{plan.explain(0, 2)}")

  fleet = [Car.new((0, 3), shift: (0, 3600), seats: 3)]
  done = pairing.dispatch(service, requests, fleet)
  for index in 0..requests.size {
    match done.outcome_for(index) {
      :served(seat) => {
        start = seat.booking.trip.first_stop().time
        Console.print("{index} is in car {seat.car}, on a trip that starts at {start} s")
      }
      :unserved(reason) => Console.print("{index} is unserved: {reason}")
    }
  }
}
```
```text
30 s: pickup 0
120 s: pickup 1
630 s: dropoff 0
690 s: dropoff 1
659 + 581 = 1240 cents
together they need 5 seats, which is more than the service allows on a shared trip
0 is in car 0, on a trip that starts at 90 s
1 is in car 0, on a trip that starts at 90 s
2 is unserved: no car has enough seats
```
[demo/main.stet](demo/main.stet) is a longer example of planning: `stet build demo/main.stet -o tmp/demo && tmp/demo`.

## Calls
A request is known by its position in the batch, and a car by its position in the fleet.

| Call | What it gives |
|-|-|
| `Request.new(pickup, dropoff, window, max_detour, seats)` | A request. It fails with `InvalidRequest` if a number is out of range. |
| `Service.new(seats, seconds_per_block, base_cents, cents_per_block, cents_per_detour_minute)` | A service, or else `InvalidService`. The last price is 0 unless it's given. |
| `Car.new(place, shift, seats)` | A car, or else `InvalidCar`. Its shift includes both ends. |
| `plan(service, requests)` | A `Plan`, with the lists `shared`, `solo` and `too_large` (parties that need more than the service's seats). |
| `plan.trip_for(index)` | A request's shared trip, or none. |
| `plan.explain(a, b)` | `:paired`, `:outranked` by a trip that saves at least as much, or `:refused`: too many seats, no saving, or a limit that each order breaks, and by how much. |
| `feasible_pairs(service, requests)` | Every pair whose limits hold, with its saving, for a dispatcher that wants to choose for itself. |
| `dispatch(service, requests, fleet)` | A `Dispatch`. Its `days` have each car's `Booking`s in driving order: a `:shared` or `:solo` trip at its real times, and the `empty_seconds` of driving before it. It also has the `split` pairs, the `unserved` requests, and the `plan` that it started from. |
| `dispatch.outcome_for(index)` | `:served`, with the car and the booking, or `:unserved`, with a reason: `:too_few_seats`, `:out_of_reach` or `:busy`. |

- **Time** is in whole seconds, and a drive takes `seconds_per_block` for each city block.
- **A detour** is the time in the car, waiting included, beyond the direct drive.
- **The four orders** are ABAB, ABBA, BAAB and BABA, where a passenger's first letter is the pickup.
  A pair takes the shortest that keeps its limits.
- **Pairs are chosen** greatest saving first, which doesn't always give the greatest total.
- **A fare** is `base_cents`, plus `cents_per_block` for each block driven. A shared one is divided in
  proportion to the two solo fares.
- **The longer detour is made up for.** The difference between the two detours is priced at
  `cents_per_detour_minute`, parts of a minute included, and rounded down to a cent. That much moves from
  the share of the passenger with the longer detour to the other's, but it stops where the first rides
  free or the other reaches their solo fare.
- **Trips are given to cars** one at a time, in order of their planned first pickup. Each goes to the car
  with the shortest empty drive to it, and is put off if that car would be late. A shared trip that fits
  no car is split, and its passengers are placed alone after all the others. Empty driving is free.
  [NOTES.md](NOTES.md) has the exact rules.

The search's lanes have at most 32 bits, so the types have ranges: coordinates within ±30,000 blocks, times
from 0 to 4 billion (Unix time fits), detours up to 100 million seconds, and 1 to 600 seconds a block.
Seats and prices go up to a billion. Writing out a record such as `Service { … }` with a number that's
out of range panics, so use its `new` for numbers from outside.

## Speed
Similar requests are put in blocks of 32. A request is first tried against bounds on the blocks, and
then against each request of the blocks that those don't rule out. Large batches use several threads,
and get the same answers on any number.

These are for a city of 200 by 200 blocks, on a 2 GHz machine with AVX-512. With AVX2 they take about
half as long again.

| Call | 4 cores | 1 core |
|-|-|-|
| `plan`, for 20,000 requests in 15 minutes | 7 ms | 15 ms |
| `plan`, for 20,000 that leave a stadium | 6 ms | 11 ms |
| `plan`, for 100,000 in a day | 55 ms | 110 ms |
| `feasible_pairs`, for the 3.1 million pairs of the first | 33 ms | 80 ms |
| `trip_for` and `explain`, together | 0.1 µs | 0.1 µs |

A handful of requests takes 1 to 3 µs. A batch that's over 1,333 blocks across, or that spans more than
about 36,000 blocks' driving time, needs 32-bit lanes instead of 16, and takes two or three times as
long. A few requests that are far from the rest, in place or time, can make it ten times.

Long windows that overlap, as when they all close together, take up to about twice as long as if they were
all the same.

If the bounds rule out little, the time grows with the square of the batch. These kinds are slow, for
100,000 requests on 4 cores:

| The batch | `plan` |
|-|-|
| A crowd asks for the very same ride, at different times, with windows that hardly overlap | up to 1.4 s |
| Most windows last minutes and the rest many hours, and all the rides are along one road | 0.3 to 0.7 s, or 1.2 s if they're the very same ride |

`plan`'s memory is in proportion to the requests, even if every pair is feasible. `feasible_pairs` needs
32 bytes for each pair and up to about 200 for each request, in any order, and returns a list of 24 bytes a pair.

To measure a large city's load: `stet build bench/plan.stet -o tmp/plan && tmp/plan`. For
other sizes: `tmp/plan 1000 10000`. For long windows:
[test/plan_speed.sh](test/plan_speed.sh).

### Dispatching
The gaps in the cars' days are filed on shelves, by their length, their time and the places at their ends. A trip
is tried with SIMD against an outline of each shelf, and then against the gaps on the shelves that those
don't rule out. That's done on one core. These times are for 100,000 requests and 2,000 cars, and include the plan.

| The day | `dispatch` |
|-|-|
| An ordinary one, with too few cars or too many, shifts, a depot, or windows of any length | 0.1 to 0.3 s |
| Windows last all day, and rides go to or from a station, or on shuttle lines, in any order | 0.1 to 0.4 s |
| Cars are so small that every pair is split | 0.2 to 0.6 s |
| Windows last all day, and 50,000 short rides are listed after 50,000 long ones that pass them | 0.9 s |
| A crowd asks for the very same ride, of no length | 16 s |

The last row is quadratic, as is any day on which one car gets tens of thousands of trips out of order. Other
days grow somewhat faster than their requests: a million rides to a station take 5 s. A fleet of tens of
thousands of cars may be slow too. `outcome_for` looks through the fleet for an unserved request's reason,
which takes up to 4 µs.

To measure these: `stet build bench/dispatch.stet -o tmp/dispatch && tmp/dispatch`, and [test/dispatch_speed.sh](test/dispatch_speed.sh).

## What's proved
These hold for every batch, on every call that returns. The claims are in [pairing.stet](pairing.stet),
[dispatching.stet](dispatching.stet), [schedule.stet](schedule.stet), [trip.stet](trip.stet) and
[request.stet](request.stet).
[promises.stet](promises.stet) and [fleet_promises.stet](fleet_promises.stet) define their terms, and call
none of the code that they judge. The *plain check* asks whether two parties need no more than the service's seats, and whether any order
and any timing at all would keep their limits.

Only `dispatch` knows the fleet. The other calls assume that a car with the service's seats is at each trip's
first pickup. So a dispatch may put a planned trip off, split it, or give a van to a party that the plan calls
too large.

**Planned trips**
- Every trip, shared or solo, can be driven in its times, takes its passengers where they asked, and
  keeps their pickup windows, their detour limits and the seat count.
- A solo trip starts when its window opens, and a shared trip's second pickup is as early as its order
  allows. A car only ever waits at that pickup, and only if the first can't be put off any longer.
- A shared trip saves driving. Its `seconds_saved` is what its itinerary saves, and no order that keeps
  the pair's limits saves more.
- A trip's fare is the tariff for its itinerary. The shares add up to it to the cent, and nobody pays
  more than for riding alone. Each `solo_cents` is the true solo fare.
- The shares are in proportion to the solo fares, to the nearest cent, apart from what's moved for the longer
  detour. That's the price of the difference between the detours, rounded down to a cent, but it stops where
  one passenger rides free or the other reaches their solo fare.
- The price of a detour never changes whether a pair can share, or anything about its trip but the shares.
  The passenger with the longer detour never pays more because of that price.
  That a whole plan has the same trips, and a dispatch the same cars and times, is only tested.

**Plans**
- Every request is in the plan exactly once, and is in `too_large` exactly when it needs more than the
  service's seats. Each list is in the batch's order.
- Every pair that could share and save driving is offered, unless one of the two is on a trip that saves
  more, or that saves as much and is earlier in the batch. So no two passengers are sent alone who could
  have shared.
- `trip_for` gives the shared trip that a request is on, and none if there isn't one.

**Feasible pairs**
- `feasible_pairs` lists exactly the pairs that pass the plain check, each once, in order, and with the
  most that it could save.

**Verdicts**
- `explain` says `:paired` exactly when the two share a trip, and `:refused` exactly when they need too
  many seats, or no order and no timing would keep their limits and save driving.
- A refusal's numbers are true. For each order it names a limit that's broken, and the least that it
  can be missed by. Pickup windows come first, then A's detour, and then B's: the limits before the one
  that's named are kept, and those after it may be broken too.
- An `:outranked` pair would save what it says. Its rival is a trip of the plan that has one of the
  two, and saves at least as much.
- `trip_for` and `explain` don't panic, given requests of the batch (two different ones, for `explain`).

**Dispatches**
- Every car can drive its day: it reaches each trip in time by the empty drive that's given, has seats
  for everyone on it, and ends it within its shift.
- Every dispatched trip takes its passengers where they asked, and keeps their pickup windows and detour
  limits. Its fare is the tariff for its own stops, shares add up to the cent, and nobody pays more than
  for riding alone. Its shares are the plan's, and are right for the detours at its real times.
- Every request is on exactly one trip of one car, or else is listed once as unserved. It's unserved only
  if no car could take it alone, at any time in its window and at any place in its finished day.
- A pair of the plan is either driven on its planned trip, with every stop put off equally, or split. It's
  split only if that trip fits nowhere in the finished days, though its stops might fit in another order.
  Only the plan's pairs that weren't split share a trip.
- `split` and `unserved` are in the batch's order, and the plan that's kept is the one that `plan` gives.
- The step that places one trip moves no other, and takes the best fit that there is at that point: the
  shortest empty drive, and then the earliest start, car and place in the day. That `dispatch` hands it the
  trips in the right order is only tested.
- `outcome_for` gives the car and the trip that a request is on, or else the first reason that's true. It
  doesn't panic, given a request of the batch.

The search for a fit is proved to miss none. That the one it finds is really in the car's day is checked on
every call, which would otherwise panic.

**Requests, services and cars**
- `Request.new`, `Service.new` and `Car.new` accept exactly the numbers that are in range, and keep them as
  they're given.

The proofs go through the search that ships: its lanes in both widths, its bounds, its layout, and its
workers, in any number and with turns of any length. Their lemmas are in [proofs/](proofs). They take
it from Stet that vector instructions and threads give what a plain loop would, and that its library's
sorts are right.

Your own claims can rely on these. Stet then proves the search again in your project, which takes about
three minutes the first time.

## What's only tested
- `plan` and `feasible_pairs` return at all, and don't panic or run forever. Tests compare them with the
  plain version in [plain.tests](plain.tests): whole on batches of up to 2,100 requests, and town by town
  on batches of up to 34,131 that are made of separate towns. A batch of 2^32 requests or more panics.
- The built program, on real threads and with and without AVX-512, agrees with `explain` on every pair
  of 64 batches of up to 4,097 requests, and on a sample of the pairs in batches of 40,000 and 66,000
  ([test/search_answers.sh](test/search_answers.sh)).
- `dispatch` returns at all, and places trips in the right order. Tests compare it with the plain version
  in [plain_dispatch.tests](plain_dispatch.tests), on up to 47 requests and 8 cars. The built program, with
  and without AVX-512, gives the answers that trying every gap gave on 14 days of 100,000 requests and
  2,000 cars ([test/dispatch_answers.sh](test/dispatch_answers.sh)). A fleet of more than 2^32 cars panics.
- The price of a detour changes nothing but shares in a whole plan or dispatch. Tests compare both with and
  without it, on up to 47 requests and 8 cars. The 14 days above have a price, and their expected cars and
  start times came from a build that had none.
- Another project can add the package and release the example above ([test/importer.sh](test/importer.sh)),
  and can prove its own claims about each call ([slow/importer_claims.sh](slow/importer_claims.sh), which
  is run by hand).
- `feasible_pairs` keeps within the memory that's stated above, on batches of 2,400 with a few patient requests
  anywhere in them, and lists the pairs of 150,001 within 48 MiB ([test/pairs_memory.sh](test/pairs_memory.sh)).
- Days with all-day windows are dispatched within five times as long as one whose rides go all over town, on
  16 days of stations, shuttle lines and districts ([test/dispatch_speed.sh](test/dispatch_speed.sh)). Batches with long,
  overlapping windows are planned within five times as long as with windows of the whole week, on 14 of them
  ([test/plan_speed.sh](test/plan_speed.sh)).
- A search passes over the blocks that seats, windows or detour limits rule out.
- The words in which a verdict or a reason is printed, and which number `InvalidRequest`, `InvalidService`
  or `InvalidCar` blames.

Otherwise, speed and memory are only measured, by hand.
