# pairing
This Stet package helps a ride-hailing service decide who shares a car. You give it a batch of ride requests,
and it pairs the passengers who can ride together without either being delayed too much. It returns each trip's
stops and each passenger's fare, and can tell you why any two weren't paired. If you also give it your fleet, it
gives the trips to cars.

## Planning and dispatching a batch
Add the package to your project with `stet add PATH_TO_THIS_FOLDER rides/pairing`. This program plans three
requests, and then dispatches them to one car. What it prints is shown below it.

```stet
import rides/pairing { Car, Request, Service }

fn main() {
  service = Service.new(seats: 4, seconds_per_block: 30, base_cents: 250, cents_per_block: 45)
  requests = [
    Request.new((0, 0), (12, 8), window: (0, 300), max_detour: 240),
    Request.new((2, 1), (11, 9), window: (120, 420), max_detour: 180),
    Request.new((1, 0), (12, 7), window: (0, 300), max_detour: 300, seats: 4),
  ]

  plan = pairing.plan(service, requests)
  for trip in plan.shared {
    for stop in trip.stops { Console.print("{stop.time} s: {stop.action} {stop.request}") }
    Console.print("{trip.a.cents} + {trip.b.cents} = {trip.fare_cents} cents")
  }

  Console.print("{plan.explain(0, 2)}")

  fleet = [Car.new((0, 3), shift: (0, 3600), seats: 3)]
  done = pairing.dispatch(service, requests, fleet)
  for index in 0..requests.size {
    match done.outcome_for(index) {
      :served(seat) => {
        start = seat.booking.trip.first_stop().time
        Console.print("{index} is in car {seat.car}, on a trip that starts at {start} s")
      }
      :unserved(reason) => Console.print("{index} is unserved: {reason}")
    }
  }
}
```
```text
30 s: pickup 0
120 s: pickup 1
630 s: dropoff 0
690 s: dropoff 1
659 + 581 = 1240 cents
together they need 5 seats, which is more than the service allows on a shared trip
0 is in car 0, on a trip that starts at 90 s
1 is in car 0, on a trip that starts at 90 s
2 is unserved: no car has enough seats
```

[demo/main.stet](demo/main.stet) is a longer example of planning, which you can run with `stet run demo/main.stet`.

### What you pass in
Places are on a grid of city blocks, and times are in whole seconds. A request is known by its position in the
batch, and a car by its position in the fleet.

- A **request** has a pickup, a drop-off, a pickup window, a detour limit and a number of seats. A detour is the
  time in the car, waiting included, beyond the direct drive.
- The **service** has the seats that a plan counts on, the seconds that it takes to drive a block, and the prices.
- A **car** has a starting place, its own seats and a shift. A shift, like a window, includes both of its ends.

Coordinates must be within ±30,000 blocks, and times from 0 to 4 billion, so Unix time fits. A detour limit can
be up to 100 million seconds, and a block can take from 1 to 600 seconds. Seats go from 1 to a billion, and
prices from 0 to a billion cents. If a number is out of range, `Request.new`, `Service.new` and `Car.new` fail
with an `InvalidRequest`, `InvalidService` or `InvalidCar` that names the bad part. Writing out a record such as
`Service { … }` with such a number panics, so use `new` for numbers from outside.

### Planning
`plan(service, requests)` returns the `shared` trips, the `solo` trips, and the parties that are `too_large` for
the service's seats. It doesn't know your fleet, and assumes that a car with those seats is at each trip's first
pickup. If you want vans to be shared, give the service more seats.

A pair's stops can go in four orders: ABAB, ABBA, BAAB and BABA. A passenger's first letter is their pickup, and
in a plan A is the earlier request. A pair takes the shortest order that keeps its limits. The pairs that save
the most driving are chosen first, which doesn't always give the greatest total.

- `plan.trip_for(index)` returns a request's shared trip, or none.
- `plan.explain(a, b)` says that two requests are `:paired`, or `:outranked` by a trip that saves at least as much,
  or `:refused`. They're refused if they need too many seats, if each order breaks a limit, or if they'd save nothing.
  A refusal calls the first one that you asked about A.
- `feasible_pairs(service, requests)` lists every pair whose limits hold, even one that saves nothing, in case you
  want to choose for yourself.

### Fares
A trip costs `base_cents`, plus `cents_per_block` for each block that's driven. A shared fare is first divided in
proportion to the two solo fares, to the nearest cent. Then the difference between the two detours is priced at
`cents_per_detour_minute`, parts of a minute included, and rounded down to a cent. That much moves from the share
of the passenger with the longer detour to the other's, but it stops where the first rides free or the other
reaches their solo fare. The price of a detour is 0 unless you give one.

### Dispatching
`dispatch(service, requests, fleet)` makes a plan, and gives its trips to cars one at a time, in order of their
planned first pickup. Each goes to the car with the shortest empty drive to it, which nobody is charged for. If
that car would be late, the whole trip is put off by the least that will do. A shared trip that fits no car is
split, and its passengers are placed alone after all the others. A van may take a party that's too large for the plan.

The result's `days` have each car's bookings in driving order. A booking is a trip at its real times, with the
`empty_seconds` of driving before it. The result also has the `split` pairs, the `unserved` requests and the `plan`.
Its `outcome_for(index)` gives a request's car and booking, or else the first of these reasons that's true: no car
has enough seats (`:too_few_seats`), no car could drive it even with nothing else to do (`:out_of_reach`), or every
car that could is `:busy`.

[NOTES.md](NOTES.md) has the finer rules, such as how ties are broken.

## What's proved
These promises hold for every batch, on every call that returns. The claims are in [pairing.stet](pairing.stet),
[dispatching.stet](dispatching.stet), [schedule.stet](schedule.stet), [trip.stet](trip.stet) and
[request.stet](request.stet). Their terms are defined in [promises.stet](promises.stet) and
[fleet_promises.stet](fleet_promises.stet), which call none of the code that they judge.

**Every trip, planned or dispatched**
- It can be driven in its times, takes its passengers where they asked, and keeps their pickup windows and detour
  limits. It keeps within the service's seats if it's planned or shared, and within its car's once it has one.
- Its fare and its shares are as "Fares" says, and each `solo_cents` is the true solo fare. The shares add up to
  the cent, and nobody pays more than for riding alone.
- The price of a detour never changes whether a pair can share, or anything about its trip but the shares. It
  never costs the passenger with the longer detour more.

**Every request**
- It's in the plan exactly once, and is `too_large` exactly when it needs more than the service's seats. In a
  dispatch, it's either on exactly one trip or listed once as unserved.
- The lists of trips and parties in a plan, and `split` and `unserved`, are in the batch's order. A pair goes by
  its earlier request.
- `trip_for` and `outcome_for` give the right answer for it. Neither they nor `explain` panic, given requests of
  the batch (two different ones, for `explain`).
- `Request.new` accepts exactly the numbers that are in range, and keeps them as they're given. So do
  `Service.new` and `Car.new`.

**Pairing**
- `feasible_pairs` lists exactly the pairs that pass the *plain check*: together they need no more than the
  service's seats, and some order and timing keeps their limits. Each is there once, in order, with the most that
  it could save.
- A shared trip saves driving. Its `seconds_saved` is true, and no order that keeps the pair's limits saves more.
- Every pair that could share and save driving is offered, unless one of the two is on a trip that saves more, or
  that saves as much and is earlier in the batch. So no two passengers are planned alone who could have shared.
- A solo trip is planned to start when its window opens, and a shared trip's second pickup is as early as its
  order allows. The car only waits at that pickup, and only if the first can't be put off any longer.
- The verdict from `explain` is true, and so are its numbers. An outranked pair's rival is a trip of the plan that
  has one of the two. A refusal for limits names one that each order breaks, and the least that it can be missed
  by. That's a pickup window, or else A's detour, or else B's, and the later ones may be broken too.

**Giving trips to cars**
- Every car reaches each of its trips in time, by the empty drive that's given, and ends it within its shift.
- A request is unserved only if no car could take it alone, at any time in its window and at any place in the
  finished days.
- A pair of the plan is either driven on its planned trip, with the same shares and every stop put off equally, or
  split. It's split only if that trip fits nowhere in the finished days. No other pairs share, and the plan that's
  kept is the one that `plan` gives.
- Placing a trip moves no other, and takes the best fit that there is at that point: the shortest empty drive, and
  then the earliest start, car and place in the day. That the fit is really in the car's day is checked on every
  call, which would otherwise panic.

The proofs are about the code that ships. They take it from Stet that vector instructions and threads give what a
plain loop would, and that its library's sorts are right. Your own claims can rely on these promises. Stet then
proves them again in your project, which takes a few minutes the first time.

## What's only tested
- `plan`, `feasible_pairs` and `dispatch` return at all, and don't panic or run forever. Tests compare them with
  the slow and obvious versions in [plain.tests](plain.tests) and [plain_dispatch.tests](plain_dispatch.tests). A
  batch of 2^32 requests or more panics, and so does a fleet of more than 2^32 cars.
- `dispatch` places the trips in the right order.
- The price of a detour changes no pair, car or time in a whole plan or dispatch.
- Verdicts and reasons are printed in the right words, and a `new` that fails blames the right part.
- The built code gives the right answers on large batches, on real threads, and with or without AVX-512. It keeps
  to the memory that's stated below for `feasible_pairs`, and long windows don't make it many times slower. The
  scripts in [test/](test) check these by running the programs in [checks/](checks).
- Another project can run the example above ([test/importer.sh](test/importer.sh)), and can prove its own claims
  about each call ([slow/importer_claims.sh](slow/importer_claims.sh), which is run by hand).

## Speed and memory
These were measured by hand, on 4 cores of a 2 GHz machine with AVX-512. With AVX2, planning takes about half as
long again. The answers are the same on any number of cores.

In a city of 200 by 200 blocks, `plan` takes 7 ms for 20,000 requests in 15 minutes, and 55 ms for 100,000 in a day.
Listing the 3.1 million feasible pairs of the first takes 33 ms. Dispatching 100,000 requests to 2,000 cars takes
0.1 to 0.6 s. To time these yourself, build [bench/plan.stet](bench/plan.stet) or
[bench/dispatch.stet](bench/dispatch.stet), as in `stet build bench/plan.stet -o tmp/plan && tmp/plan`.

Planning takes two or three times as long if a batch is over 1,333 blocks across, or spans more than about 36,000
blocks' driving time. A few requests that are far from the rest, in place or time, can make it ten times. Long
windows that overlap take up to twice as long as if they were all the same. These kinds of batch stay slow, and
their time can grow with the square of their size:

| Call | The batch of 100,000 requests | Time |
|-|-|-|
| `plan` | A crowd asks for the very same ride, with windows that hardly overlap. | up to 1.4 s |
| `plan` | Most windows last minutes and the rest many hours, and all the rides are along one road. | 0.3 to 1.2 s |
| `dispatch` | Windows last all day, and 50,000 short rides are listed after 50,000 long ones that pass them. | 0.9 s |
| `dispatch` | A crowd asks for the very same ride, of no length. | 16 s |

Dispatching is also slow if one car gets tens of thousands of trips out of order, and may be with tens of thousands
of cars. Other days grow somewhat faster than their requests, so a million rides to a station take 5 s.

The memory that `plan` needs is in proportion to the requests, even if every pair is feasible. `feasible_pairs` needs
32 bytes for each pair and up to about 200 for each request, in any order, and returns a list of 24 bytes a pair.
