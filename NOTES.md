# Notes

## Open questions
None.

## Rules that must always hold
1. I'm picked up within my window, on an itinerary that a car can really drive.
2. Sharing never makes my ride longer than my detour limit allows.
3. A car never carries more people than it has seats.
4. Our shares add up to the trip's fare, to the cent, and neither of us pays more than alone.
5. The feasible pairs are exactly those that a plain check of each pair finds.
6. My request is in the plan exactly once.
7. If the plan doesn't pair two of us, the reason that we're given is true, whatever cars there are.
8. If two of us could save driving together, the plan pairs us, or gives one of us a trip that saves at
   least as much.
9. Every car can really drive its day, within its shift and its seats.
10. A dispatched ride keeps my pickup window and detour limit, shares add up to the cent, and I never
    pay more than alone.
11. I'm in exactly one car, or unserved for a true reason, and unserved only if my solo trip fits
    nowhere in the finished days.
12. If mine is the longer detour, the price of a detour never makes me pay more than I would without it.
13. That price changes only shares: never who shares, a time, a car, or a trip's whole fare.
14. With that price at 0, a shared fare is just divided in proportion to the solo fares.
15. The order of my batch never makes listing its pairs need many times the memory.

## Other rules
### Planning
- Ruling out a pair by a bound counts as evaluating it.
- A plan takes a car with the service's seats to be at each trip's first pickup. So sharing goes by the
  service's seats, and a dispatcher who wants vans shared gives the service more.
- A pair that saves no driving is feasible if its limits hold, but it's never offered.
- Of pairs that save the same, the one with the earlier request in the batch goes first, and then the
  one with the earlier second request.
- Of orders that are equally short, the first of ABAB, ABBA, BAAB and BABA is used. In a plan, A is
  the earlier request in the batch.
- A shared trip's second pickup is as early as it can be. Its first is put off so that nobody has to
  wait in the car, as far as the first passenger's window allows.
- A solo trip is planned to start when its window opens.
- Getting in and out takes no time. Waiting isn't driving, so it's neither charged for nor taken off
  a saving.
- A shared fare is first divided in proportion to the solo fares. Those shares are rounded to the nearest
  cent, and A pays a cent that's evenly split.
- Then the difference between the two detours is priced by the second, and rounded down to a cent. The
  passenger with the longer detour pays that much less, and the other that much more. No more is moved
  than the first one's share, or than would bring the other up to their solo fare.
- The price of a minute of detour has the range of the other prices, and is 0 unless it's given.
- A refusal gives the seats first. Otherwise it gives one limit for each order: the pickup window,
  or else A's detour, or else B's.
- A pair whose only orders within its limits save nothing is refused for that, even if an order that
  breaks a limit would have saved.
- An outranked pair's rival is whichever of its two requests' trips saves more, or A's if they tie.
- Asking a plan or a dispatch about a request that isn't in the batch, or about one paired with itself,
  is the caller's bug, and panics.

### Dispatching
- A car has a starting place, its own seats, and a shift that includes both of its ends. Their ranges
  are those of a request. Making a car or a service from bad numbers fails, and names the bad part.
- The first round places the plan's trips, and a solo trip for each party that it calls too large. They
  go one at a time, by planned first pickup and then by lowest request position.
- A shared trip that fits no car is split, without trying its other stop orders. The second round places
  those passengers in the same way, each alone and at the solo fare, even if waiting for that round costs
  one of them a ride. Nobody is paired again.
- A trip may go before, between or after a car's others, and never moves one. The car needs seats for
  everyone on it, and drives there empty, from its last drop-off or from its starting place once its
  shift has begun. If it would be late, every stop is put off by the least that will do, and each pickup
  has to stay in its window. The trip has to end within the shift, and in time to reach the next.
- Of all the fits, a trip takes the shortest empty drive to its first pickup, then the earliest start,
  then the earliest car in the fleet, then the earliest place in that car's day.
- A trip that's put off keeps its detours and its shares.
- Empty driving is never charged for. What's given before a trip is the drive in the finished day, so a
  trip that's placed ahead of it later changes that. A car doesn't drive back when its shift ends.
- A request whose solo trip fits no car is unserved. Its reason is the first that's true: no car has
  enough seats; it's out of reach of every car that has, even with nothing else to do; or every car
  that could drive it is busy.
- Split pairs are listed by their earlier request, with what they'd have saved, and unserved requests in the batch's order.
- The plan that's kept isn't changed, so it still calls a split pair paired, and has the planned times.
