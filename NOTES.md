# Notes

## Rules that must always hold
Rules 1 to 5 hold both in a plan and in a dispatch.

1. I'm picked up within my window, and sharing never makes my ride longer than my detour limit allows.
2. Every itinerary can really be driven, and so can every car's day, within its shift.
3. No trip has more people than seats: the service's for a plan or a shared trip, and its car's once
   it has one.
4. Our shares add up to the trip's fare, to the cent, and neither of us pays more than alone. They're
   divided just as README.md says. The price of a detour changes nothing but those shares, and never
   costs me more if mine is the longer detour.
5. My request is accounted for exactly once. It's only unserved if my solo trip fits nowhere in the
   finished days.
6. The reason that I'm given for not being paired is true, whatever cars there are, and so is the reason
   for being unserved.
7. If two of us could save driving together, the plan pairs us, or gives one of us a trip that saves at
   least as much.
8. The feasible pairs are exactly those that a plain check of each pair finds.
9. The order of my batch never makes listing its pairs need many times the memory.

## Other rules
### Planning
- Ruling out a pair by a bound counts as evaluating it.
- Of pairs that save the same, the one with the earlier request in the batch goes first, and then the
  one with the earlier second request.
- Of orders that are equally short, the first of ABAB, ABBA, BAAB and BABA is used.
- Getting in and out takes no time. Waiting isn't driving, so it's neither charged for nor taken off
  a saving.
- When shares are rounded, A pays a cent that's evenly split.
- A refusal gives the seats first, if they're at fault.
- A pair whose only orders within its limits save nothing is refused for that, even if an order that
  breaks a limit would have saved.
- An outranked pair's rival is whichever of its two requests' trips saves more, or A's if they tie.
- Asking a plan or a dispatch about a request that isn't in the batch, or about one paired with itself,
  is the caller's bug, and panics.

### Dispatching
- The first round places the plan's trips, and a solo trip for each party that it calls too large. Of
  trips with the same planned first pickup, the one with the lowest request position goes first.
- A shared trip is split without trying its other stop orders. The second round places those passengers
  in the same way, each alone and at the solo fare, even if waiting for that round costs one of them a
  ride. Nobody is paired again.
- A trip may go before, between or after a car's others. The car drives to it empty, from its last
  drop-off, or from its starting place once its shift has begun. It doesn't drive back when its shift ends.
- The empty drive that's given before a trip is the one in the finished day, so a trip that's placed
  ahead of it later changes that.
- A split pair is listed with what it would have saved.
- The plan that a dispatch keeps still calls a split pair paired, and has the planned times.
