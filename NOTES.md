# Notes

## Open questions
- **Does "evaluates all pairs" mean each one singly?** It's taken to mean that every pair is decided.
  A block of 32 is passed over when a bound, worked out with SIMD for all four orders, shows that none
  of its pairs could be feasible, or could be the best. The answers are the same either way.
- **Does "by driving time saved" mean the best pair first, or the best total?** Pairs are chosen
  best first. So no two passengers are kept apart who'd save more together than each does now, but
  another choice may save more in total: 3% more on random batches of 16, and at most twice as much.
- **Should waiting count against a saving?** Only driving does, and only the first passenger's detour
  limit bounds the wait. So one who sets no limit may sit in the car for two hours, to save a block.
- **Is a pair feasible if it saves no driving?** It's counted as feasible, since its limits hold,
  but it's never offered.
- **Where are the cars?** The spec gives none, so a car is taken to be at a trip's first pickup
  whenever it's wanted, and all cars have the same number of seats.

## Rules that must always hold
1. I'm picked up within my window, on an itinerary that a car can really drive.
2. Sharing never makes my ride longer than my detour limit allows.
3. A car never carries more people than it has seats.
4. Our shares add up to the trip's fare, to the cent, and neither of us pays more than alone.
5. The feasible pairs are exactly those that a plain check of each pair finds.
6. My request is in the plan exactly once.
7. If two of us weren't paired, the reason that we're given is true.
8. If two of us could save driving together, we're paired, or one of us has a trip that saves at least
   as much.

## Other rules
- Of pairs that save the same, the one with the earlier request in the batch goes first, and then the
  one with the earlier second request.
- Of orders that are equally short, the first of ABAB, ABBA, BAAB and BABA is used. In a plan, A is
  the earlier request in the batch.
- A shared trip's second pickup is as early as it can be. Its first is put off so that nobody has to
  wait in the car, as far as the first passenger's window allows.
- A solo trip starts when its window opens.
- Getting in and out takes no time. Waiting isn't driving, so it's neither charged for nor taken off
  a saving.
- Shares are rounded to the nearest cent, and A pays a cent that's evenly split.
- A refusal gives the seats first. Otherwise it gives one limit for each order: the pickup window,
  or else A's detour, or else B's.
- A pair whose only orders within its limits save nothing is refused for that, even if an order that
  breaks a limit would have saved.
- An outranked pair's rival is whichever of its two requests' trips saves more, or A's if they tie.
- Asking about a request that isn't in the batch, or about one paired with itself, is the caller's
  bug, and panics.
