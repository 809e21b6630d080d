# Reviews

## 2027-01-08, at 3111965
I found no wrong answer, lost request or unexpected panic. There's one bug, and it's only of speed.

### What I tried
- An importing program, built with and without AVX-512, against a plain model in Python, on 7,030 batches
  of 0 to 2,200 requests and 0 to 40 cars. Every feasible pair, itinerary, share, car's day and outcome
  agreed, and so did the verdicts, in words, among each batch's first 12 requests. The batches had
  duplicates, many ties, rides of no length, numbers at the ends of their ranges, and both lane widths.
- About 50 kinds of day with 100,000 requests, for time and panics: hubs, depots, chains, identical
  requests, outliers, sorted batches, and windows with no start or no end. Also two days of a million
  requests, and a list of 72 million feasible pairs.
- Numbers that are out of range, which `new` refuses by name. A bad index, `explain(a, a)` and a record
  written out with a bad number all panic, as documented.

### Bug: some days with all-day windows take 4 to 10 s to dispatch
The service is `Service.new(4, 20, 250, 45, 30)`. Car j of 2,000 is at (j % 20, j / 20 % 20), with 4 seats and
the shift 0 to 172,800. Each of 100,000 requests has 3 seats, the window 0 to 86,400 and a detour limit of 300.

| The rides | `dispatch` took | For comparison |
|-|-|-|
| Request i goes from (i % 20, i / 20 % 20) to a station at (10, 10) | 4.0 to 4.3 s, and 89 s for 400,000 | 1.0 s if they go from the station instead, and 13 s for 400,000 |
| 50,000 go from (0, 0) to (20, 0), and the next 50,000 from (20, 0) to (20, 10) | 9.6 to 10.1 s | 0.8 s for the same requests if the two kinds alternate |

It should take "about a second at most" for that many requests and cars, by the ticket that asked for
dispatching (ac3cfcd). README.md warns that the time is quadratic, but its table gives 1.3 to 2 s for such
days, and the slowest day of bench/fleet.stet took 0.8 s where these were timed. Nobody shares on these
days. With parties of one, the first takes 1.1 s, or 4.2 s if the service has one seat.

### For the owner to decide
All of these follow NOTES.md. The service has 4 seats and 10 s a block, and charges 100 cents plus 10 a block.
Unless it says otherwise, a request has 1 seat, the window 0 to 100 and a detour limit of 300, and a car has
4 seats and the shift 0 to 10,000.

1. **Should a pair be tried in another stop order before it's split?** A rides from (0, 0) to (20, 0), B from
   (2, 0) to (22, 0), and the only car is at (10, 0). The pair is split: A pays 300, and B is unserved because
   the car is busy. Picking up B at 80 s and A at 100 s would carry both within their limits, for 340 in all.
2. **Should a passenger lose a ride for having been paired?** A rides from (0, 0) to (10, 0), B from (2, 0) to
   (12, 0), and C from (10, 5) to (10, 9) with the window 239 to 239. The only car is at (0, 9), and can't reach
   B. A waits for the second round, and loses the car to C. Without B in the batch, A would be placed first.
3. **Should a van's extra seats count for sharing?** Two parties of 3 ride from (0, 0) to (10, 0), and a van of
   6 seats is at (0, 0). One is unserved, and `explain` says "together they need 6 seats, which is more than a
   car has". A plan only knows the service's seats.
4. **May making up for a detour take the other passenger's whole discount, or more?** In the open question
   of NOTES.md, they pay 100 and 260 as it says. So B shares and saves nothing, and A gets 93 of the 120 cents
   that the ticket asks for.
5. **Is quadratic time acceptable elsewhere?** At 20 s a block, 100,000 identical rides of no length took 18 s
   to dispatch to 2,000 cars, and a rush of 100,000 requests took 6 s with as many cars at one depot.

## 2027-01-09, at f79bbf2
I looked where the review above didn't, and found no wrong answer or lost request. There's one new bug, and
it's only of memory. The code hasn't changed since that review, so its bug and its questions stand.

### What I tried
- Large fleets: an importing program against a plain model in C++, on 400 batches of 2,049 to 10,000 requests
  and 17 to 5,000 cars. It was built with and without AVX-512 and as a release, and run with `STET_CORES` from
  1 to 16. The feasible pairs, and every itinerary, share, car's day, split and reason, agreed.
- Development, JavaScript and Wasm builds, which agreed with that model on 200 smaller batches. (Node crashed on
  one Wasm run, but agreed with `--no-turbo-fast-api-calls`.) A build for ARM couldn't be made on this machine.
- Sixteen callers side by side, through `parallel.map` and `cores.map`, and calls after others had been stopped
  by a CPU limit. The answers were the same. Over 2,000 calls in a row, memory leveled off at 45 MB.
- Calls under a limit on memory, and 450 random kinds of day with 100,000 requests and 2,000 cars, for time.
- Batches and cars' days in JSON. Bad numbers and backward windows are refused, with no panic.
- demo/main.stet and slow/importer_claims.sh, which both work.

### Bug: under a memory limit, `feasible_pairs` can be stopped though its answer would easily fit
The service is `Service.new(4, 20, 250, 45, 30)`. For each i below n, a request goes from (i % 200, i / 200 % 200)
to (i * 83 % 193, i * 101 % 191), with a detour limit of 30 and a window of 60 s that opens at i * 7919 % 86,400.
One patient request is added, either first or second in the batch:
`Request.new((0, 0), (199, 199), (0, 86_400), 100_000_000)`. The call is
`tasks.isolated(limits: tasks.Limits { memory: … }, () => pairing.feasible_pairs(service, requests).size)`.

| n | The answer | If the patient one is second | If it's first |
|-|-|-|-|
| 20,000 | 32,117 pairs, or 0.8 MB | Returns within 8 MiB | Stopped at 32 MiB, and returns within 48 |
| 100,000 | 315,091 pairs, or 7.6 MB | Returns within 16 MiB | Stopped at 128 MiB, and returns within 192 |
| 150,000 | 665,629 pairs, or 16 MB | Returns within 24 MiB | Stopped at 256 MiB, and returns within 320 |

It should return in about the same memory either way, since README.md says that it "needs 24 bytes for each
pair that it returns". Instead it asks for up to 1,200 bytes a pair, and the caller gets "the work ran out of
memory" and no pairs. A Stet server limits each request to 256 MiB by default, though I didn't try it in one.
With no limit, the call returns, and in similar batches the process's peak memory didn't depend on the order.

### For the owner to decide
6. **May `plan` be slow when windows open at different times but all close together?** Request i of 100,000 goes
   from (i % 20, i / 20 % 20) to (10, 10), with 1 seat and a detour limit of 300. Its window opens at
   i * 7919 % 604,800 and closes at 604,800, the end of the week. At 10 s a block, `plan` takes 1.3 s on 4 cores,
   or 27 ms if each window lasts 600 s instead. With parties of 1 and 3 on a road of 40 blocks, at 2 s a block,
   it took 4 s, and 14 s on one core. README.md warns of quadratic time, but its example, and all that the
   dispatch ticket excuses, is a crowd that asks for the very same ride.
