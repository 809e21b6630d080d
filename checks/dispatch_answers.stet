// Dispatches each of the made-up days, and prints a digest of every request's outcome.

import pairing { Dispatch }
import /support/days
import /support/digest { mixed }

fn digest_of(done: Dispatch, size: Size) -> Int {
  var digest = 0
  for index in 0..size {
    digest = mixed(digest, match done.outcome_for(index) {
      :served(seat) =>
        seat.car + 2000 * (seat.booking.trip.first_stop().time + 7 * seat.booking.empty_seconds)
      :unserved(reason) => Int(reason)
    })
  }

  digest
}

fn main() {
  for day in days.all {
    (service, requests, fleet) = day.inputs()
    done = pairing.dispatch(service, requests, fleet)
    (trips, digest) = (done.days.sum(bookings => bookings.size), digest_of(done, requests.size))
    Console.print(
      "{day.name}: {trips} trips, {done.split.size} split, {done.unserved.size} unserved, digest {digest}"
    )
  }
}
