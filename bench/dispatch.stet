// Times dispatching each of the made-up days, and then asking for every request's outcome. Give it
// a day's name to run just that one.

import pairing
import /support/days

fn main() {
  for day in days.all {
    if Env.args().first() is some(name) and name != day.name { continue }

    (service, requests, fleet) = day.inputs()
    start = Clock.monotonic()
    done = pairing.dispatch(service, requests, fleet)
    dispatched = Clock.monotonic()
    var busy = 0
    for index in 0..requests.size { busy += Int(done.outcome_for(index) is :unserved(:busy)) }
    asked = Clock.monotonic()

    Console.print(
      "{day.name}: dispatch {dispatched - start}, outcomes {asked - dispatched}, {busy} found the cars busy"
    )
  }
}
