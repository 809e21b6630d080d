import ./plain
import ./plain_dispatch { riders, stops_of }
import ./samples { World }

data Case { world: World, requests: u8, cars: u8, spread: u8, patience: u8, seed: u32 }

fn Case.inputs(self) -> (Service, List<Request>, List<Car>) {
  (service, requests) = samples.batch(@world, @requests % 48, @seed)
  (
    service,
    samples.stretched(requests, 1 + @spread % 6, 1 + @patience % 6),
    samples.fleet(@world, @cars % 9, @seed),
  )
}

test "dispatching gives the plain version's days, splits and outcomes" (drawn: Case) {
  (service, requests, fleet) = drawn.inputs()
  done = dispatch(service, requests, fleet)
  made = plan(service, requests)
  expect (done.plan.shared, done.plan.solo, done.plan.too_large)
    == (made.shared, made.solo, made.too_large)

  (days, split, unserved) = plain_dispatch.dispatch(service, requests, fleet, made)
  expect done.days == days and done.unserved == unserved
  expect done.split.map(pair => (pair.a, pair.b)) == split.map(pair => (pair[0], pair[1]))
  for index in 0..requests.size {
    match done.outcome_for(index) {
      :served(seat) =>
        expect days[seat.car].has(seat.booking) and riders(seat.booking.trip).has(index)
      :unserved(reason) => {
        expect unserved.has(index)
        expect reason == plain_dispatch.reason(service, requests, fleet, index)
      }
    }
  }
}

test "every day can be driven, and nobody is lost, overcharged or refused needlessly" (
  drawn: Case,
) {
  (service, requests, fleet) = drawn.inputs()
  done = dispatch(service, requests, fleet)
  var seen = copy done.unserved
  for number, car in fleet {
    day = done.days[number].map(booking => booking.trip)
    expect plain_dispatch.drive(service, requests, car, day) == done.days[number]
    for trip in day {
      seen.extend(riders(trip))
      expect_fair(service, requests, trip)
    }

    for index in done.unserved {
      trip = plain_dispatch.alone(service, requests, index)
      for at in 0..=day.size {
        expect plain_dispatch.insert(service, requests, car, day, at, trip) is none
      }
    }
  }

  expect seen.sorted() == List<Size>.filled_by(requests.size, index => index)
}

fn expect_fair(service: Service, requests: [Request], trip: AnyTrip) {
  shares: List<(Size, Int)> = match trip {
    :shared(both) => [(both.a.request, both.a.cents), (both.b.request, both.b.cents)]
    :solo(alone) => [(alone.stops[0].request, alone.fare_cents)]
  }

  if trip is :shared(both) {
    expect both.a.cents + both.b.cents == both.fare_cents
    expect plain.shares(service, both.stops) == [both.a.cents, both.b.cents]
  }

  for (index, cents) in shares {
    asked = requests[index]
    direct = plain.seconds(service, asked.pickup, asked.dropoff)
    [on, off] = stops_of(trip).filter(stop => stop.request == index) else panic("two stops each")
    expect on.place == asked.pickup and off.place == asked.dropoff
    expect off.time - on.time <= direct + asked.max_detour
    expect cents
      <= service.base_cents + direct / service.seconds_per_block * service.cents_per_block
  }
}

// A plan doesn't know the fleet, so nothing that it says of a car can be relied on.
test "a verdict speaks of no car, and one about seats is true of the service" (drawn: Case) {
  (service, requests, fleet) = drawn.inputs()
  made = dispatch(service, requests, fleet).plan
  for b in 0..min(requests.size, 12) {
    for a in 0..b {
      (words, needed) = ("{made.explain(a, b)}", requests[a].seats + requests[b].seats)
      expect not words.contains("car")
      expect words.contains("seats") == (needed > service.seats)
      if needed > service.seats {
        expect words
          == "together they need {needed} seats, which is more than the service allows on a shared trip"
      }
    }
  }
}

test "the price of a detour changes nothing but shares" (drawn: Case) {
  (service, requests, fleet) = drawn.inputs()
  priced = dispatch(service, requests, fleet)
  free = dispatch(Service { ..service, cents_per_detour_minute: 0 }, requests, fleet)
  expect priced.plan.shared.map(without_shares) == free.plan.shared.map(without_shares)
  expect (priced.plan.solo, priced.plan.too_large) == (free.plan.solo, free.plan.too_large)
  expect days_without_shares(priced) == days_without_shares(free)
  expect (priced.split, priced.unserved) == (free.split, free.unserved)
  for index in free.unserved { expect priced.outcome_for(index) == free.outcome_for(index) }
}

fn without_shares(both: Trip) -> Trip {
  Trip { ..both, a: Share { ..both.a, cents: 0 }, b: Share { ..both.b, cents: 0 } }
}

fn days_without_shares(done: Dispatch) -> List<List<Booking>> {
  var days = copy done.days
  for edit day in days {
    for edit booking in day {
      if booking.trip is :shared(both) { booking.trip = :shared(without_shares(both)) }
    }
  }

  days
}
