import random
import ./orbits { Orbit }
import ./plain_search { all_trips, plain_windows, tie_winner }
import ./samples { random_close_contest }
import ./windows { find }

// These planets are so slow and so close together that no day differs from another in any bit.
test "of trips that cost the same, the earliest departure is listed, and then the earliest arrival" {
  from = Orbit { semi_major_axis: 1e12, mean_anomaly: 90.0 }
  request = Request {
    from,
    to: Orbit { ..from, inclination: 1e-40 },
    departures: Range { first: 0, last: 4 },
    arrivals: Range { first: 10, last: 14 },
    sun_limit: 0.25,
  }

  [window] = find(Survey(request, 2), 1.0) else panic("expected one window")
  expect window.listed.departure == 0 and window.listed.arrival == 10

  // It really is a tie.
  offered = all_trips(request)
  expect offered.size == 25 and offered.all(trip => trip.cost == window.listed.cost)
}

// The tight budgets afford some of the trips that tie, and not others.
test "near ties are settled as a plain search settles them, whatever the budget" (seed: u64) {
  var rng = random.new(seed)
  request = random_close_contest(edit rng)
  surveyed = Survey(request, 7)
  offered = all_trips(request)
  least = offered.map(trip => trip.cost).min() else return
  winner = tie_winner(offered) else panic("there's a trip")
  for budget in [1e6, least, least + 2e-9 * rng.float(), winner.cost, winner.cost.nextafter(0.0)] {
    expect find(surveyed, budget) == plain_windows(request, budget)
  }
}
