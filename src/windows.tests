import ./orbits { Orbit }
import ./planets

fn range(text: Str) -> Range { Range.read(text) else panic("not a range") }

fn to_mars(departures: Str, arrivals: Str) -> Survey {
  Survey(
    Request {
      from: planets.parse("earth").orbit,
      to: planets.parse("mars").orbit,
      departures: range(departures),
      arrivals: range(arrivals),
      sun_limit: 0.25,
    },
    7,
  )
}

test "the Mars window of 2020 holds the three launches of that July" {
  [window] = find(to_mars("2020-05-01..2020-10-01", "2021-01-01..2021-04-01"), 7.0)
    else panic("expected one window")
  launches = range("2020-07-19..2020-07-30")
  expect window.departures.has(launches.first) and window.departures.has(launches.last)
  expect window.departures.size() < 60 and launches.has(window.cheapest.departure)
}

test "a trip that costs exactly the budget is affordable" {
  surveyed = to_mars("2020-07-15..2020-08-05", "2021-02-01..2021-03-01")
  best = find(surveyed, 100.0)[0].cheapest
  only_day = Range { first: best.departure, last: best.departure }
  expect find(surveyed, best.cost) == [Window { departures: only_day, cheapest: best }]
  expect find(surveyed, best.cost.nextafter(0.0)).is_empty()
}

test "no budget buys a day that has no trip" {
  days = "2020-07-01..2020-07-05"
  expect find(to_mars(days, days), F64.infinity()).map(window => window.departures)
    == [range("2020-07-01..2020-07-04")]
  expect find(to_mars(days, "2020-06-01..2020-07-01"), F64.infinity()).is_empty()
}

// These planets are so slow and so close together that no day differs from another in any bit.
test "of trips that cost the same, the earliest departure is listed, and then the earliest arrival" {
  from = Orbit { semi_major_axis: 1e12, mean_anomaly: 90.0 }
  request = Request {
    from,
    to: Orbit { ..from, inclination: 1e-40 },
    departures: Range { first: 0, last: 4 },
    arrivals: Range { first: 10, last: 14 },
    sun_limit: 0.25,
  }

  [window] = find(Survey(request, 2), 1.0) else panic("expected one window")
  expect window.cheapest.departure == 0 and window.cheapest.arrival == 10

  // It really is a tie.
  planned = trips.plan(trips.Stop(from, each(0..=4)), trips.Stop(request.to, each(10..=14)), 0.25)
  expect planned is :trip(trip) and trip.cost == window.cheapest.cost
}

// These planets line up every 16 days, so that a small survey has several windows.
test "matches a plain search of every pair of days" (phase: u8, budget_step: u8, limit_step: u8) {
  request = Request {
    from: Orbit { semi_major_axis: 0.1, eccentricity: 0.1 },
    to: Orbit { semi_major_axis: 0.2, inclination: 3.0, mean_anomaly: F64(phase) * 1.4 },
    departures: Range { first: 0, last: 49 },
    arrivals: Range { first: 20, last: 55 },
    sun_limit: F64(limit_step) / 2500.0,
  }

  budget = 25.0 + F64(budget_step) / 5.0
  var affordable = List<Trip>()
  for departure in 0..=49 {
    for arrival in 20..=55 {
      from = trips.Stop(request.from, departure)
      planned = trips.plan(from, trips.Stop(request.to, arrival), request.sun_limit)
      if planned is :trip(trip) and trip.cost <= budget { affordable.push(trip) }
    }
  }

  days = Set.of(affordable.map(trip => trip.departure))
  var expected = List<Window>()
  for first in days {
    if days.has(first - 1) { continue }
    var last = first
    while days.has(last + 1) { last += 1 }
    inside = affordable.filter(trip => first <= trip.departure <= last)
    cheapest = inside.min_by(trip => trip.cost) else panic("the first day has a trip")
    expected.push(Window { departures: Range { first, last }, cheapest })
  }

  expect find(Survey(request, 7), budget) == expected
}
