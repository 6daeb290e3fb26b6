import ./plain_search { trips_in }
import ./samples { earth_to, one_day }

test "each day keeps the cheapest trip that a plain search finds" {
  arrivals = each("2029-08-01..2029-10-01", "2028-10-10..2028-10-15")
  asked = earth_to("mars", "2028-10-01..2028-10-20", arrivals)
  for at, day in Survey(asked, 7).days {
    all = trips_in(asked, one_day(asked.departures.first + at), asked.arrivals)
    expect day.cheapest?.arrival == all.min_by(trip => trip.cost)?.arrival
  }
}

test "a day with no later arrival has no trip" {
  days = Survey(earth_to("mars", "2020-07-01..2020-07-03", "2020-07-01..2020-07-03"), 1).days
  expect days.map(day => day.cheapest is not none) == [true, true, false]
}

test "the cheapest trip gives way to a dearer one if it passes too near the sun" {
  asked = earth_to("mars", "2028-03-01", "2028-04-01..2029-07-01")
  bold = Survey(Request { ..asked, sun_limit: 0.01 }, 7).days[0].cheapest else panic("no trip")
  limit = bold.closest_approach + 0.01
  careful = Survey(Request { ..asked, sun_limit: limit }, 7).days[0].cheapest else panic("no trip")
  expect careful.closest_approach >= limit and careful.cost > bold.cost
}
