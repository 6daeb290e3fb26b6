import ./planets

fn request(departures: Str, arrivals: Str) -> Request {
  Request {
    from: planets.parse("earth").orbit,
    to: planets.parse("mars").orbit,
    departures: Range.read(departures) else panic("not a range"),
    arrivals: Range.read(arrivals) else panic("not a range"),
    sun_limit: 0.25,
  }
}

test "each day keeps the cheapest trip that a plain search finds" {
  asked =
    request("2028-10-01..2028-10-20", each("2029-08-01..2029-10-01", "2028-10-10..2028-10-15"))
  for at, day in Survey(asked, 7).days {
    start = Stop(asked.from, asked.departures.first + at)
    var all = List<Trip>()
    for arrival in asked.arrivals.first..=asked.arrivals.last {
      if trips.plan(start, Stop(asked.to, arrival), 0.25) is :trip(trip) { all.push(trip) }
    }

    expect day.cheapest?.arrival == all.min_by(trip => trip.cost)?.arrival
  }
}

test "a day with no later arrival has no trip" {
  days = Survey(request("2020-07-01..2020-07-03", "2020-07-01..2020-07-03"), 1).days
  expect days.map(day => day.cheapest is not none) == [true, true, false]
}

test "the cheapest trip gives way to a dearer one if it passes too near the sun" {
  asked = request("2028-03-01", "2028-04-01..2029-07-01")
  bold = Survey(Request { ..asked, sun_limit: 0.01 }, 7).days[0].cheapest else panic("no trip")
  limit = bold.closest_approach + 0.01
  careful = Survey(Request { ..asked, sun_limit: limit }, 7).days[0].cheapest else panic("no trip")
  expect careful.closest_approach >= limit and careful.cost > bold.cost
}
