import ./orbits { Orbit }
import ./survey { Request }
import ./trips { Stop }

fn ladder(costs: [F64], budget: F64) -> Text {
  shades(costs, budget).map(shade => "{shade.symbol}{shade.limit}").join(" ")
}

expect ladder([4.0, 90.0], 6.0) == "@5 #6 +7.5 :10.5 -15"
expect ladder([4.0, 90.0], 4.0) == "@4 +5 :7 -10"
expect ladder([4.0, 90.0], 0.0) == "+5 :7 -10"
expect ladder([4.0, 90.0], 1e308) == "@5 #8 %16 =90"
expect ladder([], 6.0) == ""

test "a cost has a heavy shade exactly when it's within budget" (steps: List<u8>, limit: u8) {
  costs = steps.map(step => F64(step) / 7.0)
  budget = F64(limit) / 7.0
  for cost in costs {
    expect "@#%=".contains(symbol(:cost(cost), shades(costs, budget))) == (cost <= budget)
  }
}

// The sizes are on both sides of the points where a character starts to cover more days.
test "each character agrees with the pairs of days that its labels name" {
  request = Request {
    from: Orbit { semi_major_axis: 0.1, eccentricity: 0.1 },
    to: Orbit { semi_major_axis: 0.2, inclination: 3.0 },
    departures: Range { first: -5, last: -6 + each(1, 66, 67, 133) },
    arrivals: Range { first: 3, last: 2 + each(1, 30, 31, 100) },
    sun_limit: 0.06,
  }

  surveyed = Survey(request, days_per_row(request.arrivals))
  found = windows.find(surveyed, 30.0)
  lines = draw(surveyed, found, 30.0).lines().map(line => copy line)
  expect lines.all(line => line.size <= 80)

  column_days = request.departures.size().ceil_div(66)
  rows = lines.filter(line => line.has('|'))
  expect rows.size == request.arrivals.size().ceil_div(surveyed.band_days) and rows.size <= 30
  for row in rows {
    first_arrival = (Range.read(row[..10]) else panic("not a date")).first
    arrivals = Range { first: first_arrival, last: first_arrival + surveyed.band_days - 1 }
    for column, drawn in row[12..].pad_end(66).bytes {
      first = request.departures.first + column * column_days
      departures = Range { first, last: first + column_days - 1 }
      expect allowed_symbols(request, found, departures, arrivals).has(drawn)
    }
  }
}

// What a block of days may be drawn as, with a budget of 30 km/s.
fn allowed_symbols(request: Request, found: [Window], departures: Range, arrivals: Range) -> Text {
  if found.any(w => departures.has(w.cheapest.departure) and arrivals.has(w.cheapest.arrival)) {
    return "O"
  }

  var outcomes = List<trips.Outcome>()
  for departure in departures.first..=min(departures.last, request.departures.last) {
    for arrival in arrivals.first..=min(arrivals.last, request.arrivals.last) {
      from = Stop(request.from, departure)
      outcomes.push(trips.plan(from, Stop(request.to, arrival), request.sun_limit))
    }
  }

  if outcomes.any(outcome => outcome is :trip(trip) and trip.cost <= 30.0) { return "@#%=" }
  if outcomes.any(outcome => outcome is :trip(_)) { return "+:-." }
  if outcomes.has(:too_near_sun) { "!" } else { " " }
}
