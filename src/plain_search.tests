// Helpers for tests: a search that tries each pair of days on its own. It's the model that the
// survey, the windows and the rule for ties are compared with, so it mustn't use their code.
import ./dates { Range }
import ./requests { Request }
import ./trips { Outcome, Trip }
import ./windows { Window }

// What comes of each pair of these days, in order of departure and then of arrival. Days past those
// that the request asks for are left out.
pub fn outcomes_in(request: Request, departures: Range, arrivals: Range) -> List<Outcome> {
  var outcomes = List<Outcome>()
  for departure in departures.first..=min(departures.last, request.departures.last) {
    for arrival in arrivals.first..=min(arrivals.last, request.arrivals.last) {
      outcomes.push(trips.plan(request, departure, arrival))
    }
  }

  outcomes
}

pub fn trips_in(request: Request, departures: Range, arrivals: Range) -> List<Trip> {
  outcomes_in(request, departures, arrivals).filter_map(outcome => outcome.as_trip())
}

pub fn all_trips(request: Request) -> List<Trip> {
  trips_in(request, request.departures, request.arrivals)
}

// The first of these trips that costs at most 10⁻⁹ km/s more than the cheapest.
pub fn tie_winner(offered: [Trip]) -> Trip? {
  least = try offered.map(trip => trip.cost).min()
  offered.first_where(trip => trip.cost - least <= 1e-9)
}

pub fn plain_windows(request: Request, budget: F64) -> List<Window> {
  affordable = all_trips(request).filter(trip => trip.cost <= budget)
  days = Set.of(affordable.map(trip => trip.departure))
  var expected = List<Window>()
  for first in days {
    if days.has(first - 1) { continue }
    var last = first
    while days.has(last + 1) { last += 1 }
    inside = affordable.filter(trip => first <= trip.departure <= last)
    listed = tie_winner(inside) else panic("the first day has a trip")
    expected.push(Window { departures: Range { first, last }, listed })
  }

  expected
}
