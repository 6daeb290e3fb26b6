// Tries every pair of departure and arrival days, and keeps a summary of each departure day. The
// whole grid is never held, so memory grows with the number of days and not with its square.
import parallel
import time { DayNumber }
import ./cells { Cell, summarize }
import ./dates { Range }
import ./requests { Request }
import ./ties { is_tie_start, tie_start }
import ./trips { PlanetOnDay, Planner, Trip, outcome }

// Whether `best` is the cheapest trip that leaves on this day, or none because there's no trip.
// Of trips that cost the same, it has to be the one that arrives first.
pub spec fn is_best(request: Request, departure: DayNumber, best: Trip?) -> Bool {
  arrivals = request.arrivals
  is_real = if best is some(trip) {
    arrivals.has(trip.arrival)
      and outcome(request, departure, trip.arrival) is :trip(planned)
      and identical(planned, trip)
  } else {
    true
  }

  is_real and every arrival in arrivals.first..arrivals.last + 1 {
    if outcome(request, departure, arrival) is :trip(other) {
      best is some(trip)
        and trip.cost <= other.cost
        and (trip.cost < other.cost or trip.arrival <= arrival)
    }
  }
}

// Whether a trip within budget leaves on this day, and arrives on the first or the last arrival
// day.
pub spec fn affords_edge(request: Request, departure: DayNumber, budget: F64) -> Bool {
  (outcome(request, departure, request.arrivals.first) is :trip(early) and early.cost <= budget)
    or (outcome(request, departure, request.arrivals.last) is :trip(late) and late.cost <= budget)
}

// Whether `cost` is the least budget that affords such a trip, or none because no budget does.
spec fn is_edge_cost(request: Request, departure: DayNumber, cost: F64?) -> Bool {
  every budget: F64 {
    affords_edge(request, departure, budget) == (cost is some(least) and least <= budget)
  }
}

// `ties_from` is the first arrival day whose trip ties with `cheapest`, for ties.stet.
// `edge_cost` is that of the cheapest trip that arrives on the first or the last arrival day.
// `cells` has one item for each of the survey's bands of arrival days.
pub data Day {
  cheapest: Trip?,
  ties_from: DayNumber?,
  edge_cost: F64?,
  cells: List<Cell>,
  unsolved: Size,
}

pub type Span = Size where it >= 1

// `days` has one item for each departure day, in order. The arrival days are summed up in bands of
// `band_days`, of which the last may be short.
pub type Survey {
  pub readonly request: Request,
  pub readonly band_days: Span,
  pub readonly days: List<Day>,
}
  claim @days.size == @request.departures.size()
  claim every at, day in @days {
    is_best(@request, @request.departures.first + at, day.cheapest)
  }
  claim every at, day in @days {
    is_tie_start(@request, @request.departures.first + at, day.cheapest, day.ties_from)
  }
  claim every at, day in @days {
    is_edge_cost(@request, @request.departures.first + at, day.edge_cost)
  }

pub fn Survey.new(request: Request, band_days: Span) -> Survey {
  claim identical(result.request, request)

  targets = List.filled_by(
    request.arrivals.size(),
    at => PlanetOnDay(request.to, request.arrivals.first + at),
  )
  days = parallel.filled_by(
    request.departures.size(),
    at => survey_day(request, request.departures.first + at, targets, band_days),
  )

  Survey { request, band_days, days }
}

// Returns none if the day has no trip, or wasn't surveyed.
pub fn Survey.cheapest_on(self, departure: Int) -> Trip? {
  claim if result is some(trip) {
    @request.departures.has(departure) and trip.departure == departure
  }

  claim if @request.departures.has(departure) { is_best(@request, departure, result) }

  if not @request.departures.has(departure) { return none }
  @days[departure - @request.departures.first].cheapest
}

// No trip is cheaper than the one that's kept for its day. There's no allowance for ties here: the
// earlier arrival is kept only if the costs are exactly equal.
pub proof fn a_day_keeps_its_very_cheapest(
  surveyed: Survey,
  departure: DayNumber,
  arrival: DayNumber,
) {
  require surveyed.request.departures.has(departure), surveyed.request.arrivals.has(arrival)

  claim if outcome(surveyed.request, departure, arrival) is :trip(other) {
    surveyed.cheapest_on(departure) is some(best)
      and (best.cost < other.cost or (best.cost == other.cost and best.arrival <= arrival))
  }
}

// Whether any of these days has a trip within budget that arrives on the first or the last arrival
// day. It needn't be that day's cheapest.
pub fn Survey.reaches_arrival_edge(self, departures: Range, budget: F64) -> Bool {
  require @request.departures.has(departures.first), @request.departures.has(departures.last)

  claim result
    == any day in departures.first..departures.last + 1 { affords_edge(@request, day, budget) }

  first = departures.first - @request.departures.first
  @days[first..first + departures.size()].any(day => day.edge_cost is some(cost) and cost <= budget)
}

// The cheapest trip that leaves on one of these days, whatever the budget.
pub fn Survey.cheapest_in(self, departures: Range) -> Trip? {
  require @request.departures.has(departures.first), @request.departures.has(departures.last)

  claim if result is some(best) {
    departures.has(best.departure) and identical(@cheapest_on(best.departure), result)
  }

  claim every day in departures.first..departures.last + 1 {
    if @cheapest_on(day) is some(trip) { result is some(best) and best.cost <= trip.cost }
  }

  first = departures.first - @request.departures.first
  cheapest(@days[first..first + departures.size()], day => day.cheapest)
}

// `targets` has the second planet on each arrival day, so that it's located only once.
fn survey_day(
  request: Request,
  departure: DayNumber,
  targets: [PlanetOnDay],
  band_days: Span,
) -> Day {
  proved require targets.size == request.arrivals.size()
  proved require every at, target in targets {
    identical(target, PlanetOnDay(request.to, request.arrivals.first + at))
  }

  claim is_best(request, departure, result.cheapest)
  claim is_tie_start(request, departure, result.cheapest, result.ties_from)
  claim is_edge_cost(request, departure, result.edge_cost)

  planner = Planner(request)
  start = PlanetOnDay(request.from, departure)
  outcomes = targets.map(target => planner.plan(start, target))
  prove every at, each in outcomes {
    identical(each, outcome(request, departure, request.arrivals.first + at))
  }

  best = cheapest(outcomes, each => each.as_trip())
  Day {
    cheapest: best,
    ties_from: tie_start(request.arrivals, outcomes, best),
    edge_cost: cheapest([outcomes[0], outcomes[outcomes.size - 1]], each => each.as_trip())?.cost,
    cells: outcomes.chunks(band_days).map(band => summarize(band)),
    unsolved: outcomes.count(each => each is :unsolved),
  }
}

// The cheapest of these items' trips. Of trips that cost the same, this takes the first.
fn cheapest<T>(items: [T], trip_of: fn(T) -> Trip?) -> Trip? {
  claim if result is some(best) {
    any at, item in items {
      trip_of(item) is some(trip) and identical(trip, best) and every earlier in 0..at {
        if trip_of(items[earlier]) is some(other) { best.cost < other.cost }
      }
    }
  }

  claim every item in items {
    if trip_of(item) is some(trip) { result is some(best) and best.cost <= trip.cost }
  }

  var best: Trip? = none
  for item in items {
    trip = trip_of(item) else continue
    if best is some(kept) and kept.cost <= trip.cost { continue }
    best = trip
  }

  best
}
