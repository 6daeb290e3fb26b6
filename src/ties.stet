// Chooses which trip to list, of several that cost about the same.
//
// A trip ties with the cheapest if it costs at most 10⁻⁹ km/s more. Of the trips within budget that
// tie with it, the winner leaves first, and then arrives first. `is_first_tie` states that rule,
// and `pick` follows it. So that `pick` needn't solve a whole day again, the survey notes where
// each day's ties start, by `tie_start`.
import time { DayNumber }
import ./dates { Range }
import ./requests { Request }
import ./survey { Survey }
import ./trips { Outcome, Trip, outcome }

// ## The rule

// In km/s.
const allowance = 1e-9

// Close costs subtract exactly, where adding the allowance to one of them would round.
pub fn ties_with(trip: Trip, cheapest: Trip) -> Bool {
  claim result == (trip.cost - cheapest.cost <= 1e-9)

  trip.cost - cheapest.cost <= allowance
}

// Whether `pick` is the earliest trip on these days that's within budget and ties with `least`.
pub spec fn is_first_tie(
  request: Request,
  departures: Range,
  least: Trip,
  budget: F64?,
  pick: Trip,
) -> Bool {
  departures.has(pick.departure)
    and request.arrivals.has(pick.arrival)
    and outcome(request, pick.departure, pick.arrival) is :trip(planned)
    and identical(planned, pick)
    and fits(pick, budget)
    and ties_with(pick, least)
    and has_no_tie(request, pick.departure, pick.arrival, least, budget)
    and every day in departures.first..pick.departure {
      has_no_tie(request, day, request.arrivals.last + 1, least, budget)
    }
}

// Whether no trip that leaves on this day and arrives before `end` is within budget and ties with
// `least`.
spec fn has_no_tie(
  request: Request,
  departure: DayNumber,
  end: Int,
  least: Trip,
  budget: F64?,
) -> Bool {
  every arrival in request.arrivals.first..request.arrivals.last + 1 {
    if arrival < end and outcome(request, departure, arrival) is :trip(other) {
      not (fits(other, budget) and ties_with(other, least))
    }
  }
}

// With no budget, every trip counts as within it.
pub spec fn fits(trip: Trip, budget: F64?) -> Bool {
  if budget is some(limit) { trip.cost <= limit }
}

// Rounding keeps differences in order, so a tie survives when its two costs come closer.
pub proof fn closer_costs_tie(trip: Trip, cheapest: Trip, no_dearer: Trip, no_cheaper: Trip) {
  claim if ties_with(trip, cheapest)
      and no_dearer.cost <= trip.cost
      and cheapest.cost <= no_cheaper.cost {
    ties_with(no_dearer, no_cheaper)
  }

  prove if ties_with(trip, cheapest) and no_dearer.cost <= trip.cost {
    ties_with(no_dearer, cheapest)
  }
}

// ## Finding the winner

// Of the trips within budget that tie with the cheapest on these days, the one that leaves first,
// and then arrives first. It's none if none of the days has a trip within budget. With no budget,
// all their trips take part.
pub fn pick(surveyed: Survey, departures: Range, budget: F64?) -> Trip? {
  require surveyed.request.departures.has(departures.first)
  require surveyed.request.departures.has(departures.last)

  claim (result is not none)
    == (surveyed.cheapest_in(departures) is some(best) and fits(best, budget))
  claim if result is some(trip) and surveyed.cheapest_in(departures) is some(best) {
    is_first_tie(surveyed.request, departures, best, budget, trip)
  }

  least = try surveyed.cheapest_in(departures)
  for departure in departures.first..departures.last + 1 {
    if first_tie_on(surveyed, departure, least, budget) is some(trip) { return trip }
  }

  prove ties_with(least, least)
  none
}

// A day could have as many ties as arrivals, so they aren't kept. Any that arrive before the day's
// cheapest are solved again, and there are seldom any.
fn first_tie_on(surveyed: Survey, departure: DayNumber, least: Trip, budget: F64?) -> Trip? {
  require surveyed.request.departures.has(departure)
  proved require if surveyed.cheapest_on(departure) is some(best) { least.cost <= best.cost }

  claim if result is some(trip) {
    surveyed.request.arrivals.has(trip.arrival)
      and outcome(surveyed.request, departure, trip.arrival) is :trip(planned)
      and identical(planned, trip)
      and fits(trip, budget)
      and ties_with(trip, least)
  }

  claim has_no_tie(
    surveyed.request,
    departure,
    result?.arrival else (surveyed.request.arrivals.last + 1),
    least,
    budget,
  )

  day = surveyed.days[departure - surveyed.request.departures.first]
  best = try day.cheapest

  // Any trip that ties with `least` also ties with the day's cheapest, which does so too.
  prove every arrival in surveyed.request.arrivals.first..surveyed.request.arrivals.last + 1 {
    if outcome(surveyed.request, departure, arrival) is :trip(other) and ties_with(other, least) {
      ties_with(best, least) and ties_with(other, best)
    }
  } by {
    if outcome(surveyed.request, departure, arrival) is :trip(other) {
      closer_costs_tie(other, least, best, least)
      closer_costs_tie(other, least, other, best)
    }
  }

  if not (is_affordable(best, budget) and ties_with(best, least)) { return none }

  start = day.ties_from else panic("the cheapest trip ties with itself")
  for arrival in start..best.arrival {
    invariant has_no_tie(surveyed.request, departure, arrival, least, budget)

    :trip(trip) = trips.plan(surveyed.request, departure, arrival) else continue
    if is_affordable(trip, budget) and ties_with(trip, least) { return trip }
  }

  best
}

fn is_affordable(trip: Trip, budget: F64?) -> Bool {
  if budget is some(limit) { trip.is_within(limit) } else { true }
}

// The first arrival day whose trip ties with `best`, the cheapest of this day's `outcomes`.
pub fn tie_start(arrivals: Range, outcomes: [Outcome], best: Trip?) -> DayNumber? {
  claim if best is some(least) {
    every each in outcomes {
      if each is :trip(trip) and identical(trip, least) { result is not none }
    }
  }

  least = try best
  prove ties_with(least, least)  // So the search stops at `best`, if not before.
  at = try outcomes.find_where(each => each is :trip(trip) and ties_with(trip, least))
  arrivals.first + at
}

// Whether `start` is an arrival day before which no trip ties with `best`, if there's a `best`.
pub spec fn is_tie_start(
  request: Request,
  departure: DayNumber,
  best: Trip?,
  start: DayNumber?,
) -> Bool {
  if best is some(trip) {
    start is some(day)
      and request.arrivals.has(day)
      and has_no_tie(request, departure, day, trip, none)
  }
}
