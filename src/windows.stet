// Groups the departure days that have an affordable trip into launch windows.
import time { DayNumber }
import ./dates { Range }
import ./survey { Survey }
import ./ties { is_first_tie, ties_with }
import ./trip_rules { is_safe }
import ./trips { Trip, clears_sun, outcome }

pub data Window { departures: Range, listed: Trip }

// Returns the windows in order of date.
pub fn find(surveyed: Survey, budget: F64) -> List<Window> {
  // No day is in two windows, and a window isn't split: there's a day between any two.
  claim every i in 0..result.size {
    every j in i + 1..result.size { result[i].departures.last + 1 < result[j].departures.first }
  }

  claim every window in result { is_sound(surveyed, budget, window) }

  // No affordable day is left out.
  claim every day in surveyed.request.departures.first..surveyed.request.departures.last + 1 {
    if surveyed.cheapest_on(day) is some(trip) and trip.cost <= budget {
      any window in result { window.departures.has(day) }
    }
  }

  affordable_runs(surveyed, budget).map(departures => {
    listed = ties.pick(surveyed, departures, budget) else panic("each day has a trip within budget")
    Window { departures, listed }
  })
}

// The runs of consecutive days that each have a trip within budget.
fn affordable_runs(surveyed: Survey, budget: F64) -> List<Range> {
  claim every i in 0..result.size {
    every j in i + 1..result.size { result[i].last + 1 < result[j].first }
  }

  claim every run in result { is_affordable(surveyed, budget, run) }
  claim every day in surveyed.request.departures.first..surveyed.request.departures.last + 1 {
    if surveyed.cheapest_on(day) is some(trip) and trip.cost <= budget {
      any run in result { run.has(day) }
    }
  }

  days = surveyed.request.departures
  var runs = List<Range>()
  for day in days.first..days.last + 1 {
    trip = surveyed.cheapest_on(day) else continue
    if not trip.is_within(budget) { continue }

    if edit runs.last() is some(run) and run.last == day - 1 {
      run = Range { first: run.first, last: day }
    } else {
      runs.push(Range { first: day, last: day })
    }
  }

  runs
}

// These days were surveyed, and each has a trip within budget.
spec fn is_affordable(surveyed: Survey, budget: F64, days: Range) -> Bool {
  asked = surveyed.request.departures
  asked.first <= days.first and days.last <= asked.last and every day in days.first..days.last + 1 {
    surveyed.cheapest_on(day) is some(trip) and trip.cost <= budget
  }
}

// The listed trip is the earliest affordable one that ties with the window's cheapest.
spec fn is_sound(surveyed: Survey, budget: F64, window: Window) -> Bool {
  is_affordable(surveyed, budget, window.departures)
    and surveyed.cheapest_in(window.departures) is some(best)
    and is_first_tie(surveyed.request, window.departures, best, budget, window.listed)
}

// What a student relies on, in terms of single pairs of days and not of the survey's summary.
pub proof fn a_listed_trip_can_be_flown(surveyed: Survey, budget: F64) {
  claim every window in find(surveyed, budget) {
    trip = window.listed
    trip.departure < trip.arrival
      and trip.cost <= budget
      and clears_sun(trip.closest_approach, surveyed.request.sun_limit)
      and surveyed.request.departures.has(trip.departure)
      and surveyed.request.arrivals.has(trip.arrival)
      and outcome(surveyed.request, trip.departure, trip.arrival) is :trip(planned)
      and identical(planned, trip)
  }
}

pub proof fn a_listed_trip_is_safe_to_fly(surveyed: Survey, budget: F64) {
  claim every window in find(surveyed, budget) {
    is_safe(surveyed.request, window.listed.departure, window.listed.arrival)
  }
}

pub proof fn every_day_of_a_window_is_affordable(surveyed: Survey, budget: F64, day: DayNumber) {
  claim every window in find(surveyed, budget) {
    if window.departures.first <= day <= window.departures.last {
      surveyed.cheapest_on(day) is some(best)
        and outcome(surveyed.request, day, best.arrival) is :trip(trip)
        and trip.leave_burn + trip.stop_burn <= budget
    }
  }
}

pub proof fn every_affordable_trip_is_in_a_window(
  surveyed: Survey,
  budget: F64,
  departure: DayNumber,
  arrival: DayNumber,
) {
  // These don't call `Range.has`, so that they can't share a slip with the code.
  require surveyed.request.departures.first <= departure <= surveyed.request.departures.last
  require surveyed.request.arrivals.first <= arrival <= surveyed.request.arrivals.last

  claim if outcome(surveyed.request, departure, arrival) is :trip(trip) and trip.cost <= budget {
    any window in find(surveyed, budget) { window.departures.has(departure) }
  }

  survey.a_day_keeps_its_very_cheapest(surveyed, departure, arrival)
}

// No affordable trip at the edge of the arrival dates goes unremarked: its day is in a window, and
// that window is one to warn of.
pub proof fn no_trip_at_the_edge_is_overlooked(
  surveyed: Survey,
  budget: F64,
  departure: DayNumber,
  arrival: DayNumber,
) {
  require surveyed.request.departures.first <= departure <= surveyed.request.departures.last
  require arrival == surveyed.request.arrivals.first or arrival == surveyed.request.arrivals.last

  claim if outcome(surveyed.request, departure, arrival) is :trip(trip) and trip.cost <= budget {
    any window in find(surveyed, budget) {
      window.departures.has(departure) and surveyed.reaches_arrival_edge(window.departures, budget)
    }
  }

  every_affordable_trip_is_in_a_window(surveyed, budget, departure, arrival)
}

// No trip that leaves in a window is more than 10⁻⁹ km/s cheaper than the listed one.
pub proof fn the_listed_trip_ties_with_the_cheapest(
  surveyed: Survey,
  budget: F64,
  departure: DayNumber,
  arrival: DayNumber,
) {
  require surveyed.request.arrivals.first <= arrival <= surveyed.request.arrivals.last

  claim every window in find(surveyed, budget) {
    is_inside = window.departures.first <= departure <= window.departures.last
    if is_inside and outcome(surveyed.request, departure, arrival) is :trip(other) {
      window.listed.cost - other.cost <= 1e-9
    }
  }

  prove every window in find(surveyed, budget) {
    is_inside = window.departures.first <= departure <= window.departures.last
    if is_inside and outcome(surveyed.request, departure, arrival) is :trip(other) {
      ties_with(window.listed, other)
    }
  } by {
    if window.departures.has(departure)
        and outcome(surveyed.request, departure, arrival) is :trip(other)
        and surveyed.cheapest_in(window.departures) is some(least) {
      survey.a_day_keeps_its_very_cheapest(surveyed, departure, arrival)
      ties.closer_costs_tie(window.listed, least, window.listed, other)
    }
  }
}

// An affordable trip that comes before the listed one doesn't tie: some trip in the window is more
// than 10⁻⁹ km/s cheaper.
pub proof fn the_listed_trip_comes_first(
  surveyed: Survey,
  budget: F64,
  departure: DayNumber,
  arrival: DayNumber,
) {
  require surveyed.request.arrivals.first <= arrival <= surveyed.request.arrivals.last

  claim every window in find(surveyed, budget) {
    listed = window.listed
    is_earlier = window.departures.first <= departure < listed.departure
      or (departure == listed.departure and arrival < listed.arrival)
    if is_earlier and outcome(surveyed.request, departure, arrival) is :trip(other) {
      other.cost > budget or any day in window.departures.first..window.departures.last + 1 {
        surveyed.cheapest_on(day) is some(best) and other.cost - best.cost > 1e-9
      }
    }
  } by {
    if surveyed.cheapest_in(window.departures) is some(least) {
      prove identical(surveyed.cheapest_on(least.departure), some(least))
    }
  }
}
