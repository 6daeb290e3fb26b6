// Words the results of a search.
import unicode
import ./dates { Range, date_text }
import ./missions { Mission, c3 }
import ./requests { Request }
import ./slips { Slip }
import ./survey { Survey }
import ./ties
import ./trips { Outcome, Trip }
import ./windows { Window }

const cheaper_outside = "There may be a cheaper trip just outside the arrival dates.\n"

// Lists the windows. With none, it says what budget would open one, or that no budget would.
pub fn window_list(surveyed: Survey, found: [Window], budget: F64, slip: Slip? = none) -> Text {
  claim if found.is_empty() {
    asked = surveyed.request
    is_at_edge = ties.pick(surveyed, asked.departures, budget: none) is some(trip)
      and (trip.arrival == asked.arrivals.first or trip.arrival == asked.arrivals.last)
    result.ends_with(cheaper_outside) == is_at_edge
  }

  if not found.is_empty() { return windows_report(surveyed, found, budget, slip) }

  match surveyed.cheapest_in(surveyed.request.departures) {
    some(best) => over_budget_report(surveyed, best, budget)
    none => no_trip_report(surveyed.request.mission)
  }
}

fn windows_report(surveyed: Survey, found: [Window], budget: F64, slip: Slip?) -> Text {
  title = "{found.size.with_noun("launch window", "launch windows")} within {budget} km/s"
  list = table(found, surveyed.request.mission)
  notes = late_notes(surveyed.request, found, budget, slip) + edge_notes(surveyed, found, budget)
  "{title}, with the cheapest trip in each:\n\n{list}{notes}"
}

// The needed budget is that of `best`, the very cheapest trip, but the warning follows the winner
// of any tie with it.
fn over_budget_report(surveyed: Survey, best: Trip, budget: F64) -> Text {
  needed = least_budget(best.cost)
  verdict = "No launch window within {budget} km/s. These dates need {needed.to_fixed(3)} km/s.\n"
  asked = surveyed.request
  winner = ties.pick(surveyed, asked.departures, budget: none) else panic("there's a trip")
  if asked.arrivals.has_end(winner.arrival) { verdict + cheaper_outside } else { verdict }
}

fn no_trip_report(mission: Mission) -> Text {
  // It never warns of a cheaper trip.
  claim not result.ends_with(cheaper_outside)

  if mission.has_limit() {
    "No launch window: every transfer is over a limit, passes too near the sun or fails to converge.\n"
  } else {
    "No launch window: every transfer passes too near the sun or fails to converge.\n"
  }
}

// Rounds a cost up to 1 m/s. The product is itself rounded, so `ceil` could be a step off either
// way.
fn least_budget(cost: F64) -> F64 {
  // It's a budget that would work, and it isn't much more.
  claim if cost.is_finite() { result >= cost }
  claim if 0.0 <= cost <= 1e6 { result <= cost + 0.00101 }

  meters = (cost * 1000.0).round()
  if meters / 1000.0 >= cost { return meters / 1000.0 }
  max((meters + 1.0) / 1000.0, cost)  // Adding 1 is lost on a huge number.
}

// The list's columns, in order. The last two are shown only if the user described the mission.
table Column | heading: Str | align: unicode.Align | needs_mission: Bool {
  number     | "#"          | :right               | false
  opens      | "Opens"      | :left                | false
  closes     | "Closes"     | :left                | false
  depart     | "Depart"     | :left                | false
  arrive     | "Arrive"     | :left                | false
  days       | "Days"       | :right               | false
  leave      | "Leave"      | :right               | false
  stop       | "Stop"       | :right               | false
  total      | "Total"      | :right               | false
  sun        | "Sun"        | :right               | false
  c3         | "C3"         | :right               | true
  speed      | "Speed"      | :right               | true
}

fn Column.entry(self, number: Int, window: Window) -> Text {
  trip = window.listed
  match self {
    :number => "{number}"
    :opens => date_text(window.departures.first)
    :closes => date_text(window.departures.last)
    :depart => date_text(trip.departure)
    :arrive => date_text(trip.arrival)
    :days => "{trip.arrival - trip.departure}"
    :leave => trip.leave_burn.to_fixed(3)
    :stop => trip.stop_burn.to_fixed(3)
    :total => trip.cost.to_fixed(3)
    :sun => trip.closest_approach.to_fixed(3)
    :c3 => c3(trip.departure_speed).to_fixed(3)
    :speed => trip.arrival_speed.to_fixed(3)
  }
}

fn table(found: [Window], mission: Mission) -> Text {
  columns = Column.all.filter(column => not (column.needs_mission and mission.is_plain()))
  var rows: List<List<Text>> = [columns.map(column => copy column.heading)]
  for at, window in found {
    rows.push(columns.map(column => column.entry(at + 1, window)))
  }

  "{unicode.format_table(rows, columns.map(column => column.align))}\n{column_key(mission)}"
}

fn column_key(mission: Mission) -> Text {
  key = "Leave and Stop are the changes in speed, in km/s. Sun is the closest approach, in AU.\n"
  if mission.is_plain() { return key }
  "{key}C3 is in km^2/s^2. Speed is on arrival, relative to the planet, in km/s.\n"
}

// Says what becomes of each window's trip if its launch slips.
fn late_notes(request: Request, found: [Window], budget: F64, slip: Slip?) -> Text {
  days = slip else return ""
  var notes = ""
  for at, window in found {
    advice = late_advice(slips.plan_late(request, window.listed, days), budget)
    notes.add("Window {at + 1}, {days.with_noun("day", "days")} late: {advice}\n")
  }

  notes
}

// A transfer that isn't a trip mustn't be flown at any price, so it's given no cost.
fn late_advice(late: Outcome, budget: F64) -> Text {
  claim result.starts_with("fly ") == (late is :trip(_))
  claim result.ends_with("within budget.") == (late is :trip(trip) and trip.cost <= budget)

  match late {
    :trip(trip) => {
      dates = "{date_text(trip.departure)} to {date_text(trip.arrival)}"
      verdict = if trip.is_within(budget) { "within budget" } else { "over budget" }
      "fly {dates} for {trip.cost.to_fixed(3)} km/s, {verdict}."
    }
    :not_later => "no trip, since it would leave on or after the arrival day."
    :too_near_sun => "no trip, since the transfer passes too near the sun."
    :over_limit => "no trip, since the transfer is over a limit."
    :unsolved => "no trip, since the transfer didn't converge."
  }
}

// Warns where the dates that were asked for, and not the planets, may have set the answer.
fn edge_notes(surveyed: Survey, found: [Window], budget: F64) -> Text {
  departures = surveyed.request.departures
  arrivals = surveyed.request.arrivals
  var notes = ""
  for at, window in found {
    if window.departures.first == departures.first or window.departures.last == departures.last {
      notes.add("Window {at + 1} reaches the edge of the departure dates, and may be longer.\n")
    }

    if surveyed.reaches_arrival_edge(window.departures, budget) {
      notes.add("Window {at + 1} reaches the edge of the arrival dates, and may be longer.\n")
    }

    if arrivals.has_end(window.listed.arrival) {
      notes.add("Window {at + 1} may have a cheaper trip just outside the arrival dates.\n")
    }
  }

  notes
}

// The map hides an unsolved transfer behind any trip near it, so they're counted here as well.
pub fn unsolved_note(surveyed: Survey) -> Text {
  count = surveyed.days.sum(day => day.unsolved)
  if count == 0 { return "" }
  "Left out {count.with_noun("transfer", "transfers")} that didn't converge.\n"
}
