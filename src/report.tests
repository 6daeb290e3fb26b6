import random
import ./lambert
import ./plain_search { all_trips, tie_winner, trips_in }
import ./planets
import ./samples {
  earth_to, one_day, quick_planets, random_close_contest, random_mission, range, sun_skimmers,
}

fn list(surveyed: Survey, budget: F64) -> Text {
  window_list(surveyed, windows.find(surveyed, budget), budget)
}

// ## Windows and their warnings

// What follows the table's key, for a trip to Mars within 6.6 km/s.
fn warnings(departures: Str, arrivals: Str) -> Text {
  surveyed = Survey(earth_to("mars", departures, arrivals), 7)
  copy list(surveyed, 6.6).cut_text("in AU.\n").1 else panic("no window")
}

const may_be_longer = "Window 1 reaches the edge of the departure dates, and may be longer.\n"
const may_be_cut = "Window 1 reaches the edge of the arrival dates, and may be longer.\n"
const may_be_cheaper = "Window 1 may have a cheaper trip just outside the arrival dates.\n"
const may_be_cut_and_cheaper = "{may_be_cut}{may_be_cheaper}"

// The window is 2020-07-10..2020-08-08, and its cheapest trip arrives on 2021-02-15. So each edge
// is tried alone, and then one day further out.
test warnings {
  "2020-07-09..2020-08-09", "2021-01-15..2021-03-15" => ""
  "2020-07-10..2020-08-09", "2021-01-15..2021-03-15" => may_be_longer
  "2020-07-09..2020-08-08", "2021-01-15..2021-03-15" => may_be_longer
  "2020-07-10..2020-08-08", "2021-01-15..2021-03-15" => may_be_longer
  "2020-07-01..2020-08-31", "2021-02-14..2021-02-16" => may_be_cut
  "2020-07-01..2020-08-31", "2021-02-15..2021-02-16" => may_be_cut_and_cheaper
  "2020-07-01..2020-08-31", "2021-02-14..2021-02-15" => may_be_cut_and_cheaper
}

expect warnings("2020-07-25", "2021-02-15") == may_be_longer + may_be_cut + may_be_cheaper

test "several windows are listed in order, and each warning names its own" {
  request = quick_planets(
    phase: 0.0,
    departures: range("1970-01-01..1970-02-03"),
    arrivals: range("1970-01-25..1970-03-02"),
    sun_limit: 0.05,
  )

  expect list(Survey(request, 7), 35.0) == """
    2 launch windows within 35 km/s, with the cheapest trip in each:

    #  Opens       Closes      Depart      Arrive      Days   Leave    Stop   Total    Sun
    1  1970-01-16  1970-01-17  1970-01-16  1970-01-25     9  17.909  13.644  31.553  0.104
    2  1970-02-02  1970-02-03  1970-02-02  1970-02-14    12  16.445  14.299  30.744  0.096

    Leave and Stop are the changes in speed, in km/s. Sun is the closest approach, in AU.
    Window 1 reaches the edge of the arrival dates, and may be longer.
    Window 1 may have a cheaper trip just outside the arrival dates.
    Window 2 reaches the edge of the departure dates, and may be longer.

    """
}

// Every trip that leaves on one of these days, and arrives on the first or the last arrival day.
fn edge_trips(request: Request, departures: Range) -> List<Trip> {
  trips_in(request, departures, one_day(request.arrivals.first))
    + trips_in(request, departures, one_day(request.arrivals.last))
}

// Works out each window's warnings again from its pairs of days, and not from the survey.
fn expect_true_warnings(request: Request, budget: F64) {
  surveyed = Survey(request, 7)
  var expected = ""
  for at, window in windows.find(surveyed, budget) {
    if [request.departures.first, request.departures.last].any(day => window.departures.has(day)) {
      expected.add("Window {at + 1} reaches the edge of the departure dates, and may be longer.\n")
    }

    if edge_trips(request, window.departures).any(trip => trip.cost <= budget) {
      expected.add("Window {at + 1} reaches the edge of the arrival dates, and may be longer.\n")
    }

    if [request.arrivals.first, request.arrivals.last].has(window.listed.arrival) {
      expected.add("Window {at + 1} may have a cheaper trip just outside the arrival dates.\n")
    }
  }

  // With no window there's no table, and so no key for the warnings to follow.
  key_end = if request.mission == Mission {} { "in AU.\n" } else { "planet, in km/s.\n" }
  expect (list(surveyed, budget).cut_text(key_end).1 else "") == expected
}

// The arrivals may be a single day, and may start before, among or after the departures.
test "each window has just the warnings that its own trips call for" (seed: u64) {
  var rng = random.new(seed)
  first_arrival = rng.below(60) - 10
  request = quick_planets(
    phase: 360.0 * rng.float(),
    departures: Range { first: 0, last: rng.below(45) },
    arrivals: Range { first: first_arrival, last: first_arrival + rng.below(45) },
    sun_limit: 0.11 * rng.float(),
    mission: each(Mission {}, random_mission(edit rng)),
  )

  expect_true_warnings(request, 25.0 + 50.0 * rng.float())

  // At this budget one trip alone brings the warning, and at the next one down none does.
  if edge_trips(request, request.departures).map(trip => trip.cost).min() is some(least) {
    expect_true_warnings(request, least)
    expect_true_warnings(request, least.nextafter(0.0))
  }
}

// Over 10,000 years, about half of these transfers don't converge. With one departure day and three
// of arrival, there are windows whose only trip is the middle one.
test "a transfer that didn't converge brings no warning, whatever the budget" {
  var middle_only = 0
  for day in 2_900_000..2_900_100 {
    request = sun_skimmers(
      departures: Range { first: -700_000, last: -700_000 },
      arrivals: Range { first: day, last: day + 2 },
      sun_limit: 0.0,
    )

    expect_true_warnings(request, F64.infinity())
    has_trip = Survey(request, 7).days[0].cheapest is not none
    if has_trip and edge_trips(request, request.departures).is_empty() { middle_only += 1 }
  }

  expect middle_only > 0
}

// ## The budget that's needed when there's no window

// Some of these searches have no trip, and in some the winner of a tie isn't the very cheapest.
test "with no window, the needed budget and its warning are those of a plain search" (seed: u64) {
  var rng = random.new(seed)
  contest = random_close_contest(edit rng)
  to = samples.outer_quick_planet(360.0 * rng.float())
  request = each(contest, Request { ..contest, to, mission: random_mission(edit rng) })
  offered = all_trips(request)
  least = offered.map(trip => trip.cost).min() else {
    expect list(Survey(request, 7), 1e6).ends_with("fails to converge.\n")
    return
  }

  winner = tie_winner(offered) else panic("there's a trip")
  is_at_edge = [request.arrivals.first, request.arrivals.last].has(winner.arrival)
  warning = if is_at_edge {
    "There may be a cheaper trip just outside the arrival dates.\n"
  } else {
    ""
  }

  expect list(Survey(request, 7), least.nextafter(-1.0))
    .ends_with("These dates need {least_budget(least).to_fixed(3)} km/s.\n{warning}")
}

// The budget as a user would type it back in.
fn named_budget(cost: F64) -> F64 {
  least_budget(cost).to_fixed(3).to_float() else panic("not a number")
}

// Multiplying by 1,000 can round a cost onto a whole number of m/s, or off one.
test "the budget that's named is the least that's enough, even at a whole number of m/s" {
  for meters in 1..20_000 {
    whole = F64(meters) / 1000.0
    expect named_budget(whole.nextafter(0.0)) == whole
    expect named_budget(whole) == whole
    expect named_budget(whole.nextafter(100.0)) == F64(meters + 1) / 1000.0
  }
}

test "the budget that's named opens a window, even where floats are more than 1 m/s apart" {
  days = range("2020-07-01..2020-07-03")
  from = planets.parse("a=1e12").orbit
  to = planets.parse("a=1e12,anomaly=27").orbit
  surveyed = Survey(Request { from, to, departures: days, arrivals: days, sun_limit: 0.05 }, 7)
  named = list(surveyed, 1.0).cut_text("These dates need ").1 else panic("no budget is named")
  budget = named.cut(' ').0.to_float() else panic("not a number")
  expect windows.find(surveyed, budget).size == 1
}

// ## Late launches

// The trip's window stays the same at both budgets, since the late day is outside the dates.
test "a late trip that costs exactly the budget is within it" {
  surveyed = Survey(earth_to("mars", "2020-07-25", "2021-02-15"), 7)
  late =
    Survey(earth_to("mars", "2020-08-01", "2021-02-15"), 7).days[0].cheapest else panic("no trip")
  (budget, verdict) = each((late.cost, "within"), (late.cost.nextafter(0.0), "over"))
  expect window_list(surveyed, windows.find(surveyed, budget), budget, 7)
    .contains("7 days late: fly 2020-08-01 to 2021-02-15 for 6.415 km/s, {verdict} budget.\n")
}

// The advice for a late launch, from a second search on the late day and the listed arrival day.
fn second_search(request: Request, listed: Trip, slip: Int, budget: F64) -> Text {
  day = listed.departure + slip
  second = Request { ..request, departures: one_day(day), arrivals: one_day(listed.arrival) }
  surveyed = Survey(second, 1)
  match surveyed.days[0].cells[0] {
    :cost(cost) => {
      verdict = if windows.find(surveyed, budget).is_empty() { "over" } else { "within" }
      dates = "{date_text(day)} to {date_text(listed.arrival)}"
      "fly {dates} for {cost.to_fixed(3)} km/s, {verdict} budget."
    }
    :empty => "no trip, since it would leave on or after the arrival day."
    :too_near_sun => "no trip, since the transfer passes too near the sun."
    :over_limit => "no trip, since the transfer is over a limit."
    :unsolved => "no trip, since the transfer didn't converge."
  }
}

test "a slip adds what a second search finds for each window, and changes nothing else" (
  seed: u64,
) {
  var rng = random.new(seed)
  request = quick_planets(
    phase: 360.0 * rng.float(),
    departures: Range { first: 0, last: rng.below(45) },
    arrivals: Range { first: 10, last: 10 + rng.below(45) },
    sun_limit: 0.11 * rng.float(),
    mission: each(Mission {}, random_mission(edit rng)),
  )

  budget = 25.0 + 50.0 * rng.float()
  surveyed = Survey(request, 7)
  found = windows.find(surveyed, budget)
  on_time = window_list(surveyed, found, budget)
  warnings_start = on_time.find_bytes("Window ") else on_time.size
  for slip in 1..=15 {
    var late = ""
    for at, window in found {
      days = if slip == 1 { "1 day" } else { "{slip} days" }
      advice = second_search(request, window.listed, slip, budget)
      late.add("Window {at + 1}, {days} late: {advice}\n")
    }

    expect window_list(surveyed, found, budget, slip)
      == "{on_time[..warnings_start]}{late}{on_time[warnings_start..]}"
  }
}

// ## The count of transfers that didn't converge

// Over 10,000 years, about half of these transfers don't converge. The rest are all trips under the
// first limit, and all too near the sun under the second.
test "each transfer that didn't converge is counted, and no other" {
  request = sun_skimmers(
    departures: range("0001-01-01..0001-01-10"),
    arrivals: range("9999-01-01..9999-01-20"),
    sun_limit: each(0.0, 1.0),
  )

  var count = 0
  for departure in request.departures.first..=request.departures.last {
    for arrival in request.arrivals.first..=request.arrivals.last {
      to = request.to.state_on(arrival).position
      days = F64(arrival - departure)
      if lambert.solve(request.from.state_on(departure), to, days) is none { count += 1 }
    }
  }

  expect 50 < count < 150
  expect unsolved_note(Survey(request, 7)) == "Left out {count} transfers that didn't converge.\n"
}
