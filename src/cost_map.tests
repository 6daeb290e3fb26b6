import time { DayNumber }
import ./missions { Mission }
import ./plain_search { outcomes_in }
import ./requests { Request }
import ./samples { quick_planets, range, sun_skimmers }
import ./trips { Outcome }

fn ladder(costs: [F64], budget: F64) -> Text {
  shades(costs, budget).map(shade => "{shade.symbol}{shade.limit}").join(" ")
}

expect ladder([4.0, 90.0], 6.0) == "@5 #6 +7.5 :10.5 -15"
expect ladder([4.0, 90.0], 4.0) == "@4 +5 :7 -10"
expect ladder([4.0, 90.0], 0.0) == "+5 :7 -10"
expect ladder([4.0, 90.0], 1e308) == "@5 #8 %16 =90"
expect ladder([], 6.0) == ""

test "the key explains what's over budget, even if the budget and the cheapest trip are both 0" {
  expect legend(shades([0.0, 90.0], 0.0), 0.0).contains(". more")
}

test "a cost has a heavy shade exactly when it's within budget" (steps: List<u8>, limit: u8) {
  costs = steps.map(step => F64(step) / 7.0)
  budget = F64(limit) / 7.0
  for cost in costs {
    expect "@#%=".contains(symbol(:cost(cost), shades(costs, budget))) == (cost <= budget)
  }
}

test "a cost's symbol is in the key, on the right side of the budget" (steps: List<u8>, limit: u8) {
  costs = steps.map(step => F64(step) / 7.0)
  budget = F64(limit) / 7.0
  scale = shades(costs, budget)
  key = legend(scale, budget)
  for cost in costs {
    title = if cost <= budget { "Within budget" } else { "Over budget" }
    drawn = " {symbol(:cost(cost), scale)} "
    expect key.lines().any(line => line.starts_with(title) and line.contains(drawn))
  }
}

// The sizes are on both sides of the points where a character starts to cover more days.
test "each character agrees with the pairs of days that its labels name" {
  request = quick_planets(
    phase: 0.0,
    departures: Range { first: -5, last: -6 + each(1, 66, 67, 133) },
    arrivals: Range { first: 3, last: 2 + each(1, 30, 31, 100) },
    sun_limit: 0.06,
    mission: each(Mission {}, Mission { stop: :flyby, max_c3: 900.0, max_arrival_speed: 25.0 }),
  )

  expect_true_map(request)
}

// Over 10,000 years, about half of these transfers don't converge. The rest are all trips under the
// first limits, all too near the sun under the second, and all over a limit under the third. Each
// character covers four of them.
test "an unsolved transfer is drawn in place of one that's refused, but not of a trip" {
  (sun_limit, mission) = each((0.0, Mission {}), (1.0, Mission {}), (0.0, Mission { max_c3: 0.0 }))
  request = sun_skimmers(
    departures: Range { first: -700_000, last: -699_933 },
    arrivals: Range { first: 2_900_000, last: 2_900_031 },
    sun_limit,
    mission,
  )

  expect_true_map(request)

  // There really is a mixture.
  outcomes = outcomes_in(request, request.departures, request.arrivals)
  unsolved = outcomes.count(outcome => outcome is :unsolved)
  expect outcomes.size / 4 < unsolved < outcomes.size * 3 / 4
}

// Draws the map for a budget of 30 km/s, and works out each character again from its pairs of days.
fn expect_true_map(request: Request) {
  surveyed = Survey(request, days_per_row(request.arrivals))
  found = windows.find(surveyed, 30.0)
  lines = draw(surveyed, found, 30.0).lines().map(line => copy line)
  expect lines.all(line => line.size <= 80)

  everything = outcomes_in(request, request.departures, request.arrivals)
  scale = shades(costs_of(everything), 30.0)
  column_days = request.departures.size().ceil_div(66)
  rows = lines.filter(line => line.has('|'))
  row_days = request.arrivals.size().ceil_div(30)
  expect rows.size == request.arrivals.size().ceil_div(row_days) and rows.size <= 30
  for row in rows {
    first_arrival = day_of(row[..10])
    arrivals = Range { first: first_arrival, last: first_arrival + row_days - 1 }
    for column, drawn in row[12..].pad_end(66).bytes {
      first = request.departures.first + column * column_days
      departures = Range { first, last: first + column_days - 1 }
      if found.any(w => departures.has(w.listed.departure) and arrivals.has(w.listed.arrival)) {
        expect drawn == 'O'
      } else {
        expect drawn == expected_symbol(outcomes_in(request, departures, arrivals), scale)
      }
    }
  }

  // Below the title and the rows come the ticks, and each has its column's first day under it.
  ticks = lines[rows.size + 1][12..]
  labels = lines[rows.size + 2][12..]
  expect ticks.size == request.departures.size().ceil_div(column_days) and ticks.starts_with("+")
  for column, tick in ticks.bytes {
    if tick != '+' { continue }
    expect day_of(labels[column..column + 10]) == request.departures.first + column * column_days
  }

  caption = "in {column_days.with_noun("day", "days")} of departure by {row_days} of arrival."
  expect lines[rows.size + 4].ends_with(caption)
}

fn day_of(label: Str) -> DayNumber { range(label).first }

fn costs_of(outcomes: [Outcome]) -> List<F64> {
  outcomes.filter_map(outcome => outcome.as_trip()?.cost)
}

fn expected_symbol(outcomes: [Outcome], scale: [Shade]) -> u8 {
  if costs_of(outcomes).min() is some(cost) {
    shade = symbol(:cost(cost), scale)
    expect (if cost <= 30.0 { "@#%=" } else { "+:-." }).contains(shade)
    return shade[0]
  }

  if outcomes.has(:unsolved) { return '?' }
  if outcomes.has(:over_limit) { return 'x' }
  if outcomes.has(:too_near_sun) { '!' } else { ' ' }
}
