import random
import ./missions { End, Mission }
import ./plain_search { all_trips, plain_windows }
import ./requests { Request }
import ./samples { earth_to, quick_planets, random_mission, range }

fn mars_survey(departures: Str, arrivals: Str) -> Survey {
  Survey(earth_to("mars", departures, arrivals), 7)
}

// ## Examples

test "the Mars window of 2020 holds the three launches of that July" {
  [window] = find(mars_survey("2020-05-01..2020-10-01", "2021-01-01..2021-04-01"), 7.0)
    else panic("expected one window")
  launches = range("2020-07-19..2020-07-30")
  expect window.departures.has(launches.first) and window.departures.has(launches.last)
  expect window.departures.size() < 60 and launches.has(window.listed.departure)
}

test "a trip that costs exactly the budget is affordable" {
  surveyed = mars_survey("2020-07-15..2020-08-05", "2021-02-01..2021-03-01")
  best = find(surveyed, 100.0)[0].listed
  only_day = Range { first: best.departure, last: best.departure }
  expect find(surveyed, best.cost) == [Window { departures: only_day, listed: best }]
  expect find(surveyed, best.cost.nextafter(0.0)).is_empty()
}

test "no budget buys a day that has no trip" {
  days = "2020-07-01..2020-07-05"
  expect find(mars_survey(days, days), F64.infinity()).map(window => window.departures)
    == [range("2020-07-01..2020-07-04")]
  expect find(mars_survey(days, "2020-06-01..2020-07-01"), F64.infinity()).is_empty()
}

// ## Against a plain search

test "matches a plain search of every pair of days" (phase: u8, budget_step: u8, limit_step: u8) {
  request = quick_planets(
    phase: F64(phase) * 1.4,
    departures: Range { first: 0, last: 49 },
    arrivals: Range { first: 20, last: 55 },
    sun_limit: F64(limit_step) / 2500.0,
  )

  budget = 25.0 + F64(budget_step) / 5.0
  expect find(Survey(request, 7), budget) == plain_windows(request, budget)
}

// This planet's year is 11.6 days, so there are both stays and loops. The higher sun limits rule
// out the ones that pass its perihelion.
test "with the same planet twice, it matches a plain search too" {
  request = quick_planets(
    phase: 0.0,
    departures: Range { first: 0, last: 39 },
    arrivals: Range { first: 20, last: 45 },
    sun_limit: each(0.05, 0.095, 0.105),
  )

  twice = Request { ..request, to: request.from }
  budget = each(0.0, 30.0)
  found = find(Survey(twice, 7), budget)
  expect found == plain_windows(twice, budget) and found.any(window => window.listed.cost == 0.0)
}

// The burn as README.md writes it, which the code rearranges.
fn plain_burn(end: End, v: F64) -> F64 {
  match end {
    :matched => v
    :flyby => 0.0
    :orbit(gm, radius, heights) => {
      p = radius + heights.low
      q = radius + heights.high
      (v * v + 2.0 * gm / p).sqrt() - (2.0 * gm * q / (p * (p + q))).sqrt()
    }
  }
}

data Offer { departure: DayNumber, arrival: DayNumber, cost: F64 }

// Takes each transfer's speeds from a search with no mission, drops those over a limit, and works
// out the burns of the rest.
fn corrected_by_hand(request: Request) -> List<Offer> {
  mission = request.mission
  var offers = List<Offer>()
  for trip in all_trips(Request { ..request, mission: Mission {} }) {
    if trip.departure_speed.powi(2) > (mission.max_c3 else F64.infinity()) { continue }
    if trip.arrival_speed > (mission.max_arrival_speed else F64.infinity()) { continue }
    cost =
      plain_burn(mission.leave, trip.departure_speed) + plain_burn(mission.stop, trip.arrival_speed)
    offers.push(Offer { departure: trip.departure, arrival: trip.arrival, cost })
  }

  offers
}

test "any mission's windows match a plain search that's corrected by hand" (seed: u64) {
  var rng = random.new(seed)
  request = quick_planets(
    phase: 360.0 * rng.float(),
    departures: Range { first: 0, last: 39 },
    arrivals: Range { first: 15, last: 45 },
    sun_limit: 0.1 * rng.float(),
    mission: random_mission(edit rng),
  )

  budget = 60.0 * rng.float()
  affordable = corrected_by_hand(request).filter(offer => offer.cost <= budget)
  found = find(Survey(request, 7), budget)
  for day in 0..=39 {
    expect found.any(window => window.departures.has(day))
      == affordable.any(offer => offer.departure == day)
  }

  for window in found {
    inside = affordable.filter(offer => window.departures.has(offer.departure))
    least = inside.map(offer => offer.cost).min() else panic("each day has a trip")
    best = inside.first_where(offer => offer.cost - least <= 1e-9) else panic("the cheapest ties")
    expect window.listed.departure == best.departure and window.listed.arrival == best.arrival
    expect window.listed.cost.is_near(best.cost, 1e-12)
  }
}
