// Tests of when a probe stays with its planet, and when its flight is solved like any other.
import math { tau }
import random
import time { DayNumber }
import ./flight { fly }
import ./lambert
import ./orbits { Orbit, km_per_second, sun_gravity }
import ./planets
import ./requests { Request }
import ./samples { one_day, random_orbit }
import ./survey { Survey }
import ./trips { Trip }

// A third of these are circles, and half lie in the reference plane, either way round.
fn random_planet(edit rng: random.Rng) -> Orbit {
  var orbit = random_orbit(edit rng)
  if rng.below(3) == 0 { orbit.eccentricity = 0.0 }
  if rng.below(2) == 0 { orbit.inclination = 180.0 * F64(rng.below(2)) }
  orbit
}

fn year_of(orbit: Orbit) -> F64 { tau * (orbit.semi_major_axis.powi(3) / sun_gravity).sqrt() }

// The same planet, by other elements.
fn restated(orbit: Orbit, edit rng: random.Rng) -> Orbit {
  var other = copy orbit
  if rng.below(2) == 0 {
    other.inclination = -orbit.inclination
    other.ascending_node += 180.0
    other.perihelion_argument -= 180.0
  }

  shift = 100.0 * rng.float()
  if orbit.inclination == 0.0 or orbit.inclination == 180.0 {
    other.ascending_node += shift
    other.perihelion_argument += if orbit.inclination == 0.0 { -shift } else { shift }
  }

  if orbit.eccentricity == 0.0 {
    other.perihelion_argument += 2.0 * shift
    other.mean_anomaly -= 2.0 * shift
  }

  other.epoch = 1000 * rng.below(3)
  other.mean_anomaly += 360.0 * F64(other.epoch) / year_of(orbit)
  other.inclination += 360.0 * F64(rng.below(3) - 1)
  other.mean_anomaly += 360.0 * F64(rng.below(3) - 1)
  other
}

fn only_trip(from: Orbit, to: Orbit, departure: DayNumber, days: Int, sun_limit: F64) -> Trip? {
  departures = one_day(departure)
  arrivals = one_day(departure + days)
  Survey(Request { from, to, departures, arrivals, sun_limit }, 1).days[0].cheapest
}

test "a probe stays with any planet at a speed of 0, and comes as near the sun as it does" (
  seed: u64,
) {
  var rng = random.new(seed)
  from = random_planet(edit rng)
  to = each(from, restated(from, edit rng))
  departure = rng.below(20_000)
  longest = year_of(from).to_int_clamped(1, 100_000)
  for days in [1, 1 + rng.below(longest), longest] {
    trip = only_trip(from, to, departure, days, 0.0) else panic("no trip")
    expect trip.departure_speed == 0.0 and trip.arrival_speed == 0.0

    flown = fly(from.state_on(departure), F64(days))
    nearest = flown.closest_approach
    expect trip.closest_approach.is_near(nearest, 1e-6 * nearest)
    expect only_trip(from, to, departure, days, nearest * 1.00001) is none
  }
}

// There's a trip exactly when the solver finds a transfer, and it has that transfer's speed.
fn expect_solved(from: Orbit, to: Orbit, days: Int) {
  trip = only_trip(from, to, 0, days, 0.0)
  start = from.state_on(0)
  transfer = lambert.solve(start, to.state_on(days).position, F64(days))
  speed = transfer.map(found => (found.start.velocity - start.velocity).length() * km_per_second)
  expect trip?.departure_speed == speed and trip?.cost != 0.0
}

// The two ends are the very same point, for which the solver finds no transfer.
test "a planet that follows a day behind isn't the same one, even when it reaches the start" {
  from = Orbit { semi_major_axis: 1.0 }
  expect only_trip(from, Orbit { ..from, epoch: 1 }, 0, 1, 0.0) is none
}

test "a probe doesn't stay for longer than a year, or if any one element differs" (seed: u64) {
  var rng = random.new(seed)
  from = random_planet(edit rng)
  same = each(from, restated(from, edit rng))
  longest = year_of(from).to_int_clamped(1, 100_000)
  expect_solved(from, same, longest + 1)

  hair = each(1e-10, 180.0)
  others = [
    Orbit { ..same, semi_major_axis: same.semi_major_axis + hair },
    Orbit { ..same, eccentricity: same.eccentricity + 1e-10 },
    Orbit { ..same, inclination: same.inclination + hair },
    Orbit { ..same, ascending_node: same.ascending_node + hair },
    Orbit { ..same, perihelion_argument: same.perihelion_argument + hair },
    Orbit { ..same, mean_anomaly: same.mean_anomaly + hair },
    Orbit { ..same, epoch: same.epoch + 1 },
  ]

  for to in others { expect_solved(from, to, 1 + rng.below(longest)) }
}

// This comet takes a day to move by 10⁻¹⁵ degrees of anomaly.
test "two comets on one path aren't one planet, however close their anomalies are" {
  comet = "a=1e10,e=0.9999999999,peri=100"
  from = planets.parse("{comet},anomaly={each("0", "360")}").orbit
  to = planets.parse("{comet},{each("anomaly=1e-14", "epoch=2000-01-11")}").orbit
  expect_solved(from, to, 30)
}
