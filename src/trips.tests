import random
import ./flight { random_orbit }

const inner = Orbit { semi_major_axis: 1.0 }

// It's far enough ahead to be opposite the start after 259 days, the time of a Hohmann transfer.
const outer = Orbit { semi_major_axis: 1.524, mean_anomaly: 180.0, epoch: 259 }

test "a Hohmann transfer to Mars's distance costs the textbook's 2.95 + 2.65 km/s" {
  :trip(trip) = plan(Stop(inner, 0), Stop(outer, 259), 0.25) else panic("no trip")
  expect trip.departure_speed.is_near(2.946, 0.002) and trip.arrival_speed.is_near(2.650, 0.002)
  expect trip.is_within(trip.cost) and not trip.is_within(trip.cost - 1e-9)
}

test "a trip may touch the sun limit, but not cross it" {
  :trip(trip) = plan(Stop(inner, 0), Stop(outer, 100), 0.01) else panic("no trip")
  expect plan(Stop(inner, 0), Stop(outer, 100), trip.closest_approach) is :trip(_)
  expect plan(Stop(inner, 0), Stop(outer, 100), trip.closest_approach + 1e-9) is :too_near_sun
}

// A probe that keeps to a planet's orbit comes as near as a(1 - e), and never nearer. That figure
// is from the elements, so it shares no rounding with the code. A circle is there all the way.
test "the sun limit is judged by the true distance, on any orbit and any day" (seed: u64) {
  var rng = random.new(seed)
  ellipse = Orbit { ..random_orbit(edit rng), mean_anomaly: 0.0 }
  orbit = each(ellipse, Orbit { ..ellipse, eccentricity: 0.0 })
  nearest = orbit.semi_major_axis * (1.0 - orbit.eccentricity)

  // Day 0 is the perihelion, which the probe leaves from, arrives at or passes.
  period = 365.25 * orbit.semi_major_axis.pow(1.5)
  days = 2 + ((period - 3.0) * rng.float()).to_int_clamped(0, 100_000)
  departure = -each(0, days, days / 2)
  from = Stop(orbit, departure)
  to = Stop(orbit, departure + days)
  expect plan(from, to, nearest) is :trip(_)
  expect plan(from, to, nearest * (1.0 + 1e-9)) is :too_near_sun
}

test "there's no trip that arrives on the day it leaves, or earlier" {
  expect plan(Stop(inner, 10), Stop(outer, each(10, 9, -300)), 0.25) is :not_later
}

test "a transfer that doesn't converge isn't a trip" {
  far = Orbit { semi_major_axis: 1e300 }
  expect plan(Stop(inner, 0), Stop(far, 100), 0.25) is :unsolved
}
