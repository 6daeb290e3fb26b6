import random
import ./missions { Heights, Mission }
import ./samples { one_day, random_orbit }

const inner = Orbit { semi_major_axis: 1.0 }

// It's far enough ahead to be opposite the start after 259 days, the time of a Hohmann transfer.
const outer = Orbit { semi_major_axis: 1.524, mean_anomaly: 180.0, epoch: 259 }

fn between(
  from: Orbit,
  departure: DayNumber,
  to: Orbit,
  arrival: DayNumber,
  sun_limit: F64,
  mission: Mission = Mission {},
) -> Outcome {
  request = Request {
    from,
    to,
    departures: one_day(departure),
    arrivals: one_day(arrival),
    sun_limit,
    mission,
  }

  plan(request, departure, arrival)
}

test "a Hohmann transfer to Mars's distance costs the textbook's 2.95 + 2.65 km/s" {
  :trip(trip) = between(inner, 0, outer, 259, 0.25) else panic("no trip")
  expect trip.departure_speed.is_near(2.946, 0.002) and trip.arrival_speed.is_near(2.650, 0.002)
  expect trip.is_within(trip.cost) and not trip.is_within(trip.cost - 1e-9)
}

test "a trip may touch the sun limit, but not cross it" {
  :trip(trip) = between(inner, 0, outer, 100, 0.01) else panic("no trip")
  expect between(inner, 0, outer, 100, trip.closest_approach) is :trip(_)
  expect between(inner, 0, outer, 100, trip.closest_approach + 1e-9) is :too_near_sun
}

// A probe that keeps to a planet's orbit comes as near as a(1 - e), and never nearer. That figure
// is from the elements, so it shares no rounding with the code. A circle is there all the way.
test "the sun limit is judged by the true distance, on any orbit and any day" (seed: u64) {
  var rng = random.new(seed)
  ellipse = Orbit { ..random_orbit(edit rng), mean_anomaly: 0.0 }
  orbit = each(ellipse, Orbit { ..ellipse, eccentricity: 0.0 })
  nearest = orbit.semi_major_axis * (1.0 - orbit.eccentricity)

  // Day 0 is the perihelion, which the probe leaves from, arrives at or passes.
  period = 365.25 * orbit.semi_major_axis.pow(1.5)
  days = 2 + ((period - 3.0) * rng.float()).to_int_clamped(0, 100_000)
  departure = -each(0, days, days / 2)

  // The twin differs in its last bit, so that the flight to it is solved, and isn't a stay.
  twin = Orbit { ..orbit, semi_major_axis: orbit.semi_major_axis.nextafter(100.0) }
  expect not orbit.is_same_as(twin)
  for to in [twin, orbit] {
    expect between(orbit, departure, to, departure + days, nearest) is :trip(_)
    expect between(orbit, departure, to, departure + days, nearest * (1.0 + 1e-9)) is :too_near_sun
  }
}

// These flights are so fast that they're straight lines. One of less than half a turn follows the
// chord, and any other has to go in to the sun and out again.
test "on an orbit of any size, the sun is blamed for a dive at it and for nothing else" (
  seed: u64,
) {
  var rng = random.new(seed)
  radius = F64(10).pow(4.0 + 300.0 * rng.float().powi(3))
  circle = Orbit { ..random_orbit(edit rng), semi_major_axis: radius, eccentricity: 0.0, epoch: 8 }
  from = Orbit { ..circle, epoch: 0 }
  short = 1.0 + 178.0 * rng.float()
  angle = each(short, 180.0, 360.0 - short)
  to = Orbit { ..circle, mean_anomaly: circle.mean_anomaly + angle }

  match between(from, 0, to, 8, 0.00465) {
    :trip(trip) => {
      to_chord = radius * (angle / 2.0).to_radians().cos()
      expect angle < 180.0 and trip.closest_approach.is_near(to_chord, 1e-6 * to_chord)
    }
    :too_near_sun => expect angle >= 180.0
    :unsolved => expect radius > 1e50  // Its figures overflow.
    :over_limit => panic("there's no limit")
    :not_later => panic("it's eight days later")
  }
}

test "there's no trip that arrives on the day it leaves, or earlier" {
  expect between(inner, 10, outer, each(10, 9, -300), 0.25) is :not_later
}

test "a transfer whose closest approach overflows is unsolved, and the sun isn't blamed" {
  from = Orbit { semi_major_axis: 1e80 }
  to = Orbit { semi_major_axis: 1e80, mean_anomaly: 120.0 }
  expect lambert.solve(from.state_on(0), to.state_on(8).position, 8.0) is not none
  expect between(from, 0, to, 8, 0.25) is :unsolved
}

test "a transfer that doesn't converge isn't a trip" {
  far = Orbit { semi_major_axis: 1e300 }
  expect between(inner, 0, far, 100, 0.25) is :unsolved
}

fn hohmann(mission: Mission, sun_limit: F64 = 0.25) -> Outcome {
  between(inner, 0, outer, 259, sun_limit, mission)
}

test "a trip may be exactly at a limit, but not over it, whatever its burns" {
  :trip(trip) = hohmann(Mission {}) else panic("no trip")
  c3 = trip.departure_speed * trip.departure_speed
  speed = trip.arrival_speed
  orbit = missions.End.orbit(398_600.0, 6378.0, Heights { low: 200.0, high: 50_000.0 })
  exact = Mission {
    leave: each(:matched, orbit),
    stop: each(:matched, :flyby, orbit),
    max_c3: c3,
    max_arrival_speed: speed,
  }

  expect hohmann(exact) is :trip(_)
  expect hohmann(Mission { ..exact, max_c3: c3.nextafter(0.0) }) is :over_limit
  expect hohmann(Mission { ..exact, max_arrival_speed: speed.nextafter(0.0) }) is :over_limit
}

test "a transfer that's both over a limit and too near the sun is blamed on the sun" {
  expect hohmann(Mission { max_c3: 1.0, max_arrival_speed: 1.0 }, 1.1) is :too_near_sun
}

test "a transfer whose burn overflows is unsolved" {
  orbit = missions.End.orbit(1e308, 1e-9, Heights { low: 0.0, high: 0.0 })
  expect hohmann(Mission { stop: orbit }) is :unsolved
}
