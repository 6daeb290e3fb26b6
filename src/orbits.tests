import random
import ./flight { fly, is_close }
import ./samples { random_orbit }

test "a circle of 1 AU is flown at 29.785 km/s, counterclockwise" {
  state = Orbit { semi_major_axis: 1.0 }.state_on(0)
  expect is_close(state.position, Vec3 { x: 1.0, y: 0.0, z: 0.0 })
  expect is_close(state.velocity * km_per_second, Vec3 { x: 0.0, y: 29.78469, z: 0.0 })
}

test "the angles and the epoch place the ellipse" {
  orbit = Orbit {
    semi_major_axis: 2.0,
    eccentricity: 0.5,
    inclination: 30.0,
    ascending_node: 90.0,
    perihelion_argument: 90.0,
    epoch: 500,
  }

  // Perihelion is a quarter turn past the node on the y axis, at the orbit's highest point.
  perihelion = Vec3 { x: -F64(0.75).sqrt(), y: 0.0, z: 0.5 }
  expect is_close(orbit.state_on(500).position, perihelion)
  expect is_close(Orbit { ..orbit, mean_anomaly: -180.0 }.state_on(500).position, perihelion * -3.0)
}

test "whole turns don't move a planet, however many there are" {
  orbit = Orbit { semi_major_axis: 1.0, inclination: 30.0, mean_anomaly: 50.0 }
  turns = 360.0 * each(1.0, -1.0, 1e12)
  wound = Orbit { ..orbit, inclination: 30.0 + turns, mean_anomaly: 50.0 + turns }
  expect wound.state_on(100) == orbit.state_on(100)
}

test "a planet moves as gravity would move it" (seed: u64, day: DayNumber, days: u8) {
  var rng = random.new(seed)
  orbit = random_orbit(edit rng)
  earlier = DayNumber.of(day - Int(days)) else return
  flown = fly(orbit.state_on(earlier), F64(days)).end
  expect is_close(flown.position, orbit.state_on(day).position)
  expect is_close(flown.velocity, orbit.state_on(day).velocity)
}

// Near its perihelion, such an orbit's anomalies are tiny, and its axis dwarfs its distance.
test "a comet moves as gravity would move it, for any e that's allowed" (
  seed: u64,
  day: i8,
  days: u8,
) {
  var rng = random.new(seed)
  e = 1.0 - 0.5 * F64(2e-10).pow(rng.float())
  a = (0.1 + 5.0 * rng.float()) / (1.0 - e)
  comet = Orbit { ..random_orbit(edit rng), semi_major_axis: a, eccentricity: e, mean_anomaly: 0.0 }
  flown = fly(comet.state_on(Int(day)), F64(days)).end

  // It's the same comet if it's given by its anomaly on that day.
  degrees_per_day = (sun_gravity / a.powi(3)).sqrt().to_degrees()
  restated = Orbit { ..comet, mean_anomaly: degrees_per_day * F64(day), epoch: Int(day) }
  state = each(comet, restated).state_on(Int(day) + Int(days))
  expect is_close(flown.position, state.position) and is_close(flown.velocity, state.velocity)
}

test "Kepler's equation is solved, even for a nearly open orbit" {
  e = each(0.0, 0.2, 0.9, 0.999999, 0.9999999999)
  mean_anomaly = each(0.0, 1e-12, -1e-6, 0.5, -2.0, 3.14159)
  anomaly = eccentric_anomaly(mean_anomaly, e)
  expect (anomaly - e * anomaly.sin()).is_near(mean_anomaly, 1e-14)
}
