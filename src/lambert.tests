import random
import vectors { Vec3 }
import ./flight { fly, is_close }
import ./orbits { Orbit }
import ./samples { random_orbit }

fn earth() -> State { Orbit { semi_major_axis: 1.0 }.state_on(0) }

fn point(radius: F64, degrees: F64) -> Vector {
  Vec3 { x: degrees.to_radians().cos(), y: degrees.to_radians().sin(), z: 0.0 } * radius
}

fn solved(from: State, to: Vector, days: F64) -> Transfer {
  solve(from, to, days) else panic("it didn't converge")
}

fn expect_arrival(transfer: Transfer, days: F64) {
  flown = fly(transfer.start, days).end
  expect is_close(flown.position, transfer.end.position)
  expect is_close(flown.velocity, transfer.end.velocity)
}

test "two points on a planet's orbit are joined by that orbit" (seed: u64) {
  var rng = random.new(seed)
  orbit = random_orbit(edit rng)
  period = 365.25 * orbit.semi_major_axis.pow(1.5)
  days = 1 + ((period - 2.0) * rng.float()).to_int_clamped(0, 100_000)
  transfer = solved(orbit.state_on(0), orbit.state_on(days).position, F64(days))
  expect is_close(transfer.start.velocity, orbit.state_on(0).velocity)
  expect is_close(transfer.end.velocity, orbit.state_on(days).velocity)
}

test "a probe that's launched on the transfer arrives, the short way or the long" {
  days = each(30.0, 100.0, 400.0, 3000.0)
  to = point(each(0.7, 1.0, 5.2), each(20.0, 90.0, 179.9, 180.1, 270.0))
  transfer = solved(earth(), Vec3 { ..to, z: each(0.0, 0.1) }, days)
  expect_arrival(transfer, days)
  expect transfer.start.position.cross(transfer.start.velocity).z > 0.0
}

test "a Hohmann transfer, whose ends are exactly opposite, has the textbook's speed" {
  days = pi * (F64(1.25).powi(3) / sun_gravity).sqrt()
  transfer = solved(earth(), Vec3 { x: -1.5, y: 0.0, z: 0.0 }, days)
  expect is_close(transfer.start.velocity, earth().velocity * F64(1.5 / 1.25).sqrt())
}

// Rounding leaves these points a hair out of line, in a direction that means nothing.
test "a Hohmann transfer keeps to the plane and direction of a tilted planet" {
  from = Orbit {
    semi_major_axis: 1.0,
    inclination: each(30.0, 90.0, 150.0),
    ascending_node: 40.0,
    mean_anomaly: each(10.0, 70.0, 200.0),
  }.state_on(0)

  days = pi * (F64(1.25).powi(3) / sun_gravity).sqrt()
  transfer = solved(from, from.position * -1.5, days)
  expect is_close(transfer.start.velocity, from.velocity * F64(1.5 / 1.25).sqrt())
}

test "a point that's only just out of line is reached, over the sun's pole" {
  to = Vec3 { x: each(-1.5, 1.5), y: 0.0, z: each(1e-8, 1e-5, -1e-3) }
  transfer = solved(earth(), to, 250.0)
  expect transfer.start.velocity.y == 0.0 and not transfer.is_long_way
  expect_arrival(transfer, 250.0)
}

// The second planet crosses the first one's path at `tilt` degrees, and is less than half a turn
// on. So the short way to it runs with the first planet up to a right angle, and against it after
// that.
test "the way round depends on the transfer's tilt alone, however the planets are turned" (
  seed: u64,
) {
  var rng = random.new(seed)
  first = Orbit { ..random_orbit(edit rng), perihelion_argument: 0.0, mean_anomaly: 0.0 }
  tilt = each(0.0, 89.999999, 90.0, 90.000001, 180.0)
  second = Orbit {
    semi_major_axis: 1.5,
    inclination: first.inclination + tilt * each(1.0, -1.0),
    ascending_node: first.ascending_node,
    mean_anomaly: 1.0 + 178.0 * rng.float(),
  }

  transfer = solved(first.state_on(0), second.state_on(0).position, 300.0)
  expect transfer.is_long_way == (tilt > 90.0)
}

test "a point straight out from the sun is reached" {
  expect_arrival(solved(earth(), point(2.0, 0.0), 200.0), 200.0)
}

test "a parabola, with the time from Euler's equation, leaves at escape speed" {
  to = point(2.0, 90.0)
  chord = F64(5).sqrt()
  days = ((3.0 + chord).pow(1.5) - (3.0 - chord).pow(1.5)) / (6.0 * sun_gravity.sqrt())
  transfer = solved(earth(), to, days * each(1.0, 1.0 - 1e-9, 1.0 + 1e-9))
  expect transfer.start.velocity.length().is_near((2.0 * sun_gravity).sqrt(), 1e-9)
}

// The claims take `Shape.time` on trust, and a simulated flight only judges it to one part in a
// million. These orbits lie on both sides of the switch to Battin's series.
test "a comet's own orbit is found to ten digits, however near a parabola it is" {
  e = each(0.5, 0.8, 0.9, 0.95, 0.97, 0.99, 0.999)
  days = each(20, 100, 300)
  comet = Orbit { semi_major_axis: 1.0 / (1.0 - e), eccentricity: e, inclination: 20.0 }
  start = comet.state_on(-days)
  transfer = solved(start, comet.state_on(days).position, F64(2 * days))
  expect (transfer.start.velocity - start.velocity).length() <= 1e-10 * start.velocity.length()
}

test "it converges from a day to ten thousand years, at any angle" {
  for radius in [0.01, 1.0, 1.0001, 30.0, 1000.0] {
    for degrees in [1e-4, 0.1, 45.0, 179.9999, 180.0, 180.0001, 300.0, 359.9, 359.9999] {
      for power in 0..=65 {
        days = F64(10).pow(F64(power) / 10.0)
        expect solve(earth(), point(radius, degrees), days) is not none
      }
    }
  }
}

test "a problem with no single answer has none" {
  expect solve(earth(), earth().position, 100.0) is none
  expect solve(earth(), point(each(0.0, 1e300, F64.nan()), 90.0), 100.0) is none
}

// The flight is so long that x is within a few floats of -1, and none of those has the right time.
// Nothing overflows, so only the test of convergence stands between this problem and an answer.
test "an ordinary route has no transfer if the search doesn't converge" {
  to = point(1.5, each(90.0, 270.0))
  expect solve(earth(), to, 100.0) is not none
  expect solve(earth(), to, 1e22) is none
}

fn expect_true_to_simulation(seed: u64) {
  var rng = random.new(seed)
  from = random_orbit(edit rng).state_on(0)
  to = random_orbit(edit rng).state_on(0).position
  days = F64(20_000).pow(rng.float())
  transfer = solved(from, to, days)
  closest = transfer.closest_approach()
  flight = fly(transfer.start, days)

  // Inside the sun, the simulation's own error is too large for it to judge the arrival.
  if closest < 0.005 {
    expect flight.closest_approach < 0.00501
    return
  }

  expect flight.closest_approach.is_near(closest, 1e-5 * closest)
  expect is_close(flight.end.position, to)
}

test "between any two planets, a simulated probe arrives, and comes as near the sun as we say" (
  seed: u64,
) {
  expect_true_to_simulation(seed)
}

// These last for decades and end near the sun, which magnifies any error on the way.
test "the most sensitive flights arrive too" {
  expect_true_to_simulation(each(18_360, 20_904, 188_476))
}

test "a perihelion that the probe never reaches doesn't count" {
  transfer = solved(earth(), point(5.0, 10.0), 200.0)
  expect perihelion(transfer.start) < 0.1
  expect transfer.closest_approach() == 1.0
}

test "a quick trip the long way round dives at the sun" {
  expect solved(earth(), point(1.5, 300.0), 60.0).closest_approach() < 0.1
}
