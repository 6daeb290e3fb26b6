import random
import ./flight
import ./orbits { Orbit, sun_gravity }

fn round(planet: Str, low: F64, high: F64) -> End {
  orbit_round(planets.parse(planet), Heights { low, high })
}

expect Heights.read("400") == Heights { low: 400.0, high: 400.0 }
expect Heights.read("0..2.5e3") == Heights { low: 0.0, high: 2500.0 }
expect Heights.read(each("", "..", "1..", "..1", "2..1", "-1", "-1..1", "1..inf", "nan")) is none
expect Heights.read(each("1e999", "1..2..3", "400km")) is none

expect End.matched.burn(2.5) == 2.5
expect End.flyby.burn(2.5) == 0.0

test "the burns are those that were worked out separately" {
  expect round("earth", 200.0, 200.0).burn(0.0).is_near(3.224, 0.001)  // Just escaping.
  expect round("earth", 200.0, 200.0).burn(3.0).is_near(3.626, 0.001)
  expect round("jupiter", 4000.0, 8e6).burn(5.695).is_near(0.548, 0.001)
}

// The simulator knows only the sun's gravity in AU and days, so this planet has that gm and those
// units. The orbit's own speed comes from Kepler's equation, and not from the burn's formula.
test "a burn at the low point leaves the probe with the speed asked for, far away" (seed: u64) {
  var rng = random.new(seed)
  low = rng.float()
  high = low + 100.0 * rng.float().powi(4)
  speed = 0.002 + 0.05 * rng.float()
  burn = End.orbit(sun_gravity, 0.5, Heights { low, high }).burn(speed)

  a = 0.5 + (low + high) / 2.0
  var probe = Orbit { semi_major_axis: a, eccentricity: (high - low) / 2.0 / a }.state_on(0)
  probe.velocity = probe.velocity * (1.0 + burn / probe.velocity.length())
  expect flight.fly(probe, 1e12).end.velocity.length().is_near(speed, 1e-6 * speed)
}

test "a burn never gives speed back, whatever the planet and the orbit" (seed: u64) {
  var rng = random.new(seed)
  [gm, radius, low, rise, speed] =
    List.filled_by(5, _ => F64(10).pow(60.0 * rng.float() - 30.0)) else panic("five were drawn")
  expect End.orbit(gm, radius, Heights { low, high: low + rise }).burn(speed) >= 0.0
}

test "an orbit needs both gm and radius" {
  expect round(each("a=1", "a=1,gm=398600", "a=1,radius=6378"), 200.0, 200.0) fails Mistake {
    message: "an orbit needs both gm and radius among the planet's elements",
  }
}

// The greatest height that a refusal names, as a user would type it back in.
fn named_height(planet: Str) -> F64 {
  _ = round(planet, 0.0, F64.max_value()) catch e {
    height = e.message.cut_text("allowed is ").1 else panic("no height is named")
    return height.trim_suffix(" km").to_float() else panic("not a number")
  }

  panic("it wasn't refused")
}

// This planet has the sun's gm, so that its sphere of influence is exactly 1 AU.
test "an orbit may touch the surface and the sphere of influence, but not cross the sphere" {
  planet = "a=1,e=0.5,gm=1.327e11,radius=1000"
  edge: F64 = 149_597_870.7 - 1000.0
  expect round(planet, 0.0, edge) is :orbit(_, _, _)
  expect round(planet, 0.0, edge.nextafter(1e9)) fails Mistake { .. }
  expect named_height(planet) == 149_596_870.7
}

test "the greatest height that's named is allowed, and a meter more isn't" (seed: u64) {
  var rng = random.new(seed)
  planet = "a={0.1 + 50.0 * rng.float()},gm={F64(10).pow(18.0 * rng.float() - 9.0)},radius=0.1"
  height = named_height(planet)
  expect round(planet, height, height) is :orbit(_, _, _)
  expect round(planet, 0.0, height + 0.001001) fails Mistake { .. }
}

test "the spheres of influence are the textbook's" {
  expect named_height("earth").is_near(925_000.0 - 6378.0, 500.0)
  expect named_height("jupiter").is_near(48.2e6 - 71_492.0, 0.05e6)
}

test "a planet that's larger than its sphere of influence can hold no orbit" {
  expect round("a=1,gm=1e-9,radius=100", 0.0, 0.0) fails Mistake {
    message: "the orbit reaches beyond the planet's sphere of influence. "
      + "So does its surface, and no height is allowed",
  }
}
