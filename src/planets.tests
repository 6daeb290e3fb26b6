import time { DayNumber }
import ./orbits { Vector }
import ./plain_search { all_trips }
import ./samples { earth_to }

fn day(date: Str) -> DayNumber { (Date.parse(date) else panic("not a date")).day_number() }

test "elements may come in any order, and all but a have defaults" {
  expect parse("a=2").orbit == Orbit { semi_major_axis: 2.0, epoch: day("2000-01-01") }
  expect parse("epoch=1970-01-03, anomaly=-6, peri=5, node=4, i=3, e=0.5, a = 2").orbit == Orbit {
    semi_major_axis: 2.0,
    eccentricity: 0.5,
    inclination: 3.0,
    ascending_node: 4.0,
    perihelion_argument: 5.0,
    mean_anomaly: -6.0,
    epoch: 2,
  }
}

test "a mistake is named" {
  expect parse("e=0.1") fails Mistake { message: "a, the semi-major axis, is needed" }
  expect parse("a=1,a=2") fails Mistake { message: "a is given twice" }
  expect parse(each("a=0", "a=-1", "a=", "a=inf", "a=1e999", "e=0,a")) fails Mistake {
    message: "a must be a distance in AU, above 0",
  }

  expect parse(each("a=1,e=1", "a=1,e=0.9999999999000001", "a=1,e=-0.1")) fails Mistake {
    message: "e must be at least 0 and at most 0.9999999999",
  }

  expect parse("a=1,i=nan") fails Mistake { message: "i must be an angle in degrees" }
  expect parse(each("", "vulcan", "a=1,", "a=1,mass=3", "a=1,epoch=2000")) fails Mistake { .. }
}

test "gm and radius may each be left out, but have to be above 0" {
  orbit = parse("a=2").orbit
  expect parse("a=2") == Planet { orbit, gm: none, radius: none }
  expect parse("gm=3,a=2") == Planet { orbit, gm: 3.0, radius: none }
  expect parse("radius=0.5,a=2,gm=3") == Planet { orbit, gm: 3.0, radius: 0.5 }

  bad = each("0", "-1", "inf", "nan", "")
  expect parse("a=2,gm={bad}") fails Mistake {
    message: "gm must be a gravitational parameter in km^3/s^2, above 0",
  }

  expect parse("a=2,radius={bad}") fails Mistake {
    message: "radius must be a distance in km, above 0",
  }
}

test "each named planet has its gm to 1 km³/s², and its equatorial radius to 1 km" {
  (name, figures) = each(
    ("mercury", "gm=22032,radius=2440"),
    ("venus", "gm=324859,radius=6052"),
    ("earth", "gm=398600,radius=6378"),
    ("mars", "gm=42828,radius=3396"),
    ("jupiter", "gm=126686534,radius=71492"),
    ("saturn", "gm=37931187,radius=60268"),
    ("uranus", "gm=5793939,radius=25559"),
    ("neptune", "gm=6836529,radius=24764"),
  )

  expect parse(name) == Planet { ..parse("a=1,{figures}"), orbit: parse(name).orbit }
}

// Each comet's figures, as they're typed, put its perihelion at `gap` AU.
test "a comet is refused only past ten nines, and otherwise comes to the perihelion that was typed" {
  places = each(1..=18)
  gap = each(1..=9)
  text = "a=1e{places},e=0.{"9".repeat(places - 1)}{10 - gap}"
  comet = parse(text) catch e {
    expect places > 10 and e.message.contains("0.9999999999")
    return
  }

  nearest = comet.orbit.state_on(comet.orbit.epoch).position.length()
  expect nearest.is_near(F64(gap), 1e-6) and places <= 10
}

test "any text is read or refused" (text: Text) {
  _ = parse(text) catch _ { return }
}

test "a name may have capitals" { expect parse("Mars") == parse("mars") }

// How far the planet's longitude is ahead of Earth's, in radians.
fn lead_on_earth(name: Str, on: DayNumber) -> F64 {
  earth = parse("earth").orbit.state_on(on).position
  planet = parse(name).orbit.state_on(on).position
  earth.cross(planet).z.atan2(earth.xy().dot(planet.xy()))
}

// At an opposition or an inferior conjunction, a planet has the same longitude as Earth.
test "each planet lines up with Earth within a day of the almanac's date" {
  (name, date) = each(
    ("mercury", "2019-11-11"),
    ("venus", "2012-06-06"),
    ("mars", "2020-10-13"),
    ("jupiter", "2022-09-26"),
    ("saturn", "2021-08-02"),
    ("uranus", "2020-10-31"),
    ("neptune", "2020-09-11"),
  )

  before = lead_on_earth(name, day(date) - 1)
  after = lead_on_earth(name, day(date) + 2)
  expect before * after < 0.0 and before.abs() < 0.2
}

// The angle in degrees from the sun's center to the planet, as seen from Earth, when the two line
// up within a day of `date`. It's negative to the south.
fn passes_sun_by(name: Str, date: Str) -> F64 {
  on = day(date)
  part = lead_on_earth(name, on) / (lead_on_earth(name, on) - lead_on_earth(name, on + 1))
  seen = seen_from_earth(name, on) * (1.0 - part) + seen_from_earth(name, on + 1) * part
  (seen.z / seen.length()).asin().to_degrees()
}

fn seen_from_earth(name: Str, on: DayNumber) -> Vector {
  parse(name).orbit.state_on(on).position - parse("earth").orbit.state_on(on).position
}

// A longitude says almost nothing about an orbit's tilt. The sun's radius is about 0.26 degrees.
test "Venus and Mercury cross the sun's face at their transits, and miss it at other times" {
  expect -0.26 < passes_sun_by("venus", "2004-06-08") < -0.1
  expect 0.1 < passes_sun_by("venus", "2012-06-06") < 0.26
  expect passes_sun_by("venus", "2020-06-03").is_near(0.5, 0.05)
  expect passes_sun_by("venus", "2017-03-25").is_near(8.3, 0.05)
  expect passes_sun_by("venus", "2023-08-13").is_near(-7.7, 0.05)
  expect passes_sun_by("mercury", each("2016-05-09", "2019-11-11")).abs() < 0.1
}

// The elements in JPL's own form, which is for noon and measures each angle from the equinox: a, e,
// and the inclination, mean longitude, longitude of perihelion and longitude of the node.
table jpl_elements(planet: Known) -> [F64; 6] {
  :mercury => [0.38709927, 0.20563593, 7.00497902, 252.25032350, 77.45779628, 48.33076593]
  :venus   => [0.72333566, 0.00677672, 3.39467605, 181.97909950, 131.60246718, 76.67984255]
  :earth   => [1.00000261, 0.01671123, -0.00001531, 100.46457166, 102.93768193, 0.0]
  :mars    => [1.52371034, 0.09339410, 1.84969142, -4.55343205, -23.94362959, 49.55953891]
  :jupiter => [5.20288700, 0.04838624, 1.30439695, 34.39644051, 14.72847983, 100.47390909]
  :saturn  => [9.53667594, 0.05386179, 2.48599187, 49.95424423, 92.59887831, 113.66242448]
  :uranus  => [19.18916464, 0.04725744, 0.77263783, 313.23810451, 170.95427630, 74.01692503]
  :neptune => [30.06992276, 0.00859048, 1.77004347, -55.12002969, 44.96476227, 131.78422574]
}

// Whether two angles round to the same four places, apart from whole turns.
fn is_same_angle(a: F64, b: F64) -> Bool {
  ((a - b + 180.0).floor_mod(360.0) - 180.0).abs() <= 5.1e-5
}

test "every element of every planet is JPL's, to the last place that we keep" {
  planet = each(Known.all)
  [a, e, inclination, longitude, perihelion, node] = jpl_elements(planet)
  half_day = 0.5 * 360.0 / (365.2569 * a.pow(1.5))

  orbit = parse(planet.name).orbit
  expect orbit.semi_major_axis == a and orbit.eccentricity.is_near(e, 5e-7)
  expect is_same_angle(orbit.inclination, inclination)
  expect is_same_angle(orbit.ascending_node, node)
  expect is_same_angle(orbit.perihelion_argument, perihelion - node)
  expect is_same_angle(orbit.mean_anomaly, longitude - perihelion - half_day)
  expect orbit.epoch == day("2000-01-01")
}

// C3, which launches are quoted in, is the square of the departure speed.
fn launch_energy(to: Str, departure: Str, arrival: Str) -> F64 {
  [trip] = all_trips(earth_to(to, departure, arrival)) else panic("no trip")
  trip.departure_speed.powi(2)
}

test "real missions need the launch energy that they had" {
  expect launch_energy("mars", "2020-07-30", "2021-02-18").is_near(14.5, 0.2)
  expect launch_energy("jupiter", "1977-09-05", "1979-03-05").is_near(105.5, 2.0)
}
