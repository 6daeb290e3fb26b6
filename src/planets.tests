import time { DayNumber }
import ./trips { Stop, Trip }

fn day(date: Str) -> DayNumber { (Date.parse(date) else panic("not a date")).day_number() }

fn mission(to: Str, departure: Str, arrival: Str) -> Trip {
  outcome = trips.plan(Stop(parse("earth"), day(departure)), Stop(parse(to), day(arrival)), 0.25)
  :trip(trip) = outcome else panic("no trip")
  trip
}

test "elements may come in any order, and all but a have defaults" {
  expect parse("a=2") == Orbit { semi_major_axis: 2.0, epoch: day("2000-01-01") }
  expect parse("epoch=1970-01-03, anomaly=-6, peri=5, node=4, i=3, e=0.5, a = 2") == Orbit {
    semi_major_axis: 2.0,
    eccentricity: 0.5,
    inclination: 3.0,
    ascending_node: 4.0,
    perihelion_argument: 5.0,
    mean_anomaly: -6.0,
    epoch: 2,
  }
}

test "a mistake is named" {
  expect parse("e=0.1") fails Mistake { message: "a, the semi-major axis, is needed" }
  expect parse("a=1,a=2") fails Mistake { message: "a is given twice" }
  expect parse(each("a=0", "a=-1", "a=", "a=inf", "a=1e999", "e=0,a")) fails Mistake {
    message: "a must be a distance in AU, above 0",
  }

  expect parse(each("a=1,e=1", "a=1,e=-0.1")) fails Mistake {
    message: "e must be at least 0 and less than 1",
  }

  expect parse("a=1,i=nan") fails Mistake { message: "i must be an angle in degrees" }
  expect parse(each("", "vulcan", "a=1,", "a=1,mass=3", "a=1,epoch=2000")) fails Mistake { .. }
}

test "any text is read or refused" (text: Text) {
  _ = parse(text) catch _ { return }
}

test "a name may have capitals" { expect parse("Mars") == parse("mars") }

// How far the planet's longitude is ahead of Earth's, in radians.
fn lead_on_earth(name: Str, on: DayNumber) -> F64 {
  earth = parse("earth").state_on(on).position
  planet = parse(name).state_on(on).position
  earth.cross(planet).z.atan2(earth.xy().dot(planet.xy()))
}

// At an opposition or an inferior conjunction, a planet has the same longitude as Earth.
test "each planet lines up with Earth within a day of the almanac's date" {
  (name, date) = each(
    ("mercury", "2019-11-11"),
    ("venus", "2012-06-06"),
    ("mars", "2020-10-13"),
    ("jupiter", "2022-09-26"),
    ("saturn", "2021-08-02"),
    ("uranus", "2020-10-31"),
    ("neptune", "2020-09-11"),
  )

  before = lead_on_earth(name, day(date) - 1)
  after = lead_on_earth(name, day(date) + 2)
  expect before * after < 0.0 and before.abs() < 0.2
}

// C3, which launches are quoted in, is the square of the departure speed.
test "real missions need the launch energy that they had" {
  expect mission("mars", "2020-07-30", "2021-02-18").departure_speed.powi(2).is_near(14.5, 0.2)
  expect mission("jupiter", "1977-09-05", "1979-03-05").departure_speed.powi(2).is_near(105.5, 2.0)
}
