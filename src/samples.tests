// Helpers for tests: the searches that several of them use, and random inputs.
import random
import time { DayNumber }
import ./dates { Range }
import ./missions { End, Heights, Mission }
import ./orbits { Orbit }
import ./planets
import ./requests { Request }

pub fn range(text: Str) -> Range { Range.read(text) else panic("not a range") }

pub fn one_day(day: DayNumber) -> Range { Range { first: day, last: day } }

pub fn earth_to(planet: Str, departures: Str, arrivals: Str) -> Request {
  Request {
    from: planets.parse("earth").orbit,
    to: planets.parse(planet).orbit,
    departures: range(departures),
    arrivals: range(arrivals),
    sun_limit: 0.25,
  }
}

// These planets line up every 16 days, so that a small survey has several windows. Their cheap
// flights take about 10 days. `phase` is the second one's anomaly on day 0, which is 1970-01-01.
pub fn quick_planets(
  phase: F64,
  departures: Range,
  arrivals: Range,
  sun_limit: F64,
  mission: Mission = Mission {},
) -> Request {
  from = Orbit { semi_major_axis: 0.1, eccentricity: 0.1 }
  Request { from, to: outer_quick_planet(phase), departures, arrivals, sun_limit, mission }
}

pub fn outer_quick_planet(phase: F64) -> Orbit {
  Orbit { semi_major_axis: 0.2, inclination: 3.0, mean_anomaly: phase }
}

// Between these planets, about half of the transfers that last 10,000 years don't converge.
pub fn sun_skimmers(
  departures: Range,
  arrivals: Range,
  sun_limit: F64,
  mission: Mission = Mission {},
) -> Request {
  from = Orbit { semi_major_axis: 0.005 }
  to = Orbit { semi_major_axis: 0.006, mean_anomaly: 50.0 }
  Request { from, to, departures, arrivals, sun_limit, mission }
}

// An orbit of 0.3 to 30 AU, in any plane and either direction.
pub fn random_orbit(edit rng: random.Rng) -> Orbit {
  Orbit {
    semi_major_axis: 0.3 * F64(100).pow(rng.float()),
    eccentricity: 0.95 * rng.float(),
    inclination: 180.0 * rng.float(),
    ascending_node: 360.0 * rng.float(),
    perihelion_argument: 360.0 * rng.float(),
    mean_anomaly: 360.0 * rng.float(),
  }
}

// Any mixture of ends and limits, on the scale of a trip between the quick planets.
pub fn random_mission(edit rng: random.Rng) -> Mission {
  Mission {
    leave: random_end(edit rng),
    stop: if rng.below(3) == 0 { :flyby } else { random_end(edit rng) },
    max_c3: if rng.below(3) == 0 { none } else { 2000.0 * rng.float() },
    max_arrival_speed: if rng.below(3) == 0 { none } else { 45.0 * rng.float() },
  }
}

fn random_end(edit rng: random.Rng) -> End {
  if rng.below(3) == 0 { return :matched }
  low = 5000.0 * rng.float()
  :orbit(1e5 + 1e7 * rng.float(), 6000.0, Heights { low, high: low + 1e5 * rng.float() })
}

// A search with many trips whose costs are about 10⁻⁹ km/s apart, or apart only by rounding. The
// planets are almost on one circle, and either very close together or far apart.
pub fn random_close_contest(edit rng: random.Rng) -> Request {
  are_close = rng.below(3) > 0
  lead = if are_close { F64(10).pow(-10.0 + 3.0 * rng.float()) } else { 360.0 * rng.float() }
  from = Orbit {
    semi_major_axis: 0.1 + 0.4 * rng.float(),
    eccentricity: F64(10).pow(-13.0 + 4.0 * rng.float()),
    mean_anomaly: 360.0 * rng.float(),
  }

  first_arrival = 1 + rng.below(20)
  Request {
    from,
    to: Orbit { ..from, mean_anomaly: from.mean_anomaly + lead },
    departures: Range { first: 0, last: rng.below(20) },
    arrivals: Range { first: first_arrival, last: first_arrival + rng.below(30) },
    sun_limit: 0.05,
  }
}
