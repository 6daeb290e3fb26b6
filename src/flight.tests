// Helpers for tests: a simulated flight that knows only Newton's law of gravity, and so shares no
// formula with the code that it judges. There are also random inputs, and a plain search.
import random
import ./dates { Range }
import ./missions { End, Heights, Mission }
import ./orbits { Orbit, State, Vector, sun_gravity }
import ./survey { Request }
import ./trips { Stop, Trip }

pub data Flight { end: State, closest_approach: F64 }

// Coasts from `start` by small Runge-Kutta steps, which are smaller still near the sun.
pub fn fly(start: State, days: F64) -> Flight {
  var state = start, left = days, closest_approach = start.position.length()
  while left > 0.0 {
    distance = state.position.length()
    speed = max(state.velocity.length(), (sun_gravity / distance).sqrt())
    step = min(left, 0.0005 * distance / speed)
    state = advance(state, step)
    left -= step
    closest_approach = min(closest_approach, state.position.length())
  }

  Flight { end: state, closest_approach }
}

fn advance(state: State, step: F64) -> State {
  r = state.position
  v1 = state.velocity
  a1 = pull(r)
  v2 = v1 + a1 * (step / 2.0)
  a2 = pull(r + v1 * (step / 2.0))
  v3 = v1 + a2 * (step / 2.0)
  a3 = pull(r + v2 * (step / 2.0))
  v4 = v1 + a3 * step
  a4 = pull(r + v3 * step)

  State {
    position: r + (v1 + v2 * 2.0 + v3 * 2.0 + v4) * (step / 6.0),
    velocity: v1 + (a1 + a2 * 2.0 + a3 * 2.0 + a4) * (step / 6.0),
  }
}

fn pull(position: Vector) -> Vector { position * (-sun_gravity / position.length().powi(3)) }

// Whether the vectors agree to one part in a million.
pub fn is_close(a: Vector, b: Vector) -> Bool { (a - b).length() <= 1e-6 * b.length() }

// An orbit of 0.3 to 30 AU, in any plane and either direction.
pub fn random_orbit(edit rng: random.Rng) -> Orbit {
  Orbit {
    semi_major_axis: 0.3 * F64(100).pow(rng.float()),
    eccentricity: 0.95 * rng.float(),
    inclination: 180.0 * rng.float(),
    ascending_node: 360.0 * rng.float(),
    perihelion_argument: 360.0 * rng.float(),
    mean_anomaly: 360.0 * rng.float(),
  }
}

// Any mixture of ends and limits, on the scale of a trip between orbits of 0.1 and 0.2 AU.
pub fn random_mission(edit rng: random.Rng) -> Mission {
  Mission {
    leave: random_end(edit rng),
    stop: if rng.below(3) == 0 { :flyby } else { random_end(edit rng) },
    max_c3: if rng.below(3) == 0 { none } else { 2000.0 * rng.float() },
    max_arrival_speed: if rng.below(3) == 0 { none } else { 45.0 * rng.float() },
  }
}

fn random_end(edit rng: random.Rng) -> End {
  if rng.below(3) == 0 { return :matched }
  low = 5000.0 * rng.float()
  :orbit(1e5 + 1e7 * rng.float(), 6000.0, Heights { low, high: low + 1e5 * rng.float() })
}

// A search with many trips whose costs are about 10⁻⁹ km/s apart, or apart only by rounding. The
// planets are almost on one circle, and either very close together or far apart.
pub fn random_close_contest(edit rng: random.Rng) -> Request {
  are_close = rng.below(3) > 0
  lead = if are_close { F64(10).pow(-10.0 + 3.0 * rng.float()) } else { 360.0 * rng.float() }
  from = Orbit {
    semi_major_axis: 0.1 + 0.4 * rng.float(),
    eccentricity: F64(10).pow(-13.0 + 4.0 * rng.float()),
    mean_anomaly: 360.0 * rng.float(),
  }

  first_arrival = 1 + rng.below(20)
  Request {
    from,
    to: Orbit { ..from, mean_anomaly: from.mean_anomaly + lead },
    departures: Range { first: 0, last: rng.below(20) },
    arrivals: Range { first: first_arrival, last: first_arrival + rng.below(30) },
    sun_limit: 0.05,
  }
}

// Every trip, in order of departure and then of arrival.
pub fn all_trips(request: Request) -> List<Trip> {
  var found = List<Trip>()
  for departure in request.departures.first..=request.departures.last {
    from = Stop(request.from, departure)
    for arrival in request.arrivals.first..=request.arrivals.last {
      planned = trips.plan(from, Stop(request.to, arrival), request.sun_limit, request.mission)
      if planned is :trip(trip) { found.push(trip) }
    }
  }

  found
}

// The first of these trips that costs at most 10⁻⁹ km/s more than the cheapest.
pub fn tie_winner(offered: [Trip]) -> Trip? {
  least = try offered.map(trip => trip.cost).min()
  offered.first_where(trip => trip.cost - least <= 1e-9)
}
