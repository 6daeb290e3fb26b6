// Helpers for tests: a simulated flight that knows only Newton's law of gravity, and so shares no
// formula with the code that it judges.
import ./orbits { State, Vector, sun_gravity }

pub data Flight { end: State, closest_approach: F64 }

// Coasts from `start` by small Runge-Kutta steps, which are smaller still near the sun.
pub fn fly(start: State, days: F64) -> Flight {
  var state = start, left = days, closest_approach = start.position.length()
  while left > 0.0 {
    distance = state.position.length()
    speed = max(state.velocity.length(), (sun_gravity / distance).sqrt())
    step = min(left, 0.0005 * distance / speed)
    state = advance(state, step)
    left -= step
    closest_approach = min(closest_approach, state.position.length())
  }

  Flight { end: state, closest_approach }
}

fn advance(state: State, step: F64) -> State {
  r = state.position
  v1 = state.velocity
  a1 = pull(r)
  v2 = v1 + a1 * (step / 2.0)
  a2 = pull(r + v1 * (step / 2.0))
  v3 = v1 + a2 * (step / 2.0)
  a3 = pull(r + v2 * (step / 2.0))
  v4 = v1 + a3 * step
  a4 = pull(r + v3 * step)

  State {
    position: r + (v1 + v2 * 2.0 + v3 * 2.0 + v4) * (step / 6.0),
    velocity: v1 + (a1 + a2 * 2.0 + a3 * 2.0 + a4) * (step / 6.0),
  }
}

fn pull(position: Vector) -> Vector { position * (-sun_gravity / position.length().powi(3)) }

// Whether the vectors agree to one part in a million.
pub fn is_close(a: Vector, b: Vector) -> Bool { (a - b).length() <= 1e-6 * b.length() }
