// Solves Lambert's problem: finds the orbit that joins two points in a given time.
//
// The formulas and their letters follow D. Izzo, "Revisiting Lambert's problem" (2015). One number,
// x, picks among the orbits through both points. It's between -1 and 1 for an ellipse and above 1
// for a hyperbola, and the flight time falls as it grows.
import math { pi }
import ./orbits { State, Vector, sun_gravity }

// The flight time has to be right to this fraction of itself.
const tolerance = 1e-11

// Most problems take about four iterations. The rest are room for falling back on bisection.
const max_iterations = 100

// A coast of less than one turn around the sun.
pub data Transfer { start: State, end: State, is_long_way: Bool }

// The least distance from the sun during the coast. The orbit's perihelion counts only if the probe
// gets there, so a fast trip outward isn't blamed for a part of the orbit that it never flies.
pub fn Transfer.closest_approach(self) -> F64 {
  nearer_end = min(@start.position.length(), @end.position.length())
  starts_inward = @start.position.dot(@start.velocity) < 0.0
  ends_inward = @end.position.dot(@end.velocity) < 0.0

  // With both ends in the same half of the orbit, the long way passes through all the other half.
  passes_perihelion = if starts_inward == ends_inward { @is_long_way } else { starts_inward }
  if passes_perihelion { min(perihelion(@start), nearer_end) } else { nearer_end }
}

fn perihelion(state: State) -> F64 {
  momentum = state.position.cross(state.velocity)
  outward = state.position / state.position.length()
  eccentricity = (state.velocity.cross(momentum) / sun_gravity - outward).length()
  momentum.length_squared() / sun_gravity / (1.0 + eccentricity)
}

// Returns the transfer that leaves `from`'s position and reaches `to` after `days`, going round the
// sun the same way as `from`. Returns none if the search for it doesn't converge.
pub fn solve(from: State, to: Vector, days: F64) -> Transfer? {
  r1 = from.position.length()
  r2 = to.length()
  outward1 = from.position / r1
  outward2 = to / r2
  chord = (to - from.position).length()
  semiperimeter = (r1 + r2 + chord) / 2.0
  (axis, is_long_way) = try transfer_plane(from, outward1, outward2)

  // The half angle comes from the unit vectors, which keeps it accurate near 0 and 180 degrees.
  mean_radius = (r1 * r2).sqrt()
  half_cos = (outward1 + outward2).length() / if is_long_way { -2.0 } else { 2.0 }
  half_sin = (outward1 - outward2).length() / 2.0
  shape = Shape { lambda: mean_radius * half_cos / semiperimeter, gap: chord / semiperimeter }

  x = try shape.find_x(days * (2.0 * sun_gravity / semiperimeter).sqrt() / semiperimeter)
  y = shape.y(x)
  gamma = (sun_gravity * semiperimeter / 2.0).sqrt()
  rho = (r1 - r2) / chord
  difference = shape.lambda * y - x
  sum = shape.lambda * y + x
  radial1 = gamma * (difference - rho * sum)
  radial2 = -gamma * (difference + rho * sum)
  momentum = gamma * (2.0 * mean_radius * half_sin / chord) * (y + shape.lambda * x)

  velocity1 = (outward1 * radial1 + axis.cross(outward1) * momentum) / r1
  velocity2 = (outward2 * radial2 + axis.cross(outward2) * momentum) / r2
  if not (velocity1.is_finite() and velocity2.is_finite()) { return none }

  Transfer {
    start: State { position: from.position, velocity: velocity1 },
    end: State { position: to, velocity: velocity2 },
    is_long_way,
  }
}

// Returns the unit axis that the transfer turns about, and whether it turns more than 180 degrees.
fn transfer_plane(from: State, outward1: Vector, outward2: Vector) -> (Vector, Bool)? {
  own_axis = from.position.cross(from.velocity)
  normal = outward1.cross(outward2)
  sine = normal.length()

  // Points in line with the sun, as in a Hohmann transfer, fix no plane. The planet's own will do.
  if sine < 1e-9 { return (try own_axis.normalize(), false) }

  if normal.dot(own_axis) >= 0.0 { (normal / sine, false) } else { (-normal / sine, true) }
}

// The triangle of the sun and the two points, without its scale. `gap` is 1 - lambda², which is
// kept because the subtraction would lose it when the points are close together.
data Shape { lambda: F64, gap: F64 }

// Finds the x whose flight time is `target`, by Newton's method. A step that would leave the
// interval known to hold the answer is replaced by bisection.
fn Shape.find_x(self, target: F64) -> F64? {
  // Only a value that has converged is ever returned.
  claim if result is some(x) { (@time(x) - target).abs() <= tolerance * target }

  var x = @first_guess(target), low = -1.0, high = F64.infinity()
  for _ in 0..max_iterations {
    time = @time(x)
    if (time - target).abs() <= tolerance * target { return x }
    if time > target { low = x } else { high = x }

    x -= (time - target) / @slope(x, time)
    if not (low < x < high) {
      x = if high.is_finite() { (low + high) / 2.0 } else { 2.0 * low + 3.0 }
    }
  }

  none
}

fn Shape.first_guess(self, target: F64) -> F64 {
  least_energy = @gap.sqrt().atan2(@lambda) + @lambda * @gap.sqrt()  // The time at x = 0.
  parabolic = 2.0 / 3.0 * (1.0 - @lambda.powi(3))                    // The time at x = 1.
  if target >= least_energy {
    (pi / (target - least_energy + pi)).pow(2.0 / 3.0) - 1.0
  } else if target >= parabolic {
    ((target / least_energy).ln() / (parabolic / least_energy).ln()).exp2() - 1.0
  } else {
    2.5 * parabolic * (parabolic - target) / (target * (1.0 - @lambda.powi(5))) + 1.0
  }
}

fn Shape.y(self, x: F64) -> F64 { (@gap + @lambda * @lambda * x * x).sqrt() }

// The flight time of orbit x, in units that depend only on the triangle's size.
fn Shape.time(self, x: F64) -> F64 {
  y = @y(x)
  eta = if @lambda * x > 0.0 { @gap / (y + @lambda * x) } else { y - @lambda * x }

  // Near a parabola the closed form is 0 / 0, and Battin's series takes over.
  s = (1.0 - @lambda - x * eta) / 2.0
  if s.abs() < 0.02 {
    return 2.0 / 3.0 * eta.powi(3) * battin_series(s) + 2.0 * @lambda * eta
  }

  energy = (1.0 - x) * (1.0 + x)
  root = energy.abs().sqrt()
  psi = if x < 1.0 { (eta * root).atan2(x * y + @lambda * energy) } else { (eta * root).asinh() }
  (psi / root - x + @lambda * y) / energy
}

// The derivative of `time` at x, given the time there.
fn Shape.slope(self, x: F64, time: F64) -> F64 {
  if (x - 1.0).abs() < 1e-6 { return 0.4 * (@lambda.powi(5) - 1.0) }
  (3.0 * time * x - 2.0 + 2.0 * @lambda.powi(3) * x / @y(x)) / ((1.0 - x) * (1.0 + x))
}

// The hypergeometric function F(3, 1; 5/2; s). Ten terms give full precision for s within 0.02.
fn battin_series(s: F64) -> F64 {
  var sum = 1.0, term = 1.0
  for n in 0..10 {
    term *= s * (F64(n) + 3.0) / (F64(n) + 2.5)
    sum += term
  }

  sum
}
