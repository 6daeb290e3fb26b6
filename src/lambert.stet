// Solves Lambert's problem: finds the orbit that joins two points in a given time.
//
// The formulas and their letters follow D. Izzo, "Revisiting Lambert's problem" (2015). One number,
// x, picks among the orbits through both points. It's between -1 and 1 for an ellipse and above 1
// for a hyperbola, and the flight time falls as it grows.
import math { pi }
import ./orbits { State, Vector, sun_gravity }

// The flight time has to be right to this fraction of itself.
const tolerance = 1e-11

// Most problems take about four iterations. The rest are room for falling back on bisection.
const max_iterations = 100

// A coast of less than one turn around the sun.
pub data Transfer { start: State, end: State, is_long_way: Bool }

// The least distance from the sun during the coast. The orbit's perihelion counts only if the probe
// gets there, so a fast trip outward isn't blamed for a part of the orbit that it never flies.
// It's a NaN if the figures overflow.
pub fn Transfer.closest_approach(self) -> F64 {
  nearer_end = min(@start.position.length(), @end.position.length())
  starts_inward = @start.position.dot(@start.velocity) < 0.0
  ends_inward = @end.position.dot(@end.velocity) < 0.0

  // With both ends in the same half of the orbit, the long way passes through all the other half.
  passes_perihelion = if starts_inward == ends_inward { @is_long_way } else { starts_inward }
  if not passes_perihelion { return nearer_end }

  // A distance that's lost in the rounding of the ends' positions can't be told from a direct hit.
  rounding = 1e-14 * max(@start.position.length(), @end.position.length())
  nearest = perihelion(@start)
  if nearest < rounding { 0.0 } else { min(nearest, nearer_end) }
}

fn perihelion(state: State) -> F64 {
  momentum = state.position.cross(state.velocity)
  outward = state.position / state.position.length()
  eccentricity = (state.velocity.cross(momentum) / sun_gravity - outward).length()
  if not eccentricity.is_finite() { return F64.nan() }  // Dividing by it would give a false 0.
  momentum.length_squared() / sun_gravity / (1.0 + eccentricity)
}

// Returns the transfer that leaves `from`'s position and reaches `to` after `days`, going round the
// sun the same way as `from`. Returns none if the search for it doesn't converge.
pub fn solve(from: State, to: Vector, days: F64) -> Transfer? {
  claim if result is some(transfer) { has_converged(transfer, from, to, days) }
  claim if result is some(transfer) {
    identical(transfer.start.position, from.position) and identical(transfer.end.position, to)
  }

  route = try Route.between(from, to)
  x = try route.shape.find_x(route.scaled_time(days))
  transfer = route.transfer(x)
  if not (transfer.start.velocity.is_finite() and transfer.end.velocity.is_finite()) { return none }
  transfer
}

// Whether `transfer` is an orbit through both points whose flight time is `days`, to one part in
// 10¹¹. That figure is written out, so that loosening `tolerance` breaks the proof.
pub spec fn has_converged(transfer: Transfer, from: State, to: Vector, days: F64) -> Bool {
  route = Route.between(from, to) else return false
  target = route.scaled_time(days)
  any x: F64 {
    identical(route.transfer(x), transfer)
      and (route.shape.time(x) - target).abs() <= 1e-11 * target
  }
}

// One of a route's two points, with its distance and its direction from the sun.
data Point { position: Vector, radius: F64, outward: Vector }

fn Point.new(position: Vector) -> Point {
  radius = position.length()
  Point { position, radius, outward: position / radius }
}

// What all the orbits from one point to another have in common, whatever their flight time.
data Route {
  start: Point,
  end: Point,
  axis: Vector,
  is_long_way: Bool,
  chord: F64,
  semiperimeter: F64,
  sigma: F64,
  shape: Shape,
}

fn Route.between(from: State, to: Vector) -> Route? {
  start = Point(from.position)
  end = Point(to)
  chord = (to - from.position).length()
  semiperimeter = (start.radius + end.radius + chord) / 2.0
  (axis, is_long_way) = try transfer_plane(from, start.outward, end.outward)

  // The half angle comes from the unit vectors, which keeps it accurate near 0 and 180 degrees.
  mean_radius = (start.radius * end.radius).sqrt()
  half_cos = (start.outward + end.outward).length() / if is_long_way { -2.0 } else { 2.0 }
  half_sin = (start.outward - end.outward).length() / 2.0
  sigma = 2.0 * mean_radius * half_sin / chord
  shape = Shape { lambda: mean_radius * half_cos / semiperimeter, gap: chord / semiperimeter }

  Route { start, end, axis, is_long_way, chord, semiperimeter, sigma, shape }
}

// Converts days to the units of `Shape.time`.
fn Route.scaled_time(self, days: F64) -> F64 {
  days * (2.0 * sun_gravity / @semiperimeter).sqrt() / @semiperimeter
}

// The coast along orbit x.
fn Route.transfer(self, x: F64) -> Transfer {
  y = @shape.y(x)
  gamma = (sun_gravity * @semiperimeter / 2.0).sqrt()
  rho = (@start.radius - @end.radius) / @chord
  difference = @shape.lambda * y - x
  sum = @shape.lambda * y + x
  momentum = gamma * @sigma * (y + @shape.lambda * x)

  Transfer {
    start: @state_at(@start, gamma * (difference - rho * sum), momentum),
    end: @state_at(@end, -gamma * (difference + rho * sum), momentum),
    is_long_way: @is_long_way,
  }
}

// `radial` and `momentum` are the speeds away from the sun and around it, each times the radius.
fn Route.state_at(self, point: Point, radial: F64, momentum: F64) -> State {
  velocity = (point.outward * radial + @axis.cross(point.outward) * momentum) / point.radius
  State { position: point.position, velocity }
}

// Returns the unit axis that the transfer turns about, and whether it turns more than 180 degrees.
fn transfer_plane(from: State, outward1: Vector, outward2: Vector) -> (Vector, Bool)? {
  own_axis = from.position.cross(from.velocity)
  normal = outward1.cross(outward2)
  sine = normal.length()

  // Points in line with the sun, as in a Hohmann transfer, fix no plane. The planet's own will do.
  if sine < 1e-9 { return (try own_axis.normalize(), false) }

  // At right angles to the planet's plane, this product is only rounding, and we go the short way.
  is_short_way = normal.dot(own_axis) >= -1e-12 * own_axis.length()
  if is_short_way { (normal / sine, false) } else { (-normal / sine, true) }
}

// The triangle of the sun and the two points, without its scale. `gap` is 1 - lambda², which is
// kept because the subtraction would lose it when the points are close together.
data Shape { lambda: F64, gap: F64 }

// Finds the x whose flight time is `target`, by Newton's method. A step that would leave the
// interval known to hold the answer is replaced by bisection.
fn Shape.find_x(self, target: F64) -> F64? {
  // Only a value that has converged is ever returned.
  claim if result is some(x) { (@time(x) - target).abs() <= tolerance * target }

  var x = @first_guess(target), low = -1.0, high = F64.infinity()
  for _ in 0..max_iterations {
    time = @time(x)
    if (time - target).abs() <= tolerance * target { return x }
    if time > target { low = x } else { high = x }

    x -= (time - target) / @slope(x, time)
    if not (low < x < high) {
      x = if high.is_finite() { (low + high) / 2.0 } else { 2.0 * low + 3.0 }
    }
  }

  none
}

fn Shape.first_guess(self, target: F64) -> F64 {
  least_energy = @gap.sqrt().atan2(@lambda) + @lambda * @gap.sqrt()  // The time at x = 0.
  parabolic = 2.0 / 3.0 * (1.0 - @lambda.powi(3))                    // The time at x = 1.
  if target >= least_energy {
    (pi / (target - least_energy + pi)).pow(2.0 / 3.0) - 1.0
  } else if target >= parabolic {
    ((target / least_energy).ln() / (parabolic / least_energy).ln()).exp2() - 1.0
  } else {
    2.5 * parabolic * (parabolic - target) / (target * (1.0 - @lambda.powi(5))) + 1.0
  }
}

fn Shape.y(self, x: F64) -> F64 { (@gap + @lambda * @lambda * x * x).sqrt() }

// The flight time of orbit x, in units that depend only on the triangle's size.
fn Shape.time(self, x: F64) -> F64 {
  y = @y(x)
  eta = if @lambda * x > 0.0 { @gap / (y + @lambda * x) } else { y - @lambda * x }

  // Near a parabola the closed form is 0 / 0, and Battin's series takes over.
  s = (1.0 - @lambda - x * eta) / 2.0
  if s.abs() < 0.02 {
    return 2.0 / 3.0 * eta.powi(3) * battin_series(s) + 2.0 * @lambda * eta
  }

  energy = (1.0 - x) * (1.0 + x)
  root = energy.abs().sqrt()
  psi = if x < 1.0 { (eta * root).atan2(x * y + @lambda * energy) } else { (eta * root).asinh() }
  (psi / root - x + @lambda * y) / energy
}

// The derivative of `time` at x, given the time there.
fn Shape.slope(self, x: F64, time: F64) -> F64 {
  if (x - 1.0).abs() < 1e-6 { return 0.4 * (@lambda.powi(5) - 1.0) }
  (3.0 * time * x - 2.0 + 2.0 * @lambda.powi(3) * x / @y(x)) / ((1.0 - x) * (1.0 + x))
}

// The hypergeometric function F(3, 1; 5/2; s). Ten terms give full precision for s within 0.02.
fn battin_series(s: F64) -> F64 {
  var sum = 1.0, term = 1.0
  for n in 0..10 {
    term *= s * (F64(n) + 3.0) / (F64(n) + 2.5)
    sum += term
  }

  sum
}
