// Locates a planet on its orbit. Distances are in astronomical units (AU), and times are in days.
import math { pi, tau }
import time { DayNumber }
import vectors { Vec3 }

pub type Vector = Vec3<F64>

// The sun's gravitational parameter, in AU³ per day². It's the square of Gauss's constant.
pub const sun_gravity = 0.01720209895 * 0.01720209895

pub const km_per_au = 149_597_870.7

// One AU per day, in km/s.
pub const km_per_second = km_per_au / 86_400.0

pub type Axis = F64 where it > 0.0

// With more nines than this, a float keeps too few digits of 1 - e to place the perihelion.
pub type Eccentricity = F64 where 0.0 <= it <= 0.9999999999

// The classical elements of an ellipse around the sun. Angles are in degrees.
pub data Orbit {
  semi_major_axis: Axis,
  eccentricity: Eccentricity = 0.0,
  inclination: F64 = 0.0,
  ascending_node: F64 = 0.0,
  perihelion_argument: F64 = 0.0,
  mean_anomaly: F64 = 0.0,  // at the start of the day `epoch`
  epoch: DayNumber = 0,
}

// Where a body is and how it's moving, relative to the sun.
pub data State { position: Vector, velocity: Vector }

// Returns the planet's state at the start of `day`.
//
// Near the perihelion of a nearly open orbit, the anomalies are tiny, and e and cos E are both
// close to 1. The textbook's formulas lose their digits there, so these are rearranged.
pub fn Orbit.state_on(self, day: DayNumber) -> State {
  a = @semi_major_axis
  e = @eccentricity
  anomaly = eccentric_anomaly(@mean_anomaly_on(day), e)
  anomaly_rate = @mean_motion() / relative_distance(anomaly, e)
  b = a * ((1.0 - e) * (1.0 + e)).sqrt()

  State {
    position: @in_space(a * ((1.0 - e) - one_minus_cos(anomaly)), b * anomaly.sin()),
    velocity: @in_space(-a * anomaly.sin(), b * anomaly.cos()) * anomaly_rate,
  }
}

// The days that one turn takes.
pub fn Orbit.year(self) -> F64 { tau / @mean_motion() }

// The planet's least distance from the sun between the starts of these two days.
pub fn Orbit.closest_approach(self, first: DayNumber, last: DayNumber) -> F64 {
  start = within_half_turn(@mean_anomaly_on(first), tau)
  to_perihelion = if start <= 0.0 { -start } else { tau - start }
  if @mean_motion() * F64(last - first) >= to_perihelion {
    return @semi_major_axis * (1.0 - @eccentricity)
  }

  min(@distance_on(first), @distance_on(last))
}

// Whether both are at the same place on the same ellipse, which many lists of elements can
// describe.
pub fn Orbit.is_same_as(self, other: Orbit) -> Bool {
  if @semi_major_axis != other.semi_major_axis { return false }
  if @eccentricity != other.eccentricity { return false }

  // The opposite tilt gives the same plane, if it's about the opposite node.
  is_flipped = not cancel_out([@inclination, -other.inclination])
  if is_flipped and not cancel_out([@inclination, other.inclination]) { return false }
  flip = if is_flipped { 180.0 } else { 0.0 }

  // Each of these lists adds up to the difference in one angle.
  drift = (@mean_motion() * F64(other.epoch - @epoch)).to_degrees()
  var node: List<F64> = [@ascending_node, -other.ascending_node, flip]
  var perihelion: List<F64> = [@perihelion_argument, -other.perihelion_argument, flip]
  var anomaly: List<F64> = [@mean_anomaly, -other.mean_anomaly, drift]

  // An orbit with no tilt has no node, and a circle has no perihelion. Only the sums count then.
  tilt = within_half_turn(@inclination, 360.0).abs()
  if tilt == 0.0 or tilt == 180.0 {
    for angle in replace(edit node, []) {
      perihelion.push(if tilt == 0.0 { angle } else { -angle })
    }
  }

  if @eccentricity == 0.0 { anomaly.append(replace(edit perihelion, [])) }
  cancel_out(node) and cancel_out(perihelion) and cancel_out(anomaly)
}

// Whether these angles add up to whole turns, to 15 digits. A fixed allowance wouldn't do, since a
// comet can cross the planets' orbits in 10⁻¹² degrees of anomaly.
fn cancel_out(degrees: [F64]) -> Bool {
  var sum = 0.0, size = 0.0
  for angle in degrees {
    rest = within_half_turn(angle, 360.0)
    sum += rest

    // The allowance follows the rounding in each angle. A fraction, such as 360.1, was rounded at
    // its full size when it was read, and keeps that error once its turns are off. A whole number
    // is taken as exact, so only its rest counts. Otherwise 10¹² whole turns would excuse a third
    // of a degree, and even one would make two comets on the same path count as one.
    size += if angle == angle.round() { rest.abs() } else { angle.abs() }
  }

  within_half_turn(sum, 360.0).abs() <= 1e-15 * size
}

// In radians per day.
fn Orbit.mean_motion(self) -> F64 { (sun_gravity / @semi_major_axis).sqrt() / @semi_major_axis }

fn Orbit.mean_anomaly_on(self, day: DayNumber) -> F64 {
  radians(@mean_anomaly) + @mean_motion() * F64(day - @epoch)
}

fn Orbit.distance_on(self, day: DayNumber) -> F64 {
  anomaly = eccentric_anomaly(@mean_anomaly_on(day), @eccentricity)
  @semi_major_axis * relative_distance(anomaly, @eccentricity)
}

// Turns a vector in the orbit's own plane, where x points to perihelion, into the shared frame.
fn Orbit.in_space(self, x: F64, y: F64) -> Vector {
  (along_node, across_node) = rotate(x, y, @perihelion_argument)
  (level, z) = rotate(across_node, 0.0, @inclination)
  (shared_x, shared_y) = rotate(along_node, level, @ascending_node)
  Vec3 { x: shared_x, y: shared_y, z }
}

fn rotate(x: F64, y: F64, degrees: F64) -> (F64, F64) {
  angle = radians(degrees)
  (x * angle.cos() - y * angle.sin(), x * angle.sin() + y * angle.cos())
}

// Whole turns come off first, while that's still exact.
fn radians(degrees: F64) -> F64 { within_half_turn(degrees, 360.0).to_radians() }

// Takes off whole turns. A small angle is left alone, since adding a turn would round it away.
fn within_half_turn(angle: F64, turn: F64) -> F64 {
  if angle.abs() <= turn / 2.0 { return angle }
  rest = angle.floor_mod(turn)
  if rest > turn / 2.0 { rest - turn } else { rest }
}

// Solves Kepler's equation, M = E - e sin E, for an E between -pi and pi.
fn eccentric_anomaly(mean_anomaly: F64, e: Eccentricity) -> F64 {
  signed = within_half_turn(mean_anomaly, tau)
  target = signed.abs()

  // The equation is convex from 0 to pi. So from a start above the root, Newton's method descends
  // to it for any eccentricity, and has finished when it stops descending.
  var anomaly = min(target + e, pi)
  loop {
    decreases anomaly.ordered_bits()

    mean = (1.0 - e) * anomaly + e * angle_minus_sin(anomaly)
    next = anomaly - (mean - target) / relative_distance(anomaly, e)
    if not (next < anomaly) { return anomaly.copysign(signed) }
    anomaly = next
  }
}

// The distance from the sun over the semi-major axis, which is 1 - e cos E.
fn relative_distance(anomaly: F64, e: Eccentricity) -> F64 {
  (1.0 - e) + e * one_minus_cos(anomaly)
}

fn one_minus_cos(angle: F64) -> F64 { 2.0 * (angle / 2.0).sin().powi(2) }

// For a small angle, three terms of the series are more exact than the subtraction.
fn angle_minus_sin(angle: F64) -> F64 {
  if angle.abs() > 0.03 { return angle - angle.sin() }
  angle.powi(3) / 6.0 - angle.powi(5) / 120.0 + angle.powi(7) / 5040.0
}
