// Locates a planet on its orbit. Distances are in astronomical units (AU), and times are in days.
import math { pi, tau }
import time { DayNumber }
import vectors { Vec3 }

pub type Vector = Vec3<F64>

// The sun's gravitational parameter, in AU³ per day². It's the square of Gauss's constant.
pub const sun_gravity = 0.01720209895 * 0.01720209895

// One AU per day, in km/s.
pub const km_per_second = 149_597_870.7 / 86_400.0

pub type Axis = F64 where it > 0.0
pub type Eccentricity = F64 where 0.0 <= it < 1.0

// The classical elements of an ellipse around the sun. Angles are in degrees.
pub data Orbit {
  semi_major_axis: Axis,
  eccentricity: Eccentricity = 0.0,
  inclination: F64 = 0.0,
  ascending_node: F64 = 0.0,
  perihelion_argument: F64 = 0.0,
  mean_anomaly: F64 = 0.0,  // at the start of the day `epoch`
  epoch: DayNumber = 0,
}

// Where a body is and how it's moving, relative to the sun.
pub data State { position: Vector, velocity: Vector }

// Returns the planet's state at the start of `day`.
pub fn Orbit.state_on(self, day: DayNumber) -> State {
  a = @semi_major_axis
  e = @eccentricity
  mean_motion = (sun_gravity / a).sqrt() / a
  anomaly = eccentric_anomaly(radians(@mean_anomaly) + mean_motion * F64(day - @epoch), e)
  anomaly_rate = mean_motion / (1.0 - e * anomaly.cos())
  b = a * ((1.0 - e) * (1.0 + e)).sqrt()

  State {
    position: @in_space(a * (anomaly.cos() - e), b * anomaly.sin()),
    velocity: @in_space(-a * anomaly.sin(), b * anomaly.cos()) * anomaly_rate,
  }
}

// Turns a vector in the orbit's own plane, where x points to perihelion, into the shared frame.
fn Orbit.in_space(self, x: F64, y: F64) -> Vector {
  (along_node, across_node) = rotate(x, y, @perihelion_argument)
  (level, z) = rotate(across_node, 0.0, @inclination)
  (shared_x, shared_y) = rotate(along_node, level, @ascending_node)
  Vec3 { x: shared_x, y: shared_y, z }
}

fn rotate(x: F64, y: F64, degrees: F64) -> (F64, F64) {
  angle = radians(degrees)
  (x * angle.cos() - y * angle.sin(), x * angle.sin() + y * angle.cos())
}

// Whole turns come off first, while that's still exact.
fn radians(degrees: F64) -> F64 { degrees.floor_mod(360.0).to_radians() }

// Solves Kepler's equation, M = E - e sin E, for an E between -pi and pi.
fn eccentric_anomaly(mean_anomaly: F64, e: Eccentricity) -> F64 {
  signed = (mean_anomaly + pi).floor_mod(tau) - pi
  target = signed.abs()

  // The equation is convex from 0 to pi. So from a start above the root, Newton's method descends
  // to it for any eccentricity, and has finished when it stops descending.
  var anomaly = min(target + e, pi)
  loop {
    decreases anomaly.ordered_bits()

    next = anomaly - (anomaly - e * anomaly.sin() - target) / (1.0 - e * anomaly.cos())
    if not (next < anomaly) { return anomaly.copysign(signed) }
    anomaly = next
  }
}
