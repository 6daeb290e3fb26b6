// What a mission does at each planet, the burn that it takes, and the mission's limits. Distances
// are in km, and speeds are in km/s.
import ./orbits { km_per_au }
import ./mistakes { Mistake }
import ./planets { Planet, Positive }

// The sun's GM in km³/s², to the digits that the rule for a sphere of influence uses.
const sun_gm = 1.327e11

// An orbit's least and greatest heights above the surface.
pub data Heights { low: F64, high: F64 } where 0.0 <= low <= high

pub Heights is Shown {
  fn text(self) -> Text { "{@low}..{@high}" }
}

pub Heights is FromText {
  misfit = "must be a height of at least 0 km, or two in order, as in 400..33000"

  fn read(text: Str) -> Heights? {
    (start, end) = text.cut_text("..")
    low = try start.to_float()
    high = try (end else start).to_float()
    if 0.0 <= low <= high { Heights { low, high } } else { none }
  }
}

// One end of a trip. With no orbit and no flyby, the probe just matches the planet's velocity.
pub type End = matched | flyby | orbit(gm: Positive, radius: Positive, heights: Heights)

pub data Mission {
  leave: End = :matched,
  stop: End = :matched,
  max_c3: F64? = none,
  max_arrival_speed: F64? = none,
}

// Whether the user said nothing about the mission.
pub fn Mission.is_plain(self) -> Bool { self == Mission {} }

pub fn Mission.has_limit(self) -> Bool { @max_c3 is not none or @max_arrival_speed is not none }

// Whether a transfer keeps to both limits. Its speeds are relative to the planets.
pub fn Mission.allows(self, departure_speed: F64, arrival_speed: F64) -> Bool {
  claim result == is_within_limits(self, departure_speed, arrival_speed)

  if @max_c3 is some(limit) and not (c3(departure_speed) <= limit) { return false }
  if @max_arrival_speed is some(limit) and not (arrival_speed <= limit) { return false }
  true
}

// This doesn't call `c3`, so that it can't share a slip with the code.
pub spec fn is_within_limits(mission: Mission, departure_speed: F64, arrival_speed: F64) -> Bool {
  (if mission.max_c3 is some(limit) { departure_speed * departure_speed <= limit })
    and (if mission.max_arrival_speed is some(limit) { arrival_speed <= limit })
}

// The launch energy, in km²/s².
pub fn c3(departure_speed: F64) -> F64 { departure_speed * departure_speed }

// The change in speed at this end, for a transfer whose speed relative to the planet is `speed`.
pub fn End.burn(self, speed: F64) -> F64 {
  claim if self is :matched { identical(result, speed) }
  claim if self is :flyby { result == 0.0 }

  match self {
    :matched => speed
    :flyby => 0.0
    :orbit(gm, radius, heights) =>
      orbit_burn(speed, gm, radius + heights.low, radius + heights.high)
  }
}

// The burn between a hyperbola and an orbit that runs from `near` to `far` from the planet's
// center. Both speeds at the low point come from one escape speed, so that rounding can't reverse
// them.
fn orbit_burn(speed: F64, gm: F64, near: F64, far: F64) -> F64 {
  escape_squared = 2.0 * gm / near
  (speed * speed + escape_squared).sqrt() - (escape_squared * (far / (near + far))).sqrt()
}

// Fails if the planet can't hold an orbit at these heights, or lacks the figures to tell.
pub fn orbit_round(planet: Planet, heights: Heights) -> End {
  claim if succeeds { is_orbit(result, planet, heights) }

  (some(gm), some(radius)) = (planet.gm, planet.radius)
    else fail Mistake { message: "an orbit needs both gm and radius among the planet's elements" }

  sphere_of_influence = planet.orbit.semi_major_axis * km_per_au * (gm / sun_gm).pow(0.4)
  greatest = sphere_of_influence - radius
  if heights.high <= greatest { return :orbit(gm, radius, heights) }

  allowed = if greatest >= 0.0 {
    "The greatest height allowed is {round_down(greatest)} km"
  } else {
    "So does its surface, and no height is allowed"
  }

  fail Mistake { message: "the orbit reaches beyond the planet's sphere of influence. {allowed}" }
}

// Whether `end` is an orbit round this planet, at these heights.
pub spec fn is_orbit(end: End, planet: Planet, heights: Heights) -> Bool {
  end is :orbit(gm, radius, kept)
    and planet.gm == gm
    and planet.radius == radius
    and kept == heights
}

// Rounds a height down to 1 m. The product is itself rounded, so `floor` could be a step off either
// way.
fn round_down(height: F64) -> F64 {
  claim if height >= 0.0 { result <= height }

  meters = (height * 1000.0).round()
  if meters / 1000.0 <= height { return meters / 1000.0 }
  min((meters - 1.0) / 1000.0, height)  // Subtracting 1 is lost on a huge number.
}
