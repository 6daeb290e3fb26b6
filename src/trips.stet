// Decides whether the transfer between two days is a trip that we could recommend, and its cost.
import time { DayNumber }
import ./lambert
import ./missions { Mission, is_within_limits }
import ./orbits { Orbit, State, km_per_second }

// A closest approach may be off in its last digits, to either side. So that a trip exactly at the
// sun limit is always allowed, it need only reach this much of the limit.
const sun_limit_share = 0.9999999999

// A trip ties with the cheapest if it costs at most this much more, in km/s.
const tie_allowance = 1e-9

// A planet on one day.
pub data Stop { day: DayNumber, state: State }

pub fn Stop.new(orbit: Orbit, day: DayNumber) -> Stop {
  claim result.day == day and identical(result.state, orbit.state_on(day))

  Stop { day, state: orbit.state_on(day) }
}

// A transfer that converged, keeps clear of the sun and is within the mission's limits. Only `plan`
// can make one. Its speeds are relative to the planets, and its burns are what the mission pays for
// them, all in km/s.
pub type Trip {
  pub readonly departure: DayNumber,
  pub readonly arrival: DayNumber,
  pub readonly departure_speed: F64,
  pub readonly arrival_speed: F64,
  pub readonly leave_burn: F64,
  pub readonly stop_burn: F64,
  pub readonly cost: F64,
  pub readonly closest_approach: F64,
}
  claim @departure < @arrival
  claim @cost.is_finite() and @cost == @leave_burn + @stop_burn

pub fn Trip.is_within(self, budget: F64) -> Bool {
  claim result == (@leave_burn + @stop_burn <= budget)

  @cost <= budget
}

// Close costs subtract exactly, where adding the allowance to one of them would round.
pub fn Trip.ties_with(self, cheapest: Trip) -> Bool {
  claim result == (@cost - cheapest.cost <= 1e-9)

  @cost - cheapest.cost <= tie_allowance
}

// Rounding keeps differences in order, so a tie survives when its two costs come closer.
pub proof fn closer_costs_tie(trip: Trip, cheapest: Trip, no_dearer: Trip, no_cheaper: Trip) {
  claim if trip.ties_with(cheapest)
      and no_dearer.cost <= trip.cost
      and cheapest.cost <= no_cheaper.cost {
    no_dearer.ties_with(no_cheaper)
  }

  prove if trip.ties_with(cheapest) and no_dearer.cost <= trip.cost {
    no_dearer.ties_with(cheapest)
  }
}

pub type Outcome = trip(Trip) | over_limit | too_near_sun | unsolved | not_later

// `sun_limit` is the nearest that the probe may come to the sun's center, in AU.
pub fn plan(from: Stop, to: Stop, sun_limit: F64, mission: Mission = Mission {}) -> Outcome {
  claim (result is :not_later) == (to.day <= from.day)
  claim if result is :trip(trip) {
    trip.departure == from.day
      and trip.arrival == to.day
      and clears_sun(trip.closest_approach, sun_limit)
      and is_within_limits(mission, trip.departure_speed, trip.arrival_speed)
  }

  // A trip stands for a transfer that the solver really found, and has that transfer's figures.
  claim if result is :trip(trip) {
    lambert.solve(from.state, to.state.position, F64(to.day - from.day)) is some(found)
      and found.closest_approach() == trip.closest_approach
      and speed_change(from.state, found.start) == trip.departure_speed
      and speed_change(to.state, found.end) == trip.arrival_speed
      and mission.leave.burn(speed_change(from.state, found.start)) == trip.leave_burn
      and mission.stop.burn(speed_change(to.state, found.end)) == trip.stop_burn
  }

  // The sun is blamed only for a transfer that really is too near it.
  claim if result is :too_near_sun {
    lambert.solve(from.state, to.state.position, F64(to.day - from.day)) is some(found)
      and not clears_sun(found.closest_approach(), sun_limit)
  }

  // A limit is blamed only for a transfer that really is over it, and isn't too near the sun.
  claim if result is :over_limit {
    lambert.solve(from.state, to.state.position, F64(to.day - from.day)) is some(found)
      and clears_sun(found.closest_approach(), sun_limit)
      and not is_within_limits(
        mission,
        speed_change(from.state, found.start),
        speed_change(to.state, found.end),
      )
  }

  // A transfer that the solver found is never thrown away as unsolved, unless its figures overflow.
  claim if result is :unsolved {
    if lambert.solve(from.state, to.state.position, F64(to.day - from.day)) is some(found) {
      leaving = speed_change(from.state, found.start)
      arriving = speed_change(to.state, found.end)
      burns = mission.leave.burn(leaving) + mission.stop.burn(arriving)
      not ((leaving + arriving).is_finite()
        and burns.is_finite()
        and found.closest_approach().is_finite())
    }
  }

  if to.day <= from.day { return :not_later }
  days = F64(to.day - from.day)
  transfer = lambert.solve(from.state, to.state.position, days) else return :unsolved

  departure_speed = (transfer.start.velocity - from.state.velocity).length() * km_per_second
  arrival_speed = (transfer.end.velocity - to.state.velocity).length() * km_per_second
  if not (departure_speed + arrival_speed).is_finite() { return :unsolved }

  leave_burn = mission.leave.burn(departure_speed)
  stop_burn = mission.stop.burn(arrival_speed)
  cost = leave_burn + stop_burn
  closest_approach = transfer.closest_approach()
  if not (cost.is_finite() and closest_approach.is_finite()) { return :unsolved }
  if not (closest_approach >= sun_limit * sun_limit_share) { return :too_near_sun }
  if not mission.allows(departure_speed, arrival_speed) { return :over_limit }

  :trip(Trip {
    departure: from.day,
    arrival: to.day,
    departure_speed,
    arrival_speed,
    leave_burn,
    stop_burn,
    cost,
    closest_approach,
  })
}

// Whether `distance` is at least the limit, to one part in 10¹⁰. That figure is written out, so
// that changing `sun_limit_share` breaks the proof.
pub spec fn clears_sun(distance: F64, sun_limit: F64) -> Bool {
  distance >= sun_limit * 0.9999999999
}

// The probe's speed relative to the planet, in km/s.
pub spec fn speed_change(planet: State, probe: State) -> F64 {
  (probe.velocity - planet.velocity).length() * km_per_second
}
