// Decides whether the transfer between two days is a trip that we could recommend, and its cost.
import time { DayNumber }
import ./lambert
import ./missions { is_within_limits }
import ./orbits { Orbit, State, km_per_second }
import ./requests { Request }

// A closest approach may be off in its last digits, to either side. So that a trip exactly at the
// sun limit is always allowed, it need only reach this much of the limit.
const sun_limit_share = 0.9999999999

// A planet on one day, at either end of a trip.
pub data PlanetOnDay { day: DayNumber, state: State }

pub fn PlanetOnDay.new(orbit: Orbit, day: DayNumber) -> PlanetOnDay {
  claim result.day == day and identical(result.state, orbit.state_on(day))

  PlanetOnDay { day, state: orbit.state_on(day) }
}

// The flight from one planet to another, whatever the mission. Its speeds are relative to the
// planets.
pub data Coast { departure_speed: F64, arrival_speed: F64, closest_approach: F64 }

// Plans the trips of one request. Telling whether its planets are the same is slow, so it keeps
// the answer for all the pairs of days that it's given.
pub type Planner { pub readonly request: Request, is_one_planet: Bool }
  claim @is_one_planet == @request.from.is_same_as(@request.to)

pub fn Planner.new(request: Request) -> Planner {
  claim identical(result.request, request)

  Planner { request, is_one_planet: request.from.is_same_as(request.to) }
}

// Returns none if the transfer doesn't converge.
pub fn Planner.coast(self, from: PlanetOnDay, to: PlanetOnDay) -> Coast? {
  claim if @request.from.is_same_as(@request.to) and F64(to.day - from.day) < @request.from.year() {
    result is some(stay)
      and identical(stay.departure_speed, 0.0)
      and identical(stay.arrival_speed, 0.0)
      and identical(stay.closest_approach, @request.from.closest_approach(from.day, to.day))
  } else if lambert.solve(from.state, to.state.position, F64(to.day - from.day)) is some(found) {
    result is some(flown)
      and identical(flown.departure_speed, relative_speed(from.state, found.start))
      and identical(flown.arrival_speed, relative_speed(to.state, found.end))
      and identical(flown.closest_approach, found.closest_approach())
  } else {
    result is none
  }

  // The solver would find the planet's own orbit too, but only to within rounding.
  days = F64(to.day - from.day)
  if @is_one_planet and days < @request.from.year() {
    closest_approach = @request.from.closest_approach(from.day, to.day)
    return Coast { departure_speed: 0.0, arrival_speed: 0.0, closest_approach }
  }

  transfer = try lambert.solve(from.state, to.state.position, days)
  Coast {
    departure_speed: (transfer.start.velocity - from.state.velocity).length() * km_per_second,
    arrival_speed: (transfer.end.velocity - to.state.velocity).length() * km_per_second,
    closest_approach: transfer.closest_approach(),
  }
}

// A coast that keeps clear of the sun and is within the mission's limits. Only a Planner can make
// one. Its speeds are relative to the planets, and its burns are what the mission pays for them,
// all in km/s.
pub type Trip {
  pub readonly departure: DayNumber,
  pub readonly arrival: DayNumber,
  pub readonly departure_speed: F64,
  pub readonly arrival_speed: F64,
  pub readonly leave_burn: F64,
  pub readonly stop_burn: F64,
  pub readonly cost: F64,
  pub readonly closest_approach: F64,
}
  claim @departure < @arrival
  claim @cost.is_finite() and @cost == @leave_burn + @stop_burn

pub fn Trip.is_within(self, budget: F64) -> Bool {
  claim result == (@leave_burn + @stop_burn <= budget)

  @cost <= budget
}

pub type Outcome = trip(Trip) | over_limit | too_near_sun | unsolved | not_later

pub fn Outcome.as_trip(self) -> Trip? {
  if self is :trip(trip) { trip } else { none }
}

// `from` and `to` are the request's planets, so that a survey can locate each just once a day.
pub fn Planner.plan(self, from: PlanetOnDay, to: PlanetOnDay) -> Outcome {
  claim (result is :not_later) == (to.day <= from.day)
  claim if result is :trip(trip) {
    trip.departure == from.day
      and trip.arrival == to.day
      and clears_sun(trip.closest_approach, @request.sun_limit)
      and is_within_limits(@request.mission, trip.departure_speed, trip.arrival_speed)
  }

  // A trip stands for a coast that was really found, and has its figures.
  claim if result is :trip(trip) {
    @coast(from, to) is some(found)
      and found.closest_approach == trip.closest_approach
      and found.departure_speed == trip.departure_speed
      and found.arrival_speed == trip.arrival_speed
      and @request.mission.leave.burn(found.departure_speed) == trip.leave_burn
      and @request.mission.stop.burn(found.arrival_speed) == trip.stop_burn
  }

  // The sun is blamed only for a coast that really is too near it.
  claim if result is :too_near_sun {
    @coast(from, to) is some(found) and not clears_sun(found.closest_approach, @request.sun_limit)
  }

  // A limit is blamed only for a coast that really is over it, and isn't too near the sun.
  claim if result is :over_limit {
    @coast(from, to) is some(found)
      and clears_sun(found.closest_approach, @request.sun_limit)
      and not is_within_limits(@request.mission, found.departure_speed, found.arrival_speed)
  }

  // A coast that was found is never thrown away as unsolved, unless its figures overflow.
  claim if result is :unsolved and @coast(from, to) is some(found) {
    burns = @request.mission.leave.burn(found.departure_speed)
      + @request.mission.stop.burn(found.arrival_speed)
    not ((found.departure_speed + found.arrival_speed).is_finite()
      and burns.is_finite()
      and found.closest_approach.is_finite())
  }

  if to.day <= from.day { return :not_later }
  Coast { departure_speed, arrival_speed, closest_approach } =
    @coast(from, to) else return :unsolved
  if not (departure_speed + arrival_speed).is_finite() { return :unsolved }

  leave_burn = @request.mission.leave.burn(departure_speed)
  stop_burn = @request.mission.stop.burn(arrival_speed)
  cost = leave_burn + stop_burn
  if not (cost.is_finite() and closest_approach.is_finite()) { return :unsolved }
  if not (closest_approach >= @request.sun_limit * sun_limit_share) { return :too_near_sun }
  if not @request.mission.allows(departure_speed, arrival_speed) { return :over_limit }

  :trip(Trip {
    departure: from.day,
    arrival: to.day,
    departure_speed,
    arrival_speed,
    leave_burn,
    stop_burn,
    cost,
    closest_approach,
  })
}

// What comes of one pair of days. The claims are stated in terms of this.
pub spec fn outcome(request: Request, departure: DayNumber, arrival: DayNumber) -> Outcome {
  Planner(request).plan(PlanetOnDay(request.from, departure), PlanetOnDay(request.to, arrival))
}

// Plans a single pair of days, which needn't be among the request's dates.
pub fn plan(request: Request, departure: DayNumber, arrival: DayNumber) -> Outcome {
  claim identical(result, outcome(request, departure, arrival))

  Planner(request).plan(PlanetOnDay(request.from, departure), PlanetOnDay(request.to, arrival))
}

// Whether `distance` is at least the limit, to one part in 10¹⁰. That figure is written out, so
// that changing `sun_limit_share` breaks the proof.
pub spec fn clears_sun(distance: F64, sun_limit: F64) -> Bool {
  distance >= sun_limit * 0.9999999999
}

// The probe's speed relative to the planet, in km/s.
pub spec fn relative_speed(planet: State, probe: State) -> F64 {
  (probe.velocity - planet.velocity).length() * km_per_second
}
