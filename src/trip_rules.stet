// What it takes for one pair of days to be a trip, for claims to use. These go from the planets and
// the solver, and stay apart from trips.stet's code so that they can't share a slip with it.
import time { DayNumber }
import ./lambert
import ./missions { is_within_limits }
import ./requests { Request }
import ./trips { clears_sun, outcome, relative_speed }

// Whether a probe that flies these days stays with its planet.
spec fn stays(request: Request, departure: DayNumber, arrival: DayNumber) -> Bool {
  request.from.is_same_as(request.to) and F64(arrival - departure) < request.from.year()
}

// Whether the flight between these days stays with the planet or converged, clears the sun and is
// within the limits. This is stated of the planets and the solver, so that it relies on nothing in
// between, nor on what a trip says of itself.
pub spec fn is_safe(request: Request, departure: DayNumber, arrival: DayNumber) -> Bool {
  if stays(request, departure, arrival) {
    return clears_sun(request.from.closest_approach(departure, arrival), request.sun_limit)
      and is_within_limits(request.mission, 0.0, 0.0)
  }

  from = request.from.state_on(departure)
  to = request.to.state_on(arrival)
  days = F64(arrival - departure)
  lambert.solve(from, to.position, days) is some(transfer)
    and lambert.has_converged(transfer, from, to.position, days)
    and clears_sun(transfer.closest_approach(), request.sun_limit)
    and is_within_limits(
      request.mission,
      relative_speed(from, transfer.start),
      relative_speed(to, transfer.end),
    )
}

// What the burns cost for a pair of days, or none if the mission can't fly it. This goes from the
// planets, the solver and the limits, and knows nothing of `plan`.
pub spec fn burns(request: Request, departure: DayNumber, arrival: DayNumber) -> F64? {
  if arrival <= departure { return none }
  if stays(request, departure, arrival) {
    return burns_at(request, 0.0, 0.0, request.from.closest_approach(departure, arrival))
  }

  from = request.from.state_on(departure)
  to = request.to.state_on(arrival)
  transfer = lambert.solve(from, to.position, F64(arrival - departure)) else return none
  leaving = relative_speed(from, transfer.start)
  burns_at(request, leaving, relative_speed(to, transfer.end), transfer.closest_approach())
}

spec fn burns_at(request: Request, leaving: F64, arriving: F64, nearest: F64) -> F64? {
  cost = request.mission.leave.burn(leaving) + request.mission.stop.burn(arriving)
  can_fly = (leaving + arriving).is_finite()
    and cost.is_finite()
    and nearest.is_finite()
    and clears_sun(nearest, request.sun_limit)
    and is_within_limits(request.mission, leaving, arriving)
  if can_fly { cost } else { none }
}

// So wherever the other claims say "trip" and "cost", they mean one within the limits, and its
// burns.
pub proof fn a_trip_is_what_the_mission_can_fly(
  request: Request,
  departure: DayNumber,
  arrival: DayNumber,
) {
  claim match outcome(request, departure, arrival) {
    :trip(trip) => burns(request, departure, arrival) == trip.cost
    else => burns(request, departure, arrival) is none
  }
}
