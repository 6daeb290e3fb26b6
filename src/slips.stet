// Works out what's left of a listed trip if its launch slips, and its arrival day doesn't.
import ./requests { Request }
import ./trip_rules { burns, is_safe }
import ./trips { Outcome, Trip }

// How many days late the launch is.
pub type Slip = Int where it >= 1, "must be at least 1"

// The late day needn't be among the request's dates, so this doesn't look in the survey.
pub fn plan_late(request: Request, listed: Trip, slip: Slip) -> Outcome {
  claim (result is :not_later) == (listed.departure + slip >= listed.arrival)
  claim if result is :trip(late) {
    late.departure == listed.departure + slip and late.arrival == listed.arrival
  }

  // There's a late trip exactly when the mission can fly those two days, and it costs their burns.
  claim if listed.departure + slip < listed.arrival {
    cost = burns(request, listed.departure + slip, listed.arrival)
    if result is :trip(late) { cost == late.cost } else { cost is none }
  }

  // This comes first, since a long slip could run off the end of the calendar.
  if slip >= listed.arrival - listed.departure { return :not_later }

  trips.plan(request, listed.departure + slip, listed.arrival)
}

// No slip gets round the rules for a listed trip.
pub proof fn a_late_trip_is_safe_to_fly(request: Request, listed: Trip, slip: Slip) {
  claim if plan_late(request, listed, slip) is :trip(late) {
    late.departure < late.arrival and is_safe(request, late.departure, late.arrival)
  }
}
