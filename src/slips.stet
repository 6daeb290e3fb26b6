// Works out what's left of a listed trip if its launch slips, and its arrival day doesn't.
import ./survey { Request }
import ./trips { Outcome, Stop, Trip }

// How many days late the launch is.
pub type Slip = Int where it >= 1, "must be at least 1"

// The late day needn't be among the request's dates, so this doesn't look in the survey.
pub fn plan_late(request: Request, listed: Trip, slip: Slip) -> Outcome {
  // This comes first, since a long slip could run off the end of the calendar.
  if slip >= listed.arrival - listed.departure { return :not_later }

  from = Stop(request.from, listed.departure + slip)
  trips.plan(from, Stop(request.to, listed.arrival), request.sun_limit, request.mission)
}
