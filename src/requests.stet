// What the user asked to have searched.
import time { DayNumber }
import ./dates { Range }
import ./missions { Mission }
import ./orbits { Orbit }
import ./trips { Outcome, PlanetOnDay }

pub data Request {
  from: Orbit,
  to: Orbit,
  departures: Range,
  arrivals: Range,
  sun_limit: F64,
  mission: Mission = Mission {},
}

// The planets' orbit, if they're at the same place on the same one.
pub fn Request.shared_orbit(self) -> Orbit? {
  if @from.is_same_as(@to) { @from } else { none }
}

// What comes of one pair of days. The claims are stated in terms of this.
pub spec fn outcome(request: Request, departure: DayNumber, arrival: DayNumber) -> Outcome {
  from = PlanetOnDay(request.from, departure)
  to = PlanetOnDay(request.to, arrival)
  trips.plan(from, to, request.sun_limit, request.mission, request.shared_orbit())
}

pub fn Request.plan(self, departure: DayNumber, arrival: DayNumber) -> Outcome {
  claim identical(result, outcome(self, departure, arrival))

  trips.plan(
    PlanetOnDay(@from, departure),
    PlanetOnDay(@to, arrival),
    @sun_limit,
    @mission,
    @shared_orbit(),
  )
}
