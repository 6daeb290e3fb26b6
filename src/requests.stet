// What the user asked to have searched.
import ./dates { Range }
import ./missions { Mission }
import ./orbits { Orbit }

pub data Request {
  from: Orbit,
  to: Orbit,
  departures: Range,
  arrivals: Range,
  sun_limit: F64,  // the nearest that the probe may come to the sun's center, in AU
  mission: Mission = Mission {},
}
