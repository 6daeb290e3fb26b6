// The command: reads the arguments, runs the search and prints what it found.
import cli
import io
import system
import ./cost_map
import ./dates { Range }
import ./missions { End, Heights, Mission, is_orbit }
import ./mistakes { Mistake }
import ./planets { Planet }
import ./report
import ./requests { Request }
import ./slips { Slip }
import ./survey { Survey }
import ./windows

type Amount = F64 where it >= 0.0, "can't be negative"
type SunLimit = F64 where it >= 0.00465, "must be at least 0.00465, the sun's radius in AU"

// Finds the days on which a probe can afford to leave one planet for another.
// FROM and TO are each a name, from mercury to neptune, or orbital elements, as in
// a=1.52,e=0.09,i=1.85,node=49.6,peri=286.5,anomaly=19.1,epoch=2000-01-01 (AU and degrees).
// For an orbit round such a planet, add its gm and radius (km^3/s^2 and km).
data Options {
  from: Text,
  to: Text,
  dates: Range,                // the days to try, as in 2028-09-01..2030-03-01
  arrive: Range?,              // the days to try for arrival, if they differ from --dates
  budget: Amount,              // the most that leaving and stopping may cost together, in km/s
  sun_limit: SunLimit = 0.25,  // the nearest that the probe may come to the sun, in AU
  leave_from: Amount?,         // start in a circular orbit this high above FROM's surface
  stop_in: Heights?,           // end in an orbit this low and high above TO's surface, in km
  flyby: Bool,                 // fly past TO, or enter directly, with no burn to stop
  max_c3: Amount?,             // the launcher's limit on C3, the square of the departure speed
  max_arrival_speed: Amount?,  // the limit on the arrival speed, relative to TO
  slip: Slip?,                 // say what each window's trip costs if it leaves this many days late
} where not flyby or stop_in is none, "--flyby can't be used with --stop-in"

Options is cli.Cli {
  from as "FROM",
  to as "TO",
  dates as "--dates FIRST..LAST",
  arrive as "--arrive FIRST..LAST",
  budget as "--budget KM_PER_S",
  sun_limit as "--sun-limit AU",
  leave_from as "--leave-from KM",
  stop_in as "--stop-in LOW..HIGH",
  max_c3 as "--max-c3 KM2_PER_S2",
  max_arrival_speed as "--max-arrival-speed KM_PER_S",
  slip as "--slip DAYS"
}

fn read_planet(operand: Str, text: Str) -> Planet {
  planets.parse(text) catch e { fail e.in_argument(operand) }
}

fn read_end(option: Str, planet: Planet, orbit: Heights?) -> End {
  heights = orbit else return :matched
  missions.orbit_round(planet, heights) catch e { fail e.in_argument(option) }
}

fn read_mission(options: Options, from: Planet, to: Planet) -> Mission {
  claim if succeeds { is_mission(result, options, from, to) }

  circle = options.leave_from.map(height => Heights { low: height, high: height })
  Mission {
    leave: read_end("--leave-from", from, circle),
    stop: if options.flyby { :flyby } else { read_end("--stop-in", to, options.stop_in) },
    max_c3: options.max_c3,
    max_arrival_speed: options.max_arrival_speed,
  }
}

fn read_request(options: Options) -> Request {
  claim if succeeds { is_asked_for(result, options) }

  arrivals = options.arrive else options.dates
  if not has_later_day(arrivals, options.dates) {
    fail Mistake { message: "no arrival day comes after a departure day" }
  }

  from = read_planet("FROM", options.from)
  to = read_planet("TO", options.to)
  Request {
    from: from.orbit,
    to: to.orbit,
    departures: options.dates,
    arrivals,
    sun_limit: options.sun_limit,
    mission: read_mission(options, from, to),
  }
}

fn has_later_day(arrivals: Range, departures: Range) -> Bool {
  // Dates are refused only if no pair of them could be a trip.
  claim result == any departure in departures.first..departures.last + 1 {
    any arrival in arrivals.first..arrivals.last + 1 { departure < arrival }
  }

  departures.first < arrivals.last
}

spec fn is_asked_for(request: Request, options: Options) -> Bool {
  request.departures == options.dates
    and request.arrivals == (options.arrive else options.dates)
    and identical(request.sun_limit, options.sun_limit)
    and planets.parse(options.from) returns from
    and planets.parse(options.to) returns to
    and identical(request.from, from.orbit)
    and identical(request.to, to.orbit)
    and is_mission(request.mission, options, from, to)
}

spec fn is_mission(mission: Mission, options: Options, from: Planet, to: Planet) -> Bool {
  leaves_as_asked = if options.leave_from is some(height) {
    is_orbit(mission.leave, from, Heights { low: height, high: height })
  } else {
    mission.leave is :matched
  }

  stops_as_asked = if options.stop_in is some(heights) {
    is_orbit(mission.stop, to, heights)
  } else if options.flyby {
    mission.stop is :flyby
  } else {
    mission.stop is :matched
  }

  leaves_as_asked
    and stops_as_asked
    and mission.max_c3 == options.max_c3
    and mission.max_arrival_speed == options.max_arrival_speed
}

fn main() -> u8 {
  // The list is of the windows for the user's own planets, dates, sun limit, mission and budget.
  // The slip is passed on as it was given, and has no part in finding them.
  claim before report.window_list(searched, listed, budget, slip) {
    any cli.read<Options>(_, _, _, _, _) returned given {
      is_asked_for(searched.request, given)
        and identical(budget, given.budget)
        and slip == given.slip
        and identical(listed, windows.find(searched, given.budget))
    }
  }

  // A print to the console ends the program with 101 if it's lost, even one that a library makes.
  claim Console.print never called, Console.line never called

  options = cli.read<Options>("launch-windows", prints_help: false) catch e {
    if e.reason is not :help { return cli.report(e) }
    return print(e.help.map(line => "{line.unquoted()}\n").join(""))
  }

  request = read_request(options) catch e {
    return io.report(2, "launch-windows: {system.unquoted_line(e.message)}")
  }

  surveyed = Survey(request, cost_map.days_per_row(request.arrivals))
  found = windows.find(surveyed, options.budget)
  map = cost_map.draw(surveyed, found, options.budget)
  list = report.window_list(surveyed, found, options.budget, options.slip)
  print("{map}{report.unsolved_note(surveyed)}\n{list}")
}

// Returns the exit code.
fn print(output: Str) -> u8 {
  io.write_stdout(output) catch e {
    return io.report(1, "launch-windows: the output is incomplete: {e}")
  }

  0
}
