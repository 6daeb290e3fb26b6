// These tests run the real main on a simulated machine.
import server/scenarios { CommandResult, run_command }

fn with_tool(scene: fn()) { scenarios.run(main, autostart: false, scene) }

// What the longer searches should print.
const saved_reports = embed "../test/reports/"

fn saved_report(name: Str) -> Text {
  (_, bytes) =
    saved_reports.first_where(((file, _)) => file == "{name}.txt") else panic("no such report")
  bytes.utf8() else panic("not text")
}

fn printed(name: Str) -> CommandResult { CommandResult { stdout: saved_report(name) } }

fn refusal(message: Str) -> CommandResult {
  CommandResult { exit_code: 2, stderr: "launch-windows: {message}\n" }
}

// The table's rows, and then the warnings below its key.
fn rows_and_warnings(arguments: Str) -> Text {
  result = run_command(arguments)
  expect result.exit_code == 0
  table = result.stdout.cut_text("    Sun\n").1 else panic("no window")
  (rows, some(key)) = table.cut_text("\nLeave and Stop") else panic("no key")
  "{rows}{key.cut('\n').1 else panic("the key isn't a whole line")}"
}

// ## Searches that several subjects use

const july_2020 = "earth mars --dates 2020-07-01..2020-07-31 --arrive 2021-01-01..2021-02-01"
const summer_2020 = "earth mars --dates 2020-07-01..2020-08-31 --arrive 2021-01-22..2021-03-15"
const mars_2028 = "earth mars --dates 2028-10-01..2029-01-31 --arrive 2029-07-01..2029-12-27"

// This trip leaves at 3.705 km/s and arrives at 2.608.
const one_trip = "earth mars --dates 2020-07-25 --arrive 2021-02-15 --budget 9"

// Both are on one circle, so each day's trips are the day before's, turned about the sun. An option
// has to come before them, since `run_command` takes a leading a=1 for an environment variable.
const one_circle = "a=1 a=1,anomaly=60"
const january = "--dates 2028-01-01..2028-01-31 --arrive 2028-06-01..2028-11-26"

// ## Windows and their warnings

test "a window is listed, with a warning where the dates may have cut it short" with scenarios {
  expected = """
    1 launch window within 7 km/s, with the cheapest trip in each:

    #  Opens       Closes      Depart      Arrive      Days  Leave   Stop  Total    Sun
    1  2020-07-01  2020-07-31  2020-07-20  2021-02-01   196  3.633  2.781  6.413  1.016

    Leave and Stop are the changes in speed, in km/s. Sun is the closest approach, in AU.
    Window 1 reaches the edge of the departure dates, and may be longer.
    Window 1 reaches the edge of the arrival dates, and may be longer.
    Window 1 may have a cheaper trip just outside the arrival dates.

    """

  with_tool(() => {
    expect run_command("{july_2020} --budget 7")
      == CommandResult { stdout: "{saved_report("july_2020_map")}\n{expected}" }
  })
}

// With later arrivals, the second window stays open until 2020-09-01.
test "a window that the arrival dates close early is warned of" with scenarios {
  with_tool(() => {
    expect rows_and_warnings("earth mars --dates 2020-01-01..2021-02-20 --budget 8") == """
      1  2020-05-24  2020-06-06  2020-06-02  2021-02-20   263  5.260  2.584  7.843  0.981
      2  2020-06-12  2020-08-24  2020-07-25  2021-02-15   205  3.705  2.608  6.314  1.016
      Window 1 reaches the edge of the arrival dates, and may be longer.
      Window 1 may have a cheaper trip just outside the arrival dates.
      Window 2 reaches the edge of the arrival dates, and may be longer.

      """
  })
}

// With later arrivals, these two are one.
test "a window that the arrival dates split is warned of" with scenarios {
  dates = "--dates 2028-08-01..2029-04-30 --arrive 2029-03-01..2029-09-22"
  with_tool(() => {
    expect rows_and_warnings("earth mars {dates} --budget 7.5") == """
      1  2028-10-17  2028-12-13  2028-11-24  2029-09-21   301  3.013  2.972  5.985  0.984
      2  2028-12-16  2028-12-27  2028-12-21  2029-08-09   231  3.319  4.121  7.440  0.984
      Window 1 reaches the edge of the arrival dates, and may be longer.

      """
  })
}

// This window's affordable trips arrive from 2021-01-23 to 2021-03-14.
test "either edge of the arrival dates brings the warning, and a day further out doesn't"
    with scenarios {
  search = "earth mars --dates 2020-07-01..2020-08-31 --budget 6.6 --arrive"
  at_edge = each("2021-01-23..2021-03-15", "2021-01-22..2021-03-14")
  row = "1  2020-07-10  2020-08-08  2020-07-25  2021-02-15   205  3.705  2.608  6.314  1.016\n"
  with_tool(() => {
    expect rows_and_warnings("{search} {at_edge}")
      == "{row}Window 1 reaches the edge of the arrival dates, and may be longer.\n"
    expect rows_and_warnings("{search} 2021-01-22..2021-03-15") == row
  })
}

test "a window at every edge gets each warning once, in order" with scenarios {
  with_tool(() => {
    expect rows_and_warnings("earth mars --dates 2020-07-25 --arrive 2021-02-15 --budget 6.6")
      == """
        1  2020-07-25  2020-07-25  2020-07-25  2021-02-15   205  3.705  2.608  6.314  1.016
        Window 1 reaches the edge of the departure dates, and may be longer.
        Window 1 reaches the edge of the arrival dates, and may be longer.
        Window 1 may have a cheaper trip just outside the arrival dates.

        """
  })
}

test "a transfer that's too near the sun brings no warning" with scenarios {
  dates = "--dates 2027-11-01..2028-05-15 --arrive 2028-04-01..2028-09-10"
  with_tool(() => {
    expect rows_and_warnings("earth venus {dates} --budget 9 --sun-limit 0.71")
      == "1  2027-11-25  2028-04-11  2028-01-06  2028-07-21   197  4.748  3.360  8.107  0.727\n"
  })
}

test "two circles give the textbook's Hohmann transfer" with scenarios {
  dates = "--dates 2027-08-15..2027-11-15 --arrive 2028-04-01..2028-08-31"
  with_tool(() => {
    expect run_command("{dates} a=1 a=1.524,anomaly=44 --budget 6") == printed("hohmann")
  })
}

// ## Searches with no window

test "with no window, it names the least budget that opens one" with scenarios {
  with_tool(() => {
    expect run_command("{july_2020} --budget 6.413").stdout.ends_with("""
      No launch window within 6.413 km/s. These dates need 6.414 km/s.
      There may be a cheaper trip just outside the arrival dates.

      """)

    expect run_command("{july_2020} --budget 6.414").stdout.contains("1 launch window within")
  })
}

test "the budget that's named is for the burns of a trip within the limits" with scenarios {
  lander = "{summer_2020} --leave-from 200 --flyby --max-arrival-speed 2.5"
  with_tool(() => {
    expect run_command("{lander} --budget 3.8") == printed("over_budget")
    expect run_command("{lander} --budget 3.903").stdout.contains("\nNo launch window within")
    expect run_command("{lander} --budget 3.904").stdout.contains("\n1 launch window within")
  })
}

// Later arrivals cost 14.386 km/s.
test "with no window, it warns if the cheapest trip is on the last arrival day" with scenarios {
  with_tool(() => {
    expect run_command("earth jupiter --dates 2028-01-01..2029-12-31 --budget 15")
      == printed("far_jupiter")
  })
}

test "with no window, it warns if the cheapest trip is on the first arrival day" with scenarios {
  search = "earth mars --dates 2020-07-01..2020-08-31 --arrive 2021-03-15..2021-04-30"
  with_tool(() => {
    expect run_command("{search} --leave-from 200 --stop-in 400 --budget 5 --slip 3")
      == printed("late_arrivals")
  })
}

test "no budget buys a trip that's too near the sun, or unsolved" with scenarios {
  arguments = each("{july_2020} --sun-limit 1.1", "earth a=1e300 --dates 2020-07-01..2020-07-09")
  with_tool(() => {
    expect run_command("{arguments} --budget 1e300").stdout
      .ends_with("No launch window: every transfer passes too near the sun or fails to converge.\n")
  })
}

test "a search with no trip says that a limit may be why, even a limit of 0" with scenarios {
  search = "earth mars --dates 2020-07-20..2020-07-25 --arrive 2021-02-15..2021-02-18"
  limit = each("--max-c3 10", "--max-c3 0", "--max-arrival-speed 0")
  with_tool(() => {
    expect run_command("{search} {limit} --budget 7") == printed("over_limit")
  })
}

// ## Ties

test "where every day's best trip costs the same, the first day's is listed" with scenarios {
  dates = "--dates 2028-01-01..2028-12-31 --arrive 2028-06-01..2029-12-31"
  with_tool(() => {
    expect run_command("{dates} {one_circle} --budget 6") == printed("tied_year")
  })
}

// The last day's best trip arrives on the last arrival day.
test "the map, the late trip and the warnings follow the trip that wins a tie" with scenarios {
  with_tool(() => {
    expect run_command("{january} {one_circle} --budget 6 --slip 7") == printed("tied_month")
  })
}

test "with no window, a trip at the edge that loses a tie brings no warning" with scenarios {
  with_tool(() => {
    expect run_command("{january} {one_circle} --budget 3") == printed("tied_over_budget")
  })
}

// ## The sun limit

// The probe flies outward from a circle, so that it's nearest to the sun as it leaves.
fn may_leave_from(radius: Str, options: Str = "") -> Bool {
  // An option comes first, since `run_command` takes a leading a=1 for an environment variable.
  trip = "--budget 1000 a={radius} a=1,anomaly=30 --dates 2000-01-01 --arrive 2000-02-01"
  result = run_command("{trip} {options}")
  expect result.exit_code == 0
  result.stdout.contains("1 launch window within")
}

test "the sun limit is 0.25 AU, unless another is given" with scenarios {
  with_tool(() => {
    expect may_leave_from("0.25") and not may_leave_from("0.2499999")
    expect may_leave_from("0.1", "--sun-limit 0.1") and not may_leave_from("0.3", "--sun-limit 0.4")
  })
}

// Before 09-29, the affordable trips all dip inside the first planet's orbit.
test "a planet that circles at the sun limit can be left on every day of its window"
    with scenarios {
  dates = "--dates 2027-09-01..2027-10-31 --arrive 2028-05-01..2028-06-30"
  with_tool(() => {
    output = run_command("{dates} a=1 a=1.524,anomaly=44 --budget 6 --sun-limit 1").stdout
    expect output.contains("\n1 launch window within")
    expect output.contains("\n1  2027-09-29  2027-10-18  2027-10-01  2028-06-16  ")
  })
}

// The second planet is at or past half a turn, and in eight days the only way there is by the sun.
test "a dive at the sun isn't listed, however far off it starts" with scenarios {
  planets = "a=1e18 a=1e18,anomaly={each(180, 240)}"
  with_tool(() => {
    expect run_command("--dates 2020-07-01 --arrive 2020-07-09 --budget 1e300 {planets}").stdout
      .ends_with("No launch window: every transfer passes too near the sun or fails to converge.\n")
  })
}

test "a sun limit that's beyond the first planet leaves no trip" with scenarios {
  search = "earth mars --dates 2020-07-01..2020-07-10 --arrive 2021-01-01..2021-01-05"
  with_tool(() => {
    expect run_command("{search} --sun-limit 1.1 --budget 100") == printed("all_near_sun")
  })
}

// ## Unusual transfers, and ones that don't converge

// No parabola can be given, so a student comes as near to one as they like. Each of these comets
// has its perihelion at 1 AU, and near there they all fly the same path.
test "a comet that's nearly on a parabola has the same trip, however nearly" with scenarios {
  size = each("a=1e6,e=0.999999", "a=1e8,e=0.99999999", "a=1e10,e=0.9999999999")
  comet = "{size},i=10,peri=100,epoch=2027-01-01"
  with_tool(() => {
    expect run_command(
      "earth {comet} --dates 2026-12-01 --arrive 2027-02-01..2027-03-31 --budget 20"
    ).stdout.contains("2026-12-01  2027-03-01    90  9.583  6.732  16.315  0.964\n")
  })
}

// These two planets are mirror images, one above the first planet's plane and one below it.
test "a transfer over either of the sun's poles goes the short way round" with scenarios {
  place = each("anomaly=60", "node=180,anomaly=240")
  to = "a=1.5,i=90,{place},epoch=2000-06-01"
  with_tool(() => {
    output = run_command("--dates 2000-01-01 --arrive 2000-06-01 --budget 60 a=1 {to}").stdout
    expect output.contains("2000-06-01   152  41.637  10.395  52.032  1.000\n")
  })
}

test "transfers that didn't converge are drawn and counted" with scenarios {
  expected = """
    Arrival
    2020-07-03 |??
    2020-07-02 |?
    2020-07-01 |
               ++--
    Departure   2020-07-01

    Each character shows the cheapest trip in 1 day of departure by 1 of arrival.
    O a window's cheapest trip   ! too near the sun   ? didn't converge
    Left out 3 transfers that didn't converge.

    """

  with_tool(() => {
    output = run_command("earth a=1e300 --dates 2020-07-01..2020-07-03 --budget 7").stdout
    expect output.starts_with(expected)
  })
}

// These planets skim the sun and the flight lasts for 10,000 years, so that the search can't reach
// its tolerance, though every number in it is finite.
test "a transfer that only nearly converged is left out too" with scenarios {
  planets = "--sun-limit 0.00465 a=0.005 a=0.006,anomaly=50"
  with_tool(() => {
    output = run_command("{planets} --dates 0000-01-02 --arrive 9999-12-29 --budget 1e300").stdout
    expect output.contains("9999-12-29 |?\n")
    expect output.ends_with("""
      Left out 1 transfer that didn't converge.

      No launch window: every transfer passes too near the sun or fails to converge.

      """)
  })
}

// ## The same planet twice

test "a probe can loop out and meet Earth again two years later" with scenarios {
  dates = "--dates 2027-01-01..2027-01-20 --arrive 2028-12-01..2029-02-01"
  with_tool(() => {
    expect rows_and_warnings("earth earth {dates} --budget 10.5") == """
      1  2027-01-01  2027-01-20  2027-01-04  2029-01-03   730  5.005  5.005  10.011  0.983
      Window 1 reaches the edge of the departure dates, and may be longer.

      """
  })
}

test "a probe can stay with its planet for nothing, but only for less than its year"
    with scenarios {
  to = each("earth", "a=1.00000261,e=0.016711,node=100,peri=2.9377,anomaly=-2.9659")
  stay = "earth {to} --dates 2027-01-01 --budget {each("0", "1e-6")} --arrive"
  within_year = each("2027-01-02", "2027-07-03", "2028-01-01")
  with_tool(() => {
    expect run_command("{stay} {within_year}").stdout.contains("\n1 launch window within")
    expect run_command("{stay} 2028-01-02..2029-12-31").stdout.contains("\nNo launch window within")
  })
}

test "staying with the planet meets a budget and a limit of 0, on every day" with scenarios {
  search = "earth earth --dates 2028-01-01..2028-12-31 --budget 0 --flyby"
  with_tool(() => {
    expect run_command("{search} --max-arrival-speed 0") == printed("staying")
  })
}

test "a probe that stays pays for its burns at a speed of 0, even if it's late" with scenarios {
  search = "earth earth --dates 2028-03-01 --arrive 2028-06-01 --max-c3 0 --budget 7"
  with_tool(() => {
    output = run_command("{search} --leave-from 200 --stop-in 400 --slip 5").stdout
    expect output.contains("2028-06-01    92  3.224  3.176  6.401  0.991  0.000  0.000\n")
    expect output.contains("late: fly 2028-03-06 to 2028-06-01 for 6.401 km/s, within budget.\n")
  })
}

// Earth is at its perihelion, of 0.983 AU, early in January.
test "a probe that stays is held to the sun limit" with scenarios {
  search = "earth earth --dates 2028-07-01 --budget 0 --sun-limit 0.99 --arrive"
  with_tool(() => {
    expect run_command("{search} 2028-10-01").stdout.contains("\n1 launch window within")
    expect run_command("{search} 2029-06-30").stdout.contains("2029-06-30 |!\n")
  })
}

test "a planet that's written in two ways can be stayed with, until it nears the sun"
    with scenarios {
  twice = "a=1,e=0.1,peri=30,anomaly=10 a=1,e=0.1,node=30,anomaly=370"
  with_tool(() => {
    expect run_command("--dates 2028-01-01..2028-12-31 {twice} --budget 0 --sun-limit 0.95")
      == printed("staying_near_sun")
  })
}

test "a loop that slips to under a year becomes a stay" with scenarios {
  search = "earth earth --dates 2028-01-01..2028-01-10 --arrive 2029-12-20..2030-01-10"
  with_tool(() => {
    expect run_command("{search} --leave-from 200 --stop-in 400 --budget 9 --slip 400")
      == printed("late_stay")
  })
}

// ## Orbits and flybys

test "an orbiter pays for the burns from one circle and into another" with scenarios {
  with_tool(() => {
    expect run_command("{mars_2028} --leave-from 200 --stop-in 400 --budget 6.2")
      == printed("mars_orbiter")
  })
}

test "a long ellipse makes it cheap to stop at Jupiter" with scenarios {
  search = "earth jupiter --dates 2028-11-01..2029-02-28 --arrive 2031-03-01..2032-06-30"
  with_tool(() => {
    expect run_command("{search} --leave-from 200 --stop-in 4000..8000000 --budget 7")
      == printed("jupiter_orbiter")
  })
}

// The figures that follow Days in that trip's row.
fn figures(options: Str) -> Text {
  output = run_command("{one_trip} {options}").stdout
  copy (output.cut_text("   205  ").1 else panic("no trip")).cut('\n').0
}

test "an orbit or a flyby alone changes only its own end, and adds the columns" with scenarios {
  with_tool(() => {
    expect figures("") == "3.705  2.608  6.314  1.016"
    expect figures("--leave-from 200") == "3.831  2.608  6.440  1.016  13.728  2.608"
    expect figures("--leave-from 0") == "3.873  2.608  6.481  1.016  13.728  2.608"
    expect figures("--stop-in 400") == "3.705  2.060  5.765  1.016  13.728  2.608"
    expect figures("--stop-in 0..33000") == "3.705  0.856  4.561  1.016  13.728  2.608"
    expect figures("--flyby") == "3.705  0.000  3.705  1.016  13.728  2.608"
  })
}

test "a lander pays nothing to stop, but has to arrive slowly enough" with scenarios {
  search = "earth mars --dates 2030-11-01..2031-04-30 --arrive 2031-06-01..2032-04-30"
  with_tool(() => {
    expect run_command("{search} --leave-from 200 --flyby --max-arrival-speed 4 --budget 3.8")
      == printed("mars_lander")
  })
}

test "a planet from a list of elements can be orbited, within both kinds of limit" with scenarios {
  venus = "a=0.7233,e=0.0068,i=3.39,node=76.7,peri=54.9,anomaly=49.6,gm=324859,radius=6052"
  search = "earth {venus} --dates 2027-12-01..2028-05-15 --arrive 2028-04-01..2028-10-15"
  with_tool(() => {
    expect run_command("{search} --stop-in 250..66000 --max-c3 16 --sun-limit 0.71 --budget 5.2")
      == printed("venus_orbiter")
  })
}

test "a probe can go from an orbit round Saturn to one round Neptune" with scenarios {
  search = "saturn neptune --dates 2030-01-01..2030-01-10 --arrive 2050-01-01..2050-01-10"
  with_tool(() => {
    expect run_command("{search} --leave-from 5000 --stop-in 3000..900000 --budget 40 --slip 8000")
      == printed("saturn_to_neptune")
  })
}

// ## Limits on C3 and arrival speed

test "a day whose cheapest transfer is over a limit keeps its other trips" with scenarios {
  with_tool(() => {
    expect run_command("{summer_2020} --max-c3 13.5 --budget 6.6") == printed("small_launcher")
  })
}

test "a limit alone adds the columns, and leaves the cost as it was" with scenarios {
  with_tool(() => {
    expect figures(each("--max-c3 13.729", "--max-arrival-speed 2.609"))
      == "3.705  2.608  6.314  1.016  13.728  2.608"
  })
}

// The trip's C3 is 13.7281, and its arrival speed is 2.6084.
test "a limit is judged before rounding" with scenarios {
  limit = each("--max-c3 13.728", "--max-arrival-speed 2.608")
  with_tool(() => {
    expect run_command("{one_trip} {limit}").stdout.contains("every transfer is over a limit")
  })
}

// ## Late launches

// The lines that --slip adds. Without them, the report has to be the same as with no slip.
fn late_lines(search: Str, days: Int) -> List<Text> {
  result = run_command("{search} --slip {days}")
  expect result.exit_code == 0 and result.stderr == ""
  lines = result.stdout.lines()
  expect lines.filter(line => not line.contains(" late: ")) == run_command(search).stdout.lines()
  lines.filter(line => line.contains(" late: ")).map(line => "{line}")
}

// The late trip costs a little more than 4.753 km/s.
test "a late trip is costed by the mission's burns, and judged before rounding" with scenarios {
  dates = "--dates 2028-10-25..2028-12-25 --arrive 2029-08-01..2029-10-29"
  search = "earth mars {dates} --leave-from 200 --stop-in 400..33000"
  late = "Window 1, 7 days late: fly 2028-12-01 to 2029-09-20 for 4.753 km/s"
  with_tool(() => {
    expect late_lines("{search} --budget 4.9", 7) == ["{late}, within budget."]
    expect late_lines("{search} --budget 4.753", 7) == ["{late}, over budget."]
  })
}

test "a late trip may be over budget on a day that's still in the window" with scenarios {
  search = "earth mars --dates 2030-11-01..2031-04-30 --arrive 2031-06-01..2032-04-30"
  with_tool(() => {
    expect late_lines("{search} --leave-from 200 --flyby --budget 3.65", 14)
      == ["Window 1, 14 days late: fly 2031-03-10 to 2032-01-11 for 3.683 km/s, over budget."]
  })
}

test "a launch can slip by one day, and past the last of the dates" with scenarios {
  with_tool(() => {
    expect late_lines("earth mars --dates 2020-07-25 --arrive 2021-02-15 --budget 6.6", 1)
      == ["Window 1, 1 day late: fly 2020-07-26 to 2021-02-15 for 6.316 km/s, within budget."]
  })
}

test "the late trips come in the windows' order, between the key and the warnings" with scenarios {
  search = "earth mercury --dates 2028-01-01..2028-11-01 --arrive 2028-03-01..2029-02-28"
  with_tool(() => {
    expect rows_and_warnings("{search} --budget 21 --slip 12") == """
      1  2028-03-21  2028-04-10  2028-04-02  2028-06-26    85  9.399  11.014  20.413  0.404
      2  2028-09-23  2028-11-01  2028-10-25  2029-02-15   113  6.590  12.379  18.969  0.443
      Window 1, 12 days late: fly 2028-04-14 to 2028-06-26 for 21.739 km/s, over budget.
      Window 2, 12 days late: fly 2028-11-06 to 2029-02-15 for 19.540 km/s, within budget.
      Window 2 reaches the edge of the departure dates, and may be longer.

      """
  })
}

test "a search with no window has no late trip" with scenarios {
  with_tool(() => {
    expect late_lines("{summer_2020} {each("--budget 5", "--budget 7 --max-c3 0")}", 5).is_empty()
  })
}

// With no limit, the late trip is within budget. Its C3 is 28.2, it arrives at 2.694 km/s, and it
// comes to 1.011 AU.
test "a late transfer that's over a limit or too near the sun isn't one to fly" with scenarios {
  refused = "Window 1, 30 days late: no trip, since the transfer"
  with_tool(() => {
    expect late_lines(one_trip, 30)[0].ends_with("within budget.")
    expect late_lines("{one_trip} --max-c3 14", 30) == ["{refused} is over a limit."]
    expect late_lines("{one_trip} --max-arrival-speed 2.61", 30) == ["{refused} is over a limit."]
    expect late_lines("{one_trip} --sun-limit 1.015", 30) == ["{refused} passes too near the sun."]
  })
}

test "a late transfer that's refused still leaves its window in the report" with scenarios {
  dates = "--dates 2028-10-25..2028-12-25 --arrive 2029-08-01..2029-10-29"
  mission = "--leave-from 200 --stop-in 400..33000 --max-c3 12 --max-arrival-speed 3.5"
  with_tool(() => {
    expect run_command("earth mars {dates} {mission} --budget 4.9 --slip 15")
      == printed("late_over_limit")
    expect run_command("{one_trip} --sun-limit 1.015 --slip 30") == printed("late_near_sun")
  })
}

// Over 10,000 years, about half of the transfers between these planets don't converge.
test "a late transfer that didn't converge isn't one to fly, and isn't counted" with scenarios {
  planets = "--sun-limit 0.00465 a=0.005 a=0.006,anomaly=50"
  with_tool(() => {
    expect late_lines("{planets} --dates 0000-01-05 --arrive 9999-12-29 --budget 1e300", 1)
      == ["Window 1, 1 day late: no trip, since the transfer didn't converge."]
  })
}

test "there's no late trip on or after the arrival day, however long the slip" with scenarios {
  refused = "days late: no trip, since it would leave on or after the arrival day."
  with_tool(() => {
    expect late_lines("earth mars --dates 2020-07-25 --arrive 2020-07-27 --budget 1e6", 1)[0]
      .contains(" late: fly 2020-07-26 to 2020-07-27 for ")
    expect late_lines(one_trip, 205) == ["Window 1, 205 {refused}"]
    expect late_lines(one_trip, Int.max_value())
      == ["Window 1, 9,223,372,036,854,775,807 {refused}"]
  })
}

// ## Arguments that are accepted, and ones that are refused

test "a mistake in the arguments is explained" with scenarios {
  dates = "--dates 2020-07-01..2020-07-09"
  with_tool(() => {
    expect run_command("earth a=2,e=1 {dates} --budget 7")
      == refusal("TO: e must be at least 0 and at most 0.9999999999")
    expect run_command("{dates} --budget 7 e=0.1 mars")
      == refusal("FROM: a, the semi-major axis, is needed")
    expect run_command("earth mars {dates} --arrive 2020-06-01..2020-07-01 --budget 7")
      == refusal("no arrival day comes after a departure day")
    expect run_command("earth mars --dates 2020-07-09..2020-07-01 --budget 7") == refusal(
      "--dates must be a date, or two in order, as in 2028-09-01..2029-03-31 (see --help)"
    )
    expect run_command("earth mars {dates} --budget -1")
      == refusal("--budget: can't be negative (see --help)")
    expect run_command("earth mars {dates} --budget 7 --sun-limit 0")
      == refusal("--sun-limit: must be at least 0.00465, the sun's radius in AU (see --help)")
  })
}

test "the least that each argument may be is accepted" with scenarios {
  with_tool(() => {
    expect may_leave_from("0.00465", "--sun-limit 0.00465")
    expect run_command("{july_2020} --budget 7 --sun-limit 0.0046499").exit_code == 2
    expect run_command("{july_2020} --budget 0").stdout.contains("No launch window within 0 km/s.")
    expect run_command("{july_2020} --budget -1e-9").exit_code == 2
    expect run_command("earth mars --dates 2020-07-01..2020-07-02 --budget 1e6").stdout
      .contains("1  2020-07-01  2020-07-01  2020-07-01  2020-07-02     1  ")
  })
}

test "dates are accepted exactly when some arrival is after some departure" with scenarios {
  ranges = [(1, 1), (1, 2), (1, 3), (2, 2), (2, 3), (3, 3)]
  with_tool(() => {
    for (leave_first, leave_last) in ranges {
      for (arrive_first, arrive_last) in ranges {
        dates = "--dates 2020-07-0{leave_first}..2020-07-0{leave_last}"
        arrive = "--arrive 2020-07-0{arrive_first}..2020-07-0{arrive_last}"
        result = run_command("earth mars {dates} {arrive} --budget 1e6")
        if leave_first < arrive_last {
          closes = min(leave_last, arrive_last - 1)
          expect result.exit_code == 0
          expect result.stdout.contains("\n1  2020-07-0{leave_first}  2020-07-0{closes}  ")
        } else {
          expect result == refusal("no arrival day comes after a departure day")
        }
      }
    }
  })
}

// Each of these comets has its perihelion at 1 AU.
test "an e of ten nines is allowed, and more are refused for either planet" with scenarios {
  search = "--dates 2028-10-01 --arrive 2029-04-10 --flyby --budget 10"
  place = "peri=200,epoch=2029-04-10"
  size = each("a=1e16,e=0.9999999999999999", "a=1e11,e=0.99999999999")
  limit = "e must be at least 0 and at most 0.9999999999"
  with_tool(() => {
    expect run_command("{search} earth a=1e10,e=0.9999999999,{place}") == printed("ten_nines")
    expect run_command("{search} earth {size},{place}") == refusal("TO: {limit}")
    expect run_command("{search} {size},{place} earth") == refusal("FROM: {limit}")
  })
}

test "a mistake in an orbit names its option" with scenarios {
  search = "{mars_2028} --budget 6"
  misfit = "--stop-in must be a height of at least 0 km, or two in order, as in 400..33000"
  with_tool(() => {
    expect run_command("{search} --leave-from -1")
      == refusal("--leave-from: can't be negative (see --help)")
    expect run_command("{search} --leave-from {each("inf", "nan", "1e999", "200..300")}")
      == refusal("--leave-from has to be a number, such as 0.5 or 1e-8 (see --help)")
    for heights in ["-1", "-1..400", "400..399", "400..inf", "nan"] {
      expect run_command("{search} --stop-in {heights}") == refusal("{misfit} (see --help)")
    }

    expect run_command("{search} --flyby --stop-in 400")
      == refusal("--flyby can't be used with --stop-in (see --help)")
  })
}

test "an orbit beyond the sphere of influence is refused, with the greatest height" with scenarios {
  beyond = "the orbit reaches beyond the planet's sphere of influence. The greatest height allowed"
  with_tool(() => {
    expect run_command("{mars_2028} --stop-in 400..575000 --budget 6")
      == refusal("--stop-in: {beyond} is 573862.817 km")
    expect run_command("{mars_2028} --leave-from 1e6 --budget 6")
      == refusal("--leave-from: {beyond} is 918305.47 km")
    expect run_command("{one_trip} --leave-from 918305.47 --stop-in 573862.817").exit_code == 0
  })
}

test "gm and radius are needed only of a planet that's orbited" with scenarios {
  search = "--dates 2020-07-01..2020-07-09 --budget 7"
  bare = each("a=2", "a=2,gm=42828", "a=2,radius=3396")
  lacks = "an orbit needs both gm and radius among the planet's elements"
  with_tool(() => {
    expect run_command("{search} {bare} mars --leave-from 200") == refusal("--leave-from: {lacks}")
    expect run_command("{search} earth {bare} --stop-in 400") == refusal("--stop-in: {lacks}")
    expect run_command("earth {bare} --dates 2028-01-01..2028-01-10 --stop-in 400 --budget 7")
      == refusal("--stop-in: {lacks}")
    expect run_command("{search} {bare} mars --stop-in 400").exit_code == 0
    expect run_command("{search} earth {bare} --leave-from 200 --flyby").exit_code == 0
  })
}

test "a mistake in a limit names its option" with scenarios {
  option = each("--max-c3", "--max-arrival-speed")
  with_tool(() => {
    expect run_command("{one_trip} {option} -1e-9")
      == refusal("{option}: can't be negative (see --help)")
    expect run_command("{one_trip} {option} {each("inf", "nan", "1e999")}")
      == refusal("{option} has to be a number, such as 0.5 or 1e-8 (see --help)")
  })
}

test "a mistake in the slip names its option, and --help lists it" with scenarios {
  with_tool(() => {
    expect run_command("{one_trip} --slip {each("0", "-1")}")
      == refusal("--slip: must be at least 1 (see --help)")
    expect run_command("{one_trip} --slip {each("2.5", "7d", "1e1", "inf")}")
      == refusal("--slip has to be an integer (see --help)")
    expect run_command("{one_trip} --slip 9223372036854775808")
      == refusal("--slip is out of range (see --help)")
    expect run_command("--help").stdout.contains("\n  --slip DAYS  ")
  })
}
