import ./missions { Mission }
import ./samples { earth_to }
import ./survey { Survey }

fn only_trip(request: Request) -> Trip { Survey(request, 1).days[0].cheapest else panic("no trip") }

test "a late trip is the one that a second search finds, outside the first one's dates" {
  mission = each(Mission {}, Mission { stop: :flyby })
  request = Request { ..earth_to("mars", "2020-07-25", "2021-02-15"), mission }
  second = Request { ..earth_to("mars", "2020-08-01", "2021-02-15"), mission }
  expect plan_late(request, only_trip(request), 7) == :trip(only_trip(second))
}

// Both flights take 205 days, and the second ends on the calendar's last day.
test "a launch can slip to the eve of its arrival, and no further" {
  (departure, arrival) = each(("2020-07-25", "2021-02-15"), ("9999-06-09", "9999-12-31"))
  request = earth_to("mars", departure, arrival)
  listed = only_trip(request)
  expect plan_late(request, listed, 204) is not :not_later
  expect plan_late(request, listed, each(205, 206, 3_000_000, Int.max_value())) is :not_later
}

// On time, this trip has a C3 of 13.7, and keeps 1.016 AU from the sun.
test "a late transfer is held to the same limits as the listed trip" {
  request = earth_to("mars", "2020-07-25", "2021-02-15")
  limited = Request { ..request, mission: Mission { max_c3: 14.0 } }
  careful = Request { ..request, sun_limit: 1.015 }
  expect plan_late(request, only_trip(request), 14) is :trip(_)
  expect plan_late(limited, only_trip(limited), 14) is :over_limit
  expect plan_late(careful, only_trip(careful), 14) is :too_near_sun
}
