const inner = Orbit { semi_major_axis: 1.0 }

// It's far enough ahead to be opposite the start after 259 days, the time of a Hohmann transfer.
const outer = Orbit { semi_major_axis: 1.524, mean_anomaly: 180.0, epoch: 259 }

test "a Hohmann transfer to Mars's distance costs the textbook's 2.95 + 2.65 km/s" {
  :trip(trip) = plan(Stop(inner, 0), Stop(outer, 259), 0.25) else panic("no trip")
  expect trip.departure_speed.is_near(2.946, 0.002) and trip.arrival_speed.is_near(2.650, 0.002)
  expect trip.is_within(trip.cost) and not trip.is_within(trip.cost - 1e-9)
}

test "a trip may touch the sun limit, but not cross it" {
  :trip(trip) = plan(Stop(inner, 0), Stop(outer, 100), 0.01) else panic("no trip")
  expect plan(Stop(inner, 0), Stop(outer, 100), trip.closest_approach) is :trip(_)
  expect plan(Stop(inner, 0), Stop(outer, 100), trip.closest_approach + 1e-9) is :too_near_sun
}

test "there's no trip that arrives on the day it leaves, or earlier" {
  expect plan(Stop(inner, 10), Stop(outer, each(10, 9, -300)), 0.25) is :not_later
}

test "a transfer that doesn't converge isn't a trip" {
  far = Orbit { semi_major_axis: 1e300 }
  expect plan(Stop(inner, 0), Stop(far, 100), 0.25) is :unsolved
}
