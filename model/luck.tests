import ./samples { steady_household }

fn erratic(seed: Int, trip_percent: Int = 70) -> Household {
  Household { ..steady_household([]), seed, min_need: 3, max_need: 5, trip_percent }
}

test "trips and needs come as often as the household says" {
  weeks = draw(erratic(1), 9_000)
  expect 6_100 <= weeks.count(week => week.goes_shopping) <= 6_500
  expect 4_300 <= weeks.count(week => week.rounding >= 50) <= 4_700
  expect weeks.all(week => 3 <= week.need <= 5)
  for need in 3..=5 {
    expect 2_800 <= weeks.count(week => week.need == need) <= 3_200
  }
}

test "a chance of 0 is never, and 100 is always" {
  expect draw(erratic(1, 0), 1_000).all(week => not week.goes_shopping)
  expect draw(erratic(1, 100), 1_000).all(week => week.goes_shopping)
}

test "the seed decides the luck, and the calendar's length doesn't" (seed: Int) {
  expect draw(erratic(seed), 40)[..25] == draw(erratic(seed), 25)
  expect draw(erratic(seed), 40) != draw(erratic(seed ^ 1), 40)
}
