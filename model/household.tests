import ./samples { steady_household }

test "extra use only comes out of stock that's beyond the usual cover" {
  household = Household { ..steady_household([]), cover_weeks: 2, extra_use_percent: 50 }
  for (stock, appetite) in [(0, 10), (20, 10), (22, 12), (25, 15), (90, 15)] {
    expect household.appetite(10, stock, 99) == appetite
  }
}

test "extra use of less than a unit is right on average" {
  household = Household { ..steady_household([]), extra_use_percent: 15 }
  var used = 0
  for rounding in 0..100 { used += household.appetite(2, 90, rounding) }
  expect used == 230
}
