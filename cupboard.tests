import ./model/belief { Outlook }
import ./model/calendar { Offer }
import ./model/household { Household }
import ./model/report { WeekTotals }
import ./model/samples { product, steady_household }
import ./model/split { Split }

// One household takes the large fancy pack when it's on offer, and the other never does.
fn two_households() -> Study {
  Study {
    products: [product("plain", 10), product("fancy", 25, 2)],
    prices: [[100, 300], [100, 300], [100, 300], [100, 300]],
    promotion: [Offer { product: 1, first_week: 1, last_week: 1, price: 150 }],
    households: [steady_household([200, 500]), steady_household([200, 0])],
  }
}

test "the report adds up the households, week by week" {
  report = compare(two_households())
  split = Split { extra_units: 25, switching: 10, stockpiling: 10, waste: 5 }
  expect report.split == split
  expect report.households.map(home => home.split) == [split, Split {}]
  expect report.households[0].with_promotion.ledger.bought == 45
  expect report.households[0].without_promotion.ledger.bought == 40

  usual = WeekTotals { sold: [20, 0], used: 20 }
  expect report.weeks_without_promotion == [usual, usual, usual, usual]
  expect report.weeks_with_promotion == [
    usual,
    WeekTotals { sold: [10, 25], used: 20, stock: 15 },
    WeekTotals { sold: [10, 0], used: 20, wasted: 5 },
    usual,
  ]
}

test "the report shows what the promotion has taught each household" {
  report = compare(Study {
    products: [product("plain", 10)],
    prices: [[100], [100], [100], [100], [100]],
    promotion: [0, 3].map(week => Offer {
      product: 0,
      first_week: week,
      last_week: week,
      price: 60,
    }),
    households: [Household { ..steady_household([200]), learning_percent: 25 }],
  })

  // The normal price goes from 100 to 90, 93, 95, 86 and 90.
  home = report.households[0]
  expect home.with_promotion.outlooks == [Outlook { normal_price: 90, next_sale_week: 6 }]
  expect home.without_promotion.outlooks == [Outlook { normal_price: 100, next_sale_week: none }]
}

test "a study is checked before it's run" {
  households = [Household { ..steady_household([1, 1]), min_need: 11 }]
  expect compare(Study { ..two_households(), households }) fails :backward_need(0)
  expect describe(:backward_need(0)) == "household 0 has a minimum need above its maximum"
}

test "a study with no weeks, products or households has nothing extra" {
  study = Study { ..two_households(), promotion: [] }
  empty = each(
    Study { ..study, prices: [] },
    Study { ..study, households: [] },
    Study { ..study, products: [], prices: [[]], households: [steady_household([])] },
  )
  expect compare(empty).split == Split {}
}
