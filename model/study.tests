import ./samples { product, steady_household }
import ./stock { Lot }

fn valid() -> Study {
  full = [Lot { units: 60, weeks_left: 3 }, Lot { units: 40, weeks_left: 1 }]
  Study {
    products: [product("plain", 10), product("fancy", 10)],
    prices: [[100, 200], [100, 200]],
    promotion: [Offer { product: 1, first_week: 1, last_week: 1, price: 150 }],
    households: [
      steady_household([300, 300]),
      Household { ..steady_household([300, 300]), opening_stock: full },
    ],
  }
}

test "a study may reach each limit, or be empty" {
  valid().check()
  Study { products: [], prices: [], promotion: [], households: [] }.check()
}

test "each week needs a price for each product" {
  var study = valid()
  if each(true, false) { study.prices[1].push(5) } else { study.prices[1].truncate(1) }
  expect study.check() fails :wrong_price_count(1)
}

test "an offer has to be inside the calendar" {
  offer = valid().promotion[0]
  for (bad, problem) in [
    (Offer { ..offer, product: 2 }, Problem.unknown_product(1)),
    (Offer { ..offer, product: -1 }, Problem.unknown_product(1)),
    (Offer { ..offer, product: Int.min_value() }, Problem.unknown_product(1)),
    (Offer { ..offer, product: Int.max_value() }, Problem.unknown_product(1)),
    (Offer { ..offer, last_week: 2 }, Problem.bad_offer_weeks(1)),
    (Offer { ..offer, last_week: 0 }, Problem.bad_offer_weeks(1)),
  ] {
    expect Study { ..valid(), promotion: [offer, bad] }.check() fails problem
  }
}

test "a household needs a taste for each product" {
  var study = valid()
  study.households[1].tastes.truncate(1)
  expect study.check() fails :wrong_taste_count(1)
}

test "a household's range of needs can't be backward" {
  var study = valid()
  study.households[1].min_need = 11
  expect study.check() fails :backward_need(1)
}

test "a household's opening stock has to fit" {
  var study = valid()
  study.households[1].cupboard_units = 99
  expect study.check() fails :overfull_cupboard(1)
}

test "a study has a cost for each product, or none" {
  Study { ..valid(), costs: [60, 0] }.check()
  expect Study {
    ..valid(),
    costs: List.filled(each(1, 3), Price(60)),
  }.check() fails :wrong_cost_count
}
