import ./samples { product, steady_household }
import ./stock { Lot }

// Returns the product and the units that the household buys when it has `held` units at home.
fn buys(household: Household, products: [Product], prices: [Price], held: Int = 0) -> (Int, Int)? {
  var stock = Stock(household.cupboard_units)
  stock.add(Lot { units: held, weeks_left: 100 })
  purchase = try decide(household, products, prices, stock)
  (purchase.product, purchase.units)
}

test "it pays more for a brand that it prefers, up to a point" {
  household = steady_household([200, 300])
  products = [product("plain", 10), product("fancy", 10)]
  expect buys(household, products, [100, 149]) == (1, 10)
  expect buys(household, products, [100, 150]) == (0, 10)  // A tie.
  expect buys(household, products, [100, 151]) == (0, 10)
}

test "it goes without what costs more than it's worth" {
  products = [product("plain", 10)]
  expect buys(steady_household([200]), products, [200]) == (0, 10)
  expect buys(steady_household([200]), products, [201]) is none
  expect buys(steady_household([200]), products, [0]) == (0, 10)
  expect buys(steady_household([0]), products, [0]) is none
}

test "it tops up to its cover in whole packs" {
  household = Household { ..steady_household([200]), cover_weeks: 3 }
  products = [product("plain", 8)]
  expect buys(household, products, [100]) == (0, 32)
  expect buys(household, products, [100], held: 29) == (0, 8)
  expect buys(household, products, [100], held: 30) is none
}

test "it plans for its average need" {
  household = Household { ..steady_household([200]), min_need: 2, max_need: 5, cover_weeks: 3 }
  expect buys(household, [product("plain", 1)], [100]) == (0, 11)
}

test "it doesn't plan beyond a product's shelf life" {
  household = Household { ..steady_household([200]), cover_weeks: 5 }
  expect buys(household, [product("plain", 10, 2)], [100]) == (0, 20)
}

test "it only buys what fits in the cupboard" {
  household = Household { ..steady_household([900, 200]), cupboard_units: 45, cover_weeks: 9 }
  products = [product("plain", 40), product("plain", 10)]
  expect buys(household, products, [100, 100], held: 5) == (0, 40)
  expect buys(household, products, [100, 100], held: 6) == (1, 30)
  expect buys(household, products, [100, 100], held: 36) is none
}
