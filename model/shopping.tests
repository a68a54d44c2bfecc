import ./samples { product, steady_household }
import ./stock { Lot }

// Returns the product and the units that the household buys when it has `held` units at home.
fn buys(household: Household, products: [Product], prices: [Price], held: Int = 0) -> (Int, Int)? {
  buys_at(household, products, prices.map(per_pack => ShelfPrice { per_pack }), held)
}

fn buys_at(
  household: Household,
  products: [Product],
  shelf: [ShelfPrice],
  held: Int = 0,
) -> (Int, Int)? {
  var stock = Stock(household.cupboard_units)
  stock.add(Lot { units: held, weeks_left: 100 })
  beliefs = household.tastes.map(taste => Belief(taste.normal_price))
  purchase = try decide(household, products, 0, shelf, beliefs, stock, household.patience_weeks)
  (purchase.product, purchase.units)
}

test "it pays more for a brand that it prefers, up to a point" {
  household = steady_household([200, 300])
  products = [product("plain", 10), product("fancy", 10)]
  expect buys(household, products, [100, 149]) == (1, 10)
  expect buys(household, products, [100, 150]) == (0, 10)  // A tie.
  expect buys(household, products, [100, 151]) == (0, 10)
}

test "it goes without what costs more than it's worth" {
  products = [product("plain", 10)]
  expect buys(steady_household([200]), products, [200]) == (0, 10)
  expect buys(steady_household([200]), products, [201]) is none
  expect buys(steady_household([200]), products, [0]) == (0, 10)
  expect buys(steady_household([0]), products, [0]) is none
}

test "it tops up to its cover in whole packs" {
  household = Household { ..steady_household([200]), cover_weeks: 3 }
  products = [product("plain", 8)]
  expect buys(household, products, [100]) == (0, 32)
  expect buys(household, products, [100], held: 29) == (0, 8)
  expect buys(household, products, [100], held: 30) is none
}

test "it plans for its average need" {
  household = Household { ..steady_household([200]), min_need: 2, max_need: 5, cover_weeks: 3 }
  expect buys(household, [product("plain", 1)], [100]) == (0, 11)
}

test "it doesn't plan beyond a product's shelf life" {
  household = Household { ..steady_household([200]), cover_weeks: 5 }
  expect buys(household, [product("plain", 10, 2)], [100]) == (0, 20)
}

test "it only buys what fits in the cupboard" {
  household = Household { ..steady_household([900, 200]), cupboard_units: 45, cover_weeks: 9 }
  products = [product("plain", 40), product("plain", 10)]
  expect buys(household, products, [100, 100], held: 5) == (0, 40)
  expect buys(household, products, [100, 100], held: 6) == (1, 30)
  expect buys(household, products, [100, 100], held: 36) is none
}

test "a deeper cut buys more weeks' supply" {
  household = Household { ..steady_household([200]), stock_up_weeks: 2 }
  for (price, units) in [(120, 10), (100, 10), (96, 10), (95, 20), (70, 70), (0, 100)] {
    expect buys(household, [product("plain", 10)], [price]) == (0, units)
  }

  expect buys(household, [product("plain", 10, 3)], [70]) == (0, 30)
}

test "a rival's sale is measured against what it usually buys" {
  household = Household { ..steady_household([200, 100]), stock_up_weeks: 1 }
  products = [product("favorite", 10), product("rival", 10)]
  expect buys(household, products, [100, 49]) == (1, 10)
  expect buys(household, products, [100, 40]) == (1, 30)

  // A pack that could never fit isn't what it usually buys.
  expect buys(household, [product("favorite", 101), products[1]], [100, 40]) == (1, 70)
}

test "a cut of exactly 10% counts in full, whatever the pack is worth" {
  household = Household { ..steady_household([each(100..400)]), stock_up_weeks: 1 }
  expect buys(household, [product("plain", 10)], [90]) == (0, 20)
}

fn price(per_pack: Price, min_packs: Int = 1) -> ShelfPrice { ShelfPrice { per_pack, min_packs } }

test "it takes at least a multi-buy's minimum, with no rounding above that, or else none" {
  household = Household { ..steady_household([200]), cover_weeks: 5 }
  products = [product("plain", 10)]
  for (held, units) in [(0, 50), (10, 40), (20, 30), (30, 30), (49, 30)] {
    expect buys_at(household, products, [price(100, 3)], held) == (0, units)
  }

  expect buys_at(household, products, [price(100, 3)], held: 50) is none
}

test "it takes the minimum even if some will spoil" {
  expect buys_at(steady_household([200]), [product("plain", 10, 1)], [price(100, 4)]) == (0, 40)
}

test "with no room for a minimum, it takes the best product whose minimum fits, or goes without" {
  household = steady_household([200, 200, 200])
  products = [product("plain", 10), product("fancy", 10), product("store", 10)]
  expect buys_at(household, products, [price(80, 10), price(90, 2), price(100)]) == (0, 100)
  expect buys_at(household, products, [price(80, 10), price(90, 2), price(100)], 1) == (1, 20)
  expect buys_at(household, products, [price(80, 11), price(90, 11), price(100)]) == (2, 10)
  expect buys_at(household, products, [price(80, 11), price(90, 11), price(201)]) is none
}

test "when it picks again, it works out afresh how much it wants" {
  household = Household { ..steady_household([200, 200]), stock_up_weeks: 1 }
  products = [product("plain", 10), product("fancy", 10)]
  expect buys_at(household, products, [price(50, 11), price(90)]) == (1, 20)
  expect buys_at(household, products, [price(50, 11), price(90)], held: 20) is none
}

test "if it wants none of its pick, it buys nothing, whether or not the minimum fits" {
  household = Household { ..steady_household([200, 200]), cover_weeks: 3 }
  products = [product("fresh", 10, 1), product("canned", 10)]
  expect buys_at(household, products, [price(80, each(1, 3, 11)), price(100)], held: 10) is none
}
