import ./samples { product, steady_household }
import ./stock { Lot }

// Runs a household that has one product to choose from. It stays at home when there's no price.
fn diary_of(household: Household, only: Product, prices: [Int?]) -> Diary {
  calendar: List<List<ShelfPrice>> = prices.map(price => [ShelfPrice { per_pack: price else 0 }])
  luck = prices.map(price => Luck { goes_shopping: price is not none, need: 10, rounding: 0 })
  live(household, [only], calendar, luck)
}

fn Diary.purchases(self) -> List<Int> { @entries.map(entry => Int(entry.bought())) }

test "a large pack lasts for several weeks" {
  diary = diary_of(steady_household([200]), product("plain", 25), [100, 100, 100, 100, 100, 100])
  expect diary.purchases() == [25, 0, 25, 0, 0, 25]
  expect diary.entries.map(entry => entry.stock) == [15, 5, 20, 10, 0, 15]
  expect diary.closing_stock == 15
}

test "what isn't used in time is wasted" {
  diary = diary_of(steady_household([200]), product("plain", 25, 2), [100, 100, 100])
  expect diary.purchases() == [25, 0, 25]
  expect diary.entries.map(entry => entry.wasted) == [0, 5, 0]
}

test "a household that stays at home lives on its stock, and doesn't make up for what it missed" {
  opening_stock = [Lot { units: 4, weeks_left: 9 }, Lot { units: 12, weeks_left: 1 }]
  household = Household { ..steady_household([200]), opening_stock }
  diary = diary_of(household, product("plain", 10), [none, none, none, 100])
  expect diary.opening_stock == 16
  expect diary.purchases() == [0, 0, 0, 10]
  expect diary.entries.map(entry => entry.used) == [10, 4, 0, 10]
  expect diary.entries.map(entry => entry.wasted) == [2, 0, 0, 0]
}

test "a sale is followed by a dip" {
  household = Household { ..steady_household([200]), stock_up_weeks: 1, learning_percent: 100 }
  diary = diary_of(household, product("plain", 10), [100, 70, 100, 100, 100, 100])
  expect diary.purchases() == [10, 40, 0, 0, 0, 10]
}

test "a price that it has grown used to is no reason to stock up" {
  household = Household { ..steady_household([200]), stock_up_weeks: 1, learning_percent: 50 }
  diary = diary_of(household, product("plain", 10), [70, 70, 70, 70, 70, 70])
  expect diary.purchases() == [40, 0, 0, 0, 10, 10]
}

// Returns what a household that keeps three weeks' supply buys in the weeks after a second sale.
fn purchases_after_two_sales(patience_weeks: Int, later: [Int?]) -> List<Int> {
  household = Household {
    ..steady_household([200]),
    cover_weeks: 3,
    patience_weeks,
    learning_percent: 10,
  }

  earlier: List<Int?> = [70, 100, 100, 100, 100, 70]
  copy diary_of(household, product("plain", 10), earlier + later).purchases()[6..]
}

test "it runs its stock down before a sale that it expects" {
  expect purchases_after_two_sales(0, [100, 100, 100, 100, 70]) == [10, 10, 0, 0, 30]
}

test "a patient household goes without" {
  expect purchases_after_two_sales(1, [100, 100, 100, 100, 70]) == [10, 0, 0, 0, 30]
}

test "a week that it went short at home uses up patience too" {
  // Its stock lasts through week 7, so it has gone short for one week when it shops in week 9.
  expect purchases_after_two_sales(2, [none, none, none, 100, 70]) == [0, 0, 0, 0, 30]
  expect purchases_after_two_sales(1, [none, none, none, 100, 70]) == [0, 0, 0, 10, 30]
}

test "it waits just the same for a sale that never comes, and then gives up" {
  expect purchases_after_two_sales(0, [100, 100, 100, 100, 100, 100]) == [10, 10, 0, 0, 30, 10]
}

test "it doesn't wait for a sale that's no better than today's" {
  expect purchases_after_two_sales(9, [70, 70, 70, 70]) == [10, 10, 10, 10]
}

test "a full cupboard is used up faster" {
  household = Household { ..steady_household([200]), stock_up_weeks: 1, extra_use_percent: 40 }
  diary = diary_of(household, product("plain", 10), [100, 70, 100, 100, 100])
  expect diary.purchases() == [10, 40, 0, 0, 10]
  expect diary.entries.map(entry => entry.used) == [10, 14, 14, 12, 10]
}
