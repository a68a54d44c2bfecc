import ./luck { Luck }
import ./samples { product, steady_household }

// Splits the effect of one offer on a household that needs 10 units a week. Every pack is worth the
// same to it. The first product usually costs 200, and the second 250.
fn split_of(products: [Product], offer: Offer, weeks: Size, worth: Int = 300) -> Split {
  household = steady_household(products.map(_ => worth))
  prices: List<Price> = [200, 250]
  regular = List.filled(weeks, prices)
  luck = List.filled(weeks, Luck { goes_shopping: true, need: 10, rounding: 0 })
  diary_with = diary.live(household, products, calendar.shelf_prices(regular, [offer]), luck)
  diary_without = diary.live(household, products, calendar.shelf_prices(regular, []), luck)
  Reach([offer], products, regular).split(diary_with, diary_without)
}

const second_week = Offer { product: 1, first_week: 1, last_week: 1, price: 150 }

test "taking a rival's pack of the same size is switching" {
  split = split_of([product("plain", 10), product("fancy", 10)], second_week, 4)
  expect split == Split { extra_units: 10, switching: 10 }
}

test "moving between one brand's packs is nothing extra" {
  expect split_of([product("plain", 10), product("plain", 10)], second_week, 4) == Split {}
}

test "a larger pack borrows from later weeks" {
  split = split_of([product("plain", 10), product("fancy", 30)], second_week, 4)
  expect split == Split { extra_units: 30, switching: 10, stockpiling: 20 }
}

test "stock that's left when the calendar ends is stockpiling too" {
  split = split_of([product("plain", 10), product("plain", 40)], second_week, 3)
  expect split == Split { extra_units: 30, stockpiling: 30, still_stored: 20 }
}

test "a larger pack that spoils is waste" {
  split = split_of([product("plain", 10), product("fancy", 35, 2)], second_week, 4)
  expect split == Split { extra_units: 35, switching: 10, stockpiling: 10, waste: 15 }
}

test "a need that would have gone unmet is extra use" {
  split = split_of([product("plain", 10), product("fancy", 10)], second_week, 4, worth: 180)
  expect split == Split { extra_units: 10, extra_use: 10 }
}
