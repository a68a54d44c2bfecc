// Products and households that several modules' tests share.

import ./household { Household, Taste }
import ./product { Product }

pub fn product(brand: Str, pack_units: Int, shelf_life_weeks: Int = 100) -> Product {
  Product { brand, pack_units, shelf_life_weeks }
}

// Needs 10 units a week, shops every week, and keeps one week's supply. It thinks that 100 is
// a normal price.
pub fn steady_household(worths: [Int]) -> Household {
  Household {
    seed: 0,
    cupboard_units: 100,
    opening_stock: [],
    min_need: 10,
    max_need: 10,
    extra_use_percent: 0,
    trip_percent: 100,
    cover_weeks: 1,
    stock_up_weeks: 0,
    sale_percent: 10,
    patience_weeks: 0,
    learning_percent: 0,
    tastes: worths.map(worth => Taste { worth, normal_price: 100 }),
  }
}
