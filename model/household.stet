// An invented household, as the caller describes it. None of this changes during a run.

import ./amounts { Hundredths, Percent, Price, Units, Weeks }
import ./stock { Lot }

// What a household thinks of one product.
pub data Taste {
  // The most that it would pay for a pack. With 0, it never takes one.
  worth: Price,

  // Its idea of a normal price, from before the first week.
  normal_price: Price,
}

pub data Household {
  // Decides its trips and its needs. Give each household a different one.
  seed: Int,

  cupboard_units: Units,
  opening_stock: List<Lot>,

  // Each week it needs an amount in this range.
  min_need: Units,
  max_need: Units,

  // How much more than its need it will use, out of stock that's beyond its usual cover.
  extra_use_percent: Percent,

  // The chance that it goes to the shop in any one week.
  trip_percent: Percent,

  // How many weeks' supply it likes to have after a trip, counting the week of the trip.
  cover_weeks: Weeks,

  // How many more weeks' supply it buys for each 10% that it saves.
  stock_up_weeks: Weeks,

  // The smallest saving that it thinks of as a sale.
  sale_percent: Percent,

  // How many weeks in a row it will go without, to hold out for a sale that it expects.
  patience_weeks: Weeks,

  // How far its beliefs move toward what it sees on a trip. With 0, it never learns.
  learning_percent: Percent,

  // One for each product.
  tastes: List<Taste>,
}

// Returns what it expects to need over some weeks, rounded up.
pub fn Household.supply_for(self, weeks: Weeks) -> Int {
  ((@min_need + @max_need) * weeks).ceil_div(2)
}

// Returns how much it would use in a week, with this much in the cupboard. Adding `rounding` makes
// the extra use right on average, even where it's less than one unit a week.
pub fn Household.appetite(self, need: Units, stock: Units, rounding: Hundredths) -> Int {
  claim result >= need

  surplus = max(stock - @supply_for(@cover_weeks), 0)
  need + min((need * @extra_use_percent + rounding) / 100, surplus)
}
