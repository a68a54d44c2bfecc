// What the caller supplies, and the check that its parts fit together.

import ./amounts { Price }
import ./calendar { Offer }
import ./household { Household }
import ./product { Product }

// One category of goods, such as coffee.
pub data Study {
  products: List<Product>,

  // The calendar without the promotion: a row for each week, with a price for each product.
  prices: List<List<Price>>,

  promotion: List<Offer>,
  households: List<Household>,

  // What the shop pays for a pack of each product. If it's empty, no money is counted.
  costs: List<Price> = [],
}

// Why a study was refused, and the position of any part that's at fault.
pub type Problem =
  | wrong_price_count(week: Int)
  | unknown_product(offer: Int)
  | bad_offer_weeks(offer: Int)
  | wrong_taste_count(household: Int)
  | backward_need(household: Int)
  | overfull_cupboard(household: Int)
  | wrong_cost_count
  | too_much_money

Problem is Shown {
  fn text(self) -> Text {
    match self {
      :wrong_price_count(at) => "week {at} needs one price for each product"
      :unknown_product(at) => "offer {at} is for a product that isn't in the study"
      :bad_offer_weeks(at) => "offer {at} ends before it starts, or after the calendar does"
      :wrong_taste_count(at) => "household {at} needs one taste for each product"
      :backward_need(at) => "household {at} has a minimum need above its maximum"
      :overfull_cupboard(at) => "household {at} has more opening stock than its cupboard holds"
      :wrong_cost_count => "the study needs one cost for each product"
      :too_much_money => "the money is too large to count"
    }
  }
}

pub spec fn Study.is_valid(self) -> Bool {
  @prices.all(prices => prices.size == @products.size)
    and every offer in @promotion {
      0 <= offer.product < @products.size and offer.first_week <= offer.last_week < @prices.size
    }
    and every household in @households {
      household.tastes.size == @products.size
        and household.min_need <= household.max_need
        and household.opening_stock.sum(lot => lot.units) <= household.cupboard_units
    }
    and (@costs.is_empty() or @costs.size == @products.size)
}

pub fn Study.check(self) fails Problem {
  claim succeeds == @is_valid()
  claim never (fails :too_much_money)

  for week, prices in @prices {
    if prices.size != @products.size { fail :wrong_price_count(week) }
  }

  for at, offer in @promotion {
    if not (0 <= offer.product < @products.size) { fail :unknown_product(at) }
    if not (offer.first_week <= offer.last_week < @prices.size) { fail :bad_offer_weeks(at) }
  }

  for at, household in @households {
    if household.tastes.size != @products.size { fail :wrong_taste_count(at) }
    if household.min_need > household.max_need { fail :backward_need(at) }
    if household.opening_stock.sum(lot => lot.units) > household.cupboard_units {
      fail :overfull_cupboard(at)
    }
  }

  if not @costs.is_empty() and @costs.size != @products.size { fail :wrong_cost_count }
}
