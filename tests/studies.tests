// Makes studies from seeds, for the tests that try whole studies. Most tests want one of the first
// four functions. Those call `each`, so a test runs once for every kind of study that they make.

import random
import /model/amounts { Price, max_amount }
import /model/calendar { Offer }
import /model/household { Household, Taste }
import /model/product { Product }
import /model/samples
import /model/stock { Lot }
import /model/study { Study }

// A study of any of the next three kinds.
pub fn any_study(seed: Int) -> Study {
  each(price_cut_study(seed), costed_study(seed), multi_buy_study(seed))
}

// A study whose offers are plain price cuts. It has no costs, funding, names or minimums.
pub fn price_cut_study(seed: Int) -> Study { each(busy_study(seed), any_shape_study(seed)) }

// The same, with costs, funding and named sales.
pub fn costed_study(seed: Int) -> Study {
  with_names(with_money(price_cut_study(seed), seed), seed)
}

// The same again, with minimums too.
pub fn multi_buy_study(seed: Int) -> Study {
  with_names(with_money(with_minimums(price_cut_study(seed), seed), seed), seed)
}

// The shape of every busy study.
pub const weeks = 30
pub const product_count = 4

fn busy_household(edit rng: random.Rng) -> Household {
  min_need = rng.between(0, 8)
  var tastes = List<Taste>()
  for _ in 0..product_count {
    tastes.push(Taste { worth: rng.between(60, 200), normal_price: 100 })
  }

  Household {
    seed: rng.below(1_000_000),
    cupboard_units: rng.between(10, 80),
    opening_stock: [Lot { units: rng.between(0, 10), weeks_left: rng.between(1, 4) }],
    min_need,
    max_need: min_need + rng.between(0, 4),
    extra_use_percent: rng.between(0, 50),
    trip_percent: rng.between(40, 100),
    cover_weeks: rng.between(0, 4),
    stock_up_weeks: rng.between(0, 3),
    sale_percent: rng.between(0, 20),
    patience_weeks: rng.between(0, 2),
    learning_percent: rng.between(0, 60),
    tastes,
  }
}

// A study of one fixed shape, whose households switch, stock up, wait and waste. Its brands take
// turns on offer. Some offers overlap, and some lower no price.
pub fn busy_study(seed: Int) -> Study {
  var rng = random.new(seed)
  var study = Study {
    products: [
      samples.product("plain", 6, 3),
      samples.product("fancy", 5, 9),
      samples.product("fancy", 14, 2),
      samples.product("store", 8, 5),
    ],
    prices: [],
    promotion: [],
    households: [],
  }

  for week in 0..weeks {
    study.prices.push([if rng.below(6) == 0 { 75 } else { 100 }, 100, rng.between(95, 105), 100])
    if week % 5 != 2 { continue }
    for _ in 0..rng.between(1, 2) {
      product = rng.below(product_count)
      first_week = week + rng.below(2)
      last_week = first_week + rng.below(2)
      study.promotion.push(Offer { product, first_week, last_week, price: rng.between(30, 105) })
    }
  }

  for _ in 0..4 { study.households.push(busy_household(edit rng)) }
  study
}

// Returns a number in a range. The two ends come up often, since that's where rules have corners.
fn edgy(edit rng: random.Rng, low: Int, high: Int) -> Int {
  match rng.below(10) {
    0 => low
    1 => high
    else => rng.between(low, high)
  }
}

// Returns a price that's between two percentages of another.
fn price_near(edit rng: random.Rng, price: Int, low: Int, high: Int) -> Price {
  price * edgy(edit rng, low, high) / 100
}

fn any_household(edit rng: random.Rng, list_prices: [Price]) -> Household {
  var tastes = List<Taste>(), opening_stock = List<Lot>()
  for price in list_prices {
    worth = if rng.below(10) == 0 { 0 } else { price_near(edit rng, price, 80, 200) }
    tastes.push(Taste { worth, normal_price: price_near(edit rng, price, 0, 200) })
  }

  for _ in 0..rng.between(0, 4) {
    opening_stock.push(Lot { units: edgy(edit rng, 0, 15), weeks_left: edgy(edit rng, 1, 8) })
  }

  min_need = edgy(edit rng, 0, 8)
  Household {
    seed: Int.wrap(rng.next()),
    cupboard_units: opening_stock.sum(lot => lot.units) + edgy(edit rng, 0, 60),
    opening_stock,
    min_need,
    max_need: min_need + edgy(edit rng, 0, 6),
    extra_use_percent: edgy(edit rng, 0, 100),
    trip_percent: edgy(edit rng, 0, 100),
    cover_weeks: edgy(edit rng, 0, 5),
    stock_up_weeks: edgy(edit rng, 0, 4),
    sale_percent: if rng.below(20) == 0 { 100 } else { edgy(edit rng, 0, 40) },
    patience_weeks: edgy(edit rng, 0, 3),
    learning_percent: edgy(edit rng, 0, 100),
    tastes,
  }
}

// Returns a run of offers for one product, which come at a steady pace and may overlap.
fn recurring_offers(edit rng: random.Rng, list_prices: [Price], week_count: Int) -> List<Offer> {
  product = rng.below(list_prices.size)
  gap = rng.between(1, 9)
  var offers = List<Offer>(), first_week = rng.below(week_count)
  while first_week < week_count and rng.below(8) > 0 {
    last_week = min(first_week + rng.below(3), week_count - 1)
    price = price_near(edit rng, list_prices[product], 0, 110)
    offers.push(Offer { product, first_week, last_week, price })
    first_week += gap
  }

  offers
}

// A study of any shape. It may have no weeks, products, offers or households. Its offers and its
// opening lots are in no order, and some of its prices are so low that they often tie.
pub fn any_shape_study(seed: Int) -> Study {
  var rng = random.new(seed), list_prices = List<Price>()
  var study = Study { products: [], prices: [], promotion: [], households: [] }
  top_price = [8, 100, 600][rng.below(3)]
  for _ in 0..edgy(edit rng, 0, 6) {
    list_prices.push(rng.between(1, top_price))
    study.products.push(Product {
      brand: ["plain", "Plain", "fancy", ""][rng.below(4)],
      pack_units: edgy(edit rng, 1, 25),
      shelf_life_weeks: edgy(edit rng, 1, 12),
    })
  }

  for _ in 0..edgy(edit rng, 0, 45) {
    var prices = list_prices
    for edit price in prices {
      if rng.below(8) == 0 { price = price_near(edit rng, price, 50, 150) }
    }

    study.prices.push(prices)
  }

  if list_prices.size > 0 and study.prices.size > 0 {
    for _ in 0..edgy(edit rng, 0, 6) {
      study.promotion.append(recurring_offers(edit rng, list_prices, study.prices.size))
    }
  }

  rng.shuffle(edit study.promotion)
  for _ in 0..edgy(edit rng, 0, 4) { study.households.push(any_household(edit rng, list_prices)) }

  study
}

// Gives a study costs and funding. Some packs sell at a loss. Some offers are repeated with other
// funding, and some are at the regular price.
pub fn with_money(take study: Study, seed: Int) -> Study {
  var rng = random.new(seed)
  for at in 0..study.products.size {
    study.costs.push(price_near(edit rng, study.prices.first()?.get(at) else 100, 0, 110))
  }

  for offer in copy study.promotion {
    if rng.below(4) == 0 { study.promotion.push(offer) }
  }

  for edit offer in study.promotion {
    regular_price = study.prices[offer.first_week][offer.product]
    offer.funding = price_near(edit rng, regular_price, 0, 120)
    if rng.below(8) == 0 { offer.price = regular_price }
  }

  study
}

// Puts most of a study's offers in one of three sales.
fn with_names(take study: Study, seed: Int) -> Study {
  var rng = random.new(seed)
  for edit offer in study.promotion { offer.sale = ["", "spring", "Spring", "fall"][rng.below(4)] }
  study
}

// Makes most of a study's offers multi-buys. Some minimums fit in no cupboard, and some offers are
// repeated with another minimum.
pub fn with_minimums(take study: Study, seed: Int) -> Study {
  var rng = random.new(seed)
  for offer in copy study.promotion {
    if rng.below(4) == 0 { study.promotion.push(offer) }
  }

  for edit offer in study.promotion {
    offer.min_packs = if rng.below(20) == 0 { max_amount } else { rng.between(0, 6) }
  }

  study
}
