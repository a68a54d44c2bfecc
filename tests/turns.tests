// Worked examples of promotions in which brands take turns on offer.

import /cupboard { compare }
import /model/amounts { Price }
import /model/calendar { Offer }
import /model/household { Household, Taste }
import /model/samples { product, steady_household }
import /model/split { Split }
import /model/study { Study }

const alder = 0
const birch = 1
const cedar = 2

const regular_prices: List<Price> = [200, 220, 240]

// Five weeks of one household, which buys a pack of Alder each week if there's no promotion.
fn study_of(promotion: [Offer], stock_up_weeks: Int = 0) -> Study {
  tastes = regular_prices.map(normal_price => Taste { worth: 300, normal_price })
  Study {
    products: ["Alder", "Birch", "Cedar"].map(brand => product(brand, 10, 50)),
    prices: List.filled(5, regular_prices),
    promotion: copy promotion,
    households: [Household { ..steady_household([]), stock_up_weeks, tastes }],
  }
}

fn offer(product: Size, price: Price, week: Int) -> Offer {
  Offer { product, first_week: week, last_week: week, price }
}

const one_pack_switched = Split { extra_units: 10, switching: 10 }

test "leaving a brand is switching, even if that brand has an offer in another week" {
  expect compare(study_of([offer(birch, 150, 1)])).split == one_pack_switched
  expect compare(study_of([offer(birch, 150, 1), offer(alder, 150, 3)])).split == one_pack_switched
}

test "there are rivals even when every brand has a turn" {
  study = study_of([offer(birch, 150, 1), offer(cedar, 150, 3), offer(alder, 150, 4)])
  expect compare(study).split == Split { extra_units: 20, switching: 20 }
}

test "moving between brands that are on offer in the same week is nothing extra" {
  expect compare(study_of([offer(birch, 150, 1), offer(alder, 190, 1)])).split == Split {}
}

test "where two brands' offers overlap, they're rivals only in the other weeks" {
  study = study_of([
    Offer { product: birch, first_week: 1, last_week: 2, price: 150 },
    Offer { product: alder, first_week: 2, last_week: 3, price: 190 },
  ])
  expect compare(study).split == one_pack_switched
}

test "an offer promotes all of its brand's products, but only in its own weeks" {
  var study = study_of([offer(2, 150, 1), offer(birch, 150, 3)])
  study.products[2].brand = "Alder"
  expect compare(study).split == one_pack_switched
}

test "a rival's losses between two brands' sales are stockpiling" {
  study = study_of([offer(birch, 160, 1), offer(alder, 190, 4)], stock_up_weeks: 1)
  expect compare(study).split == Split { extra_units: 30, switching: 10, stockpiling: 20 }
}

test "a rival's sag from its own sale counts as switching in the next brand's sale" {
  study = study_of([offer(alder, 160, 1), offer(birch, 210, 2)], stock_up_weeks: 1)
  expect compare(study).split == Split { extra_units: 20, switching: 10, stockpiling: 10 }
}

test "one sale is judged by itself when the other is in the regular calendar" {
  var study = study_of([offer(birch, 210, 2)], stock_up_weeks: 1)
  study.prices[1][alder] = 160
  expect compare(study).split == Split {}
}
