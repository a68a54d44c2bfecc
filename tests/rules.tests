// Tries the rules on whole studies, through the function that callers use.

import random
import /cupboard { compare }
import /model/amounts { Price, max_amount }
import /model/calendar { Offer }
import /model/household { Household, Taste }
import /model/product { Product }
import /model/samples
import /model/split { Split }
import /model/stock { Lot }
import /model/study { Study }
import ./plain { plain_report, prices_with_offers }

const weeks = 30
const product_count = 4

fn invented_household(edit rng: random.Rng) -> Household {
  min_need = rng.between(0, 8)
  var tastes = List<Taste>()
  for _ in 0..product_count {
    tastes.push(Taste { worth: rng.between(60, 200), normal_price: 100 })
  }

  Household {
    seed: rng.below(1_000_000),
    cupboard_units: rng.between(10, 80),
    opening_stock: [Lot { units: rng.between(0, 10), weeks_left: rng.between(1, 4) }],
    min_need,
    max_need: min_need + rng.between(0, 4),
    extra_use_percent: rng.between(0, 50),
    trip_percent: rng.between(40, 100),
    cover_weeks: rng.between(0, 4),
    stock_up_weeks: rng.between(0, 3),
    sale_percent: rng.between(0, 20),
    patience_weeks: rng.between(0, 2),
    learning_percent: rng.between(0, 60),
    tastes,
  }
}

// A study that's busy enough for households to switch, stock up, wait and waste. Its brands take
// turns on offer. Some offers overlap, and some lower no price.
fn invented_study(seed: Int) -> Study {
  var rng = random.new(seed)
  var study = Study {
    products: [
      samples.product("plain", 6, 3),
      samples.product("fancy", 5, 9),
      samples.product("fancy", 14, 2),
      samples.product("store", 8, 5),
    ],
    prices: [],
    promotion: [],
    households: [],
  }

  for week in 0..weeks {
    study.prices.push([if rng.below(6) == 0 { 75 } else { 100 }, 100, rng.between(95, 105), 100])
    if week % 5 != 2 { continue }
    for _ in 0..rng.between(1, 2) {
      product = rng.below(product_count)
      first_week = week + rng.below(2)
      last_week = first_week + rng.below(2)
      study.promotion.push(Offer { product, first_week, last_week, price: rng.between(30, 105) })
    }
  }

  for _ in 0..4 { study.households.push(invented_household(edit rng)) }
  study
}

type Week = Int where 0 <= it <= weeks

test "the weeks so far are the same whatever comes later, or if nothing does" (
  seed: Int,
  now: Week,
) {
  study = invented_study(seed)
  past = study.promotion
    .filter(offer => offer.first_week < now)
    .map(offer => { Offer { ..offer, last_week: min(offer.last_week, now - 1) } })

  var other = Study { ..study, prices: copy study.prices[..now], promotion: past }
  if each(true, false) { other.prices.grow_to(weeks, [1, 500, 40, 90]) }

  report = compare(study)
  other_report = compare(other)
  expect report.weeks_with_promotion[..now] == other_report.weeks_with_promotion[..now]
  expect report.weeks_without_promotion[..now] == other_report.weeks_without_promotion[..now]
}

test "the run without the promotion is the one that a study with none gets" (seed: Int) {
  study = invented_study(seed)
  plain = compare(Study { ..study, promotion: [] })
  expect compare(study).weeks_without_promotion == plain.weeks_with_promotion
}

test "the whole report is the one that the plain version makes" (seed: Int) {
  study = invented_study(seed)
  expect compare(study) == plain_report(study)
}

type ProductIndex = Int where 0 <= it < product_count

test "an offer that changes nobody's shopping changes no other week's split" (
  seed: Int,
  product: ProductIndex,
) {
  var study = invented_study(seed)
  study.promotion.retain(offer => offer.product != product)
  report = compare(study)

  // The other offers start later, so both runs buy the same in this week.
  study.promotion.push(Offer { product, first_week: 0, last_week: 0, price: max_amount })
  expect compare(study) == report
}

test "brands that are always on offer together are split as one group" (
  seed: Int,
  chosen: [ProductIndex; 2],
) {
  var study = invented_study(seed)
  study.promotion =
    study.promotion.flat_map(offer => chosen.map(product => Offer { ..offer, product }))
  brands = chosen.map(at => study.products[at].brand)
  report = compare(study)

  var extra_units = 0, switching = 0
  for week in 0..weeks {
    if not study.promotion.any(offer => offer.first_week <= week <= offer.last_week) { continue }
    for at, product in study.products {
      gain =
        report.weeks_with_promotion[week].sold[at] - report.weeks_without_promotion[week].sold[at]
      if brands.has(product.brand) { extra_units += gain } else { switching -= gain }
    }
  }

  expect (report.split.extra_units, report.split.switching) == (extra_units, switching)
}

test "the run with the promotion is the one that those prices would get anyway" (seed: Int) {
  study = invented_study(seed)
  plain = Study { ..study, prices: prices_with_offers(study), promotion: [] }
  expect compare(study).weeks_with_promotion == compare(plain).weeks_without_promotion
}

test "a household does the same alone as in company" (seed: Int) {
  study = invented_study(seed)
  report = compare(study)
  var total = Split {}
  for at, household in study.households {
    alone = compare(Study { ..study, households: [household] })
    expect alone.households == [report.households[at]]
    total = total.plus(alone.split)
  }

  expect total == report.split
}

// Generated numbers lean toward the ends of their ranges, which is where sums would overflow.
test "any study that's valid can be run" (
  products: [Product; 2],
  prices: List<[Price; 2]>,
  offer_price: Price,
  habits: Household,
  tastes: [Taste; 2],
) {
  var household = Household { ..habits, tastes: copy tastes[..] }
  if household.min_need > household.max_need {
    swap(edit household.min_need, edit household.max_need)
  }

  while household.opening_stock.sum(lot => lot.units) > household.cupboard_units {
    _ = household.opening_stock.pop()
  }

  var promotion = List<Offer>()
  for week in 0..prices.size by 3 {
    promotion.push(Offer { product: 0, first_week: week, last_week: week, price: offer_price })
  }

  _ = compare(Study {
    products: copy products[..],
    prices: prices.map(row => copy row[..]),
    promotion,
    households: [household],
  })
}

test "the largest amounts don't overflow" {
  most = max_amount
  household = Household {
    seed: Int.min_value(),
    cupboard_units: most,
    opening_stock: [],
    min_need: most,
    max_need: most,
    extra_use_percent: 100,
    trip_percent: 100,
    cover_weeks: most,
    stock_up_weeks: most,
    sale_percent: 100,
    patience_weeks: most,
    learning_percent: 100,
    tastes: [Taste { worth: most, normal_price: most }],
  }

  report = compare(Study {
    products: [samples.product("huge", most, most)],
    prices: List.filled(7, [Price(most)]),
    promotion: [0, 3].map(week => Offer {
      product: 0,
      first_week: week,
      last_week: week,
      price: 0,
    }),
    households: List.filled(10, household),
  })

  // After two free weeks, they go without for two more, waiting for a third that never comes.
  expect report.split == Split { stockpiling: 20 * most, extra_use: -20 * most }
}
