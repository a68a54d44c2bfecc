// Tries the rules on whole studies, through the function that callers use.

import /cupboard { compare }
import /model/amounts { Packs, Price, max_amount }
import /model/calendar { Offer }
import /model/household { Household, Taste }
import /model/luck
import /model/product { Product }
import /model/samples
import /model/split { Split }
import /model/study { Study }
import ./plain { prices_with_offers }
import ./studies { busy_study, price_cut_study, product_count, weeks }

type Week = Int where 0 <= it <= weeks

test "the weeks so far are the same whatever comes later, or if nothing does" (
  seed: Int,
  now: Week,
) {
  study = busy_study(seed)
  past = study.promotion
    .filter(offer => offer.first_week < now)
    .map(offer => { Offer { ..offer, last_week: min(offer.last_week, now - 1) } })

  var other = Study { ..study, prices: copy study.prices[..now], promotion: past }
  if each(true, false) { other.prices.grow_to(weeks, [1, 500, 40, 90]) }

  report = compare(study)
  other_report = compare(other)
  expect report.weeks_with_promotion[..now] == other_report.weeks_with_promotion[..now]
  expect report.weeks_without_promotion[..now] == other_report.weeks_without_promotion[..now]
}

test "the prices in a week at home change nothing in the report" (seed: Int, missed_price: Price) {
  var study = price_cut_study(seed)
  study.households.truncate(1)
  report = compare(study)
  for household in study.households {
    for week, chance in luck.draw(household, study.prices.size) {
      if not chance.goes_shopping {
        study.prices[week] = List.filled(study.products.size, missed_price)
      }
    }
  }

  expect compare(study) == report
}

test "the run without the promotion is the one that a study with none gets" (seed: Int) {
  study = price_cut_study(seed)
  plain = compare(Study { ..study, promotion: [] })
  expect compare(study).weeks_without_promotion == plain.weeks_with_promotion
}

test "a household that has learned steady sales expects the next, whichever trips it misses" (
  seed: Int,
) {
  household = Household {
    ..samples.steady_household([200]),
    seed,
    trip_percent: each(20, 50, 80),
    learning_percent: each(1, 10),
  }

  chances = luck.draw(household, 60)
  trips = List.filled_by(60, week => week).filter(week => chances[week].goes_shopping)

  // The sales start on its first trip and come again on its third, so it sees both start.
  [first, _, third, ..] = trips else return
  sale_weeks = List.filled_by(70, at => first + at * (third - first))
  report = compare(Study {
    products: [samples.product("plain", 10)],
    prices: List.filled(60, [Price(100)]),
    promotion: sale_weeks
      .filter(week => week < 60)
      .map(week => Offer { product: 0, first_week: week, last_week: week, price: 0 }),
    households: [household],
  })

  expect report.households[0].with_promotion.outlooks[0].next_sale_week
    == sale_weeks.first_where(week => week > trips[trips.size - 1])
}

type ProductIndex = Int where 0 <= it < product_count

test "brands that are always on offer together are split as one group" (
  seed: Int,
  chosen: [ProductIndex; 2],
) {
  var study = busy_study(seed)
  study.promotion =
    study.promotion.flat_map(offer => chosen.map(product => Offer { ..offer, product }))

  // With the same regular prices, an offer cuts both products' or neither's.
  for edit prices in study.prices { prices[chosen[1]] = prices[chosen[0]] }
  offered = prices_with_offers(study)
  brands = chosen.map(at => study.products[at].brand)
  report = compare(study)

  var extra_units = 0, switching = 0
  for week in 0..weeks {
    if offered[week] == study.prices[week] { continue }
    for at, product in study.products {
      gain =
        report.weeks_with_promotion[week].sold[at] - report.weeks_without_promotion[week].sold[at]
      if brands.has(product.brand) { extra_units += gain } else { switching -= gain }
    }
  }

  expect (report.split.extra_units, report.split.switching) == (extra_units, switching)
}

test "the run with the promotion is the one that those prices would get anyway" (seed: Int) {
  study = price_cut_study(seed)
  plain = Study { ..study, prices: prices_with_offers(study), promotion: [] }
  expect compare(study).weeks_with_promotion == compare(plain).weeks_without_promotion
}

test "a household does the same alone as in company" (seed: Int) {
  study = price_cut_study(seed)
  report = compare(study)
  var total = Split {}
  for at, household in study.households {
    alone = compare(Study { ..study, households: [household] })
    expect alone.households == [report.households[at]]
    total = total.plus(alone.split)
  }

  expect total == report.split
}

// Generated numbers lean toward the ends of their ranges, which is where sums would overflow.
test "any study that's valid can be run" (
  products: [Product; 2],
  prices: List<[Price; 2]>,
  offer_price: Price,
  minimum: Packs,
  habits: Household,
  tastes: [Taste; 2],
) {
  var household = Household { ..habits, tastes: copy tastes[..] }
  if household.min_need > household.max_need {
    swap(edit household.min_need, edit household.max_need)
  }

  while household.opening_stock.sum(lot => lot.units) > household.cupboard_units {
    _ = household.opening_stock.pop()
  }

  min_packs = each(0, minimum)
  var promotion = List<Offer>()
  for week in 0..prices.size by 3 {
    promotion.push(Offer {
      product: 0,
      first_week: week,
      last_week: week,
      price: offer_price,
      min_packs,
    })
  }

  _ = compare(Study {
    products: copy products[..],
    prices: prices.map(row => copy row[..]),
    promotion,
    households: [household],
  })
}

test "the largest amounts don't overflow" {
  most = max_amount
  household = Household {
    seed: Int.min_value(),
    cupboard_units: most,
    opening_stock: [],
    min_need: most,
    max_need: most,
    extra_use_percent: 100,
    trip_percent: 100,
    cover_weeks: most,
    stock_up_weeks: most,
    sale_percent: 100,
    patience_weeks: most,
    learning_percent: 100,
    tastes: [Taste { worth: most, normal_price: most }],
  }

  report = compare(Study {
    products: [samples.product("huge", most, most)],
    prices: List.filled(7, [Price(most)]),
    promotion: [0, 3].map(week => Offer {
      product: 0,
      first_week: week,
      last_week: week,
      price: 0,
    }),
    households: List.filled(10, household),
  })

  // After two free weeks, they go without for two more, waiting for a third that never comes.
  expect report.split == Split { stockpiling: 20 * most, extra_use: -20 * most }
}
