// Tries the rules for money and sales on whole studies.

import random
import /cupboard { compare }
import /model/amounts { Price, Units, max_amount }
import /model/calendar { Offer }
import /model/household { Household, Taste }
import /model/money { Money }
import /model/product { Product }
import /model/report { Report }
import /model/samples
import /model/study { Study }
import ./studies { any_study, costed_study }

fn without_money(take report: Report) -> Report {
  report.money = Money {}
  for edit sale in report.sales { sale.money = Money {} }
  for edit home in report.households { home.money = Money {} }
  for edit week in report.weeks_with_promotion {
    week.takings = 0
    week.margin = 0
  }

  for edit week in report.weeks_without_promotion {
    week.takings = 0
    week.margin = 0
  }

  report
}

test "costs and funding change nothing but the money" (seed: Int) {
  study = costed_study(seed)
  promotion = study.promotion.map(offer => Offer { ..offer, funding: 0 })
  expect without_money(compare(study)) == compare(Study { ..study, promotion, costs: [] })
}

test "with no costs, there's no money, whatever the funding" (seed: Int) {
  report = compare(Study { ..costed_study(seed), costs: [] })
  expect report == without_money(report)
}

test "names change nothing but the list of sales" (seed: Int) {
  study = costed_study(seed)
  promotion = study.promotion.map(offer => Offer { ..offer, sale: "" })
  expect Report { ..compare(study), sales: [] } == compare(Study { ..study, promotion })
}

test "an unnamed, unfunded offer that's never below the regular price changes nothing" (seed: Int) {
  var study = any_study(seed), rng = random.new(seed)
  if study.prices.is_empty() or study.products.is_empty() { return }
  report = compare(study)

  product = rng.below(study.products.size)
  first_week = rng.below(study.prices.size)
  last_week = rng.between(first_week, study.prices.size - 1)
  regular = study.prices[first_week..=last_week].map(prices => prices[product])
  highest = regular.max() else panic("it has a week")
  price = each(highest, highest + 1, max_amount)
  hold = Offer { product, first_week, last_week, price, min_packs: rng.below(4) }
  study.promotion.insert(rng.between(0, study.promotion.size), hold)
  expect compare(study) == report
}

test "a sale's margin is what the whole promotion's would lose with the sale dropped" (seed: Int) {
  study = costed_study(seed)
  report = compare(study)
  for sale in report.sales {
    promotion = study.promotion.filter(offer => offer.sale != sale.name)
    dropped = compare(Study { ..study, promotion })
    expect sale.money.margin == report.money.margin - dropped.money.margin
  }
}

test "a sale that's the whole promotion has the whole's figures" (seed: Int) {
  var study = costed_study(seed)
  for edit offer in study.promotion { offer.sale = "all" }
  report = compare(study)
  expect report.sales.size == min(study.promotion.size, 1)
  for sale in report.sales {
    expect (sale.split, sale.money) == (report.split, report.money)
  }
}

// Generated numbers lean toward the ends of their ranges, which is where sums would overflow. With
// one household and three weeks, every figure fits.
test "money is counted at any amounts" (
  products: [Product; 2],
  prices: [[Price; 2]; 3],
  costs: [Price; 2],
  offers: [(Price, Price); 2],
  need: Units,
  tastes: [Taste; 2],
) {
  household = Household {
    ..samples.steady_household([]),
    cupboard_units: max_amount,
    min_need: need,
    max_need: need,
    stock_up_weeks: 1,
    tastes: copy tastes[..],
  }

  report = compare(Study {
    products: copy products[..],
    prices: prices.map(row => copy row[..]),
    promotion: List.filled_by(2, at => {
      (price, funding) = offers[at]
      Offer { product: at, first_week: at, last_week: 1, price, funding, sale: "{at}" }
    }),
    households: [household],
    costs: copy costs[..],
  })

  expect report.households[0].money == report.money
}
