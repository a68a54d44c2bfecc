// The rules for money, in the terms that the claims use. None of this runs.

import ../amounts { PackUnits }
import ../calendar { Offer, ShelfPrice }
import ../diary { Entry }
import ../money { Figure }
import ../split { Standing }
import ../study { Study }
import ./goods { Goods }

// The rule for what one pack counts toward a figure. A figure is what the packs of the run with the
// offers count, less what those of the run without them do.
pub spec fn rate(
  figure: Figure,
  standing: Standing,
  price: Int,
  price_without: Int,
  cost: Int,
  funding: Int,
) -> Int {
  match figure {
    :takings => price
    :margin => price - cost + funding
    :gained => if standing is :promoted { price_without - cost } else { 0 }
    :switched => if standing is :rival { cost - price_without } else { 0 }
    :borrowed => if standing is :no_offer { cost - price_without } else { 0 }
    :discount => price_without - price
    :funding => funding
  }
}

// What each pack of one run counts toward one figure, by week and product.
pub spec data Rates { pack_units: List<PackUnits>, per_pack: List<List<Int>> }

// The rates of a run with these offers and prices. With no costs, no week counts.
pub spec fn rates_for(
  figure: Figure,
  study: Study,
  standings: [List<Standing>],
  offers: [Offer],
  prices: [List<ShelfPrice>],
  prices_without: [List<ShelfPrice>],
) -> Rates {
  weeks = if study.costs.is_empty() { 0 } else { prices.size }
  Rates {
    pack_units: study.products.map(product => product.pack_units),
    per_pack: range_list(0, weeks).map(week => range_list(0, study.products.size).map(at => {
      price = prices.get(week)?.get(at)?.per_pack else 0
      rate(
        figure,
        standings.get(week)?.get(at) else :no_offer,
        price,
        prices_without.get(week)?.get(at)?.per_pack else 0,
        study.costs.get(at) else 0,
        calendar.funding_of(price, week, at, offers),
      )
    })),
  }
}

pub spec fn Rates.at(self, week: Int, product: Int) -> Int {
  @per_pack.get(week)?.get(product) else 0
}

pub spec fn Rates.of_units(self, week: Int, product: Int, units: Int) -> Int {
  units / (@pack_units.get(product) else 1) * @at(week, product)
}

pub spec fn Rates.of_sold(self, week: Int, sold: [Int]) -> Int {
  range_list(0, sold.size).sum(at => @of_units(week, at, sold[at]))
}

pub spec fn Rates.of_entry(self, week: Int, entry: Entry) -> Int {
  purchase = entry.purchase else return 0
  @of_units(week, purchase.product, purchase.units)
}

pub spec fn Rates.of_entries(self, entries: [Entry]) -> Int {
  range_list(0, entries.size).sum(week => @of_entry(week, entries[week]))
}

pub spec fn value_of(rates: Rates, weeks: [Goods]) -> Int {
  range_list(0, weeks.size).sum(week => rates.of_sold(week, weeks[week].sold))
}
