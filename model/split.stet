// Explains the difference between two runs, from a household's diaries or from weekly totals.

part rules/split

import ./amounts { Price }
import ./calendar { Offer }
import ./diary { Diary, Entry }
import ./product { Product }
import ./report { WeekTotals }
import ./rules/goods { Goods, goods }

// Where a promotion's extra units came from. Each is the run with the promotion less the run
// without it, so any of them can be negative.
pub data Split {
  // What each week's promoted brands gained in that week. The next four add up to this.
  extra_units: Int = 0,

  // What each week's rivals lost in that week.
  switching: Int = 0,

  // What all brands lost in the weeks with no offer, plus `still_stored`.
  stockpiling: Int = 0,

  extra_use: Int = 0,
  waste: Int = 0,

  // The part of `stockpiling` that's still in the cupboard when the calendar ends.
  still_stored: Int = 0,
}

pub fn Split.plus(self, other: Split) -> Split {
  Split {
    extra_units: @extra_units + other.extra_units,
    switching: @switching + other.switching,
    stockpiling: @stockpiling + other.stockpiling,
    extra_use: @extra_use + other.extra_use,
    waste: @waste + other.waste,
    still_stored: @still_stored + other.still_stored,
  }
}

// How a product stands to the promotion in one week.
pub type Standing = promoted | rival | no_offer

// How each product stands in each week, worked out once for all the households.
pub type Reach { pub readonly standings: List<List<Standing>> }

// `regular` is the calendar with no offers in it, even where `promotion` is just one sale.
pub fn Reach.new(promotion: [Offer], products: [Product], regular: [List<Price>]) -> Reach {
  claim result.standings == standings(promotion, products, regular)

  Reach {
    standings: List.filled_by(
      regular.size,
      week => standings_in(week, promotion, products, regular[week]),
    ),
  }
}

fn standings_in(
  week: Int,
  promotion: [Offer],
  products: [Product],
  regular: [Price],
) -> List<Standing> {
  claim result
    == products.map(product => standing_of(product.brand, week, promotion, products, regular))

  cuts = promotion.filter(offer => offer.covers(week) and offer.price < regular[offer.product])
  prove every offer in promotion { is_cut(offer, week, regular) == cuts.has(offer) }
  if cuts.is_empty() { return List.filled(products.size, Standing.no_offer) }
  brands = Set.of(cuts.map(offer => products[offer.product].brand))
  products.map(product => if brands.has(product.brand) { Standing.promoted } else { :rival })
}

// A household's purchases, by how they stand to the promotion.
data UnitsBought { promoted: Int = 0, rival: Int = 0, no_offer: Int = 0 }

fn Reach.units_bought(self, entries: [Entry]) -> UnitsBought {
  claim result.promoted + result.rival + result.no_offer == entries.sum(entry => entry.bought())
  claim result.promoted == bought_as(:promoted, @standings, entries)
  claim result.rival == bought_as(:rival, @standings, entries)
  claim result.no_offer == bought_as(:no_offer, @standings, entries)

  var bought = UnitsBought {}
  for week, entry in entries {
    invariant bought.promoted == bought_as(:promoted, @standings, entries[..week])
    invariant bought.rival == bought_as(:rival, @standings, entries[..week])
    invariant bought.no_offer == bought_as(:no_offer, @standings, entries[..week])

    purchase = entry.purchase else continue
    match @standings[week][purchase.product] {
      :promoted => bought.promoted += purchase.units
      :rival => bought.rival += purchase.units
      :no_offer => bought.no_offer += purchase.units
    }
  }

  bought
}

// Each part is measured by itself. None is a remainder that could hide a lost unit.
pub fn Reach.split(self, diary_with: Diary, diary_without: Diary) -> Split {
  require diary_with.opening_stock == diary_without.opening_stock
  claim result.adds_up()
  claim if diary_with == diary_without { result == Split {} }
  claim result.explains(diary_with, diary_without, @standings)

  bought_with = @units_bought(diary_with.entries)
  bought_without = @units_bought(diary_without.entries)
  still_stored = diary_with.closing_stock - diary_without.closing_stock
  Split {
    extra_units: bought_with.promoted - bought_without.promoted,
    switching: bought_without.rival - bought_with.rival,
    stockpiling: bought_without.no_offer - bought_with.no_offer + still_stored,
    extra_use: diary_with.ledger().used - diary_without.ledger().used,
    waste: diary_with.ledger().wasted - diary_without.ledger().wasted,
    still_stored,
  }
}

// Returns where some offers' extra units came from, going by the weekly totals with and without
// them. As in a household's split, each part is measured by itself.
pub fn split_between(
  reach: Reach,
  totals_with: [WeekTotals],
  totals_without: [WeekTotals],
) -> Split {
  claim is_split_of(result, goods(totals_with), goods(totals_without), reach.standings)

  still_stored = (totals_with.last()?.stock else 0) - (totals_without.last()?.stock else 0)
  Split {
    extra_units: units_as(:promoted, reach, totals_with)
      - units_as(:promoted, reach, totals_without),
    switching: units_as(:rival, reach, totals_without) - units_as(:rival, reach, totals_with),
    stockpiling: units_as(:no_offer, reach, totals_without)
      - units_as(:no_offer, reach, totals_with)
      + still_stored,
    extra_use: totals_with.sum(week => week.used) - totals_without.sum(week => week.used),
    waste: totals_with.sum(week => week.wasted) - totals_without.sum(week => week.wasted),
    still_stored,
  }
}

fn units_as(standing: Standing, reach: Reach, totals: [WeekTotals]) -> Int {
  claim result == sold_as(standing, reach.standings, goods(totals))

  var units = 0
  for week, total in totals {
    units += units_in_week(standing, reach.standings[week], total.sold)
  }

  units
}

fn units_in_week(standing: Standing, standings: [Standing], sold: [Int]) -> Int {
  claim result == sold_in_week(standing, standings, sold)

  var units = 0
  for at, amount in sold {
    if standings[at] == standing { units += amount }
  }

  units
}
