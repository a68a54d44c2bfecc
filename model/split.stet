// Explains the difference between a household's two diaries.

import ./calendar { Offer }
import ./diary { Diary, Entry }
import ./product { Product }

// Where a promotion's extra units came from. Each is the run with the promotion less the run
// without it, so any of them can be negative.
pub data Split {
  // What the promoted brands gained in the weeks that have an offer. The next four add up to this.
  extra_units: Int = 0,

  // What the other brands lost in those weeks.
  switching: Int = 0,

  // What all brands lost in the other weeks, plus `still_stored`.
  stockpiling: Int = 0,

  extra_use: Int = 0,
  waste: Int = 0,

  // The part of `stockpiling` that's still in the cupboard when the calendar ends.
  still_stored: Int = 0,
}

pub spec fn Split.adds_up(self) -> Bool {
  @extra_units == @switching + @stockpiling + @extra_use + @waste
}

pub fn Split.plus(self, other: Split) -> Split {
  Split {
    extra_units: @extra_units + other.extra_units,
    switching: @switching + other.switching,
    stockpiling: @stockpiling + other.stockpiling,
    extra_use: @extra_use + other.extra_use,
    waste: @waste + other.waste,
    still_stored: @still_stored + other.still_stored,
  }
}

// How a product stands to the promotion in one week.
pub type Standing = promoted | rival | no_offer

// The rule, with a row for each week and a standing for each product. A brand is promoted in a week
// when an offer for any of its products covers that week, and then every other brand is a rival.
pub spec fn standings(promotion: [Offer], products: [Product], weeks: Int) -> List<List<Standing>> {
  range_list(0, weeks)
    .map(week => products.map(product => standing_of(product.brand, week, promotion, products)))
}

spec fn standing_of(brand: Str, week: Int, promotion: [Offer], products: [Product]) -> Standing {
  if not promotion.any(offer => offer.first_week <= week <= offer.last_week) { return :no_offer }
  is_on_offer = any offer in promotion {
    offer.first_week <= week <= offer.last_week
      and products.get(offer.product) is some(product)
      and product.brand == brand
  }

  if is_on_offer { :promoted } else { :rival }
}

// Whether a promotion covers each week, and each product's brand.
pub type Reach { weeks: List<Bool>, products: List<Bool> }

pub fn Reach.new(promotion: [Offer], products: [Product], weeks: Size) -> Reach {
  brands = Set.of(promotion.map(offer => products[offer.product].brand))
  Reach {
    weeks: List.filled_by(weeks, week => promotion.any(offer => offer.covers(week))),
    products: products.map(product => brands.has(product.brand)),
  }
}

// A household's purchases, by how they stand to the promotion.
data Sales { promoted: Int = 0, rival: Int = 0, other_weeks: Int = 0 }

fn Reach.sales(self, entries: [Entry]) -> Sales {
  claim result.promoted + result.rival + result.other_weeks == entries.sum(entry => entry.bought())

  var sales = Sales {}
  for week, entry in entries {
    purchase = entry.purchase else continue
    if not @weeks[week] {
      sales.other_weeks += purchase.units
    } else if @products[purchase.product] {
      sales.promoted += purchase.units
    } else {
      sales.rival += purchase.units
    }
  }

  sales
}

// Each part is measured by itself. None is a remainder that could hide a lost unit.
pub fn Reach.split(self, promoted: Diary, regular: Diary) -> Split {
  require promoted.opening_stock == regular.opening_stock
  claim result.adds_up()
  claim if promoted == regular { result == Split {} }

  sales = @sales(promoted.entries)
  regular_sales = @sales(regular.entries)
  still_stored = promoted.closing_stock - regular.closing_stock
  Split {
    extra_units: sales.promoted - regular_sales.promoted,
    switching: regular_sales.rival - sales.rival,
    stockpiling: regular_sales.other_weeks - sales.other_weeks + still_stored,
    extra_use: promoted.ledger().used - regular.ledger().used,
    waste: promoted.ledger().wasted - regular.ledger().wasted,
    still_stored,
  }
}
