// A promotion, and the price calendar that it leads to. Weeks and products count from 0.

part rules/calendar

import ./amounts { Packs, Price, Weeks }

// A price for one product, from `first_week` to `last_week`, including both.
pub data Offer {
  product: Int,
  first_week: Weeks,
  last_week: Weeks,
  price: Price,

  // What the supplier pays the shop for each pack that's sold at this price.
  funding: Price = 0,

  // The fewest packs that get this price on one trip. 0 and 1 both mean no minimum.
  min_packs: Packs = 0,

  // Offers with exactly the same name are one sale. An empty name is no sale.
  sale: Text = "",
}

pub fn Offer.covers(self, week: Int) -> Bool { @first_week <= week <= @last_week }

pub type Minimum = Packs where it >= 1

// What a shopper sees for one product in one week. It can't be bought in fewer than `min_packs`.
pub data ShelfPrice { per_pack: Price, min_packs: Minimum = 1 }

fn Offer.shelf_price(self) -> ShelfPrice {
  ShelfPrice { per_pack: @price, min_packs: max(@min_packs, 1) }
}

// The lower price wins, and then the smaller minimum.
fn ShelfPrice.beats(self, other: ShelfPrice) -> Bool {
  @per_pack < other.per_pack or (@per_pack == other.per_pack and @min_packs < other.min_packs)
}

// Returns the regular calendar with any offers in it. Where several prices apply, the lowest wins,
// and brings its minimum.
pub fn shelf_prices(regular: [List<Price>], promotion: [Offer]) -> List<List<ShelfPrice>> {
  claim result.size == regular.size
  claim result == with_offers(regular, promotion)

  // A week that has no offer keeps its prices, with no minimums.
  claim every week in 0..regular.size {
    promotion.any(offer => offer.covers(week))
      or result[week] == regular[week].map(per_pack => ShelfPrice { per_pack })
  }

  var calendar = List<List<ShelfPrice>>()
  for week, prices in regular { calendar.push(prices_in(week, prices, promotion)) }
  calendar
}

fn prices_in(week: Int, regular: [Price], promotion: [Offer]) -> List<ShelfPrice> {
  claim result == lowest_prices(regular, week, promotion)
  claim promotion.any(offer => offer.covers(week))
    or result == regular.map(per_pack => ShelfPrice { per_pack })

  var prices = regular.map(per_pack => ShelfPrice { per_pack })
  for offer in promotion {
    if offer.covers(week) and offer.shelf_price().beats(prices[offer.product]) {
      prices[offer.product] = offer.shelf_price()
    }
  }

  prices
}

// Returns what the supplier pays for a pack of each product, in a week with these prices.
pub fn funding_in(week: Int, prices: [ShelfPrice], promotion: [Offer]) -> List<Price> {
  claim result.size == prices.size
  claim every at, price in prices {
    result[at] == funding_of(price.per_pack, week, at, promotion)
  }

  var funding = List.filled(prices.size, Price(0))
  for offer in promotion {
    if offer.covers(week) and offer.price == prices[offer.product].per_pack {
      funding[offer.product] = max(funding[offer.product], offer.funding)
    }
  }

  funding
}
