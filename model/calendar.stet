// A promotion, and the price calendar that it leads to. Weeks and products count from 0.

import ./amounts { Packs, Price, Weeks }

// A price for one product, from `first_week` to `last_week`, including both.
pub data Offer {
  product: Int,
  first_week: Weeks,
  last_week: Weeks,
  price: Price,

  // What the supplier pays the shop for each pack that's sold at this price.
  funding: Price = 0,

  // The fewest packs that get this price on one trip. 0 and 1 both mean no minimum.
  min_packs: Packs = 0,

  // Offers with exactly the same name are one sale. An empty name is no sale.
  sale: Text = "",
}

pub fn Offer.covers(self, week: Int) -> Bool { @first_week <= week <= @last_week }

pub spec fn Offer.applies_to(self, week: Int, product: Int) -> Bool {
  @product == product and @first_week <= week <= @last_week
}

pub type Minimum = Packs where it >= 1

// What a shopper sees for one product in one week. It can't be bought in fewer than `min_packs`.
pub data ShelfPrice { per_pack: Price, min_packs: Minimum = 1 }

fn Offer.shelf_price(self) -> ShelfPrice {
  ShelfPrice { per_pack: @price, min_packs: max(@min_packs, 1) }
}

// The lower price wins, and then the smaller minimum.
fn ShelfPrice.beats(self, other: ShelfPrice) -> Bool {
  @per_pack < other.per_pack or (@per_pack == other.per_pack and @min_packs < other.min_packs)
}

// The rule for one price: it's the lowest of the regular price and the offers that apply. The
// regular price has no minimum, and any other has the smallest among the offers at that price.
spec fn lowest_price(regular: Price, week: Int, product: Int, promotion: [Offer]) -> ShelfPrice {
  claim result.per_pack <= regular
  claim every offer in promotion {
    if offer.applies_to(week, product) {
      result.per_pack <= offer.price
        and if result.per_pack == offer.price { result.min_packs <= max(offer.min_packs, 1) }
    }
  }

  claim if result.per_pack == regular {
    result.min_packs == 1
  } else {
    any offer in promotion {
      offer.applies_to(week, product)
        and result.per_pack == offer.price
        and result.min_packs == max(offer.min_packs, 1)
    }
  }

  offer = promotion.last() else return ShelfPrice { per_pack: regular }
  lowest = lowest_price(regular, week, product, promotion[..promotion.size - 1])
  if not offer.applies_to(week, product) or offer.price > lowest.per_pack { return lowest }
  own = max(offer.min_packs, 1)
  min_packs = if offer.price == lowest.per_pack { min(own, lowest.min_packs) } else { own }
  ShelfPrice { per_pack: offer.price, min_packs }
}

spec fn lowest_prices(regular: [Price], week: Int, promotion: [Offer]) -> List<ShelfPrice> {
  range_list(0, regular.size)
    .map(product => lowest_price(regular[product], week, product, promotion))
}

// The rule for a whole calendar.
pub spec fn with_offers(regular: [List<Price>], promotion: [Offer]) -> List<List<ShelfPrice>> {
  range_list(0, regular.size).map(week => lowest_prices(regular[week], week, promotion))
}

// Whether two promotions differ only in their funding and names.
pub spec fn have_same_prices(one: [Offer], other: [Offer]) -> Bool {
  one.size == other.size and every at, offer in one {
    other[at] == Offer { ..offer, funding: other[at].funding, sale: other[at].sale }
  }
}

pub proof fn same_offers_give_same_prices(regular: [List<Price>], one: [Offer], other: [Offer]) {
  require have_same_prices(one, other)
  claim with_offers(regular, one) == with_offers(regular, other)
}

// Returns the calendar with the offers in it. Where several prices apply, the lowest wins, and
// brings its minimum.
pub fn promoted(regular: [List<Price>], promotion: [Offer]) -> List<List<ShelfPrice>> {
  claim result.size == regular.size
  claim result == with_offers(regular, promotion)

  // A week that has no offer keeps its prices, with no minimums.
  claim every week in 0..regular.size {
    promotion.any(offer => offer.covers(week))
      or result[week] == regular[week].map(per_pack => ShelfPrice { per_pack })
  }

  var calendar = List<List<ShelfPrice>>()
  for week, prices in regular { calendar.push(prices_in(week, prices, promotion)) }
  calendar
}

fn prices_in(week: Int, regular: [Price], promotion: [Offer]) -> List<ShelfPrice> {
  claim result == lowest_prices(regular, week, promotion)
  claim promotion.any(offer => offer.covers(week))
    or result == regular.map(per_pack => ShelfPrice { per_pack })

  var prices = regular.map(per_pack => ShelfPrice { per_pack })
  for offer in promotion {
    if offer.covers(week) and offer.shelf_price().beats(prices[offer.product]) {
      prices[offer.product] = offer.shelf_price()
    }
  }

  prices
}

// The rule for a pack's funding: the largest among the offers that apply at exactly its price.
pub spec fn funding_of(price: Price, week: Int, product: Int, promotion: [Offer]) -> Price {
  claim every offer in promotion {
    if offer.applies_to(week, product) and offer.price == price { result >= offer.funding }
  }

  claim result == 0 or any offer in promotion {
    offer.applies_to(week, product) and offer.price == price and result == offer.funding
  }

  offer = promotion.last() else return 0
  largest = funding_of(price, week, product, promotion[..promotion.size - 1])
  counts = offer.applies_to(week, product) and offer.price == price
  if counts { max(largest, offer.funding) } else { largest }
}

// Returns what the supplier pays for a pack of each product, in a week with these prices.
pub fn funding_in(week: Int, prices: [ShelfPrice], promotion: [Offer]) -> List<Price> {
  claim result.size == prices.size
  claim every at, price in prices {
    result[at] == funding_of(price.per_pack, week, at, promotion)
  }

  var funding = List.filled(prices.size, Price(0))
  for offer in promotion {
    if offer.covers(week) and offer.price == prices[offer.product].per_pack {
      funding[offer.product] = max(funding[offer.product], offer.funding)
    }
  }

  funding
}
