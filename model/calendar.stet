// A promotion, and the price calendar that it leads to. Weeks and products count from 0.

import ./amounts { Packs, Price, Weeks }

// A price for one product, from `first_week` to `last_week`, including both.
pub data Offer {
  product: Int,
  first_week: Weeks,
  last_week: Weeks,
  price: Price,

  // What the supplier pays the shop for each pack that's sold at this price.
  funding: Price = 0,

  // The fewest packs that get this price on one trip. 0 and 1 both mean no minimum.
  min_packs: Packs = 0,

  // Offers with exactly the same name are one sale. An empty name is no sale.
  sale: Text = "",
}

pub fn Offer.covers(self, week: Int) -> Bool { @first_week <= week <= @last_week }

spec fn Offer.applies_to(self, week: Int, product: Int) -> Bool {
  @product == product and @first_week <= week <= @last_week
}

// The rule for one price: it's the lowest of the regular price and the offers that apply.
spec fn lowest_price(regular: Price, week: Int, product: Int, promotion: [Offer]) -> Price {
  claim result <= regular
  claim every offer in promotion {
    if offer.applies_to(week, product) { result <= offer.price }
  }

  claim result == regular
    or any offer in promotion { offer.applies_to(week, product) and result == offer.price }

  offer = promotion.last() else return regular
  lowest = lowest_price(regular, week, product, promotion[..promotion.size - 1])
  if offer.applies_to(week, product) { min(lowest, offer.price) } else { lowest }
}

spec fn lowest_prices(regular: [Price], week: Int, promotion: [Offer]) -> List<Price> {
  range_list(0, regular.size)
    .map(product => lowest_price(regular[product], week, product, promotion))
}

// The rule for a whole calendar.
pub spec fn with_offers(regular: [List<Price>], promotion: [Offer]) -> List<List<Price>> {
  range_list(0, regular.size).map(week => lowest_prices(regular[week], week, promotion))
}

// Whether two promotions differ only in their funding and names.
pub spec fn have_same_prices(one: [Offer], other: [Offer]) -> Bool {
  one.size == other.size and every at, offer in one {
    other[at] == Offer { ..offer, funding: other[at].funding, sale: other[at].sale }
  }
}

pub proof fn same_offers_give_same_prices(regular: [List<Price>], one: [Offer], other: [Offer]) {
  require have_same_prices(one, other)
  claim with_offers(regular, one) == with_offers(regular, other)
}

// Returns the calendar with the offers in it. Where several prices apply, the lowest wins.
pub fn promoted(regular: [List<Price>], promotion: [Offer]) -> List<List<Price>> {
  claim result.size == regular.size
  claim result == with_offers(regular, promotion)

  // A week that has no offer keeps its prices.
  claim every week in 0..regular.size {
    promotion.any(offer => offer.covers(week)) or result[week] == regular[week]
  }

  var calendar = List<List<Price>>()
  for week, prices in regular { calendar.push(prices_in(week, prices, promotion)) }
  calendar
}

fn prices_in(week: Int, regular: [Price], promotion: [Offer]) -> List<Price> {
  claim result == lowest_prices(regular, week, promotion)
  claim promotion.any(offer => offer.covers(week)) or result == regular

  var prices = copy regular
  for offer in promotion {
    if offer.covers(week) {
      prices[offer.product] = min(prices[offer.product], offer.price)
    }
  }

  prices
}

// The rule for a pack's funding: the largest among the offers that apply at exactly its price.
pub spec fn funding_of(price: Price, week: Int, product: Int, promotion: [Offer]) -> Price {
  claim every offer in promotion {
    if offer.applies_to(week, product) and offer.price == price { result >= offer.funding }
  }

  claim result == 0 or any offer in promotion {
    offer.applies_to(week, product) and offer.price == price and result == offer.funding
  }

  offer = promotion.last() else return 0
  largest = funding_of(price, week, product, promotion[..promotion.size - 1])
  counts = offer.applies_to(week, product) and offer.price == price
  if counts { max(largest, offer.funding) } else { largest }
}

// Returns what the supplier pays for a pack of each product, in a week with these prices.
pub fn funding_in(week: Int, prices: [Price], promotion: [Offer]) -> List<Price> {
  claim result.size == prices.size
  claim every at, price in prices { result[at] == funding_of(price, week, at, promotion) }

  var funding = List.filled(prices.size, Price(0))
  for offer in promotion {
    if offer.covers(week) and offer.price == prices[offer.product] {
      funding[offer.product] = max(funding[offer.product], offer.funding)
    }
  }

  funding
}
