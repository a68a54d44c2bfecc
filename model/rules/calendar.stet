// The rules for prices, minimums and funding. None of this runs.

part of calendar

pub spec fn Offer.applies_to(self, week: Int, product: Int) -> Bool {
  @product == product and @first_week <= week <= @last_week
}

// The rule for one price: it's the lowest of the regular price and the offers that apply. The
// regular price has no minimum, and any other has the smallest among the offers at that price.
spec fn lowest_price(regular: Price, week: Int, product: Int, promotion: [Offer]) -> ShelfPrice {
  claim result.per_pack <= regular
  claim every offer in promotion {
    if offer.applies_to(week, product) {
      result.per_pack <= offer.price
        and if result.per_pack == offer.price { result.min_packs <= max(offer.min_packs, 1) }
    }
  }

  claim if result.per_pack == regular {
    result.min_packs == 1
  } else {
    any offer in promotion {
      offer.applies_to(week, product)
        and result.per_pack == offer.price
        and result.min_packs == max(offer.min_packs, 1)
    }
  }

  offer = promotion.last() else return ShelfPrice { per_pack: regular }
  lowest = lowest_price(regular, week, product, promotion[..promotion.size - 1])
  if not offer.applies_to(week, product) or offer.price > lowest.per_pack { return lowest }
  own = max(offer.min_packs, 1)
  min_packs = if offer.price == lowest.per_pack { min(own, lowest.min_packs) } else { own }
  ShelfPrice { per_pack: offer.price, min_packs }
}

spec fn lowest_prices(regular: [Price], week: Int, promotion: [Offer]) -> List<ShelfPrice> {
  range_list(0, regular.size)
    .map(product => lowest_price(regular[product], week, product, promotion))
}

// The rule for a whole calendar.
pub spec fn with_offers(regular: [List<Price>], promotion: [Offer]) -> List<List<ShelfPrice>> {
  range_list(0, regular.size).map(week => lowest_prices(regular[week], week, promotion))
}

// The rule for a pack's funding: the largest among the offers that apply at exactly its price.
pub spec fn funding_of(price: Price, week: Int, product: Int, promotion: [Offer]) -> Price {
  claim every offer in promotion {
    if offer.applies_to(week, product) and offer.price == price { result >= offer.funding }
  }

  claim result == 0 or any offer in promotion {
    offer.applies_to(week, product) and offer.price == price and result == offer.funding
  }

  offer = promotion.last() else return 0
  largest = funding_of(price, week, product, promotion[..promotion.size - 1])
  counts = offer.applies_to(week, product) and offer.price == price
  if counts { max(largest, offer.funding) } else { largest }
}

// Whether two promotions differ only in their funding and names.
pub spec fn have_same_prices(one: [Offer], other: [Offer]) -> Bool {
  one.size == other.size and every at, offer in one {
    other[at] == Offer { ..offer, funding: other[at].funding, sale: other[at].sale }
  }
}

// Whether an offer has no funding, and is never below its product's regular price.
pub spec fn is_idle(offer: Offer, regular: [List<Price>]) -> Bool {
  offer.funding == 0 and every week, prices in regular {
    every product, price in prices {
      if offer.applies_to(week, product) { offer.price >= price }
    }
  }
}
