// A promotion, and the price calendar that it leads to. Weeks and products count from 0.

import ./amounts { Price, Weeks }

// A price for one product, from `first_week` to `last_week`, including both.
pub data Offer { product: Size, first_week: Weeks, last_week: Weeks, price: Price }

pub fn Offer.covers(self, week: Int) -> Bool { @first_week <= week <= @last_week }

// Returns the calendar with the offers in it. Where several prices apply, the lowest wins.
pub fn promoted(regular: [List<Price>], promotion: [Offer]) -> List<List<Price>> {
  claim result.size == regular.size

  // A week that has no offer keeps its prices.
  claim every week in 0..regular.size {
    promotion.any(offer => offer.covers(week)) or result[week] == regular[week]
  }

  var calendar = List<List<Price>>()
  for week, prices in regular { calendar.push(prices_in(week, prices, promotion)) }
  calendar
}

fn prices_in(week: Int, regular: [Price], promotion: [Offer]) -> List<Price> {
  claim promotion.any(offer => offer.covers(week)) or result == regular

  var prices = copy regular
  for offer in promotion {
    if offer.covers(week) {
      prices[offer.product] = min(prices[offer.product], offer.price)
    }
  }

  prices
}
