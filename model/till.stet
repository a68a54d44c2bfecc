// Puts a value on what was bought. No shopper sees any of this.

import ./amounts { PackUnits, Price }
import ./calendar { Offer }
import ./money { Money, Tally }
import ./study { Study }

// What each pack earns in one run, worked out once for all the households.
pub type Till {
  pack_units: List<PackUnits>,

  // A row for each week, with an item for each product. A study with no costs has no rows, so
  // there's nothing to add up.
  per_pack: List<List<Money>>,
}

// `offers` are those that happen in the run, and `prices` is the calendar with them in it.
pub fn Till.new(study: Study, offers: [Offer], prices: [List<Price>]) -> Till {
  weeks = if study.costs.is_empty() { 0 } else { prices.size }
  Till {
    pack_units: study.products.map(product => product.pack_units),
    per_pack: List.filled_by(weeks, week => {
      funding = calendar.funding_in(week, prices[week], offers)
      List.filled_by(study.products.size, at => {
        one_pack(prices[week][at], study.costs[at], funding[at])
      })
    }),
  }
}

fn one_pack(price: Price, cost: Price, funding: Price) -> Money {
  Money { takings: price, margin: price - cost + funding }
}

// Values one week's sales, given in units for each product.
pub fn Till.tally_week(self, week: Int, sold: [Int]) -> Tally {
  row = @per_pack.get(week) else return Tally {}
  var tally = Tally {}
  for at, per_pack in row { tally.add(sold[at] / @pack_units[at], per_pack) }
  tally
}

// The tills of two runs that are being compared.
pub data Books { promoted: Till, regular: Till }
