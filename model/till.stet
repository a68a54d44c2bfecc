// Puts a value on what was bought. No shopper sees any of this.

import ./amounts { PackUnits, Price }
import ./calendar { Offer }
import ./diary { Diary, Entry }
import ./money { Money, Tally }
import ./split { Reach, Standing }
import ./study { Problem, Study }

// What each pack earns in one run, worked out once for all the households.
pub type Till {
  pack_units: List<PackUnits>,

  // A row for each week, with an item for each product. A study with no costs has no rows, so
  // there's nothing to add up.
  per_pack: List<List<Money>>,
}

// `offers` are those that happen in the run, and `prices` is the calendar with them in it.
// `usual_prices` is the calendar of the run without the offers that are being judged.
pub fn Till.new(
  study: Study,
  reach: Reach,
  offers: [Offer],
  prices: [List<Price>],
  usual_prices: [List<Price>],
) -> Till {
  weeks = if study.costs.is_empty() { 0 } else { prices.size }
  Till {
    pack_units: study.products.map(product => product.pack_units),
    per_pack: List.filled_by(weeks, week => {
      funding = calendar.funding_in(week, prices[week], offers)
      List.filled_by(
        study.products.size,
        at => one_pack(
          reach.standings[week][at],
          prices[week][at],
          usual_prices[week][at],
          study.costs[at],
          funding[at],
        ),
      )
    }),
  }
}

// What one more pack in the run with the offers adds to each figure. One more in the run without
// them takes as much away. Each figure is measured by itself, and none is a remainder.
fn one_pack(
  standing: Standing,
  price: Price,
  usual_price: Price,
  cost: Price,
  funding: Price,
) -> Money {
  var money = Money {
    takings: price,
    margin: price - cost + funding,
    discount: usual_price - price,
    funding,
  }

  usual_margin = usual_price - cost
  match standing {
    :promoted => money.gained = usual_margin
    :rival => money.switched = -usual_margin
    :no_offer => money.borrowed = -usual_margin
  }

  money
}

// Adds one week's sales, given in units for each product.
pub fn Till.ring_up(self, week: Int, sold: [Int], edit tally: Tally) {
  row = @per_pack.get(week) else return
  for at, per_pack in row { tally.add(sold[at] / @pack_units[at], per_pack) }
}

fn Till.tally(self, entries: [Entry]) -> Tally {
  var tally = Tally {}
  for week, row in @per_pack {
    purchase = entries[week].purchase else continue
    tally.add(purchase.units / @pack_units[purchase.product], row[purchase.product])
  }

  tally
}

// The tills of two runs that are being compared.
pub data Books { promoted: Till, regular: Till }

// Returns what the offers earned from one household.
pub fn Books.money(self, promoted: Diary, regular: Diary) -> Money fails Problem {
  @promoted.tally(promoted.entries).less(@regular.tally(regular.entries))
}
