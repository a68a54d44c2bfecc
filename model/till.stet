// Puts a value on what was bought. No shopper sees any of this.

import ./amounts { PackUnits, Price }
import ./calendar { Offer, ShelfPrice }
import ./diary { Diary, Entry }
import ./money { Figure, Money, Tally, fits }
import ./rules/rates { Rates, rate, rates_for }
import ./split { Reach, Standing }
import ./study { Problem, Study }

// What each pack earns in one run, worked out once for all the households.
pub type Till {
  pack_units: List<PackUnits>,

  // A row for each week, with an item for each product. A study with no costs has no rows, so
  // there's nothing to add up.
  per_pack: List<List<Money>>,
}
  claim every row in @per_pack {
    row.size == @pack_units.size and row.all(pack => pack.adds_up())
  }

pub spec fn Till.rates(self, figure: Figure) -> Rates {
  Rates {
    pack_units: @pack_units,
    per_pack: @per_pack.map(row => row.map(pack => pack.get(figure))),
  }
}

// `offers` are those that happen in the run, and `prices` is the calendar with them in it.
// `usual_prices` is the calendar of the run without the offers that are being judged.
fn Till.new(
  study: Study,
  reach: Reach,
  offers: [Offer],
  prices: [List<ShelfPrice>],
  usual_prices: [List<ShelfPrice>],
) -> Till {
  claim every figure: Figure {
    result.rates(figure) == rates_for(figure, study, reach.standings, offers, prices, usual_prices)
  }

  weeks = if study.costs.is_empty() { 0 } else { prices.size }
  Till {
    pack_units: study.products.map(product => product.pack_units),
    per_pack: List.filled_by(weeks, week => {
      funding = calendar.funding_in(week, prices[week], offers)
      List.filled_by(
        study.products.size,
        at => one_pack(
          reach.standings[week][at],
          prices[week][at].per_pack,
          usual_prices[week][at].per_pack,
          study.costs[at],
          funding[at],
        ),
      )
    }),
  }
}

// What one more pack in the run with the offers adds to each figure. One more in the run without
// them takes as much away. Each figure is measured by itself, and none is a remainder.
fn one_pack(
  standing: Standing,
  price: Price,
  usual_price: Price,
  cost: Price,
  funding: Price,
) -> Money {
  claim result.adds_up()
  claim every figure: Figure {
    result.get(figure) == rate(figure, standing, price, usual_price, cost, funding)
  }

  var money = Money {
    takings: price,
    margin: price - cost + funding,
    discount: usual_price - price,
    funding,
  }

  usual_margin = usual_price - cost
  match standing {
    :promoted => money.gained = usual_margin
    :rival => money.switched = -usual_margin
    :no_offer => money.borrowed = -usual_margin
  }

  money
}

// Adds one week's sales, given in units for each product.
pub fn Till.ring_up(self, week: Int, sold: [Int], edit tally: Tally) {
  claim if (old tally).adds_up() { tally.adds_up() }
  claim every figure: Figure {
    tally.get(figure) == (old tally).get(figure) + @rates(figure).of_sales(week, sold)
  }

  row = @per_pack.get(week) else return
  for at, units in sold {
    invariant if (old tally).adds_up() { tally.adds_up() }
    invariant every figure: Figure {
      tally.get(figure) == (old tally).get(figure) + @rates(figure).of_sales(week, sold[..at])
    }

    tally.add(units / @pack_units[at], row[at])
  }
}

fn Till.tally(self, entries: [Entry]) -> Tally {
  claim result.adds_up()
  claim every figure: Figure { result.get(figure) == @rates(figure).of_entries(entries) }

  var tally = Tally {}
  for week, row in @per_pack {
    invariant tally.adds_up() and week <= entries.size
    invariant every figure: Figure {
      tally.get(figure) == @rates(figure).of_entries(entries[..week])
    }

    purchase = entries[week].purchase else continue
    tally.add(purchase.units / @pack_units[purchase.product], row[purchase.product])
  }

  tally
}

// The tills of two runs that are being compared.
pub data Books { promoted: Till, regular: Till }

// One run has the study's whole promotion, and the other has only `others`.
pub fn Books.new(
  study: Study,
  reach: Reach,
  others: [Offer],
  prices: [List<ShelfPrice>],
  usual_prices: [List<ShelfPrice>],
) -> Books {
  Books {
    promoted: Till(study, reach, study.promotion, prices, usual_prices),
    regular: Till(study, reach, others, usual_prices, usual_prices),
  }
}

pub spec fn Books.earned_from(self, figure: Figure, promoted: Diary, regular: Diary) -> Int {
  @promoted.rates(figure).of_entries(promoted.entries)
    - @regular.rates(figure).of_entries(regular.entries)
}

// Returns what the offers earned from one household.
pub fn Books.money(self, promoted: Diary, regular: Diary) -> Money fails Problem {
  claim if succeeds { result.adds_up() }
  claim if every figure: Figure { fits(@earned_from(figure, promoted, regular)) } {
    succeeds and every figure: Figure {
      result.get(figure) == @earned_from(figure, promoted, regular)
    }
  } else {
    fails :too_much_money
  }

  @promoted.tally(promoted.entries).less(@regular.tally(regular.entries))
}
