// Puts a value on what was bought. No shopper sees any of this.

import ./amounts { PackUnits, Price }
import ./calendar { Offer, ShelfPrice }
import ./diary { Diary, Entry }
import ./money { Figure, Money, Tally, fits }
import ./rules/rates { Rates, rate, rates_for }
import ./split { Reach, Standing }
import ./study { Problem, Study }

// What each pack earns in one run, worked out once for all the households.
pub type Till {
  pack_units: List<PackUnits>,

  // A row for each week, with an item for each product. A study with no costs has no rows, so
  // there's nothing to add up.
  per_pack: List<List<Money>>,
}
  claim every row in @per_pack {
    row.size == @pack_units.size and row.all(pack => pack.adds_up())
  }

pub spec fn Till.rates(self, figure: Figure) -> Rates {
  Rates {
    pack_units: @pack_units,
    per_pack: @per_pack.map(row => row.map(pack => pack.get(figure))),
  }
}

// `offers` are those that happen in the run, and `prices` is the calendar with them in it.
// `prices_without` is the calendar of the run without the offers that are being judged.
fn Till.new(
  study: Study,
  reach: Reach,
  offers: [Offer],
  prices: [List<ShelfPrice>],
  prices_without: [List<ShelfPrice>],
) -> Till {
  claim every figure: Figure {
    result.rates(figure)
      == rates_for(figure, study, reach.standings, offers, prices, prices_without)
  }

  weeks = if study.costs.is_empty() { 0 } else { prices.size }
  Till {
    pack_units: study.products.map(product => product.pack_units),
    per_pack: List.filled_by(weeks, week => {
      funding = calendar.funding_in(week, prices[week], offers)
      List.filled_by(
        study.products.size,
        at => one_pack(
          reach.standings[week][at],
          prices[week][at].per_pack,
          prices_without[week][at].per_pack,
          study.costs[at],
          funding[at],
        ),
      )
    }),
  }
}

// What one more pack in the run with the offers adds to each figure. One more in the run without
// them takes as much away. Each figure is measured by itself, and none is a remainder.
fn one_pack(
  standing: Standing,
  price: Price,
  price_without: Price,
  cost: Price,
  funding: Price,
) -> Money {
  claim result.adds_up()
  claim every figure: Figure {
    result.get(figure) == rate(figure, standing, price, price_without, cost, funding)
  }

  var money = Money {
    takings: price,
    margin: price - cost + funding,
    discount: price_without - price,
    funding,
  }

  usual_margin = price_without - cost
  match standing {
    :promoted => money.gained = usual_margin
    :rival => money.switched = -usual_margin
    :no_offer => money.borrowed = -usual_margin
  }

  money
}

// Adds one week's sales, given in units for each product.
pub fn Till.ring_up(self, week: Int, sold: [Int], edit tally: Tally) {
  claim if (old tally).adds_up() { tally.adds_up() }
  claim every figure: Figure {
    tally.get(figure) == (old tally).get(figure) + @rates(figure).of_sold(week, sold)
  }

  row = @per_pack.get(week) else return
  for at, units in sold {
    invariant if (old tally).adds_up() { tally.adds_up() }
    invariant every figure: Figure {
      tally.get(figure) == (old tally).get(figure) + @rates(figure).of_sold(week, sold[..at])
    }

    tally.add(units / @pack_units[at], row[at])
  }
}

fn Till.tally(self, entries: [Entry]) -> Tally {
  claim result.adds_up()
  claim every figure: Figure { result.get(figure) == @rates(figure).of_entries(entries) }

  var tally = Tally {}
  for week, row in @per_pack {
    invariant tally.adds_up() and week <= entries.size
    invariant every figure: Figure {
      tally.get(figure) == @rates(figure).of_entries(entries[..week])
    }

    purchase = entries[week].purchase else continue
    tally.add(purchase.units / @pack_units[purchase.product], row[purchase.product])
  }

  tally
}

// The tills of two runs that are being compared.
pub data Books { till_with: Till, till_without: Till }

// The run with has the study's whole promotion, and the run without has only `others`.
pub fn Books.new(
  study: Study,
  reach: Reach,
  others: [Offer],
  prices_with: [List<ShelfPrice>],
  prices_without: [List<ShelfPrice>],
) -> Books {
  Books {
    till_with: Till(study, reach, study.promotion, prices_with, prices_without),
    till_without: Till(study, reach, others, prices_without, prices_without),
  }
}

pub spec fn Books.earned_from(
  self,
  figure: Figure,
  diary_with: Diary,
  diary_without: Diary,
) -> Int {
  @till_with.rates(figure).of_entries(diary_with.entries)
    - @till_without.rates(figure).of_entries(diary_without.entries)
}

// Returns what the offers earned from one household.
pub fn Books.money(self, diary_with: Diary, diary_without: Diary) -> Money fails Problem {
  claim if succeeds { result.adds_up() }
  claim if every figure: Figure { fits(@earned_from(figure, diary_with, diary_without)) } {
    succeeds and every figure: Figure {
      result.get(figure) == @earned_from(figure, diary_with, diary_without)
    }
  } else {
    fails :too_much_money
  }

  @till_with.tally(diary_with.entries).less(@till_without.tally(diary_without.entries))
}
