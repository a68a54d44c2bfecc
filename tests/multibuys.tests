// Tries the rules for multi-buys on whole studies.

import /cupboard { compare }
import /model/calendar { Offer }
import /model/study { Study }
import ./studies { multi_buy_study }

fn with_each_minimum(study: Study, change: fn(Int) -> Int) -> Study {
  promotion = study.promotion.map(offer => Offer { ..offer, min_packs: change(offer.min_packs) })
  Study { ..study, promotion }
}

test "minimums of 0 and 1 change nothing" (seed: Int) {
  study = multi_buy_study(seed)
  expect compare(with_each_minimum(study, packs => packs % 2))
    == compare(with_each_minimum(study, _ => 0))
}

// This goes by what the report says was paid, and not by the rule for the lowest price.
test "whoever pays less than the regular price has met the terms of an offer" (seed: Int) {
  var study = multi_buy_study(seed)
  for household in copy study.households {
    study.households = [household]
    for week, totals in compare(study).weeks_with_promotion {
      product = totals.sold.find_where(units => units > 0) else continue
      packs = totals.sold[product] / study.products[product].pack_units
      expect totals.takings == packs * study.prices[week][product] or study.promotion.any(offer => {
        offer.product == product
          and offer.first_week <= week <= offer.last_week
          and totals.takings == packs * offer.price
          and packs >= offer.min_packs
      })
    }
  }
}
