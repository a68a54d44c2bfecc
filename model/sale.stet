// Judges one sale by the whole promotion, against the promotion without that sale.

import ./amounts { Price }
import ./calendar { Offer }
import ./diary
import ./luck
import ./report { SaleReport, WeekTotals }
import ./split { Reach }
import ./study { Problem, Study }
import ./till { Books, Till }

// Returns the sales' names, in the order of their first offers.
pub fn names(promotion: [Offer]) -> List<Text> {
  var found = Set<Text>()
  for offer in promotion {
    if not offer.sale.is_empty() { found.add(offer.sale) }
  }

  found.into_list()
}

// `prices` and `totals` are those of the run with the whole promotion. The weekly totals say all
// that a sale's figures need, so only the run without it is new, and no diary is kept.
pub fn judge(study: Study, name: Str, prices: [List<Price>], totals: [WeekTotals]) -> SaleReport
    fails Problem {
  others = study.promotion.filter(offer => offer.sale != name)
  usual_prices = calendar.promoted(study.prices, others)
  usual_totals = totals_under(study, usual_prices)

  reach = Reach(study.promotion.filter(offer => offer.sale == name), study.products, prices.size)
  books = Books {
    promoted: Till(study, reach, study.promotion, prices, usual_prices),
    regular: Till(study, reach, others, usual_prices, usual_prices),
  }

  SaleReport {
    name,
    split: report.split_between(reach, totals, usual_totals),
    money: report.money_between(books, totals, usual_totals),
  }
}

// Runs each household through a calendar, with the luck that it has in every run.
fn totals_under(study: Study, prices: [List<Price>]) -> List<WeekTotals> {
  var totals = report.quiet_weeks(prices.size, study.products.size)
  for household in study.households {
    life = diary.live(household, study.products, prices, luck.draw(household, prices.size))
    totals = report.with_entries(totals, life.entries)
  }

  totals
}
