// Judges one sale by the whole promotion, against the promotion without that sale.

part proofs/names, rules/sale

import ./accounts
import ./calendar { Offer, ShelfPrice }
import ./diary
import ./luck
import ./proofs/figures
import ./proofs/likeness { are_alike }
import ./proofs/sums
import ./recording
import ./report { SaleReport, WeekTotals }
import ./rules/comparison { of_sale, sales_fit, whole }
import ./rules/goods { goods, goods_from }
import ./split { Reach, split_between }
import ./study { Problem, Study }
import ./till { Books }

fn names(promotion: [Offer]) -> List<Text> {
  claim result == names_in(promotion)

  var found = Set<Text>()
  for at, offer in promotion {
    invariant found.keys() == names_in(promotion[..at])

    if not offer.sale.is_empty() { found.add(offer.sale) }
  }

  found.into_list()
}

// `prices_with` and `totals_with` are those of the run with the whole promotion.
pub fn judge_all(
  study: Study,
  prices_with: [List<ShelfPrice>],
  totals_with: [WeekTotals],
) -> List<SaleReport> fails Problem {
  proved require study.is_valid() and whole(study).is_run_as(prices_with, totals_with)
  claim if sales_fit(study) {
    succeeds and are_sales_of(study, result)
  } else {
    fails :too_much_money
  }

  prove sales_fit(study)
    == every name in names_in(study.promotion) { of_sale(study, name).total_fits() }

  var sales = List<SaleReport>()
  for at, name in names(study.promotion) {
    invariant sales.size == at and every done, sale in sales {
      sale.name == names_in(study.promotion)[done] and of_sale(study, sale.name).gives_sale(sale)
    }

    invariant every done in 0..at { of_sale(study, names_in(study.promotion)[done]).total_fits() }

    sales.push(judge(study, name, prices_with, totals_with))
  }

  sales
}

// The weekly totals say all that a sale's figures need, so only the run without it is new, and no
// diary is kept.
fn judge(
  study: Study,
  name: Str,
  prices_with: [List<ShelfPrice>],
  totals_with: [WeekTotals],
) -> SaleReport fails Problem {
  spec judged = of_sale(study, name)
  proved require prices_with.size > 0 and whole(study).is_run_as(prices_with, totals_with)
  claim if judged.total_fits() {
    succeeds and result.name == name and judged.gives_sale(result)
  } else {
    fails :too_much_money
  }

  prove judged.is_run_as(prices_with, totals_with)
  others = study.promotion.filter(offer => offer.sale != name)
  prices_without = calendar.shelf_prices(study.prices, others)
  totals_without = totals_under(study, prices_without)

  reach = Reach(study.promotion.filter(offer => offer.sale == name), study.products, study.prices)
  books = Books(study, reach, others, prices_with, prices_without)

  prove judged.has_run(:run_without) and goods(totals_without) == judged.goods(:run_without)
  prove judged.is_kept_by(books)
  split = split_between(reach, totals_with, totals_without)
  proof figures.split_adds_up(judged, split)
  SaleReport { name, split, money: accounts.money_between(books, totals_with, totals_without) }
}

// Runs each household through a calendar, with the luck that it has in every run.
fn totals_under(study: Study, prices: [List<ShelfPrice>]) -> List<WeekTotals> {
  spec diaries = study.households.map(household => diary.life(household, study.products, prices))
  claim diaries.all(life => life is not none)
  claim goods(result) == goods_from(diaries, prices.size, study.products.size)

  var totals = recording.quiet_weeks(prices.size, study.products.size)
  for done, household in study.households {
    invariant totals.size == prices.size and diaries[..done].all(life => life is not none)
    invariant every week, total in totals {
      total.sums(week, diaries[..done]) and total.sold.size == study.products.size
    }

    life = diary.live(household, study.products, prices, luck.draw(household, prices.size))
    prove identical(diaries[done], life)
    totals = recording.with_entries(totals, life.entries)
  }

  proof sums.sums_give_goods(totals, diaries, study.products.size)
  totals
}
