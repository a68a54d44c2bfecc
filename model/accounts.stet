// Counts the money in a run's weekly totals.

part proofs/accounts

import ./diary { Diary }
import ./money { Figure, Money, Tally, fits, to_figure }
import ./proofs/figures
import ./recording { has_households }
import ./report { Report, Run, WeekTotals }
import ./rules/comparison { Comparison, whole }
import ./rules/goods { Goods, goods }
import ./rules/rates { value_of }
import ./study { Problem, Study }
import ./till { Books, Till }

// Puts a value on the weekly sales, once all the households have been added.
pub fn count_money(edit report: Report, books: Books) fails Problem {
  claim have_same_goods(old report, report) and report.sales == old report.sales
  claim if money_fits(
    books,
    goods(old report.weeks_with_promotion),
    goods(old report.weeks_without_promotion),
  )
      and weeks_fit(books.till_with, goods(old report.weeks_with_promotion))
      and weeks_fit(books.till_without, goods(old report.weeks_without_promotion)) {
    succeeds
      and is_money_of(
        books,
        report.money,
        goods(report.weeks_with_promotion),
        goods(report.weeks_without_promotion),
      )
      and are_valued(report.weeks_with_promotion, books.till_with)
      and are_valued(report.weeks_without_promotion, books.till_without)
  } else {
    fails :too_much_money
  }

  report.money = money_between(books, report.weeks_with_promotion, report.weeks_without_promotion)
  value_weeks(edit report.weeks_with_promotion, books.till_with)
  value_weeks(edit report.weeks_without_promotion, books.till_without)
}

fn value_weeks(edit totals: List<WeekTotals>, till: Till) fails Problem {
  claim goods(totals) == goods(old totals)
  claim if weeks_fit(till, goods(old totals)) {
    succeeds and are_valued(totals, till)
  } else {
    fails :too_much_money
  }

  for week in 0..totals.size {
    invariant weeks_fit(till, goods(old totals)[..week]) and are_valued(totals[..week], till)

    var tally = Tally {}
    till.ring_up(week, totals[week].sold, edit tally)
    totals[week].takings = to_figure(tally.takings)
    totals[week].margin = to_figure(tally.margin)
  }
}

// Returns what some offers earned, going by the weekly sales with and without them.
pub fn money_between(books: Books, totals_with: [WeekTotals], totals_without: [WeekTotals]) -> Money
    fails Problem {
  claim if money_fits(books, goods(totals_with), goods(totals_without)) {
    succeeds and is_money_of(books, result, goods(totals_with), goods(totals_without))
  } else {
    fails :too_much_money
  }

  tally_of(totals_with, books.till_with).less(tally_of(totals_without, books.till_without))
}

fn tally_of(totals: [WeekTotals], till: Till) -> Tally {
  claim result.adds_up()
  claim every figure: Figure {
    result.get(figure) == value_of(till.rates(figure), goods(totals))
  }

  var tally = Tally {}
  for week, total in totals {
    invariant tally.adds_up()

    till.ring_up(week, total.sold, edit tally)
  }

  tally
}
