// Builds a report from the households' diaries.

part proofs/recording

import ./calendar { ShelfPrice }
import ./diary { Diary, Entry }
import ./luck
import ./money { Figure, Money }
import ./proofs/figures
import ./report { HouseholdReport, Outcome, Report, Run, WeekTotals }
import ./rules/comparison { whole }
import ./rules/goods { goods }
import ./split {
  Reach, Split, Standing, bought_as, bought_in_week, is_split_of, sold_as, sold_in_week,
}
import ./study { Problem, Study }
import ./till { Books }

// Runs each household through both calendars, with the same luck. The report's total money, weekly
// money and sales are left for later.
pub fn run_households(
  study: Study,
  promoted_prices: [List<ShelfPrice>],
  regular_prices: [List<ShelfPrice>],
  reach: Reach,
  books: Books,
) -> Report fails Problem {
  proved require promoted_prices == whole(study).prices(:with_promotion),
    regular_prices == whole(study).prices(:without_promotion)
  proved require reach.standings == whole(study).standings(), whole(study).is_kept_by(books)
  claim if every at in 0..study.households.size { whole(study).household_fits(at) } {
    succeeds
      and has_households(study, result, study.households.size)
      and whole(study).is_recorded_in(result)
  } else {
    fails :too_much_money
  }

  prove if study.promotion.is_empty() { promoted_prices == regular_prices }
  weeks = study.prices.size
  var report = empty_report(weeks, study.products.size)
  for done, household in study.households {
    invariant has_households(study, report, done)

    shared_luck = luck.draw(household, weeks)
    promoted = diary.live(household, study.products, promoted_prices, shared_luck)
    regular = diary.live(household, study.products, regular_prices, shared_luck)
    prove identical(whole(study).diaries(:with_promotion)[done], promoted)
    prove identical(whole(study).diaries(:without_promotion)[done], regular)
    prove every figure: Figure {
      books.earned_from(figure, promoted, regular) == whole(study).earned_from(done, figure)
    }

    spec before = report
    add_household(edit report, reach, promoted, regular, books.money(promoted, regular))
    proof records_grow(before, :with_promotion, whole(study).diaries(:with_promotion), done, report)
    proof records_grow(
      before,
      :without_promotion,
      whole(study).diaries(:without_promotion),
      done,
      report,
    )
  }

  proof figures.records_give_goods(study, report)
  report
}

fn empty_report(weeks: Size, products: Size) -> Report {
  quiet = quiet_weeks(weeks, products)
  Report {
    split: Split {},
    money: Money {},
    households: [],
    weeks_with_promotion: quiet,
    weeks_without_promotion: quiet,
    sales: [],
  }
}

pub fn quiet_weeks(weeks: Size, products: Size) -> List<WeekTotals> {
  List.filled(weeks, WeekTotals { sold: List.filled(products, 0) })
}

// Adds one household's two runs, and the money that it made the shop.
fn add_household(edit report: Report, reach: Reach, promoted: Diary, regular: Diary, money: Money) {
  claim adds_diary(old report, :with_promotion, promoted, report)
  claim adds_diary(old report, :without_promotion, regular, report)
  claim report.households.last() is some(home)
    and home.split.explains(promoted, regular, reach.standings)
  claim report.households.last() is some(home) and home.money == money
  claim report.money == old report.money and report.sales == old report.sales
  claim if (old report).adds_up() { report.adds_up() }
  claim if (old report).splits_match_ledgers() { report.splits_match_ledgers() }
  claim if (old report).sums_splits() { report.sums_splits() }
  claim every run: Run {
    if (old report).weeks_match_ledgers(run) { report.weeks_match_ledgers(run) }
  }

  claim if is_split_of(
    old report.split,
    goods(old report.weeks_with_promotion),
    goods(old report.weeks_without_promotion),
    reach.standings,
  ) {
    is_split_of(
      report.split,
      goods(report.weeks_with_promotion),
      goods(report.weeks_without_promotion),
      reach.standings,
    )
  }

  claim if (old report).runs_match() and promoted == regular { report.runs_match() }

  spec before = report
  split = reach.split(promoted, regular)
  report.split = report.split.plus(split)
  report.households.push(HouseholdReport {
    split,
    money,
    with_promotion: outcome(promoted),
    without_promotion: outcome(regular),
  })

  report.weeks_with_promotion = with_entries(report.weeks_with_promotion, promoted.entries)
  report.weeks_without_promotion = with_entries(report.weeks_without_promotion, regular.entries)
  proof totals_grow(
    reach.standings, before.weeks_with_promotion, promoted.entries, report.weeks_with_promotion,
  )
  proof totals_grow(
    reach.standings, before.weeks_without_promotion, regular.entries,
    report.weeks_without_promotion,
  )
  proof ledgers_grow(before, :with_promotion, promoted, report)
  proof ledgers_grow(before, :without_promotion, regular, report)
}

fn outcome(diary: Diary) -> Outcome { Outcome { ledger: diary.ledger(), outlooks: diary.outlooks } }

pub fn with_entries(take totals: List<WeekTotals>, entries: [Entry]) -> List<WeekTotals> {
  require totals.size == entries.size
  claim adds_entries(old totals, entries, result)

  for week, entry in entries {
    edit total = totals[week]
    if entry.purchase is some(purchase) { total.sold[purchase.product] += purchase.units }
    total.used += entry.used
    total.wasted += entry.wasted
    total.stock += entry.stock
  }

  totals
}
