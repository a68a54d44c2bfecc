// Builds a report from the households' diaries.

part proofs/recording

import ./calendar { ShelfPrice }
import ./diary { Diary, Entry }
import ./luck
import ./money { Figure, Money }
import ./proofs/figures
import ./report { HouseholdReport, Outcome, Report, Run, WeekTotals }
import ./rules/comparison { whole }
import ./rules/goods { goods }
import ./split {
  Reach, Split, Standing, bought_as, bought_in_week, is_split_of, sold_as, sold_in_week,
}
import ./study { Problem, Study }
import ./till { Books }

// Runs each household through both calendars, with the same luck. The report's total money, weekly
// money and sales are left for later.
pub fn run_households(
  study: Study,
  prices_with: [List<ShelfPrice>],
  prices_without: [List<ShelfPrice>],
  reach: Reach,
  books: Books,
) -> Report fails Problem {
  proved require prices_with == whole(study).prices(:run_with),
    prices_without == whole(study).prices(:run_without)
  proved require reach.standings == whole(study).standings(), whole(study).is_kept_by(books)
  claim if every at in 0..study.households.size { whole(study).household_fits(at) } {
    succeeds
      and has_households(study, result, study.households.size)
      and whole(study).is_recorded_in(result)
  } else {
    fails :too_much_money
  }

  prove if study.promotion.is_empty() { prices_with == prices_without }
  weeks = study.prices.size
  var report = empty_report(weeks, study.products.size)
  for done, household in study.households {
    invariant has_households(study, report, done)

    shared_luck = luck.draw(household, weeks)
    diary_with = diary.live(household, study.products, prices_with, shared_luck)
    diary_without = diary.live(household, study.products, prices_without, shared_luck)
    prove identical(whole(study).diaries(:run_with)[done], diary_with)
    prove identical(whole(study).diaries(:run_without)[done], diary_without)
    prove every figure: Figure {
      books.earned_from(figure, diary_with, diary_without) == whole(study).earned_from(done, figure)
    }

    spec before = report
    add_household(
      edit report,
      reach,
      diary_with,
      diary_without,
      books.money(diary_with, diary_without),
    )
    proof records_grow(before, :run_with, whole(study).diaries(:run_with), done, report)
    proof records_grow(before, :run_without, whole(study).diaries(:run_without), done, report)
  }

  proof figures.records_give_goods(study, report)
  report
}

fn empty_report(weeks: Size, products: Size) -> Report {
  quiet = quiet_weeks(weeks, products)
  Report {
    split: Split {},
    money: Money {},
    households: [],
    weeks_with_promotion: quiet,
    weeks_without_promotion: quiet,
    sales: [],
  }
}

pub fn quiet_weeks(weeks: Size, products: Size) -> List<WeekTotals> {
  List.filled(weeks, WeekTotals { sold: List.filled(products, 0) })
}

// Adds one household's two runs, and the money that it made the shop.
fn add_household(
  edit report: Report,
  reach: Reach,
  diary_with: Diary,
  diary_without: Diary,
  money: Money,
) {
  proved require diary_with.entries.size == diary_without.entries.size
  claim adds_diary(old report, :run_with, diary_with, report)
  claim adds_diary(old report, :run_without, diary_without, report)
  claim report.households.last() is some(home)
    and home.split.explains(diary_with, diary_without, reach.standings)
  claim report.households.last() is some(home) and home.money == money
  claim report.money == old report.money and report.sales == old report.sales
  claim if (old report).adds_up() { report.adds_up() }
  claim if (old report).splits_match_ledgers() { report.splits_match_ledgers() }
  claim if (old report).sums_splits() { report.sums_splits() }
  claim every run: Run {
    if (old report).weeks_match_ledgers(run) { report.weeks_match_ledgers(run) }
  }

  claim if is_split_of(
    old report.split,
    goods(old report.weeks_with_promotion),
    goods(old report.weeks_without_promotion),
    reach.standings,
  ) {
    is_split_of(
      report.split,
      goods(report.weeks_with_promotion),
      goods(report.weeks_without_promotion),
      reach.standings,
    )
  }

  claim if (old report).runs_match() and diary_with == diary_without { report.runs_match() }

  spec before = report
  split = reach.split(diary_with, diary_without)
  report.split = report.split.plus(split)
  report.households.push(HouseholdReport {
    split,
    money,
    with_promotion: outcome(diary_with),
    without_promotion: outcome(diary_without),
  })

  report.weeks_with_promotion = with_entries(report.weeks_with_promotion, diary_with.entries)
  report.weeks_without_promotion =
    with_entries(report.weeks_without_promotion, diary_without.entries)
  proof totals_grow(
    reach.standings, before.weeks_with_promotion, diary_with.entries, report.weeks_with_promotion,
  )
  proof totals_grow(
    reach.standings, before.weeks_without_promotion, diary_without.entries,
    report.weeks_without_promotion,
  )
  proof ledgers_grow(before, :run_with, diary_with, report)
  proof ledgers_grow(before, :run_without, diary_without, report)
}

fn outcome(diary: Diary) -> Outcome { Outcome { ledger: diary.ledger(), outlooks: diary.outlooks } }

pub fn with_entries(take totals: List<WeekTotals>, entries: [Entry]) -> List<WeekTotals> {
  require totals.size == entries.size
  claim adds_entries(old totals, entries, result)

  for week, entry in entries {
    edit total = totals[week]
    if entry.purchase is some(purchase) { total.sold[purchase.product] += purchase.units }
    total.used += entry.used
    total.wasted += entry.wasted
    total.stock += entry.stock
  }

  totals
}
