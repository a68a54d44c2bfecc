// Builds a report from the households' diaries.

part proofs/recording

import ./diary { Diary, Entry }
import ./money { Money }
import ./report { HouseholdReport, Outcome, Report, Run, WeekTotals }
import ./rules/goods { goods }
import ./split {
  Reach, Split, Standing, bought_as, bought_in_week, is_split_of, sold_as, sold_in_week,
}

pub fn empty_report(weeks: Size, products: Size) -> Report {
  quiet = quiet_weeks(weeks, products)
  Report {
    split: Split {},
    money: Money {},
    households: [],
    weeks_with_promotion: quiet,
    weeks_without_promotion: quiet,
    sales: [],
  }
}

pub fn quiet_weeks(weeks: Size, products: Size) -> List<WeekTotals> {
  List.filled(weeks, WeekTotals { sold: List.filled(products, 0) })
}

// Adds one household's two runs, and the money that it made the shop.
pub fn add_household(
  edit report: Report,
  reach: Reach,
  promoted: Diary,
  regular: Diary,
  money: Money,
) {
  claim adds_diary(old report, :with_promotion, promoted, report)
  claim adds_diary(old report, :without_promotion, regular, report)
  claim report.households.last() is some(home)
    and home.split.explains(promoted, regular, reach.standings)
  claim report.households.last() is some(home) and home.money == money
  claim report.money == old report.money and report.sales == old report.sales
  claim if (old report).adds_up() { report.adds_up() }
  claim if (old report).splits_match_ledgers() { report.splits_match_ledgers() }
  claim if (old report).sums_splits() { report.sums_splits() }
  claim every run: Run {
    if (old report).weeks_match_ledgers(run) { report.weeks_match_ledgers(run) }
  }

  claim if is_split_of(
    old report.split,
    goods(old report.weeks_with_promotion),
    goods(old report.weeks_without_promotion),
    reach.standings,
  ) {
    is_split_of(
      report.split,
      goods(report.weeks_with_promotion),
      goods(report.weeks_without_promotion),
      reach.standings,
    )
  }

  claim if (old report).runs_match() and promoted == regular { report.runs_match() }

  spec before = report
  split = reach.split(promoted, regular)
  report.split = report.split.plus(split)
  report.households.push(HouseholdReport {
    split,
    money,
    with_promotion: outcome(promoted),
    without_promotion: outcome(regular),
  })

  report.weeks_with_promotion = with_entries(report.weeks_with_promotion, promoted.entries)
  report.weeks_without_promotion = with_entries(report.weeks_without_promotion, regular.entries)
  proof totals_grow(
    reach.standings, before.weeks_with_promotion, promoted.entries, report.weeks_with_promotion,
  )
  proof totals_grow(
    reach.standings, before.weeks_without_promotion, regular.entries,
    report.weeks_without_promotion,
  )
  proof ledgers_grow(before, :with_promotion, promoted, report)
  proof ledgers_grow(before, :without_promotion, regular, report)
}

fn outcome(diary: Diary) -> Outcome { Outcome { ledger: diary.ledger(), outlooks: diary.outlooks } }

pub fn with_entries(take totals: List<WeekTotals>, entries: [Entry]) -> List<WeekTotals> {
  require totals.size == entries.size
  claim adds_entries(old totals, entries, result)

  for week, entry in entries {
    edit total = totals[week]
    if entry.purchase is some(purchase) { total.sold[purchase.product] += purchase.units }
    total.used += entry.used
    total.wasted += entry.wasted
    total.stock += entry.stock
  }

  totals
}
