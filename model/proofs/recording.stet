// Shows that a report stays true as each household is added to it. None of it runs.

part of recording

// Whether a report has a study's first households, and all that `compare` claims of them holds.
pub spec fn has_households(study: Study, report: Report, done: Int) -> Bool {
  report.households.size == done <= study.households.size
    and report.spans(study.prices.size, study.products.size)
    and report.adds_up()
    and report.splits_match_ledgers()
    and report.sums_splits()
    and is_split_of(
      report.split,
      goods(report.weeks_with_promotion),
      goods(report.weeks_without_promotion),
      whole(study).standings(),
    )
    and (every run: Run {
      report.records(run, whole(study).diaries(run)[..done]) and report.weeks_match_ledgers(run)
    })
    and (every at, home in report.households {
      whole(study).household_fits(at) and whole(study).gives_household(at, home)
    })
    and if study.promotion.is_empty() { report.runs_match() }
}

// Whether `after` is a week's sales with one more purchase, if there was one.
pub spec fn adds_purchase(before: [Int], entry: Entry, after: [Int]) -> Bool {
  purchase = entry.purchase else return after == before
  purchase.product < before.size
    and after == before.with_item_at(purchase.product, before[purchase.product] + purchase.units)
}

spec fn adds_entry(before: WeekTotals, entry: Entry, after: WeekTotals) -> Bool {
  adds_purchase(before.sold, entry, after.sold)
    and after.used == before.used + entry.used
    and after.wasted == before.wasted + entry.wasted
    and after.stock == before.stock + entry.stock
}

spec fn adds_entries(before: [WeekTotals], entries: [Entry], after: [WeekTotals]) -> Bool {
  before.size == entries.size
    and after.size == entries.size
    and every week, entry in entries { adds_entry(before[week], entry, after[week]) }
}

proof fn week_grows(standings: [Standing], before: [Int], entry: Entry, after: [Int]) {
  require adds_purchase(before, entry, after)
  claim every standing: Standing {
    sold_in_week(standing, standings, after)
      == sold_in_week(standing, standings, before) + bought_in_week(standing, standings, entry)
  }
}

proof fn totals_grow(
  standings: [List<Standing>],
  before: [WeekTotals],
  entries: [Entry],
  after: [WeekTotals],
) {
  require adds_entries(before, entries, after)
  claim goods(after).sum(week => week.used)
    == goods(before).sum(week => week.used) + entries.sum(entry => entry.used)
  claim goods(after).sum(week => week.wasted)
    == goods(before).sum(week => week.wasted) + entries.sum(entry => entry.wasted)
  claim every standing: Standing {
    sold_as(standing, standings, goods(after))
      == sold_as(standing, standings, goods(before)) + bought_as(standing, standings, entries)
  }

  prove every week in 0..min(standings.size, entries.size) {
    every standing: Standing {
      sold_in_week(standing, standings[week], after[week].sold)
        == sold_in_week(standing, standings[week], before[week].sold)
          + bought_in_week(standing, standings[week], entries[week])
    }
  } by {
    week_grows(standings[week], before[week].sold, entries[week], after[week].sold)
  }
}

proof fn weeks_grow(before: [WeekTotals], entries: [Entry], after: [WeekTotals]) {
  require adds_entries(before, entries, after)
  claim every week, entry in entries {
    after[week].sold.sum() == before[week].sold.sum() + entry.bought()
  }

  claim after.sum(week => week.sold.sum())
    == before.sum(week => week.sold.sum()) + entries.sum(entry => entry.bought())
  claim after.sum(week => week.used)
    == before.sum(week => week.used) + entries.sum(entry => entry.used)
  claim after.sum(week => week.wasted)
    == before.sum(week => week.wasted) + entries.sum(entry => entry.wasted)
}

// Whether `after` is a report with one more household, which kept this diary in a run.
spec fn adds_diary(before: Report, run: Run, diary: Diary, after: Report) -> Bool {
  home = after.households.last() else return false
  after.households == before.households + [home]
    and home.outcome(run).ends(diary)
    and adds_entries(before.weeks(run), diary.entries, after.weeks(run))
}

proof fn ledgers_grow(before: Report, run: Run, diary: Diary, after: Report) {
  require adds_diary(before, run, diary, after)
  claim if before.weeks_match_ledgers(run) { after.weeks_match_ledgers(run) }

  weeks_grow(before.weeks(run), diary.entries, after.weeks(run))
}

proof fn records_grow(before: Report, run: Run, diaries: [Diary?], done: Int, after: Report) {
  require 0 <= done < diaries.size and before.records(run, diaries[..done])
  require diaries[done] is some(diary) and adds_diary(before, run, diary, after)
  claim after.records(run, diaries[..done + 1])
}
