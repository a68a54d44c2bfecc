// Shows that the weekly totals count the same purchases as the split does. None of it runs.

part of report

// Whether `after` is a week's sales with one more purchase, if there was one.
spec fn adds_purchase(before: [Int], entry: Entry, after: [Int]) -> Bool {
  purchase = entry.purchase else return after == before
  purchase.product < before.size
    and after == before.with_item_at(purchase.product, before[purchase.product] + purchase.units)
}

spec fn adds_purchases(before: [WeekTotals], entries: [Entry], after: [WeekTotals]) -> Bool {
  before.size == entries.size
    and after.size == entries.size
    and every week, entry in entries { adds_purchase(before[week].sold, entry, after[week].sold) }
}

proof fn week_grows(standings: [Standing], before: [Int], entry: Entry, after: [Int]) {
  require adds_purchase(before, entry, after)
  claim every standing: Standing {
    sold_in_week(standing, standings, after)
      == sold_in_week(standing, standings, before) + bought_in_week(standing, standings, entry)
  }
}

proof fn totals_grow(
  standings: [List<Standing>],
  before: [WeekTotals],
  entries: [Entry],
  after: [WeekTotals],
) {
  require adds_purchases(before, entries, after)
  claim every standing: Standing {
    sold_as(standing, standings, after)
      == sold_as(standing, standings, before) + bought_as(standing, standings, entries)
  }

  prove every week in 0..min(standings.size, entries.size) {
    every standing: Standing {
      sold_in_week(standing, standings[week], after[week].sold)
        == sold_in_week(standing, standings[week], before[week].sold)
          + bought_in_week(standing, standings[week], entries[week])
    }
  } by {
    week_grows(standings[week], before[week].sold, entries[week], after[week].sold)
  }
}
