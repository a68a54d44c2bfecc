// Shows that a cupboard's dates agree with when its goods were bought. None of it runs.

part of diary

// Whether the cupboard, after these weeks, holds no more that's in date in each later week than the
// household has had, and no more that spoils as that week ends.
spec fn has_true_dates(
  stock: Stock,
  household: Household,
  products: [Product],
  entries: [Entry],
  last_week: Int,
) -> Bool {
  every week in entries.size..=last_week {
    has_true_date(stock, household, products, entries, week)
  }
}

spec fn has_true_date(
  stock: Stock,
  household: Household,
  products: [Product],
  entries: [Entry],
  week: Int,
) -> Bool {
  ahead = week - entries.size
  now = in_date(week, household, products, entries)
  next = in_date(week + 1, household, products, entries)
  stock.keeping(ahead) <= now and stock.keeping(ahead) - stock.keeping(ahead + 1) <= now - next
}

proof fn one_more_week(week: Int, household: Household, products: [Product], entries: [Entry]) {
  require entries.size > 0

  spec last = entries.size - 1
  claim in_date(week, household, products, entries)
    == in_date(week, household, products, entries[..last])
      + entries[last].keeping(week - last, products)
}

proof fn keeps_less_for_longer(stock: Stock, weeks: Int) {
  claim stock.keeping(weeks + 1) <= stock.keeping(weeks)
}

proof fn dates_stay_true(
  before: Stock,
  after: Stock,
  household: Household,
  products: [Product],
  entries: [Entry],
  last_week: Size,
) {
  require 0 < entries.size <= last_week

  spec week = entries.size - 1

  require has_true_dates(before, household, products, entries[..week], last_week)
  require ages(before, entries[week], products, after)

  claim has_true_dates(after, household, products, entries, last_week)
  claim keeps_dates(week, household, products, entries)

  prove every later in entries.size..=last_week {
    has_true_date(after, household, products, entries, later)
  } by {
    one_more_week(later, household, products, entries)
  }

  keeps_less_for_longer(before, 0)
}
