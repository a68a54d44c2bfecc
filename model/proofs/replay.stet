// Describes a run week by week, for the proof that nobody sees the future. None of it runs.

part of diary

// A household as a week ends, and what it did in that week.
data Snapshot { shopper: Shopper, entry: Entry? }

// These two make the real calls. Their results are optional because a proof takes that to be none
// if a call doesn't return.
fn start(household: Household) -> Snapshot? {
  Snapshot { shopper: Shopper(household), entry: none }
}

fn step(
  take shopper: Shopper,
  household: Household,
  products: [Product],
  week: Int,
  prices: [ShelfPrice],
  luck: Luck,
) -> Snapshot? {
  entry = shopper.live_week(household, products, week, prices, luck)
  Snapshot { shopper, entry }
}

// Returns the household after its first weeks.
spec fn replay(
  household: Household,
  products: [Product],
  calendar: [List<ShelfPrice>],
  luck: [Luck],
  weeks: Int,
) -> Snapshot? {
  if weeks <= 0 { return start(household) }
  if weeks > calendar.size or weeks > luck.size { return none }
  week = weeks - 1
  before = try replay(household, products, calendar, luck, week)
  step(before.shopper, household, products, week, calendar[week], luck[week])
}
