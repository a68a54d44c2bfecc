part of diary

// A household as a week ends, and what it did in that week.
data Snapshot { shopper: Shopper, entry: Entry? }

// These two make the real calls. Their results are optional because a proof takes that to be none
// if a call doesn't return.
fn start(household: Household) -> Snapshot? {
  Snapshot { shopper: Shopper(household), entry: none }
}

fn step(
  take shopper: Shopper,
  household: Household,
  products: [Product],
  week: Int,
  prices: [Price],
  luck: Luck,
) -> Snapshot? {
  entry = shopper.live_week(household, products, week, prices, luck)
  Snapshot { shopper, entry }
}

// Returns the household after its first weeks.
spec fn replay(
  household: Household,
  products: [Product],
  calendar: [List<Price>],
  luck: [Luck],
  weeks: Int,
) -> Snapshot? {
  if weeks <= 0 { return start(household) }
  if weeks > calendar.size or weeks > luck.size { return none }
  week = weeks - 1
  before = try replay(household, products, calendar, luck, week)
  step(before.shopper, household, products, week, calendar[week], luck[week])
}

proof fn replays_agree(
  household: Household,
  products: [Product],
  one: [List<Price>],
  other: [List<Price>],
  luck: [Luck],
  weeks: Int,
) {
  require weeks <= luck.size, one.size == luck.size, other.size == luck.size
  require every week in 0..weeks {
    if luck[week].goes_shopping { one[week] == other[week] }
  }

  claim identical(
    replay(household, products, one, luck, weeks),
    replay(household, products, other, luck, weeks),
  )

  if weeks > 0 {
    replays_agree(household, products, one, other, luck, weeks - 1)
  }
}
