// Describes a run week by week, for the proof that nobody sees the future. None of it runs.

part of diary

// A household as a week ends, and what it did in that week.
data Snapshot { shopper: Shopper, entry: Entry? }

// These two make the real calls. Their results are optional because a proof takes that to be none
// if a call doesn't return.
fn start(household: Household) -> Snapshot? {
  Snapshot { shopper: Shopper(household), entry: none }
}

fn step(
  take shopper: Shopper,
  household: Household,
  products: [Product],
  week: Int,
  prices: [ShelfPrice],
  luck: Luck,
) -> Snapshot? {
  entry = shopper.live_week(household, products, week, prices, luck)
  Snapshot { shopper, entry }
}

// Returns the household after its first weeks.
spec fn replay(
  household: Household,
  products: [Product],
  calendar: [List<ShelfPrice>],
  luck: [Luck],
  weeks: Int,
) -> Snapshot? {
  if weeks <= 0 { return start(household) }
  if weeks > calendar.size or weeks > luck.size { return none }
  week = weeks - 1
  before = try replay(household, products, calendar, luck, week)
  step(before.shopper, household, products, week, calendar[week], luck[week])
}

// Shoppers decide from prices that they have seen. If two calendars show a household the same
// prices on its trips up to some week, it does the same until then, whatever else is in them. If
// both calendars end there, it ends with the same beliefs too.
pub proof fn only_seen_prices_matter(
  household: Household,
  products: [Product],
  one: [List<ShelfPrice>],
  other: [List<ShelfPrice>],
  luck: [Luck],
  other_luck: [Luck],
  weeks: Size,
) {
  require weeks <= one.size == luck.size, weeks <= other.size == other_luck.size
  require every week in 0..weeks {
    luck[week] == other_luck[week] and if luck[week].goes_shopping { one[week] == other[week] }
  }

  claim if live(household, products, one, luck) returns first {
    if live(household, products, other, other_luck) returns second {
      (every week in 0..weeks { first.entries[week] == second.entries[week] })
        and if one.size == weeks and other.size == weeks { first == second }
    }
  }

  // By induction on the weeks, the household is in the same state under both calendars.
  prove every done in 0..=weeks {
    identical(
      replay(household, products, one, luck, done),
      replay(household, products, other, other_luck, done),
    )
  }
}

// The same rule, with the household's own draws.
pub proof fn lives_alike(
  household: Household,
  products: [Product],
  one: [List<ShelfPrice>],
  other: [List<ShelfPrice>],
  weeks: Size,
) {
  require look_alike(household, one, other, weeks)
  claim if life(household, products, one) is some(first)
      and life(household, products, other) is some(second) {
    (every week in 0..weeks { first.entries[week] == second.entries[week] })
      and if one.size == weeks and other.size == weeks { first == second }
  }

  if life(household, products, one) is not none and life(household, products, other) is not none {
    only_seen_prices_matter(
      household,
      products,
      one,
      other,
      luck.draw(household, one.size),
      luck.draw(household, other.size),
      weeks,
    )
  }
}
