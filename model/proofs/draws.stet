// Describes the draws week by week, for the proof that nobody sees the future. None of it runs.

part of luck

// The generator after some weeks, and the luck of the last of them.
data Draws { rng: random.Rng, luck: Luck? }

// These two make the real calls. Their results are optional because a proof takes that to be none
// if a call doesn't return.
fn seeded(household: Household) -> Draws? { Draws { rng: random.new(household.seed), luck: none } }

fn draw_next(take rng: random.Rng, household: Household) -> Draws? {
  luck = draw_week(edit rng, household)
  Draws { rng, luck }
}

spec fn redraw(household: Household, weeks: Int) -> Draws? {
  if weeks <= 0 { return seeded(household) }
  before = try redraw(household, weeks - 1)
  draw_next(before.rng, household)
}
