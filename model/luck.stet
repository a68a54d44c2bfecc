// The chance events in a household's life. They're drawn without sight of any price, and both runs
// get the same ones, so the promotion is the only difference between the runs.

part proofs/draws

import random
import ./amounts { Hundredths, Units }
import ./household { Household }

// What chance brings in one week.
pub data Luck { goes_shopping: Bool, need: Units, rounding: Hundredths }

fn draw_week(edit rng: random.Rng, household: Household) -> Luck {
  claim household.min_need <= result.need <= household.max_need
  claim if household.trip_percent == 0 { not result.goes_shopping }
  claim if household.trip_percent == 100 { result.goes_shopping }

  goes_shopping = rng.below(100) < household.trip_percent
  need = rng.between(household.min_need, household.max_need)
  Luck { goes_shopping, need, rounding: rng.below(100) }
}

// A household's luck in one week. It depends on no calendar, and not on how long a calendar is.
pub spec fn luck_in(household: Household, week: Int) -> Luck? { redraw(household, week + 1)?.luck }

// Returns the luck of each week. More weeks don't change the earlier ones.
pub fn draw(household: Household, weeks: Size) -> List<Luck> {
  claim result.size == weeks
  claim every week, luck in result { luck_in(household, week) == luck }

  var rng = random.new(household.seed), drawn = List<Luck>()
  for week in 0..weeks {
    invariant drawn.size == week
    invariant redraw(household, week) is some(draws) and identical(draws.rng, rng)

    drawn.push(draw_week(edit rng, household))
  }

  drawn
}
