// The chance events in a household's life. They're drawn without sight of any price, and both runs
// get the same ones, so the promotion is the only difference between the runs.

import random
import ./amounts { Hundredths, Units }
import ./household { Household }

// What chance brings in one week.
pub data Luck { goes_shopping: Bool, need: Units, rounding: Hundredths }

// Returns the luck of each week. More weeks don't change the earlier ones.
pub fn draw(household: Household, weeks: Size) -> List<Luck> {
  claim result.size == weeks

  var rng = random.new(household.seed), drawn = List<Luck>()
  for _ in 0..weeks {
    goes_shopping = rng.below(100) < household.trip_percent
    need = rng.between(household.min_need, household.max_need)
    drawn.push(Luck { goes_shopping, need, rounding: rng.below(100) })
  }

  drawn
}
