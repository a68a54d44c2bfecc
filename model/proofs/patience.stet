// What stays true from week to week, for the proof that patience runs out. None of it runs.

part of diary

// Whether any patience that it has left after these weeks goes back to the first of them, or to one
// whose need was met.
spec fn accounts_for(patience: Int, household: Household, entries: [Entry], luck: [Luck]) -> Bool {
  met = entries.size - 1 - (household.patience_weeks - patience)
  patience == 0
    or (-1 <= met < entries.size <= luck.size
      and (met == -1 or entries[met].used >= luck[met].need))
}

// Whether it has this household's cupboard, and expects no sale if the household never learns.
spec fn Shopper.suits(self, household: Household) -> Bool {
  @stock.capacity == household.cupboard_units
    and (household.learning_percent > 0 or @beliefs.all(belief => belief.next_sale() is none))
}
