// How a report's parts agree with each other, and with the diaries. None of this runs.

part of report

// Lets a claim be about either run of a comparison. The run with has the whole promotion, and the
// run without lacks the offers that are being judged. In a report's own runs, that's all of them.
pub type Run = run_with | run_without

pub spec fn HouseholdReport.outcome(self, run: Run) -> Outcome {
  if run is :run_with { @with_promotion } else { @without_promotion }
}

pub spec fn Report.weeks(self, run: Run) -> List<WeekTotals> {
  if run is :run_with { @weeks_with_promotion } else { @weeks_without_promotion }
}

// Whether both runs have totals for this many weeks and products.
pub spec fn Report.spans(self, weeks: Int, products: Int) -> Bool {
  every run: Run {
    @weeks(run).size == weeks and every totals in @weeks(run) { totals.sold.size == products }
  }
}

// Whether a run's outcomes and weekly totals are those of these diaries, one for each household.
pub spec fn Report.records(self, run: Run, diaries: [Diary?]) -> Bool {
  @households.size == diaries.size
    and (every at, home in @households {
      diaries[at] is some(diary) and home.outcome(run).ends(diary)
    })
    and every week, totals in @weeks(run) { totals.sums(week, diaries) }
}

pub spec fn Outcome.ends(self, diary: Diary) -> Bool {
  @ledger.opening_stock == diary.opening_stock
    and @ledger.bought == diary.entries.sum(entry => entry.bought())
    and @ledger.used == diary.entries.sum(entry => entry.used)
    and @ledger.wasted == diary.entries.sum(entry => entry.wasted)
    and @ledger.closing_stock == diary.closing_stock
    and @outlooks == diary.outlooks
}

pub spec fn WeekTotals.sums(self, week: Int, diaries: [Diary?]) -> Bool {
  entries = diaries.map(diary => entry_in(week, diary))
  @used == entries.sum(entry => entry.used)
    and @wasted == entries.sum(entry => entry.wasted)
    and @stock == entries.sum(entry => entry.stock)
    and every product, sold in @sold { sold == entries.sum(entry => bought_of(product, entry)) }
}

// Whether both runs start from this much stock, and account for every unit.
pub spec fn HouseholdReport.balances_from(self, opening_stock: Int) -> Bool {
  @with_promotion.ledger.opening_stock == opening_stock
    and @with_promotion.ledger.balances()
    and @without_promotion.ledger.opening_stock == opening_stock
    and @without_promotion.ledger.balances()
}

// Whether a run's weeks add up to its households' ledgers, and no unit appears or vanishes in any.
pub spec fn Report.weeks_match_ledgers(self, run: Run) -> Bool {
  weeks_match(@weeks(run), @households.map(home => home.outcome(run).ledger))
}

spec fn weeks_match(weeks: [WeekTotals], ledgers: [Ledger]) -> Bool {
  opening_stock = ledgers.sum(ledger => ledger.opening_stock)
  weeks.sum(week => week.sold.sum()) == ledgers.sum(ledger => ledger.bought)
    and weeks.sum(week => week.used) == ledgers.sum(ledger => ledger.used)
    and weeks.sum(week => week.wasted) == ledgers.sum(ledger => ledger.wasted)
    and (weeks.last()?.stock else opening_stock) == ledgers.sum(ledger => ledger.closing_stock)
    and every at, week in weeks {
      (weeks.get(at - 1)?.stock else opening_stock) + week.sold.sum()
        == week.used + week.wasted + week.stock
    }
}

pub spec fn Report.adds_up(self) -> Bool {
  @split.adds_up() and every home in @households { home.split.adds_up() }
}

pub spec fn Report.splits_match_ledgers(self) -> Bool {
  every home in @households { home.split_matches_ledgers() }
}

// Whether its extra use, waste and stock left over are the differences between its two ledgers.
spec fn HouseholdReport.split_matches_ledgers(self) -> Bool {
  ledger_with = @with_promotion.ledger
  ledger_without = @without_promotion.ledger
  @split.extra_use == ledger_with.used - ledger_without.used
    and @split.waste == ledger_with.wasted - ledger_without.wasted
    and @split.still_stored == ledger_with.closing_stock - ledger_without.closing_stock
}

// Whether each figure of the total split is the sum of the households' own.
pub spec fn Report.sums_splits(self) -> Bool {
  @split.extra_units == @households.sum(home => home.split.extra_units)
    and @split.switching == @households.sum(home => home.split.switching)
    and @split.stockpiling == @households.sum(home => home.split.stockpiling)
    and @split.extra_use == @households.sum(home => home.split.extra_use)
    and @split.waste == @households.sum(home => home.split.waste)
    and @split.still_stored == @households.sum(home => home.split.still_stored)
}

// Whether nothing in the report tells the two runs apart.
pub spec fn Report.runs_match(self) -> Bool {
  @weeks_with_promotion == @weeks_without_promotion
    and @split == Split {}
    and every home in @households {
      home.with_promotion == home.without_promotion and home.split == Split {}
    }
}
