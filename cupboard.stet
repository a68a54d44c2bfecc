// Simulates shoppers with and without a promotion, to show where its extra sales came from.

import ./model/calendar
import ./model/diary
import ./model/luck
import ./model/report { Report, Run }
import ./model/split { Reach }
import ./model/study { Problem, Study }

// Runs each household through the calendar with the promotion, and again without it.
export fn compare(study: Study) -> Report fails Problem {
  claim succeeds == study.is_valid()

  // Every household is reported, and its stock balances in both runs.
  claim if succeeds {
    result.households.size == study.households.size and every at, home in result.households {
      home.balances_from(study.households[at].opening_stock.sum(lot => lot.units))
    }
  }

  claim if succeeds {
    every run: Run { result.weeks_match_ledgers(run) }
  }

  claim if succeeds { result.adds_up() }
  claim if succeeds { result.splits_match_ledgers() }
  claim if succeeds { result.sums_splits() }
  claim if succeeds {
    result.is_split_by(split.standings(study.promotion, study.products, study.prices.size))
  }

  claim if succeeds and study.promotion.is_empty() { result.runs_match() }

  study.check()
  weeks = study.prices.size
  promoted_prices = calendar.promoted(study.prices, study.promotion)
  prove if study.promotion.is_empty() { promoted_prices == study.prices }
  reach = Reach(study.promotion, study.products, weeks)

  var report = Report.empty(weeks, study.products.size)
  for done, household in study.households {
    invariant report.households.size == done and report.adds_up()
    invariant report.splits_match_ledgers() and report.sums_splits()
    invariant every run: Run { report.weeks_match_ledgers(run) }
    invariant report.is_split_by(reach.standings)

    shared_luck = luck.draw(household, weeks)
    promoted = diary.live(household, study.products, promoted_prices, shared_luck)
    regular = diary.live(household, study.products, study.prices, shared_luck)
    report.add(reach, promoted, regular)
  }

  report
}

// Returns a sentence that says what's wrong with a study.
export fn describe(problem: Problem) -> Text { "{problem}" }
