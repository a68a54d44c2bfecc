// Simulates shoppers with and without a promotion, to show where its extra sales came from.

import ./model/accounts
import ./model/calendar
import ./model/recording
import ./model/report { Report, Run }
import ./model/rules/comparison { is_countable, whole }
import ./model/sale
import ./model/split { Reach }
import ./model/study { Problem, Study }
import ./model/till { Books }

// Runs each household through the calendar with the promotion, and again without it. Then it runs
// them once more for each sale, with just that sale dropped.
export fn compare(study: Study) -> Report fails Problem {
  claim succeeds == (study.is_valid() and is_countable(study))
  claim (fails :too_much_money) == (study.is_valid() and not is_countable(study))

  // The report comes from the households' diaries, so the claims on `diary.live` hold of it.
  claim if succeeds {
    result.spans(study.prices.size, study.products.size)
      and every run: Run { result.records(run, whole(study).diaries(run)) }
  }

  // Each household's split and money are the differences between its own two diaries.
  claim if succeeds {
    every at, home in result.households { whole(study).gives_household(at, home) }
  }

  // Every household is reported, and its stock balances in both runs.
  claim if succeeds {
    result.households.size == study.households.size and every at, home in result.households {
      home.balances_from(study.households[at].opening_stock.sum(lot => lot.units))
    }
  }

  // The weekly totals count the same units as the ledgers do.
  claim if succeeds {
    every run: Run { result.weeks_match_ledgers(run) }
  }

  // Each figure of the split agrees with the rest of the report.
  claim if succeeds { result.adds_up() }
  claim if succeeds { result.splits_match_ledgers() }
  claim if succeeds { result.sums_splits() }
  claim if succeeds { whole(study).gives_split(result.split) }

  // Each money figure is what model/rules/rates.stet makes of the diaries, and so is each sale's.
  claim if succeeds {
    whole(study).gives_money(result.money)
      and whole(study).is_recorded_in(result)
      and whole(study).gives_weeks(result)
  }

  claim if succeeds { sale.are_sales_of(study, result.sales) }

  claim if succeeds and study.promotion.is_empty() { result.runs_match() }

  study.check()
  prices_with = calendar.shelf_prices(study.prices, study.promotion)
  prices_without = calendar.shelf_prices(study.prices, [])
  reach = Reach(study.promotion, study.products, study.prices)
  books = Books(study, reach, [], prices_with, prices_without)
  prove whole(study).is_kept_by(books)

  var report = recording.run_households(study, prices_with, prices_without, reach, books)
  spec unvalued = report
  proof accounts.books_agree(whole(study), books, unvalued)

  accounts.count_money(edit report, books)
  report.sales = sale.judge_all(study, prices_with, report.weeks_with_promotion)
  proof accounts.valued_report_stays_true(study, books, unvalued, report)
  report
}

// Returns a sentence that says what's wrong with a study.
export fn describe(problem: Problem) -> Text { "{problem}" }
