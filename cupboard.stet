// Simulates shoppers with and without a promotion, to show where its extra sales came from.

import ./model/accounts { goods_stay_true, records_stay_true }
import ./model/calendar
import ./model/diary
import ./model/luck
import ./model/money { Figure }
import ./model/proofs/figures
import ./model/recording { records_grow }
import ./model/report { Report, Run }
import ./model/rules/comparison { is_countable, whole }
import ./model/rules/goods { goods }
import ./model/sale
import ./model/split { Reach, is_split_of }
import ./model/study { Problem, Study }
import ./model/till { Books, Till }

// Runs each household through the calendar with the promotion, and again without it. Then it runs
// them once more for each sale, with just that sale dropped.
export fn compare(study: Study) -> Report fails Problem {
  claim succeeds == (study.is_valid() and is_countable(study))
  claim (fails :too_much_money) == (study.is_valid() and not is_countable(study))

  // The report comes from the households' diaries, so the claims on `diary.live` hold of it.
  claim if succeeds {
    result.spans(study.prices.size, study.products.size)
      and every run: Run { result.records(run, whole(study).diaries(run)) }
  }

  // Each household's split and money are the differences between its own two diaries.
  claim if succeeds {
    every at, home in result.households { whole(study).gives_household(at, home) }
  }

  // Every household is reported, and its stock balances in both runs.
  claim if succeeds {
    result.households.size == study.households.size and every at, home in result.households {
      home.balances_from(study.households[at].opening_stock.sum(lot => lot.units))
    }
  }

  // The weekly totals count the same units as the ledgers do.
  claim if succeeds {
    every run: Run { result.weeks_match_ledgers(run) }
  }

  // Each figure of the split agrees with the rest of the report.
  claim if succeeds { result.adds_up() }
  claim if succeeds { result.splits_match_ledgers() }
  claim if succeeds { result.sums_splits() }
  claim if succeeds { whole(study).gives_split(result.split) }

  // Each money figure is what model/rules/rates.stet makes of the diaries, and so is each sale's.
  claim if succeeds {
    whole(study).gives_money(result.money)
      and whole(study).is_recorded_in(result)
      and whole(study).gives_weeks(result)
  }

  claim if succeeds { sale.are_sales_of(study, result.sales) }

  claim if succeeds and study.promotion.is_empty() { result.runs_match() }

  study.check()
  weeks = study.prices.size
  promoted_prices = calendar.promoted(study.prices, study.promotion)
  regular_prices = calendar.promoted(study.prices, [])
  prove if study.promotion.is_empty() { promoted_prices == regular_prices }
  reach = Reach(study.promotion, study.products, study.prices)
  books = Books {
    promoted: Till(study, reach, study.promotion, promoted_prices, regular_prices),
    regular: Till(study, reach, [], regular_prices, regular_prices),
  }

  prove whole(study).is_kept_by(books)

  var report = recording.empty_report(weeks, study.products.size)
  for done, household in study.households {
    invariant report.households.size == done and report.adds_up()
    invariant report.splits_match_ledgers() and report.sums_splits()
    invariant every run: Run { report.weeks_match_ledgers(run) }
    invariant is_split_of(
      report.split,
      goods(report.weeks_with_promotion),
      goods(report.weeks_without_promotion),
      reach.standings,
    )
    invariant every at, home in report.households {
      whole(study).household_fits(at) and whole(study).gives_household(at, home)
    }

    invariant if study.promotion.is_empty() { report.runs_match() }
    invariant report.spans(weeks, study.products.size)
    invariant report.records(:with_promotion, whole(study).diaries(:with_promotion)[..done])
    invariant report.records(:without_promotion, whole(study).diaries(:without_promotion)[..done])

    shared_luck = luck.draw(household, weeks)
    promoted = diary.live(household, study.products, promoted_prices, shared_luck)
    regular = diary.live(household, study.products, regular_prices, shared_luck)
    prove identical(whole(study).diaries(:with_promotion)[done], promoted)
    prove identical(whole(study).diaries(:without_promotion)[done], regular)

    prove every figure: Figure {
      books.earned_from(figure, promoted, regular) == whole(study).earned_from(done, figure)
    }

    spec before = report
    recording.add_household(edit report, reach, promoted, regular, books.money(promoted, regular))
    proof records_grow(before, :with_promotion, whole(study).diaries(:with_promotion), done, report)
    proof records_grow(
      before,
      :without_promotion,
      whole(study).diaries(:without_promotion),
      done,
      report,
    )
  }

  proof figures.records_give_goods(study, report)
  proof accounts.books_agree(
    whole(study),
    books,
    report.weeks_with_promotion,
    report.weeks_without_promotion,
  )
  spec unvalued = report
  accounts.count_money(edit report, books)
  report.sales = sale.judge_all(study, promoted_prices, report.weeks_with_promotion)
  proof goods_stay_true(unvalued, report)
  proof records_stay_true(unvalued, report, :with_promotion, whole(study).diaries(:with_promotion))
  proof records_stay_true(
    unvalued,
    report,
    :without_promotion,
    whole(study).diaries(:without_promotion),
  )
  proof accounts.weeks_agree(whole(study), books, report)
  proof if study.promotion.is_empty() { figures.weeks_before_offers_match(study, report, weeks) }
  report
}

// Returns a sentence that says what's wrong with a study.
export fn describe(problem: Problem) -> Text { "{problem}" }
