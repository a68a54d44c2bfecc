// Says what a report should be, from the study alone. The claims describe every run in these terms,
// as in `whole(study).diaries(:run_with)`. None of this runs.

import ../calendar { Offer, ShelfPrice }
import ../diary { Diary }
import ../money { Figure, Money, fits }
import ../report { HouseholdReport, Report, Run, SaleReport, WeekTotals }
import ../split { Split, Standing, is_split_of }
import ../study { Study }
import ../till { Books }
import ./goods { Goods, goods, goods_from }
import ./rates { Rates, rates_for, value_of }

// Some offers are judged by the whole promotion, against a run that has only the others.
pub spec data Comparison { study: Study, judged: List<Offer>, others: List<Offer> }

pub spec fn whole(study: Study) -> Comparison {
  Comparison { study, judged: study.promotion, others: [] }
}

pub spec fn of_sale(study: Study, name: Str) -> Comparison {
  Comparison {
    study,
    judged: study.promotion.filter(offer => offer.sale == name),
    others: study.promotion.filter(offer => offer.sale != name),
  }
}

pub spec fn Comparison.offers(self, run: Run) -> List<Offer> {
  if run is :run_with { @study.promotion } else { @others }
}

pub spec fn Comparison.prices(self, run: Run) -> List<List<ShelfPrice>> {
  claim result.size == @study.prices.size
  claim every week, prices in result { prices.size == @study.prices[week].size }

  calendar.with_offers(@study.prices, @offers(run))
}

pub spec fn Comparison.standings(self) -> List<List<Standing>> {
  split.standings(@judged, @study.products, @study.prices)
}

// Each household's diary in a run. It lives by itself, with its own luck.
pub spec fn Comparison.diaries(self, run: Run) -> List<Diary?> {
  claim result.size == @study.households.size

  @study.households.map(household => diary.life(household, @study.products, @prices(run)))
}

pub spec fn Comparison.goods(self, run: Run) -> List<Goods> {
  goods_from(@diaries(run), @study.prices.size, @study.products.size)
}

pub spec fn Comparison.rates(self, figure: Figure, run: Run) -> Rates {
  rates_for(figure, @study, @standings(), @offers(run), @prices(run), @prices(:run_without))
}

// Whether these books have the rates of both runs.
pub spec fn Comparison.is_kept_by(self, books: Books) -> Bool {
  every figure: Figure {
    books.till_with.rates(figure) == @rates(figure, :run_with)
      and books.till_without.rates(figure) == @rates(figure, :run_without)
  }
}

// A figure for all the households.
pub spec fn Comparison.earned(self, figure: Figure) -> Int {
  value_of(@rates(figure, :run_with), @goods(:run_with))
    - value_of(@rates(figure, :run_without), @goods(:run_without))
}

// A figure for the household at this position.
pub spec fn Comparison.earned_from(self, at: Int, figure: Figure) -> Int {
  @bought_by(at, figure, :run_with) - @bought_by(at, figure, :run_without)
}

pub spec fn Comparison.bought_by(self, at: Int, figure: Figure, run: Run) -> Int {
  some(some(life)) = @diaries(run).get(at) else return 0
  @rates(figure, run).of_entries(life.entries)
}

// A figure for one week of one run.
pub spec fn Comparison.earned_in(self, week: Int, figure: Figure, run: Run) -> Int {
  @rates(figure, run).of_sold(week, @goods(run).get(week)?.sold else [])
}

pub spec fn Comparison.gives_split(self, parts: Split) -> Bool {
  parts.adds_up() and is_split_of(parts, @goods(:run_with), @goods(:run_without), @standings())
}

pub spec fn Comparison.gives_money(self, money: Money) -> Bool {
  money.adds_up() and every figure: Figure { money.get(figure) == @earned(figure) }
}

// Whether a household's split and money are the differences between its own two diaries.
pub spec fn Comparison.gives_household(self, at: Int, home: HouseholdReport) -> Bool {
  some(some(diary_with)) = @diaries(:run_with).get(at) else return false
  some(some(diary_without)) = @diaries(:run_without).get(at) else return false
  home.split.explains(diary_with, diary_without, @standings())
    and home.money.adds_up()
    and every figure: Figure { home.money.get(figure) == @earned_from(at, figure) }
}

pub spec fn Comparison.gives_weeks(self, report: Report) -> Bool {
  every run: Run {
    every week, totals in report.weeks(run) {
      totals.takings == @earned_in(week, :takings, run)
        and totals.margin == @earned_in(week, :margin, run)
    }
  }
}

pub spec fn Comparison.gives_sale(self, sale: SaleReport) -> Bool {
  @gives_split(sale.split) and @gives_money(sale.money)
}

pub spec fn Comparison.total_fits(self) -> Bool {
  every figure: Figure { fits(@earned(figure)) }
}

pub spec fn Comparison.household_fits(self, at: Int) -> Bool {
  every figure: Figure { fits(@earned_from(at, figure)) }
}

pub spec fn Comparison.weeks_fit(self) -> Bool {
  every run: Run {
    every week in 0..@study.prices.size {
      fits(@earned_in(week, :takings, run)) and fits(@earned_in(week, :margin, run))
    }
  }
}

pub spec fn sales_fit(study: Study) -> Bool {
  every offer in study.promotion {
    offer.sale.is_empty() or of_sale(study, offer.sale).total_fits()
  }
}

// Whether every money figure that a report would give fits in a signed 64 bits.
pub spec fn is_countable(study: Study) -> Bool {
  whole(study).total_fits()
    and whole(study).weeks_fit()
    and (every at in 0..study.households.size { whole(study).household_fits(at) })
    and sales_fit(study)
}

// Whether every household got to the end of a run.
pub spec fn Comparison.has_run(self, run: Run) -> Bool {
  @diaries(run).all(life => life is not none)
}

// Whether these are the prices and the goods of the run with the whole promotion.
pub spec fn Comparison.is_run_as(self, prices: [List<ShelfPrice>], totals: [WeekTotals]) -> Bool {
  prices == @prices(:run_with) and @has_run(:run_with) and goods(totals) == @goods(:run_with)
}

// Whether a report has the goods of both runs.
pub spec fn Comparison.is_recorded_in(self, recorded: Report) -> Bool {
  every run: Run { @has_run(run) and goods(recorded.weeks(run)) == @goods(run) }
}
