// Shows that the money that's counted is a comparison's, and that counting it leaves a report's
// goods alone. None of it runs.

part of accounts

// Whether two reports have the same households, total split and weekly goods.
spec fn have_same_goods(one: Report, other: Report) -> Bool {
  one.split == other.split
    and one.households == other.households
    and goods(one.weeks_with_promotion) == goods(other.weeks_with_promotion)
    and goods(one.weeks_without_promotion) == goods(other.weeks_without_promotion)
}

spec fn earned(books: Books, figure: Figure, goods_with: [Goods], goods_without: [Goods]) -> Int {
  value_of(books.till_with.rates(figure), goods_with)
    - value_of(books.till_without.rates(figure), goods_without)
}

spec fn money_fits(books: Books, goods_with: [Goods], goods_without: [Goods]) -> Bool {
  every figure: Figure { fits(earned(books, figure, goods_with, goods_without)) }
}

spec fn is_money_of(
  books: Books,
  money: Money,
  goods_with: [Goods],
  goods_without: [Goods],
) -> Bool {
  money.adds_up() and every figure: Figure {
    money.get(figure) == earned(books, figure, goods_with, goods_without)
  }
}

spec fn weeks_fit(till: Till, weeks: [Goods]) -> Bool {
  every at, week in weeks {
    fits(till.rates(:takings).of_sold(at, week.sold))
      and fits(till.rates(:margin).of_sold(at, week.sold))
  }
}

spec fn are_valued(totals: [WeekTotals], till: Till) -> Bool {
  every at, week in totals {
    week.takings == till.rates(:takings).of_sold(at, week.sold)
      and week.margin == till.rates(:margin).of_sold(at, week.sold)
  }
}

// Putting money in a report keeps all that's claimed of its goods.
proof fn goods_stay_true(before: Report, after: Report) {
  require have_same_goods(before, after)
  claim every run: Run {
    if before.weeks_match_ledgers(run) { after.weeks_match_ledgers(run) }
  }

  same_goods(before.weeks_with_promotion, after.weeks_with_promotion)
  same_goods(before.weeks_without_promotion, after.weeks_without_promotion)
}

proof fn records_stay_true(before: Report, after: Report, run: Run, diaries: [Diary?]) {
  require have_same_goods(before, after) and before.records(run, diaries)
  claim after.records(run, diaries)
}

proof fn same_goods(one: [WeekTotals], other: [WeekTotals]) {
  require goods(one) == goods(other)
  claim one.size == other.size and every at, week in one {
    week.sold == other[at].sold
      and week.used == other[at].used
      and week.wasted == other[at].wasted
      and week.stock == other[at].stock
  }

  claim one.sum(week => week.sold.sum()) == other.sum(week => week.sold.sum())
  claim one.sum(week => week.used) == other.sum(week => week.used)
  claim one.sum(week => week.wasted) == other.sum(week => week.wasted)
}

proof fn weeks_agree(comparison: Comparison, books: Books, valued: Report) {
  require comparison.is_kept_by(books)
  require every run: Run { goods(valued.weeks(run)) == comparison.goods(run) }
  require are_valued(valued.weeks_with_promotion, books.till_with)
  require are_valued(valued.weeks_without_promotion, books.till_without)
  claim comparison.gives_weeks(valued)
}

// What `count_money` claims of its books then holds of the study.
pub proof fn books_agree(comparison: Comparison, books: Books, unvalued: Report) {
  require comparison.is_kept_by(books), comparison.is_recorded_in(unvalued)

  spec goods_with = goods(unvalued.weeks_with_promotion)
  spec goods_without = goods(unvalued.weeks_without_promotion)
  claim comparison.total_fits() == money_fits(books, goods_with, goods_without)
  claim comparison.weeks_fit()
    == (weeks_fit(books.till_with, goods_with) and weeks_fit(books.till_without, goods_without))
}

// Once its money is counted, a report has the right weeks, and all that held of it still does.
pub proof fn valued_report_stays_true(
  study: Study,
  books: Books,
  unvalued: Report,
  valued: Report,
) {
  require has_households(study, unvalued, study.households.size)
  require whole(study).is_kept_by(books), whole(study).is_recorded_in(unvalued)
  require have_same_goods(unvalued, valued)
  require are_valued(valued.weeks_with_promotion, books.till_with)
  require are_valued(valued.weeks_without_promotion, books.till_without)
  claim has_households(study, valued, study.households.size)
  claim whole(study).is_recorded_in(valued) and whole(study).gives_weeks(valued)

  goods_stay_true(unvalued, valued)
  records_stay_true(unvalued, valued, :run_with, whole(study).diaries(:run_with))
  records_stay_true(unvalued, valued, :run_without, whole(study).diaries(:run_without))
  weeks_agree(whole(study), books, valued)
  if study.promotion.is_empty() {
    figures.weeks_before_offers_match(study, valued, study.prices.size)
  }
}
