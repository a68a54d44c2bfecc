// Shows that counting a report's money leaves its goods alone. None of it runs.

part of report

// Whether two reports have the same households, total split and weekly goods.
pub spec fn Report.has_goods_of(self, other: Report) -> Bool {
  @split == other.split
    and @households == other.households
    and goods(@weeks_with_promotion) == goods(other.weeks_with_promotion)
    and goods(@weeks_without_promotion) == goods(other.weeks_without_promotion)
}

spec fn earned(books: Books, figure: Figure, promoted: [Goods], regular: [Goods]) -> Int {
  value_of(books.promoted.rates(figure), promoted) - value_of(books.regular.rates(figure), regular)
}

pub spec fn money_fits(books: Books, promoted: [Goods], regular: [Goods]) -> Bool {
  every figure: Figure { fits(earned(books, figure, promoted, regular)) }
}

pub spec fn is_money_of(books: Books, money: Money, promoted: [Goods], regular: [Goods]) -> Bool {
  money.adds_up() and every figure: Figure {
    money.get(figure) == earned(books, figure, promoted, regular)
  }
}

pub spec fn weeks_fit(till: Till, weeks: [Goods]) -> Bool {
  every at, week in weeks {
    fits(till.rates(:takings).of_sales(at, week.sold))
      and fits(till.rates(:margin).of_sales(at, week.sold))
  }
}

pub spec fn are_valued(totals: [WeekTotals], till: Till) -> Bool {
  every at, week in totals {
    week.takings == till.rates(:takings).of_sales(at, week.sold)
      and week.margin == till.rates(:margin).of_sales(at, week.sold)
  }
}

// Putting money in a report keeps all that's claimed of its goods.
pub proof fn goods_stay_true(before: Report, after: Report) {
  require after.has_goods_of(before)
  claim every run: Run {
    if before.weeks_match_ledgers(run) { after.weeks_match_ledgers(run) }
  }

  same_goods(before.weeks_with_promotion, after.weeks_with_promotion)
  same_goods(before.weeks_without_promotion, after.weeks_without_promotion)
}

pub proof fn records_stay_true(before: Report, after: Report, run: Run, diaries: [Diary?]) {
  require after.has_goods_of(before) and before.records(run, diaries)
  claim after.records(run, diaries)
}

proof fn same_goods(one: [WeekTotals], other: [WeekTotals]) {
  require goods(one) == goods(other)
  claim one.size == other.size and every at, week in one {
    week.sold == other[at].sold
      and week.used == other[at].used
      and week.wasted == other[at].wasted
      and week.stock == other[at].stock
  }

  claim one.sum(week => week.sold.sum()) == other.sum(week => week.sold.sum())
  claim one.sum(week => week.used) == other.sum(week => week.used)
  claim one.sum(week => week.wasted) == other.sum(week => week.wasted)
}
