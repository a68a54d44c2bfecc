// What a study returns. Goods are in units, and money is in coins.

part proofs/goods, proofs/totals, rules/report

import ./belief { Outlook }
import ./diary { Diary, Entry, Ledger }
import ./money { Figure, Money, Tally, fits, to_figure }
import ./rules/rates { Rates, value_of }
import ./rules/goods { Goods, bought_of, entry_in, goods, goods_from, goods_in }
import ./split {
  Reach, Split, Standing, bought_as, bought_in_week, is_split_of, sold_as, sold_in_week,
}
import ./study { Problem }
import ./till { Books, Till }

// How one run ended for a household. There's an outlook for each product.
pub data Outcome { ledger: Ledger, outlooks: List<Outlook> }

fn outcome(diary: Diary) -> Outcome { Outcome { ledger: diary.ledger(), outlooks: diary.outlooks } }

pub data HouseholdReport {
  split: Split,
  money: Money,
  with_promotion: Outcome,
  without_promotion: Outcome,
}

// One week of one run, added up over the households.
pub data WeekTotals {
  // One for each product.
  sold: List<Int>,

  used: Int = 0,
  wasted: Int = 0,

  // What's in the cupboards when the week ends.
  stock: Int = 0,

  // What shoppers paid, and the margin on it.
  takings: Int = 0,
  margin: Int = 0,
}

// The whole promotion, against the promotion without one sale, added up over the households.
pub data SaleReport { name: Text, split: Split, money: Money }

pub data Report {
  // The sums of the households' own.
  split: Split,
  money: Money,

  // In the study's order.
  households: List<HouseholdReport>,

  weeks_with_promotion: List<WeekTotals>,
  weeks_without_promotion: List<WeekTotals>,

  // In the order of their first offers.
  sales: List<SaleReport>,
}

pub fn quiet_weeks(weeks: Size, products: Size) -> List<WeekTotals> {
  List.filled(weeks, WeekTotals { sold: List.filled(products, 0) })
}

pub fn Report.empty(weeks: Size, products: Size) -> Report {
  quiet = quiet_weeks(weeks, products)
  Report {
    split: Split {},
    money: Money {},
    households: [],
    weeks_with_promotion: quiet,
    weeks_without_promotion: quiet,
    sales: [],
  }
}

// Adds one household's two runs, and the money that it made the shop.
pub fn Report.add(edit self, reach: Reach, promoted: Diary, regular: Diary, money: Money) {
  claim adds_diary(old self, :with_promotion, promoted, self)
  claim adds_diary(old self, :without_promotion, regular, self)
  claim @households.last() is some(home) and home.split.explains(promoted, regular, reach.standings)
  claim @households.last() is some(home) and home.money == money
  claim @money == old @money and @sales == old @sales
  claim if (old self).adds_up() { @adds_up() }
  claim if (old self).splits_match_ledgers() { @splits_match_ledgers() }
  claim if (old self).sums_splits() { @sums_splits() }
  claim every run: Run {
    if (old self).weeks_match_ledgers(run) { @weeks_match_ledgers(run) }
  }

  claim if is_split_of(
    old @split,
    goods(old @weeks_with_promotion),
    goods(old @weeks_without_promotion),
    reach.standings,
  ) {
    is_split_of(
      @split,
      goods(@weeks_with_promotion),
      goods(@weeks_without_promotion),
      reach.standings,
    )
  }

  claim if (old self).runs_match() and promoted == regular { @runs_match() }

  spec before = self
  split = reach.split(promoted, regular)
  @split = @split.plus(split)
  @households.push(HouseholdReport {
    split,
    money,
    with_promotion: outcome(promoted),
    without_promotion: outcome(regular),
  })

  @weeks_with_promotion = with_entries(@weeks_with_promotion, promoted.entries)
  @weeks_without_promotion = with_entries(@weeks_without_promotion, regular.entries)
  proof totals_grow(
    reach.standings, before.weeks_with_promotion, promoted.entries, @weeks_with_promotion,
  )
  proof totals_grow(
    reach.standings, before.weeks_without_promotion, regular.entries, @weeks_without_promotion,
  )
  proof ledgers_grow(before, :with_promotion, promoted, self)
  proof ledgers_grow(before, :without_promotion, regular, self)
}

pub fn with_entries(take totals: List<WeekTotals>, entries: [Entry]) -> List<WeekTotals> {
  require totals.size == entries.size
  claim adds_entries(old totals, entries, result)

  for week, entry in entries {
    edit total = totals[week]
    if entry.purchase is some(purchase) { total.sold[purchase.product] += purchase.units }
    total.used += entry.used
    total.wasted += entry.wasted
    total.stock += entry.stock
  }

  totals
}

// Puts a value on the weekly sales, once all the households have been added.
pub fn Report.count_money(edit self, books: Books) fails Problem {
  claim @has_goods_of(old self) and @sales == old @sales
  claim if money_fits(books, goods(old @weeks_with_promotion), goods(old @weeks_without_promotion))
      and weeks_fit(books.promoted, goods(old @weeks_with_promotion))
      and weeks_fit(books.regular, goods(old @weeks_without_promotion)) {
    succeeds
      and is_money_of(books, @money, goods(@weeks_with_promotion), goods(@weeks_without_promotion))
      and are_valued(@weeks_with_promotion, books.promoted)
      and are_valued(@weeks_without_promotion, books.regular)
  } else {
    fails :too_much_money
  }

  @money = money_between(books, @weeks_with_promotion, @weeks_without_promotion)
  value_weeks(edit @weeks_with_promotion, books.promoted)
  value_weeks(edit @weeks_without_promotion, books.regular)
}

fn value_weeks(edit totals: List<WeekTotals>, till: Till) fails Problem {
  claim goods(totals) == goods(old totals)
  claim if weeks_fit(till, goods(old totals)) {
    succeeds and are_valued(totals, till)
  } else {
    fails :too_much_money
  }

  for week in 0..totals.size {
    invariant weeks_fit(till, goods(old totals)[..week]) and are_valued(totals[..week], till)

    var tally = Tally {}
    till.ring_up(week, totals[week].sold, edit tally)
    totals[week].takings = to_figure(tally.takings)
    totals[week].margin = to_figure(tally.margin)
  }
}

// Returns what some offers earned, going by the weekly sales with and without them.
pub fn money_between(books: Books, promoted: [WeekTotals], regular: [WeekTotals]) -> Money
    fails Problem {
  claim if money_fits(books, goods(promoted), goods(regular)) {
    succeeds and is_money_of(books, result, goods(promoted), goods(regular))
  } else {
    fails :too_much_money
  }

  tally_of(promoted, books.promoted).less(tally_of(regular, books.regular))
}

fn tally_of(totals: [WeekTotals], till: Till) -> Tally {
  claim result.adds_up()
  claim every figure: Figure {
    result.get(figure) == value_of(till.rates(figure), goods(totals))
  }

  var tally = Tally {}
  for week, total in totals {
    invariant tally.adds_up()

    till.ring_up(week, total.sold, edit tally)
  }

  tally
}

// Returns where some offers' extra units came from, going by the weekly totals with and without
// them. As in a household's split, each part is measured by itself.
pub fn split_between(reach: Reach, promoted: [WeekTotals], regular: [WeekTotals]) -> Split {
  claim is_split_of(result, goods(promoted), goods(regular), reach.standings)

  still_stored = (promoted.last()?.stock else 0) - (regular.last()?.stock else 0)
  Split {
    extra_units: units_as(:promoted, reach, promoted) - units_as(:promoted, reach, regular),
    switching: units_as(:rival, reach, regular) - units_as(:rival, reach, promoted),
    stockpiling: units_as(:no_offer, reach, regular)
      - units_as(:no_offer, reach, promoted)
      + still_stored,
    extra_use: promoted.sum(week => week.used) - regular.sum(week => week.used),
    waste: promoted.sum(week => week.wasted) - regular.sum(week => week.wasted),
    still_stored,
  }
}

fn units_as(standing: Standing, reach: Reach, totals: [WeekTotals]) -> Int {
  claim result == sold_as(standing, reach.standings, goods(totals))

  var units = 0
  for week, total in totals {
    units += units_in_week(standing, reach.standings[week], total.sold)
  }

  units
}

fn units_in_week(standing: Standing, standings: [Standing], sold: [Int]) -> Int {
  claim result == sold_in_week(standing, standings, sold)

  var units = 0
  for at, amount in sold {
    if standings[at] == standing { units += amount }
  }

  units
}
