// What a study returns. Goods are in units, and money is in coins.

part proofs/totals, rules/report

import ./belief { Outlook }
import ./diary { Diary, Entry, Ledger }
import ./money { Money }
import ./rules/goods { bought_of, entry_in, goods }
import ./split {
  Reach, Split, Standing, bought_as, bought_in_week, is_split_of, sold_as, sold_in_week,
}

// How one run ended for a household. There's an outlook for each product.
pub data Outcome { ledger: Ledger, outlooks: List<Outlook> }

fn outcome(diary: Diary) -> Outcome { Outcome { ledger: diary.ledger(), outlooks: diary.outlooks } }

pub data HouseholdReport {
  split: Split,
  money: Money,
  with_promotion: Outcome,
  without_promotion: Outcome,
}

// One week of one run, added up over the households.
pub data WeekTotals {
  // One for each product.
  sold: List<Int>,

  used: Int = 0,
  wasted: Int = 0,

  // What's in the cupboards when the week ends.
  stock: Int = 0,

  // What shoppers paid, and the margin on it.
  takings: Int = 0,
  margin: Int = 0,
}

// The whole promotion, against the promotion without one sale, added up over the households.
pub data SaleReport { name: Text, split: Split, money: Money }

pub data Report {
  // The sums of the households' own.
  split: Split,
  money: Money,

  // In the study's order.
  households: List<HouseholdReport>,

  weeks_with_promotion: List<WeekTotals>,
  weeks_without_promotion: List<WeekTotals>,

  // In the order of their first offers.
  sales: List<SaleReport>,
}

pub fn quiet_weeks(weeks: Size, products: Size) -> List<WeekTotals> {
  List.filled(weeks, WeekTotals { sold: List.filled(products, 0) })
}

pub fn Report.empty(weeks: Size, products: Size) -> Report {
  quiet = quiet_weeks(weeks, products)
  Report {
    split: Split {},
    money: Money {},
    households: [],
    weeks_with_promotion: quiet,
    weeks_without_promotion: quiet,
    sales: [],
  }
}

// Adds one household's two runs, and the money that it made the shop.
pub fn Report.add(edit self, reach: Reach, promoted: Diary, regular: Diary, money: Money) {
  claim adds_diary(old self, :with_promotion, promoted, self)
  claim adds_diary(old self, :without_promotion, regular, self)
  claim @households.last() is some(home) and home.split.explains(promoted, regular, reach.standings)
  claim @households.last() is some(home) and home.money == money
  claim @money == old @money and @sales == old @sales
  claim if (old self).adds_up() { @adds_up() }
  claim if (old self).splits_match_ledgers() { @splits_match_ledgers() }
  claim if (old self).sums_splits() { @sums_splits() }
  claim every run: Run {
    if (old self).weeks_match_ledgers(run) { @weeks_match_ledgers(run) }
  }

  claim if is_split_of(
    old @split,
    goods(old @weeks_with_promotion),
    goods(old @weeks_without_promotion),
    reach.standings,
  ) {
    is_split_of(
      @split,
      goods(@weeks_with_promotion),
      goods(@weeks_without_promotion),
      reach.standings,
    )
  }

  claim if (old self).runs_match() and promoted == regular { @runs_match() }

  spec before = self
  split = reach.split(promoted, regular)
  @split = @split.plus(split)
  @households.push(HouseholdReport {
    split,
    money,
    with_promotion: outcome(promoted),
    without_promotion: outcome(regular),
  })

  @weeks_with_promotion = with_entries(@weeks_with_promotion, promoted.entries)
  @weeks_without_promotion = with_entries(@weeks_without_promotion, regular.entries)
  proof totals_grow(
    reach.standings, before.weeks_with_promotion, promoted.entries, @weeks_with_promotion,
  )
  proof totals_grow(
    reach.standings, before.weeks_without_promotion, regular.entries, @weeks_without_promotion,
  )
  proof ledgers_grow(before, :with_promotion, promoted, self)
  proof ledgers_grow(before, :without_promotion, regular, self)
}

pub fn with_entries(take totals: List<WeekTotals>, entries: [Entry]) -> List<WeekTotals> {
  require totals.size == entries.size
  claim adds_entries(old totals, entries, result)

  for week, entry in entries {
    edit total = totals[week]
    if entry.purchase is some(purchase) { total.sold[purchase.product] += purchase.units }
    total.used += entry.used
    total.wasted += entry.wasted
    total.stock += entry.stock
  }

  totals
}
