// What a study returns. Goods are in units, and money is in coins.

part rules/report

import ./belief { Outlook }
import ./diary { Diary, Ledger }
import ./money { Money }
import ./rules/goods { bought_of, entry_in }
import ./split { Split }

// How one run ended for a household. There's an outlook for each product.
pub data Outcome { ledger: Ledger, outlooks: List<Outlook> }

pub data HouseholdReport {
  split: Split,
  money: Money,
  with_promotion: Outcome,
  without_promotion: Outcome,
}

// One week of one run, added up over the households.
pub data WeekTotals {
  // One for each product.
  sold: List<Int>,

  used: Int = 0,
  wasted: Int = 0,

  // What's in the cupboards when the week ends.
  stock: Int = 0,

  // What shoppers paid, and the margin on it.
  takings: Int = 0,
  margin: Int = 0,
}

// The whole promotion, against the promotion without one sale, added up over the households.
pub data SaleReport { name: Text, split: Split, money: Money }

pub data Report {
  // The sums of the households' own.
  split: Split,
  money: Money,

  // In the study's order.
  households: List<HouseholdReport>,

  weeks_with_promotion: List<WeekTotals>,
  weeks_without_promotion: List<WeekTotals>,

  // In the order of their first offers.
  sales: List<SaleReport>,
}
