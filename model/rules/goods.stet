// What a run sold, used, wasted and stored in each week. None of this runs.

import ../diary { Diary, Entry }
import ../report { WeekTotals }

// A week's totals without their money.
pub spec data Goods { sold: List<Int>, used: Int, wasted: Int, stock: Int }

pub spec fn goods_of(week: WeekTotals) -> Goods {
  Goods { sold: week.sold, used: week.used, wasted: week.wasted, stock: week.stock }
}

pub spec fn goods(totals: [WeekTotals]) -> List<Goods> { totals.map(week => goods_of(week)) }

// Adds up the households' diaries.
pub spec fn goods_from(diaries: [Diary?], weeks: Int, products: Int) -> List<Goods> {
  range_list(0, weeks).map(week => goods_in(diaries.map(diary => entry_in(week, diary)), products))
}

pub spec fn goods_in(entries: [Entry], products: Int) -> Goods {
  Goods {
    sold: range_list(0, products).map(product => entries.sum(entry => bought_of(product, entry))),
    used: entries.sum(entry => entry.used),
    wasted: entries.sum(entry => entry.wasted),
    stock: entries.sum(entry => entry.stock),
  }
}

pub spec fn entry_in(week: Int, diary: Diary?) -> Entry {
  diary?.entries.get(week) else Entry { purchase: none, used: 0, wasted: 0, stock: 0 }
}

pub spec fn bought_of(product: Int, entry: Entry) -> Int {
  if entry.purchase is some(purchase) and purchase.product == product { purchase.units } else { 0 }
}
