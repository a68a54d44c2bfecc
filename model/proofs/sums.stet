// Shows that a run's weekly goods agree with its diaries. None of it runs.

import ../amounts { PackUnits }
import ../diary { Diary, Entry }
import ../recording { adds_purchase }
import ../report { WeekTotals }
import ../rules/goods { Goods, bought_of, entry_in, goods, goods_from, goods_in, goods_of }
import ../rules/rates { Rates, value_of }
import ../split { Standing, sold_as, sold_in_week }

pub proof fn sums_give_goods(totals: [WeekTotals], diaries: [Diary?], products: Int) {
  require every week, total in totals { total.sums(week, diaries) and total.sold.size == products }
  claim goods(totals) == goods_from(diaries, totals.size, products)
}

// Whether any purchase is whole packs of one of these sizes.
pub spec fn is_in_packs(entry: Entry, pack_units: [PackUnits]) -> Bool {
  purchase = entry.purchase else return true
  pack_units.get(purchase.product) is some(pack) and purchase.units % pack == 0
}

// Valuing a run's weekly sales gives the same as valuing each household's own purchases.
pub proof fn values_agree(rates: Rates, diaries: [Diary?], weeks: Size) {
  require every diary in diaries {
    diary is some(kept)
      and kept.entries.size == weeks
      and every entry in kept.entries { is_in_packs(entry, rates.pack_units) }
  }

  claim value_of(rates, goods_from(diaries, weeks, rates.pack_units.size))
    == diaries.sum(diary => rates.of_entries(diary?.entries else []))

  products = rates.pack_units.size
  if diaries.last() is some(some(last)) {
    earlier = diaries[..diaries.size - 1]
    values_agree(rates, earlier, weeks)
    spec before = goods_from(earlier, weeks, products)
    spec after = goods_from(diaries, weeks, products)
    prove every week in 0..weeks {
      rates.of_sold(week, after[week].sold)
        == rates.of_sold(week, before[week].sold) + rates.of_entry(week, last.entries[week])
    } by {
      prove diaries.map(diary => entry_in(week, diary))
        == earlier.map(diary => entry_in(week, diary)) + [last.entries[week]]
      value_grows(rates, week, before[week].sold, last.entries[week], after[week].sold)
    }
  }
}

proof fn value_grows(rates: Rates, week: Int, before: [Int], entry: Entry, after: [Int]) {
  require is_in_packs(entry, rates.pack_units), before.size == after.size == rates.pack_units.size
  require every at, sold in before { sold >= 0 and after[at] == sold + bought_of(at, entry) }
  claim rates.of_sold(week, after) == rates.of_sold(week, before) + rates.of_entry(week, entry)

  if entry.purchase is some(purchase) {
    at = purchase.product
    prove after == before.with_item_at(at, before[at] + purchase.units)
    prove after[at] / rates.pack_units[at]
      == before[at] / rates.pack_units[at] + purchase.units / rates.pack_units[at]
    prove rates.of_units(week, at, after[at])
      == rates.of_units(week, at, before[at]) + rates.of_entry(week, entry)
  }
}

// The stock that a run must have started with, if no unit appeared or vanished.
pub spec fn opening_stock_of(weeks: [Goods]) -> Int {
  weeks.sum(week => week.used)
    + weeks.sum(week => week.wasted)
    + (weeks.last()?.stock else 0)
    - weeks.sum(week => week.sold.sum())
}

pub proof fn goods_balance(diaries: [Diary?], weeks: Size, pack_units: [PackUnits]) {
  require weeks > 0
  require every diary in diaries {
    diary is some(kept)
      and kept.entries.size == weeks
      and every entry in kept.entries { is_in_packs(entry, pack_units) }
  }

  claim opening_stock_of(goods_from(diaries, weeks, pack_units.size))
    == diaries.sum(diary => diary?.opening_stock else 0)

  if diaries.last() is some(some(last)) {
    earlier = diaries[..diaries.size - 1]
    goods_balance(earlier, weeks, pack_units)
    spec before = goods_from(earlier, weeks, pack_units.size)
    spec after = goods_from(diaries, weeks, pack_units.size)
    prove every week, entry in last.entries {
      after[week].sold.sum() == before[week].sold.sum() + entry.bought()
        and after[week].used == before[week].used + entry.used
        and after[week].wasted == before[week].wasted + entry.wasted
        and after[week].stock == before[week].stock + entry.stock
    } by {
      prove diaries.map(diary => entry_in(week, diary))
        == earlier.map(diary => entry_in(week, diary)) + [entry]
      sold_grows(earlier.map(diary => entry_in(week, diary)), entry, pack_units)
    }

    prove after.sum(week => week.sold.sum())
      == before.sum(week => week.sold.sum()) + last.entries.sum(entry => entry.bought())
    prove after.sum(week => week.used)
      == before.sum(week => week.used) + last.entries.sum(entry => entry.used)
    prove after.sum(week => week.wasted)
      == before.sum(week => week.wasted) + last.entries.sum(entry => entry.wasted)
  } else {
    prove every week in goods_from(diaries, weeks, pack_units.size) {
      week.sold.sum() == 0 and week.used == 0 and week.wasted == 0 and week.stock == 0
    }
  }
}

proof fn sold_grows(entries: [Entry], entry: Entry, pack_units: [PackUnits]) {
  require is_in_packs(entry, pack_units)

  spec before = goods_in(entries, pack_units.size).sold
  spec after = goods_in(entries + [entry], pack_units.size).sold
  claim after.sum() == before.sum() + entry.bought()

  prove every at, sold in before { after[at] == sold + bought_of(at, entry) }
  prove adds_purchase(before, entry, after)
}

// Every unit that's sold has one standing.
pub proof fn standings_cover(standings: [List<Standing>], weeks: [Goods]) {
  require standings.size == weeks.size
  require every at, week in weeks { standings[at].size == week.sold.size }
  claim weeks.sum(week => week.sold.sum())
    == sold_as(:promoted, standings, weeks)
      + sold_as(:rival, standings, weeks)
      + sold_as(:no_offer, standings, weeks)

  prove every at, week in weeks {
    week.sold.sum()
      == sold_in_week(:promoted, standings[at], week.sold)
        + sold_in_week(:rival, standings[at], week.sold)
        + sold_in_week(:no_offer, standings[at], week.sold)
  }
}

pub proof fn same_totals(
  week: Int,
  diaries: [Diary?],
  other_diaries: [Diary?],
  totals: WeekTotals,
  other_totals: WeekTotals,
) {
  require totals.sums(week, diaries), other_totals.sums(week, other_diaries)
  require totals.sold.size == other_totals.sold.size, diaries.size == other_diaries.size
  require every at, diary in diaries { entry_in(week, diary) == entry_in(week, other_diaries[at]) }
  claim goods_of(totals) == goods_of(other_totals)

  prove diaries.map(diary => entry_in(week, diary))
    == other_diaries.map(diary => entry_in(week, diary))
}
