// Steps one household through a calendar, and records what happened.

part proofs/dates, proofs/patience, proofs/replay

import ./amounts { Units, Weeks }
import ./belief { Belief, Outlook }
import ./calendar { ShelfPrice }
import ./household { Household }
import ./luck { Luck }
import ./product { Product }
import ./shopping { Purchase }
import ./stock { Stock, units_keeping }

// What a household did in one week, and the stock that it had at the end.
pub data Entry { purchase: Purchase?, used: Units, wasted: Units, stock: Units }

pub fn Entry.bought(self) -> Units { @purchase?.units else 0 }

// Whether it used its need, or else all that it had, and no more than its extra use, rounded up.
spec fn Entry.meets(self, need: Int, household: Household) -> Bool {
  (@used >= need or @wasted + @stock == 0)
    and @used <= need + (need * household.extra_use_percent).ceil_div(100)
}

pub type Diary {
  pub readonly opening_stock: Units,
  pub readonly entries: List<Entry>,
  pub readonly closing_stock: Units,
  pub readonly outlooks: List<Outlook>,
}
  // No unit appears or vanishes.
  claim @opening_stock + @entries.sum(entry => entry.bought())
    == @entries.sum(entry => entry.used) + @entries.sum(entry => entry.wasted) + @closing_stock
  // Nor does one in any single week.
  claim every week, entry in @entries {
    stock_before(week, @opening_stock, @entries) + entry.bought()
      == entry.used + entry.wasted + entry.stock
  }
  claim @closing_stock == stock_before(@entries.size, @opening_stock, @entries)

// The stock that a household carries into a week.
pub spec fn stock_before(week: Int, opening_stock: Int, entries: [Entry]) -> Int {
  entries.get(week - 1)?.stock else opening_stock
}

// A household's totals for a whole run, in units.
pub data Ledger { opening_stock: Int, bought: Int, used: Int, wasted: Int, closing_stock: Int }

pub spec fn Ledger.balances(self) -> Bool {
  @opening_stock + @bought == @used + @wasted + @closing_stock
}

pub fn Diary.ledger(self) -> Ledger {
  claim result.balances()

  Ledger {
    opening_stock: @opening_stock,
    bought: @entries.sum(entry => entry.bought()),
    used: @entries.sum(entry => entry.used),
    wasted: @entries.sum(entry => entry.wasted),
    closing_stock: @closing_stock,
  }
}

// Adds up the goods that are still in date in a week, out of the opening stock and these weeks'
// purchases, as if none had been used.
spec fn in_date(week: Int, household: Household, products: [Product], entries: [Entry]) -> Int {
  household.opening_stock.sum(lot => if week < lot.weeks_left { lot.units } else { 0 })
    + range_list(0, entries.size)
      .sum(bought_in => entries[bought_in].keeping(week - bought_in, products))
}

// How much of its purchase is still in date, this many weeks later.
spec fn Entry.keeping(self, weeks: Int, products: [Product]) -> Int {
  purchase = @purchase else return 0
  product = products.get(purchase.product) else return 0
  if weeks < product.shelf_life_weeks { purchase.units } else { 0 }
}

// Whether a week's goods were all in date, only goods whose last week it was were thrown out, and
// only goods that would keep for another week were kept.
pub spec fn keeps_dates(
  week: Int,
  household: Household,
  products: [Product],
  entries: [Entry],
) -> Bool {
  entry = entries.get(week) else return false
  now = in_date(week, household, products, entries[..week + 1])
  next = in_date(week + 1, household, products, entries[..week + 1])
  entry.used + entry.wasted + entry.stock <= now
    and entry.wasted <= now - next
    and entry.stock <= next
}

// Whether a week took in its purchase, used what spoils first, and left the rest a week older.
spec fn ages(before: Stock, entry: Entry, products: [Product], after: Stock) -> Bool {
  entry.used + entry.wasted + entry.stock == before.keeping(0) + entry.keeping(0, products)
    and entry.stock == after.keeping(0)
    and every weeks: Size {
      after.keeping(weeks) == min(
        before.keeping(weeks + 1) + entry.keeping(weeks + 1, products),
        entry.wasted + entry.stock,
      )
    }
}

// Whether it used less than it needed in each of the `count` weeks just before this one.
spec fn has_gone_short(count: Int, week: Int, entries: [Entry], luck: [Luck]) -> Bool {
  count <= week <= min(entries.size, luck.size)
    and every earlier in week - count..week { entries[earlier].used < luck[earlier].need }
}

// All that a household carries from one week to the next.
type Shopper {
  stock: Stock,
  beliefs: List<Belief>,

  // How many more weeks in a row it will go without, to hold out for a sale.
  patience: Weeks,
}

fn Shopper.new(household: Household) -> Shopper {
  claim result.suits(household) and result.patience == household.patience_weeks
  claim result.stock.units == household.opening_stock.sum(lot => lot.units)
  claim result.stock.capacity == household.cupboard_units
  claim every weeks: Size {
    result.stock.keeping(weeks) == units_keeping(household.opening_stock, weeks)
  }

  var stock = Stock(household.cupboard_units)
  for lot in household.opening_stock { stock.add(lot) }
  beliefs = household.tastes.map(taste => Belief(taste.normal_price))
  Shopper { stock, beliefs, patience: household.patience_weeks }
}

// Goes to the shop, which is the only place where it sees prices.
fn Shopper.shop(
  edit self,
  household: Household,
  products: [Product],
  week: Int,
  prices: [ShelfPrice],
) -> Purchase? {
  for at, edit belief in @beliefs { belief.watch_for_sale(household, week, prices[at]) }

  purchase = shopping.decide(household, products, week, prices, @beliefs, @stock, @patience)
  if purchase is some(bought) {
    weeks_left = products[bought.product].shelf_life_weeks
    @stock.add(stock.Lot { units: bought.units, weeks_left })
  }

  // This comes last, so that today's prices are judged by what was normal before them.
  for at, edit belief in @beliefs {
    belief.adjust_normal_price(prices[at].per_pack, household.learning_percent)
  }

  purchase
}

// It shops, then uses what it needs, and then throws out what has spoiled.
fn Shopper.live_week(
  edit self,
  household: Household,
  products: [Product],
  week: Int,
  prices: [ShelfPrice],
  luck: Luck,
) -> Entry {
  claim result.stock == @stock.units and @stock.capacity == old @stock.capacity
  claim old @stock.units + result.bought() == result.used + result.wasted + result.stock
  claim ages(old @stock, result, products, @stock)
  claim result.meets(luck.need, household)
  claim @patience
    == if result.used < luck.need { max(old @patience - 1, 0) } else { household.patience_weeks }
  claim if (old self).suits(household) {
    @suits(household)
      and if luck.goes_shopping and household.cover_weeks > 0 and old @patience == 0 {
        shopping.provides_a_week(
          result.purchase,
          household,
          products,
          prices,
          old @stock.units,
          household.cupboard_units,
        )
      }
  }

  purchase = if luck.goes_shopping { @shop(household, products, week, prices) } else { none }
  used = @stock.use_up(household.appetite(luck.need, @stock.units, luck.rounding))
  @patience = if used < luck.need { max(@patience - 1, 0) } else { household.patience_weeks }
  wasted = @stock.end_week()
  Entry { purchase, used, wasted, stock: @stock.units }
}

fn Shopper.outlooks(self) -> List<Outlook> { @beliefs.map(belief => belief.outlook()) }

// `calendar` has a row of prices for each week.
pub fn live(
  household: Household,
  products: [Product],
  calendar: [List<ShelfPrice>],
  luck: [Luck],
) -> Diary {
  require luck.size == calendar.size
  claim result.entries.size == calendar.size
  claim result.opening_stock == household.opening_stock.sum(lot => lot.units)

  // The cupboard is never overfull, even just after a trip.
  claim every entry in result.entries {
    entry.used + entry.wasted + entry.stock <= household.cupboard_units
  }

  // Nothing is used after it has spoiled, or thrown out before.
  claim every week in 0..calendar.size { keeps_dates(week, household, products, result.entries) }

  // It only buys on a trip, and never pays more than a pack is worth to it.
  claim every week, entry in result.entries {
    if entry.purchase is some(purchase) {
      luck[week].goes_shopping and purchase.is_acceptable(household, products, calendar[week])
    }
  }

  // It never goes without while it has stock, and its extra use stays within its percentage.
  claim every week, entry in result.entries { entry.meets(luck[week].need, household) }

  // Once it has gone short for all its patience, no sale that it expects stops it buying.
  claim every week, entry in result.entries {
    if luck[week].goes_shopping
        and household.cover_weeks > 0
        and has_gone_short(household.patience_weeks, week, result.entries, luck) {
      held = stock_before(week, result.opening_stock, result.entries)
      shopping.provides_a_week(
        entry.purchase,
        household,
        products,
        calendar[week],
        held,
        household.cupboard_units,
      )
    }
  }

  // Each entry comes from the weeks up to it. `only_seen_prices_matter` builds on this.
  claim every week in 0..calendar.size {
    identical(replay(household, products, calendar, luck, week + 1)?.entry, result.entries[week])
  }

  // Its final beliefs come from those weeks too.
  claim replay(household, products, calendar, luck, calendar.size) is some(last)
    and last.shopper.outlooks() == result.outlooks

  var shopper = Shopper(household), entries = List<Entry>()
  opening_stock = shopper.stock.units
  for week, prices in calendar {
    invariant entries.size == week
    invariant replay(household, products, calendar, luck, week) is some(moment)
      and identical(moment.shopper, shopper)
    invariant has_true_dates(shopper.stock, household, products, entries, calendar.size)
    invariant every earlier in 0..week { keeps_dates(earlier, household, products, entries) }
    invariant shopper.suits(household)
    invariant accounts_for(shopper.patience, household, entries, luck)

    spec stock_was = shopper.stock
    entries.push(shopper.live_week(household, products, week, prices, luck[week]))
    proof dates_stay_true(stock_was, shopper.stock, household, products, entries, calendar.size)
  }

  outlooks = shopper.outlooks()
  Diary { opening_stock, entries, closing_stock: shopper.stock.units, outlooks }
}

// A household's diary, with its own luck. It's only for claims, and is optional because a proof
// takes that to be none if a call doesn't return.
pub fn life(household: Household, products: [Product], calendar: [List<ShelfPrice>]) -> Diary? {
  live(household, products, calendar, luck.draw(household, calendar.size))
}

// Whether two calendars have the same prices in each of the first weeks that the household shops
// in.
pub spec fn look_alike(
  household: Household,
  one: [List<ShelfPrice>],
  other: [List<ShelfPrice>],
  weeks: Int,
) -> Bool {
  weeks <= min(one.size, other.size) and every week in 0..weeks {
    if luck.luck_in(household, week)?.goes_shopping else false { one[week] == other[week] }
  }
}
