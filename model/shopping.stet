// What a household buys on one trip.

import ./amounts { PackUnits, Price, Units, Weeks }
import ./belief { Belief }
import ./calendar { ShelfPrice }
import ./household { Household, Taste }
import ./product { Product }
import ./stock { Stock }

// Whole packs of the product at this position.
pub data Purchase { product: Size, units: Units }

// Whether it's whole packs, no fewer than the minimum, at a price that the household will pay.
pub spec fn Purchase.is_acceptable(
  self,
  household: Household,
  products: [Product],
  prices: [ShelfPrice],
) -> Bool {
  @product < min(products.size, min(prices.size, household.tastes.size))
    and @units % products[@product].pack_units == 0
    and @units >= prices[@product].min_packs * products[@product].pack_units
    and household.tastes[@product].worth > 0
    and prices[@product].per_pack <= household.tastes[@product].worth
}

// What has to fit in the cupboard for a product to be considered.
type Fit = one_pack | minimum

fn units_to_fit(fit: Fit, product: Product, price: ShelfPrice) -> Int {
  if fit is :minimum { price.min_packs * product.pack_units } else { product.pack_units }
}

// Whether the household would pay today's price for this product, and has room for it.
spec fn is_buyable(
  at: Int,
  tastes: [Taste],
  products: [Product],
  prices: [ShelfPrice],
  room: Int,
  fit: Fit,
) -> Bool {
  0 <= at < min(products.size, min(prices.size, tastes.size))
    and products[at].pack_units * (if fit is :minimum { prices[at].min_packs } else { 1 }) <= room
    and tastes[at].worth > 0
    and prices[at].per_pack <= tastes[at].worth
}

// Whether a trip leaves a household that had `held` units with an average week's need, or else with
// all that it could get: no more of what it bought would fit, or nothing was buyable.
pub spec fn provides_a_week(
  purchase: Purchase?,
  household: Household,
  products: [Product],
  prices: [ShelfPrice],
  held: Int,
  capacity: Int,
) -> Bool {
  room = capacity - held
  (held + (purchase?.units else 0)) * 2 >= household.min_need + household.max_need
    or if purchase is some(bought) {
      products.get(bought.product) is some(product) and bought.units + product.pack_units > room
    } else {
      every at in 0..products.size {
        not is_buyable(at, household.tastes, products, prices, room, :minimum)
      }
    }
}

// A price as a share of what the pack is worth, which makes brands and pack sizes comparable. It's
// kept as a fraction, since rounding could turn a cut of exactly 10% into a little less.
data PriceShare { price: Price, worth: Price }

// Going without is as good as paying all that a pack is worth.
const going_without = PriceShare { price: 1, worth: 1 }

// Returns none if the household wouldn't pay the price.
fn price_share(taste: Taste, price: Price) -> PriceShare? {
  if taste.worth == 0 or price > taste.worth { return none }
  PriceShare { price, worth: taste.worth }
}

fn PriceShare.is_below(self, other: PriceShare) -> Bool {
  @price * other.worth < other.price * @worth
}

// Returns the whole percent that's saved by paying this and not `other`, or none if nothing is.
fn PriceShare.saving_on(self, other: PriceShare) -> Int? {
  if not @is_below(other) { return none }
  higher = i128(other.price * @worth)
  Int((higher - @price * other.worth) * 100 / higher)
}

// A product that the household would buy at some price.
data Deal { product: Size, share: PriceShare }

spec fn Deal.is_chosen_over(self, product: Int, price: Int, worth: Int) -> Bool {
  own = @share.price * worth
  other = price * @share.worth
  own < other or (own == other and @product <= product)
}

// Returns the best value among the products that fit in `room`. A tie goes to the earlier product.
fn best_deal(
  tastes: [Taste],
  products: [Product],
  prices: [ShelfPrice],
  room: Units,
  fit: Fit,
) -> Deal? {
  claim (result is none)
    == every at in 0..products.size { not is_buyable(at, tastes, products, prices, room, fit) }

  claim if result is some(deal) {
    is_buyable(deal.product, tastes, products, prices, room, fit)
      and deal.share
        == PriceShare { price: prices[deal.product].per_pack, worth: tastes[deal.product].worth }
      and every at in 0..products.size {
        if is_buyable(at, tastes, products, prices, room, fit) {
          deal.is_chosen_over(at, prices[at].per_pack, tastes[at].worth)
        }
      }
  }

  var best: Deal? = none
  for at, product in products {
    if units_to_fit(fit, product, prices[at]) > room { continue }
    offered = price_share(tastes[at], prices[at].per_pack) else continue
    if best is some(deal) and not offered.is_below(deal.share) { continue }
    best = Deal { product: at, share: offered }
  }

  best
}

// Returns the share that it would pay for its choice at normal prices.
fn usual_share(household: Household, products: [Product], beliefs: [Belief]) -> PriceShare {
  var lowest = going_without
  for at, product in products {
    if product.pack_units > household.cupboard_units { continue }
    normal = price_share(household.tastes[at], beliefs[at].normal_price) else continue
    if normal.is_below(lowest) { lowest = normal }
  }

  lowest
}

// Returns the extra weeks' supply that a deal is worth. It has to beat the household's usual
// choice, and not just its own normal price.
fn stock_up_weeks(household: Household, usual: PriceShare, deal: Deal) -> Int {
  saving_percent = deal.share.saving_on(usual) else return 0
  saving_percent * household.stock_up_weeks / 10
}

// The week in which it expects a sale of this product, if that sale's minimum could ever fit.
spec fn fitting_sale_week(
  at: Int,
  household: Household,
  products: [Product],
  beliefs: [Belief],
) -> Int? {
  sale = try beliefs.get(at)?.next_sale()
  product = try products.get(at)
  if sale.price.min_packs * product.pack_units > household.cupboard_units { return none }
  sale.week
}

// Returns the first week in which it expects a sale that would be worth waiting for. None is
// if its minimum wouldn't fit in an empty cupboard.
fn awaited_week(household: Household, products: [Product], beliefs: [Belief], deal: Deal) -> Int? {
  claim if result is some(week) {
    any at in 0..products.size { fitting_sale_week(at, household, products, beliefs) == week }
  }

  var first: Int? = none
  for at, product in products {
    sale = beliefs[at].next_sale() else continue
    if units_to_fit(:minimum, product, sale.price) > household.cupboard_units { continue }
    offered = price_share(household.tastes[at], sale.price.per_pack) else continue
    saving_percent = offered.saving_on(deal.share) else continue
    if saving_percent >= household.sale_percent { first = min(first else sale.week, sale.week) }
  }

  first
}

// Returns how many weeks' supply it wants to go home with.
fn weeks_to_cover(
  household: Household,
  products: [Product],
  beliefs: [Belief],
  week: Int,
  patience: Weeks,
  deal: Deal,
) -> Weeks {
  // It only holds back for a sale that could fit, and only as far as its patience allows.
  spec unhurried = min(
    household.cover_weeks
      + stock_up_weeks(household, usual_share(household, products, beliefs), deal),
    products[deal.product].shelf_life_weeks,
  )
  claim result == unhurried or any at in 0..products.size {
    fitting_sale_week(at, household, products, beliefs) is some(sale_week)
      and result == max(sale_week - week - patience, 0)
  }

  usual = usual_share(household, products, beliefs)
  wanted = household.cover_weeks + stock_up_weeks(household, usual, deal)
  usable = min(wanted, products[deal.product].shelf_life_weeks)

  // With a better sale coming, it only buys for the weeks until then that it won't go without.
  sale_week = awaited_week(household, products, beliefs, deal) else return usable
  min(usable, max(sale_week - week - patience, 0))
}

// Rounds up to whole packs, but only to as many as fit.
fn whole_packs(units: Int, pack_units: PackUnits, room: Units) -> Units {
  require units > 0, pack_units <= room
  claim 0 < result <= room and result % pack_units == 0

  min(units.ceil_div(pack_units), room / pack_units) * pack_units
}

// What a household would like to take home. It only overfills the cupboard if its minimum does.
data Basket { product: Size, units: Int }

// Picks a product, and takes the packs that it wants and has room for, or the minimum if that's
// more. Returns none if there's nothing to pick, or it wants none of its pick.
fn fill_basket(
  household: Household,
  products: [Product],
  week: Int,
  prices: [ShelfPrice],
  beliefs: [Belief],
  stock: Stock,
  patience: Weeks,
  fit: Fit,
) -> Basket? {
  room = stock.room()
  deal = try best_deal(household.tastes, products, prices, room, fit)
  wanted = household.supply_for(weeks_to_cover(household, products, beliefs, week, patience, deal))
  if wanted <= stock.units { return none }

  product = products[deal.product]
  units = whole_packs(wanted - stock.units, product.pack_units, room)
  minimum = units_to_fit(:minimum, product, prices[deal.product])
  Basket { product: deal.product, units: max(units, minimum) }
}

// Returns what the household buys at today's prices, or none if it leaves with nothing. `patience`
// is how many more weeks it will go without.
pub fn decide(
  household: Household,
  products: [Product],
  week: Int,
  prices: [ShelfPrice],
  beliefs: [Belief],
  stock: Stock,
  patience: Weeks,
) -> Purchase? {
  // It only buys what it will pay for, and has room for.
  claim if result is some(purchase) {
    purchase.is_acceptable(household, products, prices)
      and 0 < purchase.units <= stock.capacity - stock.units
  }

  // It only leaves itself short this week for a sale that could fit, and that comes before its
  // patience would run out.
  spec can_hold_out = any at in 0..products.size {
    fitting_sale_week(at, household, products, beliefs) is some(sale_week)
      and sale_week <= week + patience
  }

  claim if household.cover_weeks > 0 and not can_hold_out {
    provides_a_week(result, household, products, prices, stock.units, stock.capacity)
  }

  var basket =
    try fill_basket(household, products, week, prices, beliefs, stock, patience, :one_pack)

  // With no room for its pick's minimum, it picks again among the products whose minimum fits.
  if basket.units > stock.room() {
    basket = try fill_basket(household, products, week, prices, beliefs, stock, patience, :minimum)
  }

  Purchase { product: basket.product, units: basket.units }
}

// A multi-buy is judged as a plain price cut is. If that would sell nothing, so does the multi-buy.
// Otherwise, so long as the minimum fits, it only raises a smaller purchase to the minimum.
pub proof fn a_minimum_only_tops_up(
  household: Household,
  products: [Product],
  week: Int,
  cuts: [ShelfPrice],
  prices: [ShelfPrice],
  beliefs: [Belief],
  stock: Stock,
  patience: Weeks,
) {
  require cuts == prices.map(price => ShelfPrice { per_pack: price.per_pack })
  claim if decide(household, products, week, cuts, beliefs, stock, patience) returns plain {
    if decide(household, products, week, prices, beliefs, stock, patience) returns bought {
      if plain is some(wanted) {
        minimum = prices[wanted.product].min_packs * products[wanted.product].pack_units
        if minimum <= stock.capacity - stock.units {
          bought is some(taken)
            and taken.product == wanted.product
            and taken.units == max(wanted.units, minimum)
        }
      } else {
        bought is none
      }
    }
  }
}
