// What a household buys on one trip.

import ./amounts { Price, Units }
import ./household { Household, Taste }
import ./product { Product }
import ./stock { Stock }

// Whole packs of the product at this position.
pub data Purchase { product: Size, units: Units }

// The cost of a pack whose price is all that it's worth.
const full_cost = 1_000_000

// Returns a price in millionths of the pack's worth, which makes brands and pack sizes comparable.
// Returns none if the household wouldn't pay it.
fn cost(taste: Taste, price: Price) -> Int? {
  if taste.worth == 0 or price > taste.worth { return none }
  price * full_cost / taste.worth
}

// A product that the household would buy at some price.
data Deal { product: Size, cost: Int }

// Returns the best value among the packs that fit in `room`. A tie goes to the earlier product.
fn best_deal(tastes: [Taste], products: [Product], prices: [Price], room: Units) -> Deal? {
  claim if result is some(deal) {
    deal.product < products.size and prices[deal.product] <= tastes[deal.product].worth
  }

  var best: Deal? = none
  for at, product in products {
    if product.pack_units > room { continue }
    offered = cost(tastes[at], prices[at]) else continue
    if best is some(deal) and deal.cost <= offered { continue }
    best = Deal { product: at, cost: offered }
  }

  best
}

// Returns what the household buys at today's prices, or none if it leaves with nothing.
pub fn decide(
  household: Household,
  products: [Product],
  prices: [Price],
  stock: Stock,
) -> Purchase? {
  claim if result is some(purchase) {
    purchase.product < products.size
      and prices[purchase.product] <= household.tastes[purchase.product].worth
      and 0 < purchase.units <= stock.capacity - stock.units
      and purchase.units % products[purchase.product].pack_units == 0
  }

  deal = try best_deal(household.tastes, products, prices, stock.room())
  product = products[deal.product]
  weeks = min(household.cover_weeks, product.shelf_life_weeks)
  lacking = household.supply_for(weeks) - stock.units
  if lacking <= 0 { return none }

  packs = min(lacking.ceil_div(product.pack_units), stock.room() / product.pack_units)
  Purchase { product: deal.product, units: packs * product.pack_units }
}
