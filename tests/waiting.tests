// Tries the limits on waiting for a sale, on whole studies. These go by what the report says was
// bought and used, and not by any rule for what a household expects.

import /cupboard { compare }
import /model/calendar { ShelfPrice }
import /model/household { Household }
import /model/luck
import /model/report { WeekTotals }
import /model/study { Study }
import ./studies { busy_study, price_cut_study, with_minimums }

// Whether a household went home with some weeks' supply, or else with all that it could get.
fn is_topped_up(
  study: Study,
  home: Household,
  prices: [ShelfPrice],
  totals: WeekTotals,
  weeks: Int,
) -> Bool {
  held = totals.used + totals.wasted + totals.stock
  if held * 2 >= (home.min_need + home.max_need) * weeks { return true }

  room = home.cupboard_units - held
  if totals.sold.find_where(units => units > 0) is some(at) {
    return study.products[at].pack_units > room
  }

  for at, price in prices {
    would_pay = home.tastes[at].worth > 0 and price.per_pack <= home.tastes[at].worth
    if would_pay and price.min_packs * study.products[at].pack_units <= room { return false }
  }

  true
}

test "once a household has gone short for all its patience, it buys a week's need" (seed: Int) {
  study = with_minimums(price_cut_study(seed), seed)
  prices = calendar.shelf_prices(study.prices, study.promotion)
  for home in study.households {
    weeks = compare(Study { ..study, households: [home] }).weeks_with_promotion
    var short_weeks = 0
    for week, chance in luck.draw(home, weeks.size) {
      if chance.goes_shopping and short_weeks >= home.patience_weeks {
        expect is_topped_up(study, home, prices[week], weeks[week], min(home.cover_weeks, 1))
      }

      short_weeks = if weeks[week].used < chance.need { short_weeks + 1 } else { 0 }
    }
  }
}

// A study in which a price is a sale just when it's below 100. Its offers are at about half price
// or less, and its households learn too slowly to take that for normal. Two products have all the
// offers, so that they recur. Nothing spoils, and the cupboards are small.
fn study_of_clear_sales(seed: Int) -> Study {
  var study = with_minimums(busy_study(seed), seed)
  for edit prices in study.prices { prices = [100, 100, 100, 100] }
  for edit offer in study.promotion {
    offer.price /= 2
    offer.product %= 2
  }

  for edit product in study.products { product.shelf_life_weeks = 100 }
  for edit home in study.households {
    home.learning_percent = 1
    home.cupboard_units = max(home.cupboard_units / 3, 10)
  }

  study
}

test "a household keeps its cover while no sale, as it last saw it, could ever fit" (seed: Int) {
  study = study_of_clear_sales(seed)
  prices = calendar.shelf_prices(study.prices, study.promotion)
  for home in study.households {
    weeks = compare(Study { ..study, households: [home] }).weeks_with_promotion
    var could_take = study.products.map(_ => false)
    for week, chance in luck.draw(home, weeks.size) {
      if not chance.goes_shopping { continue }
      for at, price in prices[week] {
        if price.per_pack < 100 {
          could_take[at] = price.min_packs * study.products[at].pack_units <= home.cupboard_units
        }
      }

      if not could_take.has(true) {
        expect is_topped_up(study, home, prices[week], weeks[week], home.cover_weeks)
      }
    }
  }
}
