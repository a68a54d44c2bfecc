// A slow, plain version of a study, written from README.md. It shares only the drawn luck with the
// library. It keeps each unit by itself, and works out a household's beliefs afresh on every trip.

import /model/amounts { Price }
import /model/belief { Outlook }
import /model/calendar { Offer }
import /model/diary { Ledger }
import /model/household { Household }
import /model/luck
import /model/money { Money }
import /model/product { Product }
import /model/report { HouseholdReport, Outcome, Report, SaleReport, WeekTotals }
import /model/split { Split }
import /model/study { Study }

data PlainWeek { product: Int = 0, bought: Int = 0, used: Int = 0, wasted: Int = 0, stock: Int = 0 }

data PlainLife { weeks: List<PlainWeek>, outcome: Outcome }
data Trip { week: Int, prices: List<Price>, minimums: List<Int>, patience: Int }
data View { normal: Int, sale_week: Int?, sale_price: Int, sale_minimum: Int }

fn learn(believed: Int, seen: Int, percent: Int) -> Int {
  var step = 0
  while step * 100 < (seen - believed).abs() * percent { step += 1 }
  believed + step * (seen - believed).sign()
}

// Returns what it thinks of a product while it's on the last of these trips.
fn view(home: Household, product: Int, trips: [Trip]) -> View {
  var normal: Int = home.tastes[product].normal_price
  var start: Int? = none, gap: Int? = none, due: Int? = none, was_sale = false
  var sale_price = 0, sale_minimum = 1
  for at, trip in trips {
    if at > 0 {
      normal = learn(normal, trips[at - 1].prices[product], home.learning_percent)
    }

    price = trip.prices[product]
    is_sale = price < normal and price * 100 <= normal * (100 - home.sale_percent)
    while gap is some(weeks) and due is some(missed) and missed <= trip.week {
      is_new_sale = is_sale and not was_sale
      if is_new_sale and (trip.week - missed) * 2 <= weeks { break }
      if not is_sale and missed == trip.week { break }
      start = missed
      due = missed + weeks
    }

    if is_sale {
      sale_price = price
      sale_minimum = trip.minimums[product]
      if not was_sale {
        if start is some(before) {
          gap = learn(gap else (trip.week - before), trip.week - before, home.learning_percent)
        }

        start = trip.week
        due = gap.map(weeks => trip.week + weeks)
      }
    }

    if due is some(week) and week <= trip.week { due = none }
    was_sale = is_sale
  }

  sale_week = if home.learning_percent > 0 { due } else { none }
  View { normal, sale_week, sale_price, sale_minimum }
}

// Returns what it thinks of a product once it's home from the last of these trips.
fn outlook(home: Household, product: Int, trips: [Trip]) -> Outlook {
  seen = view(home, product, trips)
  price = trips.last()?.prices[product] else seen.normal
  Outlook {
    normal_price: learn(seen.normal, price, home.learning_percent),
    next_sale_week: seen.sale_week,
  }
}

// Returns the largest whole percent by which one price beats another, for what their packs are
// worth.
fn saving(price: Int, worth: Int, other_price: Int, other_worth: Int) -> Int? {
  if price * other_worth >= other_price * worth { return none }
  var percent = 100
  while price * other_worth * 100 > other_price * worth * (100 - percent) { percent -= 1 }
  percent
}

// Returns the product that it picks on the last of these trips, and the weeks that it buys for.
fn plan(home: Household, products: [Product], trips: [Trip], fits: fn(Int) -> Bool) -> (Int, Int)? {
  Trip { week, prices, patience, .. } = trips[trips.size - 1]
  worths = home.tastes.map(taste => Int(taste.worth))
  liked = List.filled_by(products.size, at => at).filter(at => {
    worths[at] > 0 and products[at].pack_units <= home.cupboard_units
  })

  choices = liked.filter(at => fits(at) and prices[at] <= worths[at])
  pick = try choices.min_by(at => F64(prices[at]) / F64(worths[at]))

  var saved = saving(prices[pick], worths[pick], 1, 1) else 0
  var weeks: Int = products[pick].shelf_life_weeks
  for at in liked {
    seen = view(home, at, trips)
    saved = min(saved, saving(prices[pick], worths[pick], seen.normal, worths[at]) else 0)
    sale_week = seen.sale_week else continue
    if seen.sale_minimum * products[at].pack_units > home.cupboard_units { continue }
    better = saving(seen.sale_price, worths[at], prices[pick], worths[pick]) else continue
    if better >= home.sale_percent { weeks = min(weeks, sale_week - week - patience) }
  }

  (pick, min(weeks, home.cover_weeks + saved * home.stock_up_weeks / 10))
}

// Returns the product that it takes on the last of these trips, and how many packs.
fn basket(home: Household, products: [Product], trips: [Trip], held: Int) -> (Int, Int)? {
  minimums = trips[trips.size - 1].minimums
  room = home.cupboard_units - held
  for is_second_try in [false, true] {
    (pick, weeks) = try plan(home, products, trips, at => {
      products[at].pack_units * (if is_second_try { minimums[at] } else { 1 }) <= room
    })

    pack_units = products[pick].pack_units
    var packs = 0
    while (held + packs * pack_units) * 2 < (home.min_need + home.max_need) * weeks
        and (packs + 1) * pack_units <= room {
      packs += 1
    }

    if 1 <= packs < minimums[pick] { packs = minimums[pick] }
    if packs * pack_units <= room { return (pick, packs) }
  }

  panic("the second try only picks what fits")
}

// Runs a household through a study's calendar, with these offers in it.
fn plain_life(home: Household, study: Study, offers: List<Offer>) -> PlainLife {
  products = study.products
  calendar = prices_with_offers(Study { ..study, promotion: offers })
  twice_the_need = home.min_need + home.max_need
  var last_weeks = List<Int>(), trips = List<Trip>(), life = List<PlainWeek>()
  for lot in home.opening_stock { last_weeks.grow_by(lot.units, lot.weeks_left - 1) }
  opening_stock = last_weeks.size

  chances = luck.draw(home, calendar.size)
  for week, chance in chances {
    var record = PlainWeek {}
    if chance.goes_shopping {
      var short = 0
      while short < week and life[week - 1 - short].used < chances[week - 1 - short].need {
        short += 1
      }

      patience = max(home.patience_weeks - short, 0)
      minimums = List.filled_by(products.size, at => minimum_under(study, offers, week, at))
      trips.push(Trip { week, prices: calendar[week], minimums, patience })
      if basket(home, products, trips, last_weeks.size) is some((pick, packs)) {
        record.product = pick
        record.bought = packs * products[pick].pack_units
        last_weeks.grow_by(record.bought, week + products[pick].shelf_life_weeks - 1)
      }
    }

    var appetite: Int = chance.need
    for extra in 1..=(chance.need * home.extra_use_percent + chance.rounding) / 100 {
      if (last_weeks.size - extra) * 2 >= twice_the_need * home.cover_weeks { appetite += 1 }
    }

    last_weeks.sort()
    record.used = min(appetite, last_weeks.size)
    last_weeks.remove_range(0, record.used)
    record.wasted = last_weeks.count(last => last == week)
    last_weeks.retain(last => last > week)
    record.stock = last_weeks.size
    life.push(record)
  }

  ledger = Ledger {
    opening_stock,
    bought: life.sum(week => week.bought),
    used: life.sum(week => week.used),
    wasted: life.sum(week => week.wasted),
    closing_stock: last_weeks.size,
  }

  outlooks = List.filled_by(products.size, at => outlook(home, at, trips))
  PlainLife { weeks: life, outcome: Outcome { ledger, outlooks } }
}

pub fn prices_with_offers(study: Study) -> List<List<Price>> {
  var prices = study.prices
  for offer in study.promotion {
    for week in offer.first_week..=offer.last_week {
      prices[week][offer.product] = min(prices[week][offer.product], offer.price)
    }
  }

  prices
}

// Lists the brands that these offers promote in a week. With none, it's a week with no offer.
fn promoted_brands(study: Study, offers: [Offer], week: Int) -> List<Text> {
  List
    .filled_by(study.products.size, at => at)
    .filter(at => price_under(study, offers, week, at) < study.prices[week][at])
    .map(at => study.products[at].brand)
}

// Counts a life toward a split. `sign` is 1 with the promotion, and -1 without it.
fn count_life(edit split: Split, study: Study, life: PlainLife, sign: Int) {
  for week, plain in life.weeks {
    split.extra_use += sign * plain.used
    split.waste += sign * plain.wasted
    if plain.bought == 0 { continue }

    brands = promoted_brands(study, study.promotion, week)
    if brands.is_empty() {
      split.stockpiling -= sign * plain.bought
    } else if brands.has(study.products[plain.product].brand) {
      split.extra_units += sign * plain.bought
    } else {
      split.switching -= sign * plain.bought
    }
  }

  split.still_stored += sign * life.outcome.ledger.closing_stock
  split.stockpiling += sign * life.outcome.ledger.closing_stock
}

fn plain_split(study: Study, lives_with: [PlainLife], lives_without: [PlainLife]) -> Split {
  var split = Split {}
  for life in lives_with { count_life(edit split, study, life, 1) }
  for life in lives_without { count_life(edit split, study, life, -1) }
  split
}

// One pack that was bought.
data PlainPack { product: Int, price: Int, cost: Int, funding: Int }

fn PlainPack.margin(self) -> Int { @price - @cost + @funding }

// Lists the packs that some households bought in a week, one by one. With no costs, none counts.
fn packs_bought(study: Study, offers: [Offer], lives: [PlainLife], week: Int) -> List<PlainPack> {
  var packs = List<PlainPack>()
  for life in lives {
    PlainWeek { product, bought, .. } = life.weeks[week]
    if bought == 0 or study.costs.is_empty() { continue }

    price = price_under(study, offers, week, product)
    at_that_price = offers_for(offers, week, product).filter(offer => offer.price == price)
    funding = at_that_price.map(offer => Int(offer.funding)).max() else 0
    for _ in 0..bought by study.products[product].pack_units {
      packs.push(PlainPack { product, price, cost: study.costs[product], funding })
    }
  }

  packs
}

fn offers_for(offers: [Offer], week: Int, product: Int) -> List<Offer> {
  offers.filter(offer => offer.product == product and offer.first_week <= week <= offer.last_week)
}

fn price_under(study: Study, offers: [Offer], week: Int, product: Int) -> Int {
  var price = study.prices[week][product]
  for offer in offers_for(offers, week, product) { price = min(price, offer.price) }
  price
}

fn minimum_under(study: Study, offers: [Offer], week: Int, product: Int) -> Int {
  price = price_under(study, offers, week, product)
  if price == study.prices[week][product] { return 1 }
  at_that_price = offers_for(offers, week, product).filter(offer => offer.price == price)
  max(at_that_price.map(offer => offer.min_packs).min() else panic("an offer set the price"), 1)
}

fn week_totals(study: Study, offers: [Offer], lives: [PlainLife], week: Int) -> WeekTotals {
  records = lives.map(life => life.weeks[week])
  packs = packs_bought(study, offers, lives, week)
  WeekTotals {
    sold: List.filled_by(study.products.size, at => {
      records.filter(record => record.product == at).sum(record => record.bought)
    }),
    used: records.sum(record => record.used),
    wasted: records.sum(record => record.wasted),
    stock: records.sum(record => record.stock),
    takings: packs.sum(pack => pack.price),
    margin: packs.sum(pack => pack.margin()),
  }
}

// `others` are the offers that happen in both runs.
fn plain_money(
  study: Study,
  judged: [Offer],
  others: [Offer],
  lives_with: [PlainLife],
  lives_without: [PlainLife],
) -> Money {
  var money = Money {}
  for week in 0..study.prices.size {
    packs_with = packs_bought(study, study.promotion, lives_with, week)
    packs_without = packs_bought(study, others, lives_without, week)
    money.takings += packs_with.sum(pack => pack.price) - packs_without.sum(pack => pack.price)
    money.margin += packs_with.sum(pack => pack.margin()) - packs_without.sum(pack => pack.margin())
    money.funding += packs_with.sum(pack => pack.funding) - packs_without.sum(pack => pack.funding)
    money.discount += packs_with.sum(
      pack => price_under(study, others, week, pack.product) - pack.price
    )

    brands = promoted_brands(study, judged, week)
    for at, cost in study.costs {
      gain = packs_with.count(pack => pack.product == at)
        - packs_without.count(pack => pack.product == at)
      value = gain * (price_under(study, others, week, at) - cost)
      if brands.is_empty() {
        money.borrowed -= value
      } else if brands.has(study.products[at].brand) {
        money.gained += value
      } else {
        money.switched -= value
      }
    }
  }

  money
}

fn plain_sales(study: Study, lives_with: [PlainLife]) -> List<SaleReport> {
  var sales = List<SaleReport>()
  for first in study.promotion {
    name = first.sale
    if name == "" or sales.any(sale => sale.name == name) { continue }

    own = study.promotion.filter(offer => offer.sale == name)
    others = study.promotion.filter(offer => offer.sale != name)
    dropped = study.households.map(home => plain_life(home, study, others))
    sales.push(SaleReport {
      name,
      split: plain_split(Study { ..study, promotion: own }, lives_with, dropped),
      money: plain_money(study, own, others, lives_with, dropped),
    })
  }

  sales
}

pub fn plain_report(study: Study) -> Report {
  lives_with = study.households.map(home => plain_life(home, study, study.promotion))
  lives_without = study.households.map(home => plain_life(home, study, []))
  weeks = study.prices.size
  Report {
    split: plain_split(study, lives_with, lives_without),
    money: plain_money(study, study.promotion, [], lives_with, lives_without),
    households: List.filled_by(study.households.size, at => HouseholdReport {
      split: plain_split(study, lives_with[at..=at], lives_without[at..=at]),
      money: plain_money(study, study.promotion, [], lives_with[at..=at], lives_without[at..=at]),
      with_promotion: lives_with[at].outcome,
      without_promotion: lives_without[at].outcome,
    }),
    weeks_with_promotion: List.filled_by(
      weeks,
      week => week_totals(study, study.promotion, lives_with, week),
    ),
    weeks_without_promotion: List.filled_by(
      weeks,
      week => week_totals(study, [], lives_without, week),
    ),
    sales: plain_sales(study, lives_with),
  }
}
