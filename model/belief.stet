// What a household has made of the prices that it has seen for one product.

import ./amounts { Percent, Price }
import ./calendar { ShelfPrice }
import ./household { Household }

type Gap = Size where it >= 1

// The latest sale that it knows of.
data RememberedSale {
  start_week: Size,

  // The price that it saw last, with its minimum.
  price: ShelfPrice,

  // Its idea of the weeks from one sale's start to the next. It takes two sales to form one.
  gap: Gap?,
}

pub type Belief {
  pub readonly normal_price: Price,
  last_sale: RememberedSale? = none,
  last_trip: Int = -1,
  was_on_sale: Bool = false,
}

pub fn Belief.new(normal_price: Price) -> Belief { Belief { normal_price } }

pub data ExpectedSale { week: Int, price: ShelfPrice }

// Returns the sale that it expects after its last trip. If it was in the shop when a sale was due
// and there was none, it expects nothing until it sees another.
pub fn Belief.next_sale(self) -> ExpectedSale? {
  sale = try @last_sale
  week = sale.start_week + try sale.gap
  if week <= @last_trip { return none }
  ExpectedSale { week, price: sale.price }
}

// Whether any sale that it expects is after this week.
pub spec fn Belief.looks_past(self, week: Int) -> Bool {
  sale = @next_sale() else return true
  sale.week > week
}

// The weeks between the sales that it expects, or none if it expects none.
spec fn Belief.pace(self) -> Gap? {
  if @next_sale() is none { none } else { @last_sale?.gap }
}

// Whether it expects a sale in this week, be that the next one or a later one.
spec fn Belief.is_due(self, week: Int) -> Bool {
  next = @next_sale() else return false
  gap = @pace() else return false
  week >= next.week and (week - next.week) % gap == 0
}

// What a household thinks of one product's price, as of its last trip.
pub data Outlook { normal_price: Price, next_sale_week: Int? }

pub fn Belief.outlook(self) -> Outlook {
  Outlook { normal_price: @normal_price, next_sale_week: @next_sale()?.week }
}

// Takes note of a price that it sees on a trip, and of whether that's a sale.
pub fn Belief.watch_for_sale(edit self, household: Household, week: Int, price: ShelfPrice) {
  require week > @last_trip

  // However long it has been at home, a sale that's on time doesn't change its idea of the gap, and
  // no trip stretches that by more than half.
  claim if (old self).is_due(week) { @last_sale?.gap == (old self).pace() }
  claim if (old self).pace() is some(was) and @pace() is some(gap) { gap * 2 <= was * 3 }

  // It stops waiting if it's in the shop when a sale is due and there's none, and only then.
  claim if household.learning_percent > 0 and (old self).next_sale() is not none {
    (@next_sale() is none) == ((old self).is_due(week) and not @was_on_sale)
  }

  // It expects the price and the minimum that it saw last at a sale.
  claim if household.learning_percent > 0 and @next_sale() is some(sale) {
    if @was_on_sale { sale.price == price } else { (old self).last_sale?.price == sale.price }
  }

  claim if household.learning_percent > 0 { @looks_past(week) } else { identical(self, old self) }

  if household.learning_percent == 0 { return }
  cut = @normal_price - price.per_pack
  is_on_sale = cut > 0 and cut * 100 >= @normal_price * household.sale_percent

  if not is_on_sale {
    @assume_sales_before(week)
  } else if @was_on_sale {
    // This may be the sale of its last trip, so it learns no gap. But no due sale has let it down.
    @assume_sales_before(week + 1)
    if edit @last_sale is some(sale) { sale.price = price }
  } else {
    // A sale that was due within the last half gap is taken to be this one, come late.
    @assume_sales_before(week - (@last_sale?.gap else 0) / 2)
    gap = @last_sale.map(sale => sale.gap_after(week, household.learning_percent))
    @last_sale = RememberedSale { start_week: week, price, gap }
  }

  @last_trip = week
  @was_on_sale = is_on_sale
}

// Returns the gap that it believes in, once it has seen the next sale start in this week.
fn RememberedSale.gap_after(self, week: Int, learning_percent: Percent) -> Gap {
  seen = week - @start_week
  move_toward(@gap else seen, seen, learning_percent)
}

// Supposes that the sales took place that were due after its last trip and before this week.
// Otherwise one week at home would teach it that sales are half as frequent.
fn Belief.assume_sales_before(edit self, week: Int) {
  due = @next_sale() else return
  if due.week >= week { return }
  if edit @last_sale is some(sale) {
    gap = due.week - sale.start_week
    sale.start_week += (week - 1 - sale.start_week) / gap * gap
  }
}

// Sale prices count too, so frequent sales wear down the idea of a normal price.
pub fn Belief.adjust_normal_price(edit self, seen: Price, learning_percent: Percent) {
  @normal_price = move_toward(@normal_price, seen, learning_percent)
}

// Closes part of the gap between two numbers. The step is rounded up, or else it would stall just
// short of a number that it sees every week.
fn move_toward(believed: Int, seen: Int, percent: Percent) -> Int {
  claim min(believed, seen) <= result <= max(believed, seen)
  claim if percent > 0 and believed != seen { result != believed }

  step = ((seen - believed).abs() * percent).ceil_div(100)
  if seen > believed { believed + step } else { believed - step }
}
