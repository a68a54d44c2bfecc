// The rules for a split, going by one household's diaries or by weekly totals. None of this runs.

part of split

pub spec fn Split.adds_up(self) -> Bool {
  @extra_units == @switching + @stockpiling + @extra_use + @waste
}

// The rule, with a row for each week and a standing for each product. A brand is promoted in a week
// when an offer for any of its products is below that product's regular price, and then every other
// brand is a rival. A week with no such offer is a week with no offer.
pub spec fn standings(
  promotion: [Offer],
  products: [Product],
  regular: [List<Price>],
) -> List<List<Standing>> {
  range_list(0, regular.size).map(week => {
    products.map(product => standing_of(product.brand, week, promotion, products, regular[week]))
  })
}

spec fn standing_of(
  brand: Str,
  week: Int,
  promotion: [Offer],
  products: [Product],
  regular: [Price],
) -> Standing {
  if not promotion.any(offer => is_cut(offer, week, regular)) { return :no_offer }
  is_on_offer = any offer in promotion {
    is_cut(offer, week, regular)
      and products.get(offer.product) is some(product)
      and product.brand == brand
  }

  if is_on_offer { :promoted } else { :rival }
}

spec fn is_cut(offer: Offer, week: Int, regular: [Price]) -> Bool {
  offer.first_week <= week <= offer.last_week
    and regular.get(offer.product) is some(price)
    and offer.price < price
}

// Whether each part is the difference between two diaries that README.md says it is.
pub spec fn Split.explains(
  self,
  diary_with: Diary,
  diary_without: Diary,
  standings: [List<Standing>],
) -> Bool {
  @extra_units == gain(:promoted, standings, diary_with, diary_without)
    and @switching == -gain(:rival, standings, diary_with, diary_without)
    and @stockpiling == @still_stored - gain(:no_offer, standings, diary_with, diary_without)
    and @extra_use
      == diary_with.entries.sum(entry => entry.used)
        - diary_without.entries.sum(entry => entry.used)
    and @waste
      == diary_with.entries.sum(entry => entry.wasted)
        - diary_without.entries.sum(entry => entry.wasted)
    and @still_stored == diary_with.closing_stock - diary_without.closing_stock
}

spec fn gain(
  standing: Standing,
  standings: [List<Standing>],
  diary_with: Diary,
  diary_without: Diary,
) -> Int {
  bought_as(standing, standings, diary_with.entries)
    - bought_as(standing, standings, diary_without.entries)
}

// Adds up a household's purchases of products that had this standing when it bought them.
pub spec fn bought_as(standing: Standing, standings: [List<Standing>], entries: [Entry]) -> Int {
  range_list(0, min(standings.size, entries.size))
    .sum(week => bought_in_week(standing, standings[week], entries[week]))
}

pub spec fn bought_in_week(standing: Standing, standings: [Standing], entry: Entry) -> Int {
  purchase = entry.purchase else return 0
  if standings.get(purchase.product) == standing { purchase.units } else { 0 }
}

// Whether the extra units are what each week's promoted brands gained in that week, switching is
// what that week's rivals lost in it, and stockpiling is what was lost in the weeks with no offer,
// plus what's still stored. The rest are the differences in use, waste and the last week's stock.
pub spec fn is_split_of(
  split: Split,
  goods_with: [Goods],
  goods_without: [Goods],
  standings: [List<Standing>],
) -> Bool {
  split.extra_units
      == sold_as(:promoted, standings, goods_with) - sold_as(:promoted, standings, goods_without)
    and split.switching
      == sold_as(:rival, standings, goods_without) - sold_as(:rival, standings, goods_with)
    and split.stockpiling - split.still_stored
      == sold_as(:no_offer, standings, goods_without) - sold_as(:no_offer, standings, goods_with)
    and split.extra_use == goods_with.sum(week => week.used) - goods_without.sum(week => week.used)
    and split.waste == goods_with.sum(week => week.wasted) - goods_without.sum(week => week.wasted)
    and split.still_stored
      == (goods_with.last()?.stock else 0) - (goods_without.last()?.stock else 0)
}

// Adds up each product's sales in the weeks when it has this standing.
pub spec fn sold_as(standing: Standing, standings: [List<Standing>], weeks: [Goods]) -> Int {
  range_list(0, min(standings.size, weeks.size))
    .sum(week => sold_in_week(standing, standings[week], weeks[week].sold))
}

pub spec fn sold_in_week(standing: Standing, standings: [Standing], sold: [Int]) -> Int {
  range_list(0, min(standings.size, sold.size))
    .sum(at => if standings[at] == standing { sold[at] } else { 0 })
}
