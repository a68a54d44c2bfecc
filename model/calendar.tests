const regular: List<List<Price>> = [[100, 200], [100, 200], [100, 120], [100, 200], [100, 200]]

fn with_no_minimum(prices: [Price]) -> List<ShelfPrice> {
  prices.map(per_pack => ShelfPrice { per_pack })
}

test "an offer changes one product's price, in its first and last weeks and those between" {
  calendar = shelf_prices(regular, [Offer { product: 0, first_week: 1, last_week: 3, price: 70 }])
  expected: List<List<Price>> = [[100, 200], [70, 200], [70, 120], [70, 200], [100, 200]]
  expect calendar == expected.map(prices => with_no_minimum(prices))
}

test "the lowest price wins, whatever the order of the offers" {
  long = Offer { product: 1, first_week: 0, last_week: 3, price: 150 }
  deep = Offer { product: 1, first_week: 3, last_week: 4, price: 90 }
  promotion = each([long, deep], [deep, long])
  expect shelf_prices(regular, promotion).map(prices => prices[1])
    == with_no_minimum([150, 150, 120, 90, 90])
}

test "a pack gets the largest funding among the offers at exactly its price, in any order" {
  offer = Offer { product: 1, first_week: 1, last_week: 2, price: 150, funding: 20 }
  offers = [offer, Offer { ..offer, funding: 30 }, Offer { ..offer, price: 160, funding: 90 }]
  promotion = each(offers[..], offers.reversed()[..])

  // In week 2 the regular price is lower than the offers, so none of them applies.
  expect shelf_prices(regular, promotion)[2] == with_no_minimum([100, 120])
  expect funding_in(2, with_no_minimum([100, 120]), promotion) == [0, 0]
  expect funding_in(1, with_no_minimum([150, 150]), promotion) == [0, 30]
  expect funding_in(each(0, 3), with_no_minimum([150, 150]), promotion) == [0, 0]
}

// Returns product 1's price in week 0, which is usually 200, under offers of a price and a minimum.
fn price_under(terms: [(Int, Int)]) -> (Int, Int) {
  offers = terms.map(((price, min_packs)) => {
    Offer { product: 1, first_week: 0, last_week: 0, price, min_packs }
  })

  shelf = shelf_prices(regular, each(offers[..], offers.reversed()[..]))[0][1]
  (shelf.per_pack, shelf.min_packs)
}

test "the lowest price brings its minimum" {
  expect price_under([(160, 3), (170, 0)]) == (160, 3)
  expect price_under([(160, 2), (170, 5)]) == (160, 2)
}

test "of several offers at the lowest price, the smallest minimum counts" {
  expect price_under([(160, 3), (160, 2), (160, 4), (170, 0)]) == (160, 2)
  expect price_under([(160, 3), (160, each(0, 1))]) == (160, 1)
}

test "an offer that's no lower than the regular price sets no minimum" {
  expect price_under([(each(200, 201), 3)]) == (200, 1)
}

test "a minimum is only for its offer's product and weeks" {
  offer = Offer { product: 1, first_week: 1, last_week: 3, price: 150, min_packs: 3 }
  minimums = shelf_prices(regular, [offer]).map(prices => prices.map(price => price.min_packs))
  expect minimums == [[1, 1], [1, 3], [1, 1], [1, 3], [1, 1]]
}
