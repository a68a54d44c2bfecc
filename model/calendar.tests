const regular: List<List<Price>> = [[100, 200], [100, 200], [100, 120], [100, 200], [100, 200]]

test "an offer changes one product's price, in its first and last weeks and those between" {
  calendar = promoted(regular, [Offer { product: 0, first_week: 1, last_week: 3, price: 70 }])
  expect calendar == [[100, 200], [70, 200], [70, 120], [70, 200], [100, 200]]
}

test "the lowest price wins, whatever the order of the offers" {
  long = Offer { product: 1, first_week: 0, last_week: 3, price: 150 }
  deep = Offer { product: 1, first_week: 3, last_week: 4, price: 90 }
  promotion = each([long, deep], [deep, long])
  expect promoted(regular, promotion).map(prices => prices[1]) == [150, 150, 120, 90, 90]
}

test "a pack gets the largest funding among the offers at exactly its price, in any order" {
  offer = Offer { product: 1, first_week: 1, last_week: 2, price: 150, funding: 20 }
  offers = [offer, Offer { ..offer, funding: 30 }, Offer { ..offer, price: 160, funding: 90 }]
  promotion = each(offers[..], offers.reversed()[..])

  // In week 2 the regular price is lower than the offers, so none of them applies.
  expect promoted(regular, promotion)[2] == [100, 120]
  expect funding_in(2, [100, 120], promotion) == [0, 0]
  expect funding_in(1, [150, 150], promotion) == [0, 30]
  expect funding_in(each(0, 3), [150, 150], promotion) == [0, 0]
}
