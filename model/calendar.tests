const regular: List<List<Price>> = [[100, 200], [100, 200], [100, 120], [100, 200], [100, 200]]

test "an offer changes one product's price, in its first and last weeks and those between" {
  calendar = promoted(regular, [Offer { product: 0, first_week: 1, last_week: 3, price: 70 }])
  expect calendar == [[100, 200], [70, 200], [70, 120], [70, 200], [100, 200]]
}

test "the lowest price wins, whatever the order of the offers" {
  long = Offer { product: 1, first_week: 0, last_week: 3, price: 150 }
  deep = Offer { product: 1, first_week: 3, last_week: 4, price: 90 }
  promotion = each([long, deep], [deep, long])
  expect promoted(regular, promotion).map(prices => prices[1]) == [150, 150, 120, 90, 90]
}
