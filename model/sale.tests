fn offers_named(sales: [Str]) -> List<Offer> {
  sales.map(sale => Offer { product: 0, first_week: 0, last_week: 0, price: 0, sale })
}

test "each name is one sale, in the order of its first offer" {
  expect names(offers_named(["b", "", "a", "b", "c", "a"])) == ["b", "a", "c"]
}

test "names are compared exactly" {
  expect names(offers_named(["a", "A", "a ", " "])) == ["a", "A", "a ", " "]
}
