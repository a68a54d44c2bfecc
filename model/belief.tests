test "the normal price moves part of the way to each price that's seen" {
  var belief = Belief(200)
  belief.adjust_normal_price(100, 25)
  expect belief.normal_price == 175
  belief.adjust_normal_price(200, 25)
  expect belief.normal_price == 182
}

test "a lasting price becomes the normal one, unless the household never learns" {
  price = each(150, 260)
  var slow = Belief(200), fixed = Belief(200)
  for _ in 0..60 {
    slow.adjust_normal_price(price, 1)
    fixed.adjust_normal_price(price, 0)
  }

  expect slow.normal_price == price and fixed.normal_price == 200
}
