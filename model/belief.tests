import ./samples { steady_household }

test "the normal price moves part of the way to each price that's seen" {
  var belief = Belief(200)
  belief.adjust_normal_price(100, 25)
  expect belief.normal_price == 175
  belief.adjust_normal_price(200, 25)
  expect belief.normal_price == 182
}

test "a lasting price becomes the normal one, unless the household never learns" {
  price = each(150, 260)
  var slow = Belief(200), fixed = Belief(200)
  for _ in 0..60 {
    slow.adjust_normal_price(price, 1)
    fixed.adjust_normal_price(price, 0)
  }

  expect slow.normal_price == price and fixed.normal_price == 200
}

// Returns what a household expects after some weeks. In each, `S` is a sale, `.` is the normal
// price, `-` is a cut that's too small to be a sale, and `_` is a week at home.
fn expected_week(weeks: Str, learning_percent: Int = 50) -> Int? {
  household = Household { ..steady_household([200]), learning_percent }
  var belief = Belief(100)
  for week, mark in weeks.bytes {
    per_pack = match mark {
      'S' => 90
      '-' => 91
      '.' => 100
      else => continue
    }

    belief.watch_for_sale(household, week, ShelfPrice { per_pack })
  }

  belief.next_sale()?.week
}

test "it takes two sales to expect a third" {
  expect expected_week(".S....") is none
  expect expected_week(".S...S") == 9
  expect expected_week(".S...-") is none
  expect expected_week(".S...S", learning_percent: 0) is none
}

test "a sale of several weeks is one sale" { expect expected_week("SSS...SS_S.") == 12 }

test "the gap moves toward the latest one" {
  expect expected_week("S...S.......S") == 18
  expect expected_week("S...S.......S", learning_percent: 100) == 20
}

test "it stops expecting a sale that didn't come" {
  expect expected_week("S...S...") == 8
  expect expected_week("S...S....") is none
  expect expected_week("S...S...._.") is none
}

test "it supposes that the sales that it missed took place" {
  expect expected_week("S...S..._.") == 12
  expect expected_week("S...S...______.") == 16
  expect expected_week("S...S..._...S") == 16
  expect expected_week("S...S...____.") is none
}

test "it supposes so too when its first trip back finds a sale" {
  expect expected_week("S...S...____S") == 16
  expect expected_week("S...S...________S") == 20
  expect expected_week("S...S...___S", learning_percent: 100) == 14
}

test "a sale soon after one that it missed is that one, come late" {
  expect expected_week("S...S..._S", learning_percent: 100) == 14
  expect expected_week("S...S...__S", learning_percent: 100) == 16
}

test "it goes on expecting sales when two trips in a row find one" {
  expect expected_week("S...S___S") == 12
  expect expected_week("S...S___S...S") == 16
  expect expected_week("S...S_______S.") == 16
  expect expected_week("S...S_____S") == 12
  expect expected_week("S...SSSSS") == 12
}

test "it expects the sale price that it saw last, with its minimum" {
  household = Household { ..steady_household([200]), learning_percent: 50 }
  var belief = Belief(100)
  for week, (per_pack, min_packs) in [(50, 2), (100, 1), (60, 5), (80, 3)] {
    belief.watch_for_sale(household, week, ShelfPrice { per_pack, min_packs })
  }

  expected = ExpectedSale { week: 4, price: ShelfPrice { per_pack: 80, min_packs: 3 } }
  expect belief.next_sale() == expected
}
