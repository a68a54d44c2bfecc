// What a household has made of the prices that it has seen for one product.

import ./amounts { Percent, Price }

pub type Belief { pub readonly normal_price: Price }

pub fn Belief.new(normal_price: Price) -> Belief { Belief { normal_price } }

// Sale prices count too, so frequent sales wear down the idea of a normal price.
pub fn Belief.adjust_normal_price(edit self, seen: Price, learning_percent: Percent) {
  @normal_price = move_toward(@normal_price, seen, learning_percent)
}

// Closes part of the gap between two numbers. The step is rounded up, or else it would stall just
// short of a number that it sees every week.
fn move_toward(believed: Int, seen: Int, percent: Percent) -> Int {
  claim min(believed, seen) <= result <= max(believed, seen)
  claim if percent > 0 and believed != seen { result != believed }

  step = ((seen - believed).abs() * percent).ceil_div(100)
  if seen > believed { believed + step } else { believed - step }
}
