test "what spoils first is used first, even if it was bought last" {
  var stock = Stock(10)
  stock.add(Lot { units: 4, weeks_left: 3 })
  stock.add(Lot { units: 3, weeks_left: 1 })
  expect stock.use_up(2) == 2
  expect stock.end_week() == 1
  expect stock.units == 4 and stock.room() == 6
}

test "goods can be used in their last week, and not after it" {
  var stock = Stock(10)
  stock.add(Lot { units: 5, weeks_left: 2 })
  expect stock.end_week() == 0
  expect stock.use_up(1) == 1
  expect stock.end_week() == 4
  expect stock.use_up(1) == 0
}

type Few = Int where 0 <= it <= 6
type Short = Int where 1 <= it <= 4
type Step = add(Few, Short) | use_up(Few) | end_week

test "a cupboard agrees with a list of each unit's last week" (steps: List<Step>) {
  var stock = Stock(12), last_weeks = List<Int>(), week = 0
  for step in steps {
    match step {
      :add(units, weeks_left) => if last_weeks.size + units <= 12 {
        stock.add(Lot { units, weeks_left })
        last_weeks.grow_by(units, week + weeks_left - 1)
      }
      :use_up(wanted) => {
        used = min(wanted, last_weeks.size)
        last_weeks.sort()
        last_weeks.remove_range(0, used)
        expect stock.use_up(wanted) == used
      }
      :end_week => {
        expect stock.end_week() == last_weeks.count(last => last == week)
        last_weeks.retain(last => last > week)
        week += 1
      }
    }

    expect stock.units == last_weeks.size
  }
}
