// What a household has in its cupboard. Brands don't matter once goods are home, but dates do.

import ./amounts { Lifetime, Units }

// Goods that spoil in the same week.
pub data Lot { units: Units, weeks_left: Lifetime }

pub type Stock { pub readonly capacity: Units, pub readonly units: Units, lots: List<Lot> }
  claim @units == @lots.sum(lot => lot.units)
  claim @units <= @capacity
  // The lots are in the order in which they'll spoil.
  claim every later in 0..@lots.size {
    every earlier in 0..later { @lots[earlier].weeks_left <= @lots[later].weeks_left }
  }

// How much of it will still be in date, this many weeks from now.
pub spec fn Stock.keeping(self, weeks: Int) -> Int { units_keeping(@lots, weeks) }

pub spec fn units_keeping(lots: [Lot], weeks: Int) -> Int {
  lots.sum(lot => if lot.weeks_left > weeks { lot.units } else { 0 })
}

pub fn Stock.new(capacity: Units) -> Stock {
  claim result.capacity == capacity and result.units == 0
  claim every weeks: Size { result.keeping(weeks) == 0 }

  Stock { capacity, units: 0, lots: [] }
}

pub fn Stock.room(self) -> Units { @capacity - @units }

// Keeps the lots in the order in which they'll spoil.
pub fn Stock.add(edit self, lot: Lot) {
  require lot.units <= @room()
  claim @units == old @units + lot.units and @capacity == old @capacity
  claim every weeks: Size {
    @keeping(weeks)
      == (old self).keeping(weeks) + if lot.weeks_left > weeks { lot.units } else { 0 }
  }

  at = @lots.find_where(other => other.weeks_left > lot.weeks_left) else @lots.size
  @lots.insert(at, lot)
  @units += lot.units
}

// Takes out up to `wanted` units, starting with those that spoil first. Returns how many it took.
pub fn Stock.use_up(edit self, wanted: Int) -> Units {
  require wanted >= 0
  claim result == min(wanted, old @units)
  claim @units == old @units - result and @capacity == old @capacity

  // What keeps longer is only used once the rest is gone.
  claim every weeks: Size { @keeping(weeks) == min((old self).keeping(weeks), @units) }

  var used = 0
  for at, edit lot in @lots {
    invariant used == min(wanted, (old @lots)[..at].sum(each => each.units))

    taken = min(lot.units, wanted - used)
    lot.units -= taken
    used += taken
  }

  @lots.retain(lot => lot.units > 0)
  @units -= used
  used
}

// Ends the week, and throws out what won't keep until the next. Returns how many units that was.
pub fn Stock.end_week(edit self) -> Units {
  claim result == (old @lots).filter(lot => lot.weeks_left == 1).sum(lot => lot.units)
  claim @units == old @units - result and @capacity == old @capacity

  // What's left is just what was in date for another week, and it's all a week older.
  claim @units == (old self).keeping(1)
  claim every weeks: Size { @keeping(weeks) == (old self).keeping(weeks + 1) }

  wasted = @lots.sum(lot => if lot.weeks_left == 1 { lot.units } else { 0 })
  @lots.retain(lot => lot.weeks_left > 1)
  spec kept = @lots
  prove every weeks: Size {
    units_keeping(kept, weeks + 1) == (old self).keeping(weeks + 1)
  }

  for edit lot in @lots { lot.weeks_left -= 1 }
  @units -= wasted
  wasted
}
