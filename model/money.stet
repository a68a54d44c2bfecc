// Sums of money, in the currency's smallest coin.

import ./study { Problem }

// What something earned the shop. In a report it's the run with the offers less the run without
// them, so its figures can be negative.
pub data Money {
  // What shoppers paid.
  takings: Int = 0,

  // The takings, less what the packs cost, plus their funding. The other five explain it.
  margin: Int = 0,

  // The packs that promoted brands gained, that rivals lost, and that were lost in weeks with no
  // offer. Each is at its usual margin, which is its price in the run without, less its cost.
  gained: Int = 0,
  switched: Int = 0,
  borrowed: Int = 0,

  // How far the prices that were paid were below those in the run without.
  discount: Int = 0,

  funding: Int = 0,
}

// Lets a claim be about any figure.
pub type Figure = takings | margin | gained | switched | borrowed | discount | funding

pub spec fn Money.get(self, figure: Figure) -> Int {
  match figure {
    :takings => @takings
    :margin => @margin
    :gained => @gained
    :switched => @switched
    :borrowed => @borrowed
    :discount => @discount
    :funding => @funding
  }
}

pub spec fn Money.adds_up(self) -> Bool {
  @margin == @gained - @switched - @borrowed - @discount + @funding
}

pub spec fn fits(sum: Int) -> Bool { -(1 << 63) <= sum < 1 << 63 }

// Money that's still being added up. It's wider than an Int, so that a sum may pass 64 bits on the
// way to a figure that fits.
pub data Tally {
  takings: i128 = 0,
  margin: i128 = 0,
  gained: i128 = 0,
  switched: i128 = 0,
  borrowed: i128 = 0,
  discount: i128 = 0,
  funding: i128 = 0,
}

pub spec fn Tally.get(self, figure: Figure) -> Int {
  match figure {
    :takings => @takings
    :margin => @margin
    :gained => @gained
    :switched => @switched
    :borrowed => @borrowed
    :discount => @discount
    :funding => @funding
  }
}

pub spec fn Tally.adds_up(self) -> Bool {
  @margin == @gained - @switched - @borrowed - @discount + @funding
}

// Adds some packs that each earn the same.
pub fn Tally.add(edit self, packs: Int, per_pack: Money) {
  claim every figure: Figure {
    @get(figure) == (old self).get(figure) + packs * per_pack.get(figure)
  }

  claim if (old self).adds_up() and per_pack.adds_up() { @adds_up() }

  @takings += i128(packs) * per_pack.takings
  @margin += i128(packs) * per_pack.margin
  @gained += i128(packs) * per_pack.gained
  @switched += i128(packs) * per_pack.switched
  @borrowed += i128(packs) * per_pack.borrowed
  @discount += i128(packs) * per_pack.discount
  @funding += i128(packs) * per_pack.funding
}

pub fn Tally.less(self, other: Tally) -> Money fails Problem {
  claim if every figure: Figure { fits(@get(figure) - other.get(figure)) } {
    succeeds and every figure: Figure { result.get(figure) == @get(figure) - other.get(figure) }
  } else {
    fails :too_much_money
  }

  Money {
    takings: to_figure(@takings - other.takings),
    margin: to_figure(@margin - other.margin),
    gained: to_figure(@gained - other.gained),
    switched: to_figure(@switched - other.switched),
    borrowed: to_figure(@borrowed - other.borrowed),
    discount: to_figure(@discount - other.discount),
    funding: to_figure(@funding - other.funding),
  }
}

// Turns a finished sum into a figure for the report.
pub fn to_figure(sum: i128) -> Int fails Problem { Int.of(sum) else fail :too_much_money }
