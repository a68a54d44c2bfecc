// Sums of money, in the currency's smallest coin.

import ./study { Problem }

// What something earned the shop.
pub data Money {
  // What shoppers paid.
  takings: Int = 0,

  // The takings, less what the packs cost, plus their funding.
  margin: Int = 0,
}

// Money that's still being added up. It's wider than an Int, so that a sum may pass 64 bits on the
// way to a figure that fits.
pub data Tally { takings: i128 = 0, margin: i128 = 0 }

// Adds some packs that each earn the same.
pub fn Tally.add(edit self, packs: Int, per_pack: Money) {
  @takings += i128(packs) * per_pack.takings
  @margin += i128(packs) * per_pack.margin
}

// Turns a finished sum into a figure for the report.
pub fn to_figure(sum: i128) -> Int fails Problem { Int.of(sum) else fail :too_much_money }
