// The kinds of number that a study is made of. hosts/go/ranges.go repeats their limits, to say
// which number is out of range.

// No amount is larger than this, so that the product of any two fits in an Int.
pub const max_amount = 1_000_000_000

// An amount of goods, in one measure for the whole study, such as grams or washes.
pub type Units = Int where 0 <= it <= max_amount

// The number of weeks in which goods can still be used, counting the current one.
pub type Lifetime = Int where 1 <= it <= max_amount

pub type PackUnits = Int where 1 <= it <= max_amount

// The price of one pack, in the currency's smallest coin.
pub type Price = Int where 0 <= it <= max_amount

pub type Packs = Int where 0 <= it <= max_amount

pub type Weeks = Int where 0 <= it <= max_amount

pub type Percent = Int where 0 <= it <= 100
pub type Hundredths = Int where 0 <= it < 100
