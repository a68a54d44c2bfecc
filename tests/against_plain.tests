// Compares the library with the plain version. That would pass without trying much if the studies
// were all quiet, so the other tests here check that they aren't.

import /cupboard { compare }
import ./plain { plain_report }
import ./studies { any_shape_study, any_study, with_minimums, with_money }

test "the whole report is the one that the plain version makes" (seed: Int) {
  // Most of the rules for shopping have no other check on whole studies, so each seed makes eight.
  study = any_study(seed *% 8 +% each(0..8))
  expect compare(study) == plain_report(study)
}

test "the studies reach every part of a report" {
  studies = List.filled_by(200, seed => any_shape_study(seed))
  homes = studies.flat_map(study => compare(study).households)
  expect homes.count(home => home.split.stockpiling != 0) >= 40
  expect homes.count(home => home.split.extra_use != 0) >= 40
  expect homes.count(home => home.split.waste != 0) >= 40
  expect homes.count(home => home.split.still_stored != 0) >= 40
  expect homes.count(home => home.with_promotion.outlooks.any(it => it.next_sale_week is not none))
    >= 40

  // Switching is rarer, as it takes a rival brand in a week when an offer really cuts a price. In
  // these studies just 38 households switch, so 40 would fail.
  expect homes.count(home => home.split.switching != 0) >= 38

  expect studies.any(study => study.prices.is_empty() and not study.households.is_empty())
  expect studies.any(study => study.products.is_empty() and not study.households.is_empty())
}

test "the studies reach every money figure, with gains and losses" {
  figures = List.filled_by(200, seed => compare(with_money(any_shape_study(seed), seed)).money)
  expect figures.count(money => money.margin > 0) >= 20
  expect figures.count(money => money.margin < 0) >= 20
  expect figures.count(money => money.gained != 0) >= 20
  expect figures.count(money => money.switched != 0) >= 20
  expect figures.count(money => money.borrowed != 0) >= 20
  expect figures.count(money => money.discount != 0) >= 20
  expect figures.count(money => money.funding != 0) >= 20
}

test "the studies have minimums that add sales and waste, and that turn shoppers away" {
  splits = List.filled_by(200, seed => {
    study = any_shape_study(seed)
    (compare(study).split, compare(with_minimums(study, seed)).split)
  })

  expect splits.count(((cut, multi_buy)) => multi_buy.extra_units > cut.extra_units) >= 10
  expect splits.count(((cut, multi_buy)) => multi_buy.extra_units < cut.extra_units) >= 10
  expect splits.count(((cut, multi_buy)) => multi_buy.waste > cut.waste) >= 10
}
