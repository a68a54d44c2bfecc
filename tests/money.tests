// Tries the rules for money on whole studies.

import /cupboard { compare }
import /model/calendar { Offer }
import /model/money { Money }
import /model/report { Report }
import /model/study { Study }
import ./plain { plain_report }
import ./studies { invented_study, varied_study, with_money }

fn any_study(seed: Int) -> Study {
  with_money(each(invented_study(seed), varied_study(seed)), seed)
}

fn without_money(take report: Report) -> Report {
  report.money = Money {}
  for edit home in report.households { home.money = Money {} }
  for edit week in report.weeks_with_promotion {
    week.takings = 0
    week.margin = 0
  }

  for edit week in report.weeks_without_promotion {
    week.takings = 0
    week.margin = 0
  }

  report
}

test "the money is what the plain version makes it" (seed: Int) {
  study = any_study(seed)
  expect compare(study) == plain_report(study)
}

// If the studies were all quiet, the test above would pass without trying much.
test "the studies reach every money figure, with gains and losses" {
  figures = List.filled_by(200, seed => compare(with_money(varied_study(seed), seed)).money)
  expect figures.count(money => money.margin > 0) >= 20
  expect figures.count(money => money.margin < 0) >= 20
  expect figures.count(money => money.gained != 0) >= 20
  expect figures.count(money => money.switched != 0) >= 20
  expect figures.count(money => money.borrowed != 0) >= 20
  expect figures.count(money => money.discount != 0) >= 20
  expect figures.count(money => money.funding != 0) >= 20
}

test "costs and funding change nothing but the money" (seed: Int) {
  study = any_study(seed)
  promotion = study.promotion.map(offer => Offer { ..offer, funding: 0 })
  expect without_money(compare(study)) == compare(Study { ..study, promotion, costs: [] })
}

test "with no costs, there's no money, whatever the funding" (seed: Int) {
  report = compare(Study { ..any_study(seed), costs: [] })
  expect report == without_money(report)
}
