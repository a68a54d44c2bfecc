// Tries the rules for money on whole studies.

import /cupboard { compare }
import /model/calendar { Offer }
import /model/report { Report }
import /model/study { Study }
import ./plain { plain_report }
import ./studies { invented_study, varied_study, with_money }

fn any_study(seed: Int) -> Study {
  with_money(each(invented_study(seed), varied_study(seed)), seed)
}

fn without_money(take report: Report) -> Report {
  for edit week in report.weeks_with_promotion {
    week.takings = 0
    week.margin = 0
  }

  for edit week in report.weeks_without_promotion {
    week.takings = 0
    week.margin = 0
  }

  report
}

test "the money is what the plain version makes it" (seed: Int) {
  study = any_study(seed)
  expect compare(study) == plain_report(study)
}

test "costs and funding change nothing but the money" (seed: Int) {
  study = any_study(seed)
  promotion = study.promotion.map(offer => Offer { ..offer, funding: 0 })
  expect without_money(compare(study)) == compare(Study { ..study, promotion, costs: [] })
}

test "with no costs, there's no money, whatever the funding" (seed: Int) {
  report = compare(Study { ..any_study(seed), costs: [] })
  expect report == without_money(report)
}
