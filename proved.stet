// Rules that compare two calls of `compare`, or its two runs. None of this runs.

import ./cupboard { compare, diaries_of, prices_of }
import ./model/comparison
import ./model/diary { Diary, lives_alike, look_alike }
import ./model/report { Run, WeekTotals, entry_in }
import ./model/study { Study }

// Shoppers decide from prices that they have seen. If two runs show each household the same prices
// on its trips up to some week, their goods are the same until then. The calendars may differ in
// any other way, and in length.
pub proof fn unseen_prices_change_no_week(
  one: Study,
  run: Run,
  other: Study,
  other_run: Run,
  weeks: Size,
) {
  require one.products == other.products, one.households == other.households
  require weeks <= one.prices.size, weeks <= other.prices.size
  require every household in one.households {
    look_alike(household, prices_of(one, run), prices_of(other, other_run), weeks)
  }

  claim if compare(one) returns first {
    if compare(other) returns second {
      every week in 0..weeks {
        first.weeks(run)[week].goods() == second.weeks(other_run)[week].goods()
      }
    }
  }

  if compare(one) returns first {
    if compare(other) returns second {
      spec diaries = diaries_of(one, run)
      spec other_diaries = diaries_of(other, other_run)
      prove every at, household in one.households {
        every week in 0..weeks {
          entry_in(week, diaries[at]) == entry_in(week, other_diaries[at])
        }
      } by {
        lives_alike(
          household,
          one.products,
          prices_of(one, run),
          prices_of(other, other_run),
          weeks,
        )
      }

      prove every week in 0..weeks {
        first.weeks(run)[week].goods() == second.weeks(other_run)[week].goods()
      } by {
        same_totals(
          week,
          diaries,
          other_diaries,
          first.weeks(run)[week],
          second.weeks(other_run)[week],
        )
      }
    }
  }
}

// If two runs of the same length show a household the same prices on all of its trips, it ends with
// the same ledger and beliefs, whoever else is in the two studies.
pub proof fn unseen_prices_change_no_outcome(
  one: Study,
  run: Run,
  at: Size,
  other: Study,
  other_run: Run,
  other_at: Size,
) {
  require one.products == other.products, one.prices.size == other.prices.size
  require at < one.households.size, other.households.get(other_at) == one.households[at]
  require look_alike(
    one.households[at],
    prices_of(one, run),
    prices_of(other, other_run),
    one.prices.size,
  )

  claim if compare(one) returns first {
    if compare(other) returns second {
      first.households[at].outcome(run) == second.households[other_at].outcome(other_run)
    }
  }

  lives_alike(
    one.households[at],
    one.products,
    prices_of(one, run),
    prices_of(other, other_run),
    one.prices.size,
  )
}

// Nobody acts on a promotion before it starts.
pub proof fn runs_match_until_the_first_offer(study: Study, weeks: Size) {
  require weeks <= study.prices.size
  require every offer in study.promotion { offer.first_week >= weeks }

  claim if compare(study) returns report {
    report.weeks_with_promotion[..weeks] == report.weeks_without_promotion[..weeks]
  }

  // Until then the two calendars are the same.
  prove every week in 0..weeks {
    prices_of(study, :with_promotion)[week] == study.prices[week]
  }

  unseen_prices_change_no_week(study, :with_promotion, study, :without_promotion, weeks)
  if compare(study) returns report { comparison.weeks_before_offers_match(study, report, weeks) }
}

proof fn same_totals(
  week: Int,
  diaries: [Diary?],
  other_diaries: [Diary?],
  totals: WeekTotals,
  other_totals: WeekTotals,
) {
  require totals.sums(week, diaries), other_totals.sums(week, other_diaries)
  require totals.sold.size == other_totals.sold.size, diaries.size == other_diaries.size
  require every at, diary in diaries { entry_in(week, diary) == entry_in(week, other_diaries[at]) }
  claim totals.goods() == other_totals.goods()

  prove diaries.map(diary => entry_in(week, diary))
    == other_diaries.map(diary => entry_in(week, diary))
}
