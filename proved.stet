// Rules that compare two calls of `compare`, its two runs, or the parts of its report. None of this
// runs.

import ./cupboard { compare }
import ./model/amounts { Price }
import ./model/calendar { Offer }
import ./model/diary { lives_alike, look_alike }
import ./model/money { Figure, Money }
import ./model/proofs/figures
import ./model/proofs/likeness { are_alike }
import ./model/proofs/sums
import ./model/report { Run }
import ./model/rules/comparison { Comparison, is_countable, of_sale, sales_fit, whole }
import ./model/rules/goods { entry_in, goods, goods_of }
import ./model/sale
import ./model/split
import ./model/study { Study }

// Shoppers decide from prices that they have seen. If two runs show each household the same prices
// and minimums on its trips up to some week, their goods are the same until then. The calendars may
// differ in any other way, and in length.
pub proof fn unseen_prices_change_no_week(
  one: Study,
  run: Run,
  other: Study,
  other_run: Run,
  weeks: Size,
) {
  require one.products == other.products, one.households == other.households
  require weeks <= one.prices.size, weeks <= other.prices.size
  require every household in one.households {
    look_alike(household, whole(one).prices(run), whole(other).prices(other_run), weeks)
  }

  claim if compare(one) returns first {
    if compare(other) returns second {
      every week in 0..weeks {
        goods_of(first.weeks(run)[week]) == goods_of(second.weeks(other_run)[week])
      }
    }
  }

  if compare(one) returns first {
    if compare(other) returns second {
      spec diaries = whole(one).diaries(run)
      spec other_diaries = whole(other).diaries(other_run)
      prove every at, household in one.households {
        every week in 0..weeks {
          entry_in(week, diaries[at]) == entry_in(week, other_diaries[at])
        }
      } by {
        lives_alike(
          household,
          one.products,
          whole(one).prices(run),
          whole(other).prices(other_run),
          weeks,
        )
      }

      prove every week in 0..weeks {
        goods_of(first.weeks(run)[week]) == goods_of(second.weeks(other_run)[week])
      } by {
        sums.same_totals(
          week,
          diaries,
          other_diaries,
          first.weeks(run)[week],
          second.weeks(other_run)[week],
        )
      }
    }
  }
}

// If two runs of the same length show a household the same prices and minimums on all of its trips,
// it ends with the same ledger and beliefs, whoever else is in the two studies.
pub proof fn unseen_prices_change_no_outcome(
  one: Study,
  run: Run,
  at: Size,
  other: Study,
  other_run: Run,
  other_at: Size,
) {
  require one.products == other.products, one.prices.size == other.prices.size
  require at < one.households.size, other.households.get(other_at) == one.households[at]
  require look_alike(
    one.households[at],
    whole(one).prices(run),
    whole(other).prices(other_run),
    one.prices.size,
  )

  claim if compare(one) returns first {
    if compare(other) returns second {
      first.households[at].outcome(run) == second.households[other_at].outcome(other_run)
    }
  }

  lives_alike(
    one.households[at],
    one.products,
    whole(one).prices(run),
    whole(other).prices(other_run),
    one.prices.size,
  )

  if compare(one) returns first {
    if compare(other) returns second {
      prove whole(one).diaries(run)[at] is some(life)
        and first.households[at].outcome(run).ends(life)
      prove whole(other).diaries(other_run)[other_at] is some(life)
        and second.households[other_at].outcome(other_run).ends(life)
    }
  }
}

// Nobody acts on a promotion before it starts.
pub proof fn runs_match_until_the_first_offer(study: Study, weeks: Size) {
  require weeks <= study.prices.size
  require every offer in study.promotion { offer.first_week >= weeks }

  claim if compare(study) returns report {
    report.weeks_with_promotion[..weeks] == report.weeks_without_promotion[..weeks]
  }

  // Until then the two calendars are the same.
  prove every week in 0..weeks {
    whole(study).prices(:run_with)[week] == whole(study).prices(:run_without)[week]
  }

  unseen_prices_change_no_week(study, :run_with, study, :run_without, weeks)
  if compare(study) returns report { figures.weeks_before_offers_match(study, report, weeks) }
}

// Nobody gets a multi-buy's price on fewer packs than its minimum. Each purchase is at the regular
// price, or meets the terms of one of its run's offers. A comparison may be of the whole promotion
// or of one sale, so this covers every run.
pub proof fn nobody_gets_a_price_on_too_few_packs(
  compared: Comparison,
  run: Run,
  at: Size,
  week: Size,
) {
  claim if compared.diaries(run).get(at) is some(some(life))
      and life.entries.get(week)?.purchase is some(purchase) {
    paid = compared.prices(run)[week][purchase.product].per_pack
    pack_units = compared.study.products[purchase.product].pack_units
    paid == compared.study.prices[week][purchase.product] or any offer in compared.offers(run) {
      offer.applies_to(week, purchase.product)
        and offer.price == paid
        and purchase.units >= offer.min_packs * pack_units
    }
  }
}

// With no `min_packs` above 1, no price has a minimum.
pub proof fn zero_and_one_set_no_minimum(regular: [List<Price>], promotion: [Offer]) {
  require every offer in promotion { offer.min_packs <= 1 }
  claim every prices in calendar.with_offers(regular, promotion) {
    every price in prices { price.min_packs == 1 }
  }
}

// The report's money is the sum of the households'.
pub proof fn money_is_the_sum_of_the_households(study: Study, figure: Figure) {
  claim if compare(study) returns report {
    report.money.get(figure) == report.households.sum(home => home.money.get(figure))
  }

  if compare(study) returns report {
    figures.households_add_up(whole(study), figure)
    prove every at, home in report.households {
      home.money.get(figure) == whole(study).earned_from(at, figure)
    }
  }
}

pub proof fn money_agrees_with_the_weeks(study: Study) {
  claim if compare(study) returns report {
    totals_with = report.weeks_with_promotion
    totals_without = report.weeks_without_promotion
    report.money.takings
        == totals_with.sum(week => week.takings) - totals_without.sum(week => week.takings)
      and report.money.margin
        == totals_with.sum(week => week.margin) - totals_without.sum(week => week.margin)
  }

  if compare(study) returns report { figures.weeks_add_up(whole(study), report) }
}

// A sale's margin is the whole promotion's, less what that would be with the sale dropped.
pub proof fn dropping_a_sale_loses_its_margin(study: Study, name: Text, dropped: Study) {
  require dropped
    == Study { ..study, promotion: study.promotion.filter(offer => offer.sale != name) }
  claim if compare(study) returns report {
    if compare(dropped) returns rest {
      every sale in report.sales {
        if sale.name == name { sale.money.margin == report.money.margin - rest.money.margin }
      }
    }
  }

  figures.margins_chain(study, name, dropped)
  if compare(study) returns report {
    prove report.money.get(:margin) == whole(study).earned(:margin)
    prove every sale in report.sales {
      sale.money.get(:margin) == of_sale(study, sale.name).earned(:margin)
    }
  }

  if compare(dropped) returns rest {
    prove rest.money.get(:margin) == whole(dropped).earned(:margin)
  }
}

// Two studies that differ only in costs, funding and names have the same goods, splits, ledgers and
// beliefs.
pub proof fn money_and_names_change_nothing_else(one: Study, other: Study) {
  require one.products == other.products, one.prices == other.prices
  require one.households == other.households,
    calendar.have_same_prices(one.promotion, other.promotion)
  claim if compare(one) returns first {
    if compare(other) returns second {
      first.split == second.split
        and (every run: Run { goods(first.weeks(run)) == goods(second.weeks(run)) })
        and first.households.size == second.households.size
        and every at, home in first.households {
          home.split == second.households[at].split
            and every run: Run { home.outcome(run) == second.households[at].outcome(run) }
        }
    }
  }

  likeness.same_offers_give_same_prices(one.prices, one.promotion, other.promotion)
  likeness.same_offers_give_same_standings(one.promotion, other.promotion, one.products, one.prices)
  prove every run: Run {
    identical(whole(one).diaries(run), whole(other).diaries(run))
  }

  if compare(one) returns first {
    if compare(other) returns second {
      prove every at, home in first.households { home.split == second.households[at].split }
      likeness.same_total_split(first, second)
    }
  }
}

// An unnamed, unfunded offer that's never below the regular price changes nothing in a report,
// wherever it comes in the promotion.
pub proof fn an_idle_offer_changes_nothing(study: Study, at: Size, idle: Offer, other: Study) {
  require other == Study { ..study, promotion: other.promotion }
  require at <= study.promotion.size,
    other.promotion == study.promotion[..at] + [idle] + study.promotion[at..]
  require idle.sale.is_empty(), calendar.is_idle(idle, study.prices)

  claim if compare(study) returns first {
    if compare(other) returns second { first == second }
  }

  // Nor does it decide whether the money is too large.
  claim is_countable(study) == is_countable(other)

  prove study.promotion == study.promotion[..at] + study.promotion[at..]
  prove likeness.adds_only(idle, study.promotion, other.promotion)

  likeness.idle_offer_is_ignored(idle, whole(study), whole(other))
  sale.unnamed_offer_adds_no_name(study.promotion[..at], idle, study.promotion[at..])
  prove every offer in study.promotion {
    are_alike(of_sale(study, offer.sale), of_sale(other, offer.sale))
  } by {
    likeness.idle_offer_is_ignored(idle, of_sale(study, offer.sale), of_sale(other, offer.sale))
  }

  likeness.same_figures(whole(study), whole(other))
  prove sales_fit(study) == sales_fit(other) by {
    prove every offer in study.promotion {
      of_sale(study, offer.sale).total_fits() == of_sale(other, offer.sale).total_fits()
    } by {
      likeness.same_figures(of_sale(study, offer.sale), of_sale(other, offer.sale))
    }
  }

  if compare(study) returns first {
    if compare(other) returns second {
      likeness.same_weeks(whole(study), whole(other), first, second)
      likeness.same_households(study, other, first, second)
      likeness.same_total_split(first, second)
      sale.same_sales(study, other, first.sales, second.sales)
    }
  }
}

// With no costs, no valid study is refused, and every money figure is 0.
pub proof fn no_costs_give_no_money(study: Study) {
  require study.costs.is_empty()
  claim is_countable(study)
  claim if compare(study) returns report {
    report.money == Money {}
      and report.households.all(home => home.money == Money {})
      and report.sales.all(sale => sale.money == Money {})
      and every run: Run {
        report.weeks(run).all(week => week.takings == 0 and week.margin == 0)
      }
  }

  figures.nothing_is_earned(whole(study))
  prove every offer in study.promotion {
    every figure: Figure { of_sale(study, offer.sale).earned(figure) == 0 }
  } by {
    figures.nothing_is_earned(of_sale(study, offer.sale))
  }

  if compare(study) returns report {
    prove every sale in report.sales { sale.money == Money {} } by {
      figures.nothing_is_earned(of_sale(study, sale.name))
    }
  }
}

// With no promotion, there are no sales, and nothing is earned or lost.
pub proof fn no_promotion_earns_nothing(study: Study) {
  require study.promotion.is_empty()
  claim if compare(study) returns report {
    report.money == Money {}
      and report.households.all(home => home.money == Money {})
      and report.sales.is_empty()
  }

  prove every figure: Figure {
    whole(study).rates(figure, :run_with) == whole(study).rates(figure, :run_without)
  }

  prove identical(whole(study).diaries(:run_with), whole(study).diaries(:run_without))
}
