// Shows which changes to a promotion leave a comparison alone. None of it runs.

import ../amounts { Price }
import ../calendar { Offer, have_same_prices, is_idle, with_offers }
import ../money { Figure }
import ../product { Product }
import ../report { Report, Run }
import ../rules/comparison { Comparison, whole }
import ../rules/goods { goods }
import ../split { standings }
import ../study { Study }

pub proof fn same_offers_give_same_prices(regular: [List<Price>], one: [Offer], other: [Offer]) {
  require have_same_prices(one, other)
  claim with_offers(regular, one) == with_offers(regular, other)
}

pub proof fn same_offers_give_same_standings(
  one: [Offer],
  other: [Offer],
  products: [Product],
  regular: [List<Price>],
) {
  require have_same_prices(one, other)
  claim standings(one, products, regular) == standings(other, products, regular)
}

// Whether two lists have the same offers, in any order, but that the second may have `extra` too.
pub spec fn adds_only(extra: Offer, one: [Offer], other: [Offer]) -> Bool {
  one.all(offer => other.has(offer)) and other.all(offer => offer == extra or one.has(offer))
}

// Whether two comparisons go by the same goods, standings and rates.
pub spec fn are_alike(one: Comparison, other: Comparison) -> Bool {
  other.study == Study { ..one.study, promotion: other.study.promotion }
    and one.standings() == other.standings()
    and every run: Run {
      identical(one.diaries(run), other.diaries(run))
        and one.goods(run) == other.goods(run)
        and every figure: Figure { one.rates(figure, run) == other.rates(figure, run) }
    }
}

pub proof fn idle_offer_is_ignored(idle: Offer, one: Comparison, other: Comparison) {
  require is_idle(idle, one.study.prices)
  require other.study == Study { ..one.study, promotion: other.study.promotion }
  require adds_only(idle, one.judged, other.judged)
  require every run: Run { adds_only(idle, one.offers(run), other.offers(run)) }
  claim are_alike(one, other)

  same_standings(idle, one.judged, other.judged, one.study)
  prove every run: Run { one.prices(run) == other.prices(run) } by {
    same_prices(idle, one.offers(run), other.offers(run), one.study.prices)
  }

  prove every run: Run { identical(one.diaries(run), other.diaries(run)) }
  prove every run: Run {
    every figure: Figure { one.rates(figure, run) == other.rates(figure, run) }
  } by {
    same_funding(idle, one.offers(run), other.offers(run))
  }
}

pub proof fn same_figures(one: Comparison, other: Comparison) {
  require are_alike(one, other)
  claim every figure: Figure { one.earned(figure) == other.earned(figure) }
  claim every figure: Figure {
    every at: Int { one.earned_from(at, figure) == other.earned_from(at, figure) }
  }

  claim every figure: Figure {
    every run: Run {
      every week: Int {
        one.earned_in(week, figure, run) == other.earned_in(week, figure, run)
      }
    }
  }
}

pub proof fn same_weeks(one: Comparison, other: Comparison, first: Report, second: Report) {
  require are_alike(one, other), one.is_recorded_in(first), other.is_recorded_in(second)
  require one.gives_weeks(first), other.gives_weeks(second)
  claim every run: Run { first.weeks(run) == second.weeks(run) } by {
    prove goods(first.weeks(run)) == goods(second.weeks(run))
  }
}

proof fn same_prices(idle: Offer, one: [Offer], other: [Offer], regular: [List<Price>]) {
  require is_idle(idle, regular), adds_only(idle, one, other)
  claim with_offers(regular, one) == with_offers(regular, other)
}

proof fn same_standings(idle: Offer, one: [Offer], other: [Offer], study: Study) {
  require is_idle(idle, study.prices), adds_only(idle, one, other)
  claim standings(one, study.products, study.prices)
    == standings(other, study.products, study.prices)
}

proof fn same_funding(idle: Offer, one: [Offer], other: [Offer]) {
  require idle.funding == 0, adds_only(idle, one, other)
  claim every price: Price {
    every week: Int {
      every at: Int {
        calendar.funding_of(price, week, at, one) == calendar.funding_of(price, week, at, other)
      }
    }
  }
}

pub proof fn same_households(study: Study, other: Study, first: Report, second: Report) {
  require are_alike(whole(study), whole(other))
  require every run: Run {
    first.records(run, whole(study).diaries(run)) and second.records(run, whole(other).diaries(run))
  }

  require every at, home in first.households { whole(study).gives_household(at, home) }
  require every at, home in second.households { whole(other).gives_household(at, home) }
  claim first.households == second.households

  prove first.households.size == second.households.size
  prove every at, home in first.households { home.money == second.households[at].money } by {
    prove every figure: Figure {
      home.money.get(figure) == second.households[at].money.get(figure)
    }
  }
}

pub proof fn same_total_split(one: Report, other: Report) {
  require one.sums_splits(), other.sums_splits(), one.households.size == other.households.size
  require every at, home in one.households { home.split == other.households[at].split }
  claim one.split == other.split
}
