// Shows that an offer with no cut and no funding changes no comparison. None of it runs.

part of comparison

// Whether two lists have the same offers, in any order, but that the second may have `extra` too.
pub spec fn adds_only(extra: Offer, one: [Offer], other: [Offer]) -> Bool {
  one.all(offer => other.has(offer)) and other.all(offer => offer == extra or one.has(offer))
}

// Whether two comparisons go by the same goods, standings and rates.
pub spec fn Comparison.is_like(self, other: Comparison) -> Bool {
  other.study == Study { ..@study, promotion: other.study.promotion }
    and @standings() == other.standings()
    and every run: Run {
      identical(@diaries(run), other.diaries(run))
        and @goods(run) == other.goods(run)
        and every figure: Figure { @rates(figure, run) == other.rates(figure, run) }
    }
}

pub proof fn idle_offer_is_ignored(idle: Offer, one: Comparison, other: Comparison) {
  require is_idle(idle, one.study.prices)
  require other.study == Study { ..one.study, promotion: other.study.promotion }
  require adds_only(idle, one.judged, other.judged)
  require every run: Run { adds_only(idle, one.offers(run), other.offers(run)) }
  claim one.is_like(other)

  same_standings(idle, one.judged, other.judged, one.study)
  prove every run: Run { one.prices(run) == other.prices(run) } by {
    same_prices(idle, one.offers(run), other.offers(run), one.study.prices)
  }

  prove every run: Run { identical(one.diaries(run), other.diaries(run)) }
  prove every run: Run {
    every figure: Figure { one.rates(figure, run) == other.rates(figure, run) }
  } by {
    same_funding(idle, one.offers(run), other.offers(run))
  }
}

pub proof fn same_figures(one: Comparison, other: Comparison) {
  require one.is_like(other)
  claim every figure: Figure { one.earned(figure) == other.earned(figure) }
  claim every figure: Figure {
    every at: Int { one.earned_from(at, figure) == other.earned_from(at, figure) }
  }

  claim every figure: Figure {
    every run: Run {
      every week: Int {
        one.earned_in(week, figure, run) == other.earned_in(week, figure, run)
      }
    }
  }
}

pub proof fn same_weeks(one: Comparison, other: Comparison, first: Report, second: Report) {
  require one.is_like(other), one.is_recorded_in(first), other.is_recorded_in(second)
  require one.gives_weeks(first), other.gives_weeks(second)
  claim every run: Run { first.weeks(run) == second.weeks(run) } by {
    prove goods(first.weeks(run)) == goods(second.weeks(run))
  }
}

proof fn same_prices(idle: Offer, one: [Offer], other: [Offer], regular: [List<Price>]) {
  require is_idle(idle, regular), adds_only(idle, one, other)
  claim calendar.with_offers(regular, one) == calendar.with_offers(regular, other)
}

proof fn same_standings(idle: Offer, one: [Offer], other: [Offer], study: Study) {
  require is_idle(idle, study.prices), adds_only(idle, one, other)
  claim split.standings(one, study.products, study.prices)
    == split.standings(other, study.products, study.prices)
}

proof fn same_funding(idle: Offer, one: [Offer], other: [Offer]) {
  require idle.funding == 0, adds_only(idle, one, other)
  claim every price: Price {
    every week: Int {
      every at: Int {
        calendar.funding_of(price, week, at, one) == calendar.funding_of(price, week, at, other)
      }
    }
  }
}
