// Shows how a comparison's figures fit together. None of it runs.

import ../amounts { Price }
import ../calendar
import ../money { Figure }
import ../report { Report, Run }
import ../rules/comparison { Comparison, of_sale, whole }
import ../rules/goods { goods, goods_of }
import ../rules/rates { value_of }
import ../split { Split, is_split_of }
import ../study { Study }
import ./sums { is_in_packs }

// What's known of a run's diaries, from the claims on `diary.live`.
pub proof fn diaries_are_sound(comparison: Comparison, run: Run) {
  require comparison.has_run(run)
  claim every at, life in comparison.diaries(run) {
    life is some(kept)
      and kept.entries.size == comparison.study.prices.size
      and kept.opening_stock == comparison.study.households[at].opening_stock.sum(lot => lot.units)
      and every entry in kept.entries {
        is_in_packs(entry, comparison.study.products.map(product => product.pack_units))
      }
  }
}

// The figures for all the households are the sums of their own.
pub proof fn households_add_up(comparison: Comparison, figure: Figure) {
  require comparison.has_run(:run_with), comparison.has_run(:run_without)
  claim comparison.earned(figure)
    == range_list(0, comparison.study.households.size).sum(at => comparison.earned_from(at, figure))

  prove every run: Run {
    value_of(comparison.rates(figure, run), comparison.goods(run))
      == range_list(0, comparison.study.households.size)
        .sum(at => comparison.bought_by(at, figure, run))
  } by {
    diaries_are_sound(comparison, run)
    sums.values_agree(
      comparison.rates(figure, run),
      comparison.diaries(run),
      comparison.study.prices.size,
    )
  }
}

// Both runs start from the same stock, so a split between them adds up.
pub proof fn split_adds_up(comparison: Comparison, parts: Split) {
  require comparison.has_run(:run_with), comparison.has_run(:run_without)
  require comparison.study.prices.size > 0
  require is_split_of(
    parts,
    comparison.goods(:run_with),
    comparison.goods(:run_without),
    comparison.standings(),
  )
  claim parts.adds_up()

  study = comparison.study
  prove every run: Run {
    sums.opening_stock_of(comparison.goods(run))
      == study.households.sum(household => household.opening_stock.sum(lot => lot.units))
  } by {
    diaries_are_sound(comparison, run)
    sums.goods_balance(
      comparison.diaries(run),
      study.prices.size,
      study.products.map(product => product.pack_units),
    )
  }

  sums.standings_cover(comparison.standings(), comparison.goods(:run_with))
  sums.standings_cover(comparison.standings(), comparison.goods(:run_without))
}

// A report that has recorded both runs of the whole promotion has their goods.
pub proof fn records_give_goods(study: Study, recorded: Report) {
  require recorded.spans(study.prices.size, study.products.size)
  require every run: Run { recorded.records(run, whole(study).diaries(run)) }
  claim every run: Run {
    whole(study).has_run(run) and goods(recorded.weeks(run)) == whole(study).goods(run)
  } by {
    sums.sums_give_goods(recorded.weeks(run), whole(study).diaries(run), study.products.size)
  }
}

// Before the first offer, the same goods earn the same in both runs.
pub proof fn weeks_before_offers_match(study: Study, valued: Report, weeks: Size) {
  require whole(study).gives_weeks(valued), valued.spans(study.prices.size, study.products.size)
  require every run: Run { goods(valued.weeks(run)) == whole(study).goods(run) }
  require weeks <= study.prices.size, every offer in study.promotion { offer.first_week >= weeks }
  require every week in 0..weeks {
    goods_of(valued.weeks_with_promotion[week]) == goods_of(valued.weeks_without_promotion[week])
  }

  claim valued.weeks_with_promotion[..weeks] == valued.weeks_without_promotion[..weeks]

  prove every week in 0..weeks {
    every figure: Figure {
      whole(study).earned_in(week, figure, :run_with)
        == whole(study).earned_in(week, figure, :run_without)
    }
  } by {
    quiet_week_matches(study, week, valued.weeks_with_promotion[week].sold)
  }
}

proof fn quiet_week_matches(study: Study, week: Int, sold: [Int]) {
  require 0 <= week < study.prices.size, every offer in study.promotion { offer.first_week > week }
  claim every figure: Figure {
    whole(study).rates(figure, :run_with).of_sold(week, sold)
      == whole(study).rates(figure, :run_without).of_sold(week, sold)
  }

  prove whole(study).prices(:run_with)[week] == whole(study).prices(:run_without)[week]
  prove every price: Price {
    every at in 0..sold.size {
      calendar.funding_of(price, week, at, study.promotion)
        == calendar.funding_of(price, week, at, [])
    }
  }

  prove every figure: Figure {
    every at in 0..sold.size {
      whole(study).rates(figure, :run_with).at(week, at)
        == whole(study).rates(figure, :run_without).at(week, at)
    }
  }
}

pub proof fn weeks_add_up(comparison: Comparison, valued: Report) {
  require comparison.gives_weeks(valued), comparison.is_recorded_in(valued)
  claim every run: Run {
    valued.weeks(run).sum(week => week.takings)
      == value_of(comparison.rates(:takings, run), comparison.goods(run))
  }

  claim every run: Run {
    valued.weeks(run).sum(week => week.margin)
      == value_of(comparison.rates(:margin, run), comparison.goods(run))
  }
}

// A run's margin doesn't depend on what the run is compared with.
pub proof fn margins_chain(study: Study, name: Str, dropped: Study) {
  require dropped
    == Study { ..study, promotion: study.promotion.filter(offer => offer.sale != name) }
  claim of_sale(study, name).earned(:margin)
    == whole(study).earned(:margin) - whole(dropped).earned(:margin)

  same_margin(of_sale(study, name), :run_with, whole(study), :run_with)
  same_margin(of_sale(study, name), :run_without, whole(dropped), :run_with)
  same_margin(whole(study), :run_without, whole(dropped), :run_without)
}

proof fn same_margin(one: Comparison, run: Run, other: Comparison, other_run: Run) {
  require one.offers(run) == other.offers(other_run)
  require one.study == Study { ..other.study, promotion: one.study.promotion }
  claim one.rates(:margin, run) == other.rates(:margin, other_run)
  claim one.goods(run) == other.goods(other_run)
}

pub proof fn nothing_is_earned(comparison: Comparison) {
  require comparison.study.costs.is_empty()
  claim every figure: Figure { comparison.earned(figure) == 0 }
  claim every figure: Figure {
    every at in 0..comparison.study.households.size { comparison.earned_from(at, figure) == 0 }
  }

  claim every figure: Figure {
    every run: Run {
      every week in 0..comparison.study.prices.size { comparison.earned_in(week, figure, run) == 0 }
    }
  }

  prove every figure: Figure {
    every run: Run { comparison.rates(figure, run).per_pack.is_empty() }
  }
}
