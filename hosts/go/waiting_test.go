package cupboard

import (
	"slices"
	"testing"
)

// patient has a household that learns when sales come, and will go without for two weeks.
func patient(weeks int, promotion ...Offer) Study {
	study := twoBrands(promotion...)
	study.Prices = slices.Repeat(study.Prices[:1], weeks)
	home := &study.Households[0]
	home.StockUpWeeks, home.LearningPercent, home.PatienceWeeks = 0, 20, 2
	return study
}

// expectShortWeeks compares the weeks in which the household goes without, with the promotion.
func expectShortWeeks(t *testing.T, study Study, want ...int) {
	t.Helper()
	var short []int
	for week, totals := range mustCompare(t, study).WeeksWithPromotion {
		if totals.Used < study.Households[0].MinNeed {
			short = append(short, week)
		}
	}
	expectEqual(t, short, want)
}

func TestPatienceRunsOutBetweenStaggeredSales(t *testing.T) {
	study := patient(24)
	birchPacks := make([]int64, 24)
	for _, week := range []int{1, 7, 13, 19} {
		study.Promotion = append(study.Promotion, offer(birch, week, 160, 0), offer(alder, week+2, 120, 0))
		birchPacks[week] = 1
	}
	expectPacks(t, study, birch, birchPacks...)
	expectShortWeeks(t, study, 11, 12, 14, 17, 18, 20, 23)
	expectSales(t, study, Split{ExtraUnits: 40, Switching: 40, Stockpiling: 70, ExtraUse: -70}, Money{-1880, -1160, 280, 320, 560, 560, 0})
}
