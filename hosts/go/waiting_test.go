package cupboard

import (
	"slices"
	"testing"
)

func TestPatienceRunsOutBetweenStaggeredSales(t *testing.T) {
	study := patient(24)
	birchPacks := make([]int64, 24)
	for _, week := range []int{1, 7, 13, 19} {
		study.Promotion = append(study.Promotion, offer(birch, week, 160, 0), offer(alder, week+2, 120, 0))
		birchPacks[week] = 1
	}
	expectPacks(t, study, birch, birchPacks...)
	expectShortWeeks(t, mustCompare(t, study).WeeksWithPromotion, 11, 12, 14, 17, 18, 20, 23)
	expectFigures(t, study, figures{
		Split: Split{ExtraUnits: 40, Switching: 40, Stockpiling: 70, ExtraUse: -70},
		Money: Money{Takings: -1880, Margin: -1160, Gained: 280, Switched: 320, Borrowed: 560, Discount: 560},
	})
}

// trios has Birch at 160 for three packs or more, every fourth week.
func trios(cupboardUnits int64) Study {
	study := patient(16)
	study.Households[0].CupboardUnits = cupboardUnits
	for _, week := range []int{1, 5, 9, 13} {
		study.Promotion = append(study.Promotion, atLeast(3, offer(birch, week, 160, 0)))
	}
	return study
}

func TestNobodyWaitsForAMinimumThatCanNeverFit(t *testing.T) {
	expectPacks(t, trios(20), alder, slices.Repeat([]int64{1}, 16)...)
	expectFigures(t, trios(20), figures{})

	// It still learns the price and the gap.
	outlooks := func(study Study) []Outlook { return mustCompare(t, study).Households[0].WithPromotion.Outlooks }
	expectEqual(t, outlooks(trios(20)), outlooks(trios(30)))
	expectEqual(t, outlooks(trios(20))[birch].NextSaleWeek, 17)
}

func TestItWaitsForAMinimumThatJustFits(t *testing.T) {
	expectShortWeeks(t, mustCompare(t, trios(30)).WeeksWithPromotion, 8, 12)
	expectFigures(t, trios(30), figures{
		Split: Split{ExtraUnits: 120, Switching: 40, Stockpiling: 100, ExtraUse: -20},
		Money: Money{Takings: -880, Margin: -1000, Gained: 840, Switched: 320, Borrowed: 800, Discount: 720},
	})
}

func TestItGoesByTheMinimumThatItSawLast(t *testing.T) {
	study := trios(20)
	study.Promotion[1].MinPacks = 0
	expectPacks(t, study, birch, 0, 0, 0, 0, 0, 1, 0, 0, 0, 0, 0, 0, 0, 0, 0, 0)
	expectShortWeeks(t, mustCompare(t, study).WeeksWithPromotion, 7, 8)
	expectFigures(t, study, figures{
		Split: Split{ExtraUnits: 10, Switching: 10, Stockpiling: 20, ExtraUse: -20},
		Money: Money{Takings: -440, Margin: -230, Gained: 70, Switched: 80, Borrowed: 160, Discount: 60},
	})
}
