package cupboard

import "testing"

// priceHold has a Birch sale in week 1, and Alder on offer at its regular price in all five weeks.
func priceHold() Study {
	return twoBrands(offer(birch, 1, 160, 0), Offer{Product: alder, LastWeek: 4, Price: 200})
}

func TestAPriceHoldLeavesTheSplitAlone(t *testing.T) {
	study := priceHold()
	expectFigures(t, study, figures{
		Split: threePackSplit,
		Money: Money{Takings: -120, Margin: -210, Gained: 210, Switched: 80, Borrowed: 160, Discount: 180},
	})
	expectEqual(t, mustCompare(t, study), mustCompare(t, twoBrands(study.Promotion[0])))
}

func TestAPriceHoldIsStillFundedAndListed(t *testing.T) {
	study := priceHold()
	study.Promotion[1].Sale, study.Promotion[1].Funding = "Hold", 5
	expectFigures(t, study, figures{
		Split: threePackSplit,
		Money: Money{Takings: -120, Margin: -200, Gained: 210, Switched: 80, Borrowed: 160, Discount: 180, Funding: 10},
		Sales: []SaleReport{{Name: "Hold", Money: Money{Margin: 10, Funding: 10}}},
	})
}

func TestAnOfferCountsInJustTheWeeksWhenItCutsThePrice(t *testing.T) {
	study := priceHold()
	study.Prices[3], study.Prices[4] = []int64{230, 220}, []int64{230, 220}
	expectFigures(t, study, figures{
		Split: Split{ExtraUnits: 40, Switching: 30, Stockpiling: 10},
		Money: Money{Takings: -160, Margin: -190, Gained: 320, Switched: 220, Borrowed: 80, Discount: 210},
	})
}

// README.md gives this limit: with some brand on offer every week, nothing shows as stockpiling.
func TestACutOfOneCoinCounts(t *testing.T) {
	study := priceHold()
	study.Promotion[1] = Offer{Product: birch, LastWeek: 4, Price: 219}
	expectEqual(t, mustCompare(t, study).Split, Split{ExtraUnits: 30, Switching: 30})
}
