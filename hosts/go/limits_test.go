package cupboard

// These pin down answers that follow the rules, but could surprise a pricing team.

import "testing"

func TestAnOfferThatNobodyHasRoomForStillPromotesItsBrand(t *testing.T) {
	study := steady(Offer{Product: alder, FirstWeek: 1, LastWeek: 3, Price: 160, MinPacks: 3})
	study.Households[0].CupboardUnits = 20
	expectPacks(t, study, birch, 0, 1, 1, 1, 0)
	expectFigures(t, study, figures{
		Split: Split{ExtraUnits: -30, Switching: -30},
		Money: Money{Takings: 60, Margin: -30, Gained: -240, Switched: -210},
	})
}

func TestAMultiBuyThatDoesNotFitHidesAPlainOffer(t *testing.T) {
	study := steady(named("Plain", offer(birch, 1, 170, 0)), named("Trio", atLeast(3, offer(birch, 1, 160, 0))))
	study.Households[0].CupboardUnits = 20
	expectFigures(t, study, figures{
		Sales: []SaleReport{
			{Name: "Plain"},
			{
				Name:  "Trio",
				Split: Split{ExtraUnits: -10, Switching: -10},
				Money: Money{Takings: 30, Margin: 60, Gained: -20, Switched: -80},
			},
		},
	})
}

func TestFundingGoesByThePricePaid(t *testing.T) {
	study := steady(Offer{Product: alder, LastWeek: 4, Price: 200, Funding: 40, MinPacks: 10})
	expectPacks(t, study, alder, 1, 1, 1, 1, 1)
	expectFigures(t, study, figures{Money: Money{Margin: 200, Funding: 200}})
}

func TestStockThatIsLeftHasNoValue(t *testing.T) {
	expectFigures(t, steady(atLeast(3, offer(birch, 4, 160, 40))), figures{
		Split: Split{ExtraUnits: 30, Switching: 10, Stockpiling: 20, StillStored: 20},
		Money: Money{Takings: 280, Margin: 70, Gained: 210, Switched: 80, Discount: 180, Funding: 120},
	})
}

func TestASaleCanHaveAStillStoredWhenTheWholeHasNone(t *testing.T) {
	study := steady(
		named("Early", atLeast(4, offer(birch, 1, 160, 0))),
		named("Late", atLeast(4, offer(birch, 3, 160, 0))),
	)
	expectFigures(t, study, figures{
		Split: Split{ExtraUnits: 40, Switching: 20, Stockpiling: 20},
		Money: Money{Takings: -160, Margin: -280, Gained: 280, Switched: 160, Borrowed: 160, Discount: 240},
		Sales: []SaleReport{
			{
				Name:  "Early",
				Split: Split{ExtraUnits: 40, Switching: 10, Stockpiling: 30, StillStored: -20},
				Money: Money{Takings: -400, Margin: -160, Gained: 280, Switched: 80, Borrowed: 120, Discount: 240},
			},
			{Name: "Late"},
		},
	})
}

func TestAHighNormalPriceMakesTheFirstWeekLookLikeASale(t *testing.T) {
	study := patient(12, offer(alder, 4, 150, 0))
	study.Households[0].Tastes[alder].NormalPrice = 230
	report := mustCompare(t, study)
	expectShortWeeks(t, report.WeeksWithPromotion, 6, 7)
	expectShortWeeks(t, report.WeeksWithoutPromotion)
	expectFigures(t, study, figures{
		Split: Split{Stockpiling: 20, ExtraUse: -20},
		Money: Money{Takings: -450, Margin: -210, Borrowed: 160, Discount: 50},
	})
}

func TestHouseholdsLearnFromSalesInTheRegularCalendar(t *testing.T) {
	study := patient(12)
	study.Prices[1], study.Prices[5] = []int64{150, 220}, []int64{150, 220}
	report := mustCompare(t, study)
	expectShortWeeks(t, report.WeeksWithPromotion, 7, 8)
	expectShortWeeks(t, report.WeeksWithoutPromotion, 7, 8)
	expectFigures(t, study, figures{})
}
