package cupboard

import "testing"

// multiBuy has Birch at 160 in week 1, and a household that doesn't stock up of its own accord.
func multiBuy(minPacks int64) Study {
	return steady(atLeast(minPacks, offer(birch, 1, 160, 40)))
}

func TestBadMinPacksComesAfterBadFunding(t *testing.T) {
	study := multiBuy(-1)
	expectError(t, study, "cupboard: Promotion[0].MinPacks is -1, but must be from 0 to 1000000000")

	study.Promotion[0].Funding = -1
	expectError(t, study, "cupboard: Promotion[0].Funding is -1, but must be from 0 to 1000000000")
}

var (
	onePackSplit   = Split{ExtraUnits: 10, Switching: 10}
	onePackMoney   = Money{Takings: -40, Margin: -30, Gained: 70, Switched: 80, Discount: 60, Funding: 40}
	threePackMoney = Money{Takings: -120, Margin: -90, Gained: 210, Switched: 80, Borrowed: 160, Discount: 180, Funding: 120}
)

func TestAHouseholdThatWantsOnePackTakesTheMinimum(t *testing.T) {
	expectPacks(t, multiBuy(3), birch, 0, 3, 0, 0, 0)
	expectPacks(t, multiBuy(3), alder, 1, 0, 0, 0, 1)
	expectFigures(t, multiBuy(3), figures{Split: threePackSplit, Money: threePackMoney})
}

func TestZeroAndOneMeanNoMinimum(t *testing.T) {
	for minPacks := range int64(2) {
		expectPacks(t, multiBuy(minPacks), birch, 0, 1, 0, 0, 0)
		expectFigures(t, multiBuy(minPacks), figures{Split: onePackSplit, Money: onePackMoney})
	}
}

func TestAHouseholdThatWantsThreePacks(t *testing.T) {
	study := multiBuy(2)
	study.Households[0].StockUpWeeks = 1
	expectPacks(t, study, birch, 0, 3, 0, 0, 0)
	expectFigures(t, study, figures{Split: threePackSplit, Money: threePackMoney})

	study.Promotion[0].MinPacks = 4
	expectPacks(t, study, birch, 0, 4, 0, 0, 0)
	expectFigures(t, study, figures{
		Split: Split{ExtraUnits: 40, Switching: 10, Stockpiling: 30},
		Money: Money{Takings: -160, Margin: -120, Gained: 280, Switched: 80, Borrowed: 240, Discount: 240, Funding: 160},
	})
}

func TestSomeOfAMultiBuyMaySpoil(t *testing.T) {
	study := multiBuy(3)
	study.Products[birch].ShelfLifeWeeks = 2
	expectPacks(t, study, birch, 0, 3, 0, 0, 0)
	expectFigures(t, study, figures{
		Split: Split{ExtraUnits: 30, Switching: 10, Stockpiling: 10, Waste: 10},
		Money: Money{Takings: 80, Margin: -10, Gained: 210, Switched: 80, Borrowed: 80, Discount: 180, Funding: 120},
	})
}

func TestAHouseholdThatWantsNoneBuysNone(t *testing.T) {
	study := multiBuy(3)
	study.Promotion[0].LastWeek = 3
	expectPacks(t, study, birch, 0, 3, 0, 0, 0)
	expectPacks(t, study, alder, 1, 0, 0, 0, 1)
	expectFigures(t, study, figures{
		Split: Split{ExtraUnits: 30, Switching: 30},
		Money: Money{Takings: -120, Margin: -90, Gained: 210, Switched: 240, Discount: 180, Funding: 120},
	})
}

func TestTheLowestPriceBringsTheSmallestOfItsMinimums(t *testing.T) {
	study := multiBuy(3)
	study.Promotion = append(study.Promotion, offer(birch, 1, 170, 0))
	expectFigures(t, study, figures{Split: threePackSplit, Money: threePackMoney})

	study.Promotion[1].Price = 160
	expectFigures(t, study, figures{Split: onePackSplit, Money: onePackMoney})
}

func TestAnOfferAtTheRegularPriceSetsNoMinimum(t *testing.T) {
	study := multiBuy(3)
	study.Promotion = []Offer{atLeast(3, offer(alder, 1, 200, 0))}
	expectPacks(t, study, alder, 1, 1, 1, 1, 1)
	expectFigures(t, study, figures{})
}

func TestDroppingASaleDropsOnlyItsOwnMinimums(t *testing.T) {
	study := multiBuy(3)
	study.Promotion = []Offer{named("Trio", study.Promotion[0]), named("Pair", atLeast(2, offer(birch, 1, 160, 0)))}
	expectFigures(t, study, figures{
		Split: Split{ExtraUnits: 20, Switching: 10, Stockpiling: 10},
		Money: Money{Takings: -80, Margin: -60, Gained: 140, Switched: 80, Borrowed: 80, Discount: 120, Funding: 80},
		Sales: []SaleReport{
			{Name: "Trio", Money: Money{Margin: 80, Funding: 80}},
			{
				Name:  "Pair",
				Split: Split{ExtraUnits: -10, Stockpiling: -10},
				Money: Money{Takings: 40, Margin: 30, Gained: -10, Borrowed: -80, Funding: -40},
			},
		},
	})
}

func TestAMinimumThatDoesNotFitIsPassedOver(t *testing.T) {
	expectPacks(t, multiBuy(10), birch, 0, 10, 0, 0, 0)
	for _, minPacks := range []int64{11, billion} {
		expectPacks(t, multiBuy(minPacks), alder, 1, 1, 1, 1, 1)
		expectFigures(t, multiBuy(minPacks), figures{})
	}

	// That goes for its usual brand too, which has no other price that week.
	study := multiBuy(11)
	study.Promotion[0].Product = alder
	expectPacks(t, study, alder, 1, 0, 1, 1, 1)
	expectPacks(t, study, birch, 0, 1, 0, 0, 0)
}

func TestTheLargestMinimum(t *testing.T) {
	study := bigSpenders(1, 1)
	study.Households[0].MinNeed, study.Households[0].MaxNeed = 1, 1
	study.Promotion = []Offer{{Price: billion - 1, MinPacks: billion}}
	expectPacks(t, study, 0, billion)

	study.Products[0].PackUnits = billion
	expectPacks(t, study, 0, 0)
}
