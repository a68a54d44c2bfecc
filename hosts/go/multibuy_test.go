package cupboard

import "testing"

// multiBuy has Birch at 160 in week 1, and a household that doesn't stock up of its own accord.
func multiBuy(minPacks int64) Study {
	return steady(atLeast(minPacks, offer(birch, 1, 160, 40)))
}

func TestBadMinPacksComesAfterBadFunding(t *testing.T) {
	study := multiBuy(-1)
	expectError(t, study, "cupboard: Promotion[0].MinPacks is -1, but must be from 0 to 1000000000")

	study.Promotion[0].Funding = -1
	expectError(t, study, "cupboard: Promotion[0].Funding is -1, but must be from 0 to 1000000000")
}

var (
	onePackSplit   = Split{ExtraUnits: 10, Switching: 10}
	onePackMoney   = Money{-40, -30, 70, 80, 0, 60, 40}
	threePackMoney = Money{-120, -90, 210, 80, 160, 180, 120}
)

func TestAHouseholdThatWantsOnePackTakesTheMinimum(t *testing.T) {
	expectPacks(t, multiBuy(3), birch, 0, 3, 0, 0, 0)
	expectPacks(t, multiBuy(3), alder, 1, 0, 0, 0, 1)
	expectSales(t, multiBuy(3), threePackSplit, threePackMoney)
}

func TestZeroAndOneMeanNoMinimum(t *testing.T) {
	for minPacks := range int64(2) {
		expectPacks(t, multiBuy(minPacks), birch, 0, 1, 0, 0, 0)
		expectSales(t, multiBuy(minPacks), onePackSplit, onePackMoney)
	}
}

func TestAHouseholdThatWantsThreePacks(t *testing.T) {
	study := multiBuy(2)
	study.Households[0].StockUpWeeks = 1
	expectPacks(t, study, birch, 0, 3, 0, 0, 0)
	expectSales(t, study, threePackSplit, threePackMoney)

	study.Promotion[0].MinPacks = 4
	expectPacks(t, study, birch, 0, 4, 0, 0, 0)
	expectSales(t, study, Split{ExtraUnits: 40, Switching: 10, Stockpiling: 30}, Money{-160, -120, 280, 80, 240, 240, 160})
}

func TestSomeOfAMultiBuyMaySpoil(t *testing.T) {
	study := multiBuy(3)
	study.Products[birch].ShelfLifeWeeks = 2
	expectPacks(t, study, birch, 0, 3, 0, 0, 0)
	expectSales(t, study, Split{ExtraUnits: 30, Switching: 10, Stockpiling: 10, Waste: 10}, Money{80, -10, 210, 80, 80, 180, 120})
}

func TestAHouseholdThatWantsNoneBuysNone(t *testing.T) {
	study := multiBuy(3)
	study.Promotion[0].LastWeek = 3
	expectPacks(t, study, birch, 0, 3, 0, 0, 0)
	expectPacks(t, study, alder, 1, 0, 0, 0, 1)
	expectSales(t, study, Split{ExtraUnits: 30, Switching: 30}, Money{-120, -90, 210, 240, 0, 180, 120})
}

func TestTheLowestPriceBringsTheSmallestOfItsMinimums(t *testing.T) {
	study := multiBuy(3)
	study.Promotion = append(study.Promotion, offer(birch, 1, 170, 0))
	expectSales(t, study, threePackSplit, threePackMoney)

	study.Promotion[1].Price = 160
	expectSales(t, study, onePackSplit, onePackMoney)
}

func TestAnOfferAtTheRegularPriceSetsNoMinimum(t *testing.T) {
	study := multiBuy(3)
	study.Promotion = []Offer{atLeast(3, offer(alder, 1, 200, 0))}
	expectPacks(t, study, alder, 1, 1, 1, 1, 1)
	expectSales(t, study, Split{}, Money{})
}

func TestDroppingASaleDropsOnlyItsOwnMinimums(t *testing.T) {
	study := multiBuy(3)
	study.Promotion = []Offer{named("Trio", study.Promotion[0]), named("Pair", atLeast(2, offer(birch, 1, 160, 0)))}
	expectSales(t, study, Split{ExtraUnits: 20, Switching: 10, Stockpiling: 10}, Money{-80, -60, 140, 80, 80, 120, 80},
		SaleReport{"Trio", Split{}, Money{0, 80, 0, 0, 0, 0, 80}},
		SaleReport{"Pair", Split{ExtraUnits: -10, Stockpiling: -10}, Money{40, 30, -10, 0, -80, 0, -40}},
	)
}

func TestAMinimumThatDoesNotFitIsPassedOver(t *testing.T) {
	expectPacks(t, multiBuy(10), birch, 0, 10, 0, 0, 0)
	for _, minPacks := range []int64{11, billion} {
		expectPacks(t, multiBuy(minPacks), alder, 1, 1, 1, 1, 1)
		expectSales(t, multiBuy(minPacks), Split{}, Money{})
	}

	// That goes for its usual brand too, which has no other price that week.
	study := multiBuy(11)
	study.Promotion[0].Product = alder
	expectPacks(t, study, alder, 1, 0, 1, 1, 1)
	expectPacks(t, study, birch, 0, 1, 0, 0, 0)
}

func TestTheLargestMinimum(t *testing.T) {
	study := bigSpenders(1, 1)
	study.Households[0].MinNeed, study.Households[0].MaxNeed = 1, 1
	study.Promotion = []Offer{{Price: billion - 1, MinPacks: billion}}
	expectPacks(t, study, 0, billion)

	study.Products[0].PackUnits = billion
	expectPacks(t, study, 0, 0)
}
