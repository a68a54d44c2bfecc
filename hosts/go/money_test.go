package cupboard

import (
	"slices"
	"testing"
)

func TestBadCostsAndFunding(t *testing.T) {
	study := twoBrands(offer(birch, 1, 160, 40))
	study.Costs = []int64{120}
	expectError(t, study, "cupboard: the study needs one cost for each product")

	study.Costs = []int64{-1}
	expectError(t, study, "cupboard: Costs[0] is -1, but must be from 0 to 1000000000")

	study.Promotion[0].Funding = -1
	expectError(t, study, "cupboard: Promotion[0].Funding is -1, but must be from 0 to 1000000000")

	study.Costs = nil
	expectError(t, study, "cupboard: Promotion[0].Funding is -1, but must be from 0 to 1000000000")
}

func TestCostsAreTheLastPartThatHasToFit(t *testing.T) {
	study := twoBrands()
	study.Costs = []int64{120, 150, 180}
	expectError(t, study, "cupboard: the study needs one cost for each product")

	study.Households[0].OpeningStock = []Lot{{101, 1}}
	expectError(t, study, "cupboard: household 0 has more opening stock than its cupboard holds")
}

func TestOneFundedOffer(t *testing.T) {
	report := mustCompare(t, twoBrands(offer(birch, 1, 160, 40)))
	expectEqual(t, report.Split, threePackSplit)
	expectEqual(t, report.Money, Money{Takings: -120, Margin: -90, Gained: 210, Switched: 80, Borrowed: 160, Discount: 180, Funding: 120})
	expectEqual(t, report.Households[0].Money, report.Money)
	expectEqual(t, len(report.Sales), 0)
	expectWeeks(t, report.WeeksWithPromotion, []int64{200, 480, 0, 0, 200}, []int64{80, 150, 0, 0, 80})
	expectWeeks(t, report.WeeksWithoutPromotion, []int64{200, 200, 200, 200, 200}, []int64{80, 80, 80, 80, 80})
}

func TestOnlyOffersAtThePricePaidAreFunded(t *testing.T) {
	report := mustCompare(t, twoBrands(
		offer(birch, 1, 160, 40),
		offer(birch, 1, 160, 50),
		offer(birch, 1, 170, 90),
		offer(alder, 0, 200, 5),
		offer(alder, 4, 210, 30),
	))
	expectEqual(t, report.Split, threePackSplit)
	expectEqual(t, report.Money, Money{Takings: -120, Margin: -55, Gained: 210, Switched: 80, Borrowed: 160, Discount: 180, Funding: 155})
}

func TestAWeekThatTakesTooMuch(t *testing.T) {
	report := mustCompare(t, bigSpenders(9, 1))
	expectWeeks(t, report.WeeksWithPromotion, []int64{9e18}, []int64{9e18})
	expectWeeks(t, report.WeeksWithoutPromotion, []int64{9e18}, []int64{9e18})
	expectEqual(t, report.Money, Money{})
	for _, home := range report.Households {
		expectEqual(t, home.Money, Money{})
	}

	study := bigSpenders(10, 1)
	expectError(t, study, tooLarge)

	study.Costs = nil
	report = mustCompare(t, study)
	weeks := []WeekTotals{{Sold: []int64{10 * billion}, Used: 10 * billion}}
	expectEqual(t, report.WeeksWithPromotion, weeks)
	expectEqual(t, report.WeeksWithoutPromotion, weeks)
}

func TestAWeeksMarginMayBeTooLargeByItself(t *testing.T) {
	// The supplier doubles the margin.
	study := bigSpenders(5, 1)
	study.Promotion = []Offer{offer(0, 0, billion, billion)}
	expectError(t, study, tooLarge)

	// The shop gives its packs away.
	study = bigSpenders(10, 1)
	study.Prices, study.Costs = [][]int64{{0}}, []int64{billion}
	expectError(t, study, tooLarge)
}

func TestARunMayTakeMoreThanAnyFigureHolds(t *testing.T) {
	study := bigSpenders(9, 30)
	study.Promotion = []Offer{offer(0, 29, billion-1, 0)}
	expectEqual(t, mustCompare(t, study).Money, Money{Takings: -9 * billion, Margin: -9 * billion, Discount: 9 * billion})
}

// givenAway has big spenders who get their packs for nothing in every week, and buy no more for it.
func givenAway(households, weeks int, funding int64) Study {
	study := bigSpenders(households, weeks)
	study.Promotion = []Offer{{LastWeek: weeks - 1, Funding: funding}}
	return study
}

func TestMoneyThatAddsUpToTooMuch(t *testing.T) {
	expectEqual(t, mustCompare(t, givenAway(3, 3, 0)).Money, Money{Takings: -9e18, Margin: -9e18, Discount: 9e18})
	expectError(t, givenAway(1, 10, 0), tooLarge)
	expectError(t, givenAway(2, 5, 0), tooLarge)

	// The funding makes up for the discount, so the margin would fit.
	expectError(t, givenAway(2, 5, billion), tooLarge)
}

// winnersAndLosers has households that only buy when their product is on offer. Each week the shop
// earns 1e18 from each winner, half of it in funding, and loses as much on each loser.
func winnersAndLosers(each, weeks int) Study {
	const half = billion / 2
	study := bigSpenders(2*each, weeks)
	study.Products = []Product{{"Gold", 1, 50}, {"Silver", 1, 50}}
	study.Prices, study.Costs = slices.Repeat([][]int64{{half + 1, 2}}, weeks), []int64{0, billion}
	study.Promotion = []Offer{
		{Product: 0, LastWeek: weeks - 1, Price: half, Funding: half},
		{Product: 1, LastWeek: weeks - 1},
	}
	for at := range each {
		study.Households[at].Tastes = []Taste{{Worth: half}, {}}
		study.Households[each+at].Tastes = []Taste{{}, {Worth: 1}}
	}
	return study
}

func TestGainsAndLossesCancelInAnyOrder(t *testing.T) {
	study := winnersAndLosers(10, 1)
	want := Money{Takings: 5e18, Gained: -5e18 + 30*billion, Discount: 30 * billion, Funding: 5e18}
	expectEqual(t, mustCompare(t, study).Money, want)

	slices.Reverse(study.Households)
	expectEqual(t, mustCompare(t, study).Money, want)
}

func TestAHouseholdsMoneyMayBeTooLargeByItself(t *testing.T) {
	expectEqual(t, mustCompare(t, winnersAndLosers(1, 9)).Households[0].Money.Margin, 9e18)
	expectError(t, winnersAndLosers(1, 10), tooLarge)
}
