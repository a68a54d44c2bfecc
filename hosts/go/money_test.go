package cupboard

import (
	"slices"
	"testing"
)

const alder, birch = 0, 1

// twoBrands has five weeks of one household, which buys a pack of Alder each week if there's no
// promotion.
func twoBrands(promotion ...Offer) Study {
	return Study{
		Products:  []Product{{"Alder", 10, 50}, {"Birch", 10, 50}},
		Prices:    slices.Repeat([][]int64{{200, 220}}, 5),
		Promotion: promotion,
		Households: []Household{{
			CupboardUnits: 100, MinNeed: 10, MaxNeed: 10, TripPercent: 100,
			CoverWeeks: 1, StockUpWeeks: 1, SalePercent: 10,
			Tastes: []Taste{{300, 200}, {300, 220}},
		}},
		Costs: []int64{120, 150},
	}
}

func offer(product, week int, price, funding int64) Offer {
	return Offer{Product: product, FirstWeek: week, LastWeek: week, Price: price, Funding: funding}
}

func TestBadCostsAndFunding(t *testing.T) {
	study := twoBrands(offer(birch, 1, 160, 40))
	study.Costs = []int64{120}
	expectError(t, study, "cupboard: the study needs one cost for each product")

	study.Costs = []int64{-1}
	expectError(t, study, "cupboard: Costs[0] is -1, but must be from 0 to 1000000000")

	study.Promotion[0].Funding = -1
	expectError(t, study, "cupboard: Promotion[0].Funding is -1, but must be from 0 to 1000000000")

	study.Costs = nil
	expectError(t, study, "cupboard: Promotion[0].Funding is -1, but must be from 0 to 1000000000")
}

func TestCostsAreTheLastPartThatHasToFit(t *testing.T) {
	study := twoBrands()
	study.Costs = []int64{120, 150, 180}
	expectError(t, study, "cupboard: the study needs one cost for each product")

	study.Households[0].OpeningStock = []Lot{{101, 1}}
	expectError(t, study, "cupboard: household 0 has more opening stock than its cupboard holds")
}
