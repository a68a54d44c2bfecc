package cupboard_test

import (
	"fmt"
	"log"

	"cupboard"
)

// README.md has this example too.
func ExampleCompare() {
	report, err := cupboard.Compare(cupboard.Study{
		Products: []cupboard.Product{
			{Brand: "Store", PackUnits: 10, ShelfLifeWeeks: 3},
			{Brand: "Harbor", PackUnits: 20, ShelfLifeWeeks: 3},
		},
		Prices:    [][]int64{{200, 500}, {200, 500}, {200, 500}, {200, 500}, {200, 500}},
		Promotion: []cupboard.Offer{{Product: 1, FirstWeek: 1, LastWeek: 1, Price: 300}},
		Households: []cupboard.Household{{
			Seed: 1, CupboardUnits: 60, MinNeed: 10, MaxNeed: 10, ExtraUsePercent: 20,
			TripPercent: 100, CoverWeeks: 1, StockUpWeeks: 1, SalePercent: 10, LearningPercent: 20,
			Tastes: []cupboard.Taste{{Worth: 300, NormalPrice: 200}, {Worth: 650, NormalPrice: 500}},
		}},
	})
	if err != nil {
		log.Fatal(err)
	}
	fmt.Printf("%+v\n", report.Split)
	// Output: {ExtraUnits:40 Switching:10 Stockpiling:20 ExtraUse:6 Waste:4 StillStored:0}
}
