package cupboard_test

import (
	"fmt"
	"log"

	"cupboard"
)

// README.md has this example too.
func ExampleCompare() {
	report, err := cupboard.Compare(cupboard.Study{
		Products: []cupboard.Product{
			{Brand: "Store", PackUnits: 10, ShelfLifeWeeks: 3},
			{Brand: "Harbor", PackUnits: 20, ShelfLifeWeeks: 3},
		},
		Prices:    [][]int64{{200, 500}, {200, 500}, {200, 500}, {200, 500}, {200, 500}},
		Promotion: []cupboard.Offer{{Product: 1, FirstWeek: 1, LastWeek: 1, Price: 300}},
		Households: []cupboard.Household{{
			Seed: 1, CupboardUnits: 60, MinNeed: 10, MaxNeed: 10, ExtraUsePercent: 20,
			TripPercent: 100, CoverWeeks: 1, StockUpWeeks: 1, SalePercent: 10, LearningPercent: 20,
			Tastes: []cupboard.Taste{{Worth: 300, NormalPrice: 200}, {Worth: 650, NormalPrice: 500}},
		}},
	})
	if err != nil {
		log.Fatal(err)
	}
	fmt.Printf("%+v\n", report.Split)
	// Output: {ExtraUnits:40 Switching:10 Stockpiling:20 ExtraUse:6 Waste:4 StillStored:0}
}

// README.md has this example too.
func ExampleCompare_money() {
	report, err := cupboard.Compare(cupboard.Study{
		Products: []cupboard.Product{
			{Brand: "Alder", PackUnits: 10, ShelfLifeWeeks: 50},
			{Brand: "Birch", PackUnits: 10, ShelfLifeWeeks: 50},
		},
		Prices: [][]int64{{200, 220}, {200, 220}, {200, 220}, {200, 220}, {200, 220}},
		Promotion: []cupboard.Offer{
			{Product: 1, FirstWeek: 1, LastWeek: 1, Price: 160, Funding: 40, Sale: "Easter"},
			{Product: 0, FirstWeek: 2, LastWeek: 2, Price: 150, Funding: 10, Sale: "Spring"},
		},
		Households: []cupboard.Household{{
			CupboardUnits: 100, MinNeed: 10, MaxNeed: 10,
			TripPercent: 100, CoverWeeks: 1, StockUpWeeks: 1, SalePercent: 10,
			Tastes: []cupboard.Taste{{Worth: 300, NormalPrice: 200}, {Worth: 300, NormalPrice: 220}},
		}},
		Costs: []int64{120, 150},
	})
	if err != nil {
		log.Fatal(err)
	}
	fmt.Printf("%+v\n", report.Money)
	for _, sale := range report.Sales {
		fmt.Println(sale.Name, sale.Split.ExtraUnits, sale.Money.Margin)
	}
	// Output:
	// {Takings:-170 Margin:-130 Gained:210 Switched:80 Borrowed:160 Discount:230 Funding:130}
	// Easter 30 -10
	// Spring 10 -40
}

// README.md has this example too.
func ExampleCompare_multiBuy() {
	report, err := cupboard.Compare(cupboard.Study{
		Products: []cupboard.Product{
			{Brand: "Alder", PackUnits: 10, ShelfLifeWeeks: 50},
			{Brand: "Birch", PackUnits: 10, ShelfLifeWeeks: 2},
		},
		Prices:    [][]int64{{200, 220}, {200, 220}, {200, 220}, {200, 220}, {200, 220}},
		Promotion: []cupboard.Offer{{Product: 1, FirstWeek: 1, LastWeek: 1, Price: 160, MinPacks: 3}},
		Households: []cupboard.Household{{
			CupboardUnits: 100, MinNeed: 10, MaxNeed: 10, TripPercent: 100, CoverWeeks: 1, SalePercent: 10,
			Tastes: []cupboard.Taste{{Worth: 300, NormalPrice: 200}, {Worth: 300, NormalPrice: 220}},
		}},
	})
	if err != nil {
		log.Fatal(err)
	}
	fmt.Printf("%+v\n", report.Split)
	// Output: {ExtraUnits:30 Switching:10 Stockpiling:10 ExtraUse:0 Waste:10 StillStored:0}
}
