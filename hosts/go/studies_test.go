package cupboard

// These are the studies that several files' tests share. One that a single file needs stays there.

import "slices"

const (
	alder, birch = 0, 1 // The products of twoBrands.
	billion      = 1_000_000_000
)

// oneProduct has a household that needs 10 units a week, and sales of 30% in weeks 0 and 4.
func oneProduct() Study {
	return Study{
		Products:  []Product{{Brand: "Plain", PackUnits: 10, ShelfLifeWeeks: 50}},
		Prices:    slices.Repeat([][]int64{{100}}, 8),
		Promotion: []Offer{{Price: 70}, {FirstWeek: 4, LastWeek: 4, Price: 70}},
		Households: []Household{{
			CupboardUnits: 200, MinNeed: 10, MaxNeed: 10, TripPercent: 100, CoverWeeks: 1,
			Tastes: []Taste{{Worth: 300, NormalPrice: 100}},
		}},
	}
}

// threeHouseholds has three such households, and one sale of 30% from week 2 to week 4. None of its
// lists share memory, so a test can change any number by itself.
func threeHouseholds() Study {
	study := Study{
		Products:  oneProduct().Products,
		Promotion: []Offer{{FirstWeek: 2, LastWeek: 4, Price: 70}},
	}
	for range 8 {
		study.Prices = append(study.Prices, []int64{100})
	}
	for range 3 {
		study.Households = append(study.Households, oneProduct().Households[0])
	}
	return study
}

// twoBrands has five weeks of one household, which buys a pack of Alder each week if there's no
// promotion.
func twoBrands(promotion ...Offer) Study {
	return Study{
		Products:  []Product{{"Alder", 10, 50}, {"Birch", 10, 50}},
		Prices:    slices.Repeat([][]int64{{200, 220}}, 5),
		Promotion: promotion,
		Households: []Household{{
			CupboardUnits: 100, MinNeed: 10, MaxNeed: 10, TripPercent: 100,
			CoverWeeks: 1, StockUpWeeks: 1, SalePercent: 10,
			Tastes: []Taste{{300, 200}, {300, 220}},
		}},
		Costs: []int64{120, 150},
	}
}

// threePackSplit is the split when the household of twoBrands takes three packs in a week's sale of
// Birch. One replaces that week's Alder, and two replace later weeks'.
var threePackSplit = Split{ExtraUnits: 30, Switching: 10, Stockpiling: 20}

// steady is twoBrands, with a household that doesn't stock up of its own accord.
func steady(promotion ...Offer) Study {
	study := twoBrands(promotion...)
	study.Households[0].StockUpWeeks = 0
	return study
}

// patient has a household that learns when sales come, and will go without for two weeks.
func patient(weeks int, promotion ...Offer) Study {
	study := steady(promotion...)
	study.Prices = slices.Repeat(study.Prices[:1], weeks)
	home := &study.Households[0]
	home.LearningPercent, home.PatienceWeeks = 20, 2
	return study
}

// twoSales has Alder on offer in the week after Birch, while the household is still stocked up.
func twoSales(alderSale, birchSale string) Study {
	return twoBrands(named(alderSale, offer(alder, 2, 150, 10)), named(birchSale, offer(birch, 1, 160, 40)))
}

// bigSpenders has households that each buy a billion packs a week, at a billion coins a pack.
func bigSpenders(households, weeks int) Study {
	home := twoBrands().Households[0]
	home.CupboardUnits, home.MinNeed, home.MaxNeed = billion, billion, billion
	home.Tastes = []Taste{{billion, billion}}
	return Study{
		Products:   []Product{{"Gold", 1, 50}},
		Prices:     slices.Repeat([][]int64{{billion}}, weeks),
		Households: slices.Repeat([]Household{home}, households),
		Costs:      []int64{0},
	}
}

// oneSaleTooLarge has a funded offer that only applies once a cheaper sale is dropped.
func oneSaleTooLarge() Study {
	study := bigSpenders(1, 10)
	study.Promotion = []Offer{
		{LastWeek: 9, Price: billion - 2, Sale: "Cheaper"},
		{LastWeek: 9, Price: billion - 1, Funding: billion},
	}
	return study
}

// offer lasts for one week.
func offer(product, week int, price, funding int64) Offer {
	return Offer{Product: product, FirstWeek: week, LastWeek: week, Price: price, Funding: funding}
}

func named(sale string, offer Offer) Offer {
	offer.Sale = sale
	return offer
}

func atLeast(packs int64, offer Offer) Offer {
	offer.MinPacks = packs
	return offer
}
