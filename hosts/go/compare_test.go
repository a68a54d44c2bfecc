package cupboard

import (
	"math"
	"slices"
	"strings"
	"testing"
)

func TestWholeReport(t *testing.T) {
	// The household takes the pack of 47 that is on offer. It uses 15 in each of the next
	// two weeks, and the other 17 spoil. Then it goes back to its usual pack.
	report := mustCompare(t, Study{
		Products:  []Product{{"Plain", 12, 50}, {"Fancy", 47, 2}},
		Prices:    slices.Repeat([][]int64{{100, 400}}, 4),
		Promotion: []Offer{{Product: 1, FirstWeek: 1, LastWeek: 1, Price: 200}},
		Households: []Household{{
			CupboardUnits: 60, OpeningStock: []Lot{{Units: 3, WeeksLeft: 2}},
			MinNeed: 10, MaxNeed: 10, ExtraUsePercent: 50, TripPercent: 100, CoverWeeks: 1,
			Tastes: []Taste{{Worth: 150, NormalPrice: 101}, {Worth: 500, NormalPrice: 402}},
		}},
	})

	split := Split{ExtraUnits: 47, Switching: 12, Stockpiling: 12, ExtraUse: 6, Waste: 17}
	outlooks := []Outlook{{NormalPrice: 101}, {NormalPrice: 402}}
	expectEqual(t, report, Report{
		Split: split,
		Households: []HouseholdReport{{
			Split:            split,
			WithPromotion:    Outcome{Ledger{OpeningStock: 3, Bought: 71, Used: 57, Wasted: 17}, outlooks},
			WithoutPromotion: Outcome{Ledger{OpeningStock: 3, Bought: 48, Used: 51}, outlooks},
		}},
		WeeksWithPromotion: []WeekTotals{
			{Sold: []int64{12, 0}, Used: 15},
			{Sold: []int64{0, 47}, Used: 15, Stock: 32},
			{Sold: []int64{0, 0}, Used: 15, Wasted: 17},
			{Sold: []int64{12, 0}, Used: 12},
		},
		WeeksWithoutPromotion: []WeekTotals{
			{Sold: []int64{12, 0}, Used: 15},
			{Sold: []int64{12, 0}, Used: 12},
			{Sold: []int64{12, 0}, Used: 12},
			{Sold: []int64{12, 0}, Used: 12},
		},
	})
}

func TestEachHabitReachesTheLibrary(t *testing.T) {
	for name, test := range map[string]struct {
		change func(*Household)
		sold   []int64
	}{
		"none":          {func(h *Household) {}, []int64{10, 10, 10, 10, 10, 10, 10, 10}},
		"stays home":    {func(h *Household) { h.TripPercent = 0 }, []int64{0, 0, 0, 0, 0, 0, 0, 0}},
		"more cover":    {func(h *Household) { h.CoverWeeks = 3 }, []int64{30, 10, 10, 10, 10, 10, 10, 10}},
		"stocks up":     {func(h *Household) { h.StockUpWeeks = 1 }, []int64{40, 0, 0, 0, 40, 0, 0, 0}},
		"little room":   {func(h *Household) { h.StockUpWeeks, h.CupboardUnits = 1, 25 }, []int64{20, 0, 10, 10, 20, 0, 10, 10}},
		"old stock":     {func(h *Household) { h.OpeningStock = []Lot{{50, 2}} }, []int64{0, 0, 10, 10, 10, 10, 10, 10}},
		"only on sale":  {func(h *Household) { h.Tastes[0].Worth = 99 }, []int64{10, 0, 0, 0, 10, 0, 0, 0}},
		"waits":         {func(h *Household) { h.LearningPercent, h.PatienceWeeks = 1, 2 }, []int64{10, 10, 10, 10, 10, 10, 0, 0}},
		"sees no sales": {func(h *Household) { h.LearningPercent, h.PatienceWeeks, h.SalePercent = 1, 2, 31 }, []int64{10, 10, 10, 10, 10, 10, 10, 10}},
	} {
		t.Run(name, func(t *testing.T) {
			study := oneProduct()
			test.change(&study.Households[0])
			var sold []int64
			for _, week := range mustCompare(t, study).WeeksWithPromotion {
				sold = append(sold, week.Sold[0])
			}
			expectEqual(t, sold, test.sold)
		})
	}
}

// onlyOnSale has three households that each buy and use one pack in each week of the sale, and
// otherwise go without.
func onlyOnSale() Study {
	study := threeHouseholds()
	for _, h := range study.Households {
		h.Tastes[0].Worth = 99
	}
	return study
}

func onlyOnSaleReport(pack int64) Report {
	outlooks := []Outlook{{NormalPrice: 100}}
	home := HouseholdReport{
		Split:            Split{ExtraUnits: 3 * pack, ExtraUse: 3 * pack},
		WithPromotion:    Outcome{Ledger{Bought: 3 * pack, Used: 3 * pack}, outlooks},
		WithoutPromotion: Outcome{Ledger{}, outlooks},
	}
	quiet, sale := WeekTotals{Sold: []int64{0}}, WeekTotals{Sold: []int64{3 * pack}, Used: 3 * pack}
	return Report{
		Split:                 Split{ExtraUnits: 9 * pack, ExtraUse: 9 * pack},
		Households:            []HouseholdReport{home, home, home},
		WeeksWithPromotion:    []WeekTotals{quiet, quiet, sale, sale, sale, quiet, quiet, quiet},
		WeeksWithoutPromotion: slices.Repeat([]WeekTotals{quiet}, 8),
	}
}

func TestOfferRunsFromFirstWeekToLast(t *testing.T) {
	expectEqual(t, mustCompare(t, onlyOnSale()), onlyOnSaleReport(10))
}

func TestLargeAmountsAreExact(t *testing.T) {
	study := onlyOnSale()
	study.Products[0].PackUnits = billion
	for at := range study.Households {
		h := &study.Households[at]
		h.CupboardUnits, h.MinNeed, h.MaxNeed = billion, billion, billion
	}
	expectEqual(t, mustCompare(t, study), onlyOnSaleReport(billion))
}

// A test can't name C's types, so these two take them from the code that can.
func emptyInput[From, To any](func(From) To) (input From) { return input }

func makeOneItem[Item any, Size ~uint32 | ~uint64](data **Item, size *Size) *Item {
	*data, *size = new(Item), 1
	return *data
}

// No study makes every amount large, so this copies a report that's made by hand.
func TestEveryAmountIsCopiedExactly(t *testing.T) {
	const big = 1 << 62 // Neither 32 bits nor a float can hold big+1.

	c := emptyInput(reportFromC)
	split := &c.split
	split.extra_units, split.switching, split.stockpiling = big+1, -big-2, big+3
	split.extra_use, split.waste, split.still_stored = -big-4, big+5, -big-6
	money := &c.money
	money.takings, money.margin, money.gained, money.switched = big+19, -big-20, big+21, -big-22
	money.borrowed, money.discount, money.funding = big+23, -big-24, big+25

	home := makeOneItem(&c.households.data, &c.households.size)
	ledger, outlooks := &home.with_promotion.ledger, &home.with_promotion.outlooks
	ledger.opening_stock, ledger.bought, ledger.used = big+7, big+8, big+9
	ledger.wasted, ledger.closing_stock = big+10, big+11
	outlook := makeOneItem(&outlooks.data, &outlooks.size)
	outlook.normal_price = big + 12
	outlook.next_sale_week.is_some, outlook.next_sale_week.value = true, math.MaxInt
	home.split, home.money, home.without_promotion = c.split, c.money, home.with_promotion

	week := makeOneItem(&c.weeks_with_promotion.data, &c.weeks_with_promotion.size)
	*makeOneItem(&week.sold.data, &week.sold.size) = big + 13
	week.used, week.wasted, week.stock = big+14, big+15, big+16
	week.takings, week.margin = big+17, -big-18
	c.weeks_without_promotion = c.weeks_with_promotion

	sale := makeOneItem(&c.sales.data, &c.sales.size)
	sale.split, sale.money = c.split, c.money

	wantSplit := Split{big + 1, -big - 2, big + 3, -big - 4, big + 5, -big - 6}
	wantMoney := Money{big + 19, -big - 20, big + 21, -big - 22, big + 23, -big - 24, big + 25}
	wantOutcome := Outcome{
		Ledger{big + 7, big + 8, big + 9, big + 10, big + 11},
		[]Outlook{{big + 12, true, math.MaxInt}},
	}
	wantWeeks := []WeekTotals{{[]int64{big + 13}, big + 14, big + 15, big + 16, big + 17, -big - 18}}
	expectEqual(t, reportFromC(c), Report{
		Split:                 wantSplit,
		Money:                 wantMoney,
		Households:            []HouseholdReport{{wantSplit, wantMoney, wantOutcome, wantOutcome}},
		WeeksWithPromotion:    wantWeeks,
		WeeksWithoutPromotion: wantWeeks,
		Sales:                 []SaleReport{{"", wantSplit, wantMoney}},
	})
}

func TestOutlooksAndStockLeftOver(t *testing.T) {
	study := oneProduct()
	study.Prices = study.Prices[:5]
	study.Households[0].LearningPercent, study.Households[0].StockUpWeeks = 100, 1
	report := mustCompare(t, study)
	expectEqual(t, report.Split, Split{ExtraUnits: 60, Stockpiling: 60, StillStored: 30})
	expectEqual(t, report.Households[0].WithPromotion, Outcome{
		Ledger:   Ledger{Bought: 80, Used: 50, ClosingStock: 30},
		Outlooks: []Outlook{{NormalPrice: 70, ExpectsSale: true, NextSaleWeek: 8}},
	})
}

func TestBadStudiesAreRefused(t *testing.T) {
	for message, spoil := range map[string]func(*Study){
		"week 2 needs one price":       func(s *Study) { s.Prices[2] = nil },
		"offer 1 is for a product":     func(s *Study) { s.Promotion[1].Product = 1 },
		"offer 0 ends before":          func(s *Study) { s.Promotion[0].LastWeek = 8 },
		"household 0 needs one taste":  func(s *Study) { s.Households[0].Tastes = nil },
		"household 0 has a minimum":    func(s *Study) { s.Households[0].MinNeed = 11 },
		"household 0 has more opening": func(s *Study) { s.Households[0].OpeningStock = []Lot{{201, 1}} },
		"PackUnits is 0,":              func(s *Study) { s.Products[0].PackUnits = 0 },
		"ShelfLifeWeeks is 0,":         func(s *Study) { s.Products[0].ShelfLifeWeeks = 0 },
		"Prices[7][0] is -1,":          func(s *Study) { s.Prices[7] = []int64{-1} },
		"FirstWeek is -1,":             func(s *Study) { s.Promotion[0].FirstWeek = -1 },
		"MaxNeed is 1000000001,":       func(s *Study) { s.Households[0].MaxNeed = 1_000_000_001 },
		"TripPercent is 101,":          func(s *Study) { s.Households[0].TripPercent = 101 },
		"product 0 has a brand":        func(s *Study) { s.Products[0].Brand = "caf\xe9" },
	} {
		study := oneProduct()
		spoil(&study)
		if _, err := Compare(study); err == nil || !strings.Contains(err.Error(), message) {
			t.Errorf("got %v, want an error with %q", err, message)
		}
	}
}

func TestOfferForAnUnknownProduct(t *testing.T) {
	for _, product := range []int{math.MinInt, -1, 1, math.MaxInt} {
		study := threeHouseholds()
		study.Promotion[0].Product = product
		expectError(t, study, "cupboard: offer 0 is for a product that isn't in the study")

		// It takes its turn among the parts that don't fit.
		study.Prices[7] = nil
		expectError(t, study, "cupboard: week 7 needs one price for each product")
	}
}

func TestEmptyStudy(t *testing.T) {
	expectEqual(t, mustCompare(t, Study{}).Split, Split{})
}

// The proofs end where the report is copied into Go, so this looks at a large one from that side.
func TestLargeReportAddsUp(t *testing.T) {
	study := Study{
		Products: []Product{{"Plain", 12, 6}, {"Fancy", 30, 2}},
		Prices:   slices.Repeat([][]int64{{100, 300}}, 104),
	}
	for week := 5; week < len(study.Prices); week += 7 {
		product := week % 2
		price := study.Prices[week][product] * 6 / 10
		study.Promotion = append(study.Promotion, Offer{Product: product, FirstWeek: week, LastWeek: week, Price: price})
	}
	for i := range int64(100_000) {
		study.Households = append(study.Households, Household{
			Seed: i, CupboardUnits: 90, OpeningStock: []Lot{{i % 41, 5}, {i % 7, 1}},
			MinNeed: 4, MaxNeed: 12, ExtraUsePercent: 30, TripPercent: 70, CoverWeeks: 2,
			StockUpWeeks: i % 3, SalePercent: 10, PatienceWeeks: i % 2, LearningPercent: 20,
			Tastes: []Taste{{150, 100}, {300 + i%200, 300}},
		})
	}
	report := mustCompare(t, study)
	expectEqual(t, len(report.Households), len(study.Households))

	var split Split
	var with, without Ledger
	for i, home := range report.Households {
		opening := study.Households[i].OpeningStock
		for _, l := range []Ledger{home.WithPromotion.Ledger, home.WithoutPromotion.Ledger} {
			if l.OpeningStock != opening[0].Units+opening[1].Units ||
				l.OpeningStock+l.Bought != l.Used+l.Wasted+l.ClosingStock {
				t.Fatalf("household %d opened with %v, and its ledger is %+v", i, opening, l)
			}
		}
		split = addSplits(split, home.Split)
		with = addFlows(with, home.WithPromotion.Ledger)
		without = addFlows(without, home.WithoutPromotion.Ledger)
	}
	expectEqual(t, report.Split, split)
	expectEqual(t, flowsOf(report.WeeksWithPromotion), with)
	expectEqual(t, flowsOf(report.WeeksWithoutPromotion), without)
	expectEqual(t, split.ExtraUnits, split.Switching+split.Stockpiling+split.ExtraUse+split.Waste)
	if slices.Contains([]int64{split.Switching, split.Stockpiling, split.ExtraUse, split.Waste, split.StillStored}, 0) {
		t.Errorf("the study is too quiet to try every figure: %+v", split)
	}
}

func addSplits(a, b Split) Split {
	return Split{
		ExtraUnits:  a.ExtraUnits + b.ExtraUnits,
		Switching:   a.Switching + b.Switching,
		Stockpiling: a.Stockpiling + b.Stockpiling,
		ExtraUse:    a.ExtraUse + b.ExtraUse,
		Waste:       a.Waste + b.Waste,
		StillStored: a.StillStored + b.StillStored,
	}
}

// addFlows adds up all but the opening stock, which the weekly totals don't show.
func addFlows(a, b Ledger) Ledger {
	return Ledger{
		Bought:       a.Bought + b.Bought,
		Used:         a.Used + b.Used,
		Wasted:       a.Wasted + b.Wasted,
		ClosingStock: a.ClosingStock + b.ClosingStock,
	}
}

func flowsOf(weeks []WeekTotals) (flows Ledger) {
	for _, week := range weeks {
		for _, units := range week.Sold {
			flows.Bought += units
		}
		flows.Used += week.Used
		flows.Wasted += week.Wasted
		flows.ClosingStock = week.Stock
	}
	return flows
}
