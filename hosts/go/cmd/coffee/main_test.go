package main

import (
	"math"
	"os"
	"reflect"
	"slices"
	"testing"

	"cupboard"
)

func mustCompare(t *testing.T, study cupboard.Study) cupboard.Report {
	t.Helper()
	report, err := cupboard.Compare(study)
	if err != nil {
		t.Fatal(err)
	}
	return report
}

func TestSalesJumpAndSagAndShoppersLearnToWait(t *testing.T) {
	report := mustCompare(t, coffeeStudy(5000, 25, 7))
	percentOfUsual := func(week int) int64 {
		return 100 * brandSales(report.WeeksWithPromotion[week]) / brandSales(report.WeeksWithoutPromotion[week])
	}

	// The sales are in weeks 3, 10, 17 and 24.
	for _, test := range []struct {
		what      string
		week      int
		low, high int64
	}{
		{"nobody sees the first sale coming", 2, 100, 100},
		{"sales jump", 3, 400, 1000},
		{"sales sag", 4, 20, 60},
		{"sales recover before the second sale", 9, 80, 100},
		{"shoppers wait for the fourth", 23, 10, 50},
		{"they wait for a fifth as well", 30, 10, 50},
		{"they restock when it doesn't come", 31, 150, 300},
	} {
		if got := percentOfUsual(test.week); got < test.low || got > test.high {
			t.Errorf("%s: week %d is at %d%% of usual", test.what, test.week, got)
		}
	}
}

func TestNoPromotion(t *testing.T) {
	study := coffeeStudy(1000, 25, 7)
	study.Promotion = nil
	report := mustCompare(t, study)
	if report.Split != (cupboard.Split{}) || !reflect.DeepEqual(report.WeeksWithPromotion, report.WeeksWithoutPromotion) {
		t.Errorf("the runs differ: %+v", report.Split)
	}
}

func TestYearsOfManyHouseholdsBalance(t *testing.T) {
	report := mustCompare(t, coffeeStudy(100_000, 25, 31))
	var bought, sold, homesMargin, weeksMargin int64
	for at, household := range report.Households {
		for _, l := range []cupboard.Ledger{household.WithPromotion.Ledger, household.WithoutPromotion.Ledger} {
			if l.OpeningStock+l.Bought != l.Used+l.Wasted+l.ClosingStock {
				t.Fatalf("household %d doesn't balance: %+v", at, l)
			}
		}
		if s := household.Split; s.ExtraUnits != s.Switching+s.Stockpiling+s.ExtraUse+s.Waste {
			t.Fatalf("household %d doesn't add up: %+v", at, s)
		}
		if m := household.Money; m.Margin != m.Gained-m.Switched-m.Borrowed-m.Discount+m.Funding {
			t.Fatalf("household %d's money doesn't add up: %+v", at, m)
		}
		bought += household.WithPromotion.Ledger.Bought
		homesMargin += household.Money.Margin
	}
	for at, week := range report.WeeksWithPromotion {
		weeksMargin += week.Margin - report.WeeksWithoutPromotion[at].Margin
		for _, units := range week.Sold {
			sold += units
		}
	}
	if len(report.Households) != 100_000 || bought != sold {
		t.Errorf("%d households bought %d, and the shop sold %d", len(report.Households), bought, sold)
	}
	if margin := report.Money.Margin; margin == 0 || margin != homesMargin || margin != weeksMargin {
		t.Errorf("the margin is %d, but %d by household and %d by week", margin, homesMargin, weeksMargin)
	}
}

func TestASalesMarginIsWhatDroppingItWouldChange(t *testing.T) {
	report := mustCompare(t, coffeeStudy(1000, 25, 7))
	var names []string
	for _, sale := range report.Sales {
		names = append(names, sale.Name)
		study := coffeeStudy(1000, 25, 7)
		study.Promotion = slices.DeleteFunc(study.Promotion, func(o cupboard.Offer) bool { return o.Sale == sale.Name })
		if want := report.Money.Margin - mustCompare(t, study).Money.Margin; sale.Money.Margin != want || want == 0 {
			t.Errorf("%s has a margin of %d, and dropping it changes %d", sale.Name, sale.Money.Margin, want)
		}
	}
	if !slices.Equal(names, []string{"week 3", "week 10", "week 17", "week 24"}) {
		t.Errorf("the sales are %q", names)
	}
}

// margins returns the whole promotion's margin, and then each sale's.
func margins(report cupboard.Report) []int64 {
	all := []int64{report.Money.Margin}
	for _, sale := range report.Sales {
		all = append(all, sale.Money.Margin)
	}
	return all
}

func TestTheSalesAreJudgedOnceTheirEffectsHavePassed(t *testing.T) {
	expect := func(what string, got []int64, want ...int64) {
		if !slices.Equal(got, want) {
			t.Errorf("%s are %d, and should be %d", what, got, want)
		}
	}

	report := mustCompare(t, coffeeStudy(5000, 25, 7))
	stored := []int64{report.Split.StillStored}
	for _, sale := range report.Sales {
		stored = append(stored, sale.Split.StillStored)
	}
	expect("the weeks", []int64{int64(len(report.WeeksWithPromotion))}, 65)
	expect("the margins", margins(report), -1747903, -513045, -644951, -581493, -507415)
	expect("the cups still stored", stored, 96, 564, 259, 1277, -39)

	report = mustCompare(t, coffeeStudy(5000, 25, 9))
	expect("with -every 9, the margins", margins(report), -1737814, -491977, -635384, -599524, -503581)
}

// Households' packs run out in different weeks in the two runs, so a margin never quite settles.
func TestAnotherQuietYearHardlyMovesAnyMargin(t *testing.T) {
	for _, cut := range []int64{25, 60} {
		for _, every := range []int{1, 3, 5, 7, 9, 12, 20, 31} {
			study := coffeeStudy(2000, cut, every)
			printed := margins(mustCompare(t, study))
			study.Prices = append(study.Prices, slices.Repeat([][]int64{regularPrices}, 52)...)
			settled := margins(mustCompare(t, study))
			for at := range settled {
				if math.Abs(float64(printed[at]-settled[at])/float64(settled[0])) > 0.02 {
					t.Errorf("-cut %d -every %d: %d is more than 2%% of the whole from %d", cut, every, printed[at], settled[at])
				}
			}
		}
	}
}

func Example_printSplit() {
	printSplit(os.Stdout, cupboard.Split{ExtraUnits: 200, Switching: 50, Stockpiling: 140, ExtraUse: -10, Waste: 20, StillStored: 7})
	// Output:
	// Extra cups in sale weeks       200
	//   brand switching               50   25%
	//   stockpiling                  140   70%
	//   extra use                    -10   -5%
	//   waste                         20   10%
	// Cups still stored                7
}

func Example_printMoney() {
	printMoney(os.Stdout, cupboard.Money{
		Takings: -170, Margin: -130, Gained: 210, Switched: 80, Borrowed: 160, Discount: 230, Funding: 130,
	})
	// Output:
	// What the promotion changed, in coins
	// Takings                       -170
	// Margin                        -130
	//   gained                       210
	//   less switched                 80
	//   less borrowed                160
	//   less discount                230
	//   plus funding                 130
}

func Example_printSales() {
	printSales(os.Stdout, []cupboard.SaleReport{
		{Name: "week 3", Split: cupboard.Split{ExtraUnits: 10}, Money: cupboard.Money{Takings: -50, Margin: -40}},
		{Name: "week 10", Split: cupboard.Split{ExtraUnits: 30, StillStored: -3}, Money: cupboard.Money{Takings: 20, Margin: 5}},
	})
	// Output:
	// Each sale, against the promotion without it. They needn't add up to the whole.
	// sale       extra cups      takings       margin  still stored
	// week 3             10          -50          -40             0
	// week 10            30           20            5            -3
}
