package main

import (
	"os"
	"reflect"
	"testing"

	"cupboard"
)

func mustCompare(t *testing.T, study cupboard.Study) cupboard.Report {
	t.Helper()
	report, err := cupboard.Compare(study)
	if err != nil {
		t.Fatal(err)
	}
	return report
}

func TestSalesJumpAndSagAndShoppersLearnToWait(t *testing.T) {
	report := mustCompare(t, coffeeStudy(5000, 25, 7))
	percentOfUsual := func(week int) int64 {
		return 100 * brandSales(report.WeeksWithPromotion[week]) / brandSales(report.WeeksWithoutPromotion[week])
	}

	// The sales are in weeks 3, 10, 17 and 24.
	for _, test := range []struct {
		what      string
		week      int
		low, high int64
	}{
		{"nobody sees the first sale coming", 2, 100, 100},
		{"sales jump", 3, 400, 1000},
		{"sales sag", 4, 20, 60},
		{"sales recover before the second sale", 9, 80, 100},
		{"shoppers wait for the fourth", 23, 10, 50},
		{"they wait for a fifth as well", 30, 10, 50},
		{"they restock when it doesn't come", 31, 150, 300},
	} {
		if got := percentOfUsual(test.week); got < test.low || got > test.high {
			t.Errorf("%s: week %d is at %d%% of usual", test.what, test.week, got)
		}
	}
}

func TestNoPromotion(t *testing.T) {
	study := coffeeStudy(1000, 25, 7)
	study.Promotion = nil
	report := mustCompare(t, study)
	if report.Split != (cupboard.Split{}) || !reflect.DeepEqual(report.WeeksWithPromotion, report.WeeksWithoutPromotion) {
		t.Errorf("the runs differ: %+v", report.Split)
	}
}

func TestTwoYearsOfManyHouseholdsBalance(t *testing.T) {
	report := mustCompare(t, coffeeStudy(100_000, 25, 31))
	var bought, sold int64
	for at, household := range report.Households {
		for _, l := range []cupboard.Ledger{household.WithPromotion.Ledger, household.WithoutPromotion.Ledger} {
			if l.OpeningStock+l.Bought != l.Used+l.Wasted+l.ClosingStock {
				t.Fatalf("household %d doesn't balance: %+v", at, l)
			}
		}
		if s := household.Split; s.ExtraUnits != s.Switching+s.Stockpiling+s.ExtraUse+s.Waste {
			t.Fatalf("household %d doesn't add up: %+v", at, s)
		}
		bought += household.WithPromotion.Ledger.Bought
	}
	for _, week := range report.WeeksWithPromotion {
		for _, units := range week.Sold {
			sold += units
		}
	}
	if len(report.Households) != 100_000 || bought != sold {
		t.Errorf("%d households bought %d, and the shop sold %d", len(report.Households), bought, sold)
	}
}

func Example_printSplit() {
	printSplit(os.Stdout, cupboard.Split{ExtraUnits: 200, Switching: 50, Stockpiling: 140, ExtraUse: -10, Waste: 20})
	// Output:
	// Extra cups in sale weeks       200
	//   brand switching               50   25%
	//   stockpiling                  140   70%
	//   extra use                    -10   -5%
	//   waste                         20   10%
}
