package cupboard

import (
	"fmt"
	"strings"
	"sync"
	"testing"
)

var (
	wholeMoney = Money{-170, -130, 210, 80, 160, 230, 130}

	spring = SaleReport{"Spring", Split{ExtraUnits: 10, Stockpiling: 10}, Money{-50, -40, 80, 0, 80, 50, 10}}
	easter = SaleReport{"Easter", threePackSplit, Money{-20, -10, 210, 80, 60, 180, 100}}
)

func TestEachSaleIsJudgedWithTheOtherInBothRuns(t *testing.T) {
	expectSales(t, twoSales("Spring", "Easter"), threePackSplit, wholeMoney, spring, easter)
}

func TestAnOfferWithNoNameIsInBothRuns(t *testing.T) {
	expectSales(t, twoSales("", "Easter"), threePackSplit, wholeMoney, easter)
}

func TestOffersWithOneNameAreOneSale(t *testing.T) {
	expectSales(t, twoSales("Easter", "Easter"), threePackSplit, wholeMoney, SaleReport{"Easter", threePackSplit, wholeMoney})
}

func TestTwoSalesAtTheSamePrice(t *testing.T) {
	study := twoBrands(named("Leaflet", offer(birch, 1, 160, 40)), named("Shelf", offer(birch, 1, 160, 25)))
	expectSales(t, study, threePackSplit, Money{-120, -90, 210, 80, 160, 180, 120},
		SaleReport{Name: "Leaflet", Money: Money{Margin: 45, Funding: 45}},
		SaleReport{Name: "Shelf"},
	)
}

func TestSalesWithNoCosts(t *testing.T) {
	study := twoSales("Spring", "Easter")
	study.Costs = nil
	expectSales(t, study, threePackSplit, Money{},
		SaleReport{Name: "Spring", Split: spring.Split},
		SaleReport{Name: "Easter", Split: easter.Split},
	)

	report, zeros := mustCompare(t, study), make([]int64, 5)
	expectEqual(t, report.Households[0].Money, Money{})
	expectWeeks(t, report.WeeksWithPromotion, zeros, zeros)
	expectWeeks(t, report.WeeksWithoutPromotion, zeros, zeros)
}

func TestSalesWithNoHouseholds(t *testing.T) {
	study := twoSales("Spring", "Easter")
	study.Households = nil
	expectSales(t, study, Split{}, Money{}, SaleReport{Name: "Spring"}, SaleReport{Name: "Easter"})
}

func TestANameComesBackAsItWasGiven(t *testing.T) {
	for _, name := range []string{"easter", "Easter ", " ", "Pâques 🐣", "Easter\x00", strings.Repeat("x", 100_000)} {
		want := SaleReport{name, spring.Split, spring.Money}
		expectSales(t, twoSales(name, "Easter"), threePackSplit, wholeMoney, want, easter)
	}
}

func TestBadSaleNameComesJustAfterBadBrands(t *testing.T) {
	study := twoSales("Spring", "P\xe2ques")
	study.Products[0].PackUnits = 0
	expectError(t, study, "cupboard: offer 1 has a sale name that isn't valid UTF-8")

	study.Products[1].Brand = "caf\xe9"
	expectError(t, study, "cupboard: product 1 has a brand that isn't valid UTF-8")
}

func TestASalesMoneyMayBeTooLargeByItself(t *testing.T) {
	study := oneSaleTooLarge()
	expectError(t, study, tooLarge)

	study.Promotion[0].Sale = ""
	mustCompare(t, study)
}

func TestSalesAtTheSameTime(t *testing.T) {
	var callers sync.WaitGroup
	for caller := range 8 {
		callers.Add(1)
		go func() {
			defer callers.Done()
			name := fmt.Sprint("Spring ", caller)
			for range 200 {
				expectError(t, oneSaleTooLarge(), tooLarge)
				report, err := Compare(twoSales(name, "Easter"))
				expectEqual(t, err, nil)
				expectEqual(t, report.Sales, []SaleReport{{name, spring.Split, spring.Money}, easter})
			}
		}()
	}
	callers.Wait()
}
