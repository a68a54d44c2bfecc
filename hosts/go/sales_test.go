package cupboard

import (
	"strings"
	"testing"
)

var (
	wholeMoney = Money{Takings: -170, Margin: -130, Gained: 210, Switched: 80, Borrowed: 160, Discount: 230, Funding: 130}

	spring = SaleReport{
		Name:  "Spring",
		Split: Split{ExtraUnits: 10, Stockpiling: 10},
		Money: Money{Takings: -50, Margin: -40, Gained: 80, Borrowed: 80, Discount: 50, Funding: 10},
	}
	easter = SaleReport{
		Name:  "Easter",
		Split: threePackSplit,
		Money: Money{Takings: -20, Margin: -10, Gained: 210, Switched: 80, Borrowed: 60, Discount: 180, Funding: 100},
	}
)

func TestEachSaleIsJudgedWithTheOtherInBothRuns(t *testing.T) {
	expectFigures(t, twoSales("Spring", "Easter"), figures{
		Split: threePackSplit,
		Money: wholeMoney,
		Sales: []SaleReport{spring, easter},
	})
}

func TestAnOfferWithNoNameIsInBothRuns(t *testing.T) {
	expectFigures(t, twoSales("", "Easter"), figures{
		Split: threePackSplit,
		Money: wholeMoney,
		Sales: []SaleReport{easter},
	})
}

func TestOffersWithOneNameAreOneSale(t *testing.T) {
	expectFigures(t, twoSales("Easter", "Easter"), figures{
		Split: threePackSplit,
		Money: wholeMoney,
		Sales: []SaleReport{{Name: "Easter", Split: threePackSplit, Money: wholeMoney}},
	})
}

func TestTwoSalesAtTheSamePrice(t *testing.T) {
	study := twoBrands(named("Leaflet", offer(birch, 1, 160, 40)), named("Shelf", offer(birch, 1, 160, 25)))
	expectFigures(t, study, figures{
		Split: threePackSplit,
		Money: Money{Takings: -120, Margin: -90, Gained: 210, Switched: 80, Borrowed: 160, Discount: 180, Funding: 120},
		Sales: []SaleReport{
			{Name: "Leaflet", Money: Money{Margin: 45, Funding: 45}},
			{Name: "Shelf"},
		},
	})
}

func TestSalesWithNoCosts(t *testing.T) {
	study := twoSales("Spring", "Easter")
	study.Costs = nil
	expectFigures(t, study, figures{
		Split: threePackSplit,
		Sales: []SaleReport{
			{Name: "Spring", Split: spring.Split},
			{Name: "Easter", Split: easter.Split},
		},
	})

	report, zeros := mustCompare(t, study), make([]int64, 5)
	expectEqual(t, report.Households[0].Money, Money{})
	expectWeeks(t, report.WeeksWithPromotion, zeros, zeros)
	expectWeeks(t, report.WeeksWithoutPromotion, zeros, zeros)
}

func TestSalesWithNoHouseholds(t *testing.T) {
	study := twoSales("Spring", "Easter")
	study.Households = nil
	expectFigures(t, study, figures{Sales: []SaleReport{{Name: "Spring"}, {Name: "Easter"}}})
}

func TestANameComesBackAsItWasGiven(t *testing.T) {
	for _, name := range []string{"easter", "Easter ", " ", "Pâques 🐣", "Easter\x00", strings.Repeat("x", 100_000)} {
		want := SaleReport{Name: name, Split: spring.Split, Money: spring.Money}
		expectFigures(t, twoSales(name, "Easter"), figures{
			Split: threePackSplit,
			Money: wholeMoney,
			Sales: []SaleReport{want, easter},
		})
	}
}

func TestBadSaleNameComesJustAfterBadBrands(t *testing.T) {
	study := twoSales("Spring", "P\xe2ques")
	study.Products[0].PackUnits = 0
	expectError(t, study, "cupboard: offer 1 has a sale name that isn't valid UTF-8")

	study.Products[1].Brand = "caf\xe9"
	expectError(t, study, "cupboard: product 1 has a brand that isn't valid UTF-8")
}

func TestASalesMoneyMayBeTooLargeByItself(t *testing.T) {
	study := oneSaleTooLarge()
	expectError(t, study, tooLarge)

	study.Promotion[0].Sale = ""
	mustCompare(t, study)
}
