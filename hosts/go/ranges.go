package cupboard

import (
	"cmp"
	"fmt"
)

// The library decides what's in range, but can't say where a bad number is. So its limits, from
// model/amounts.stet, are repeated here to find one. ranges_test.go fails if the two differ.
type limits struct{ low, high int64 }

const maxAmount = 1_000_000_000

var (
	amount         = limits{0, maxAmount}
	positiveAmount = limits{1, maxAmount}
	percent        = limits{0, 100}
)

// An outOfRange is a number that's outside its limits.
type outOfRange struct {
	place string // The path to it from the part that was searched, such as ".Tastes[0].Worth".
	value int64
	limits
}

// checkRanges returns an error for the first number that's out of range, in the order of types.go.
func checkRanges(study Study) error {
	bad := cmp.Or(
		findInList("Products", study.Products, findInProduct),
		findInList("Prices", study.Prices, findInWeek),
		findInList("Promotion", study.Promotion, findInOffer),
		findInList("Households", study.Households, findInHousehold),
		findInList("Costs", study.Costs, findInPrice),
	)
	if bad == nil {
		return nil
	}
	return fmt.Errorf("cupboard: %s is %d, but must be from %d to %d", bad.place, bad.value, bad.low, bad.high)
}

func (l limits) check(place string, value int64) *outOfRange {
	if l.low <= value && value <= l.high {
		return nil
	}
	return &outOfRange{place, value, l}
}

// findInList returns the first bad number in a list's items, with its position added to its place.
func findInList[T any](place string, items []T, find func(T) *outOfRange) *outOfRange {
	for at, item := range items {
		if bad := find(item); bad != nil {
			bad.place = fmt.Sprintf("%s[%d]%s", place, at, bad.place)
			return bad
		}
	}
	return nil
}

func findInProduct(p Product) *outOfRange {
	return cmp.Or(
		positiveAmount.check(".PackUnits", p.PackUnits),
		positiveAmount.check(".ShelfLifeWeeks", p.ShelfLifeWeeks),
	)
}

func findInWeek(prices []int64) *outOfRange {
	return findInList("", prices, findInPrice)
}

func findInPrice(price int64) *outOfRange {
	return amount.check("", price)
}

// An offer's Product has no range. The library checks that it's one of the study's.
func findInOffer(o Offer) *outOfRange {
	return cmp.Or(
		amount.check(".FirstWeek", int64(o.FirstWeek)),
		amount.check(".LastWeek", int64(o.LastWeek)),
		amount.check(".Price", o.Price),
		amount.check(".Funding", o.Funding),
		amount.check(".MinPacks", o.MinPacks),
	)
}

func findInHousehold(h Household) *outOfRange {
	return cmp.Or(
		amount.check(".CupboardUnits", h.CupboardUnits),
		findInList(".OpeningStock", h.OpeningStock, findInLot),
		amount.check(".MinNeed", h.MinNeed),
		amount.check(".MaxNeed", h.MaxNeed),
		percent.check(".ExtraUsePercent", h.ExtraUsePercent),
		percent.check(".TripPercent", h.TripPercent),
		amount.check(".CoverWeeks", h.CoverWeeks),
		amount.check(".StockUpWeeks", h.StockUpWeeks),
		percent.check(".SalePercent", h.SalePercent),
		amount.check(".PatienceWeeks", h.PatienceWeeks),
		percent.check(".LearningPercent", h.LearningPercent),
		findInList(".Tastes", h.Tastes, findInTaste),
	)
}

func findInLot(l Lot) *outOfRange {
	return cmp.Or(amount.check(".Units", l.Units), positiveAmount.check(".WeeksLeft", l.WeeksLeft))
}

func findInTaste(t Taste) *outOfRange {
	return cmp.Or(amount.check(".Worth", t.Worth), amount.check(".NormalPrice", t.NormalPrice))
}
