package cupboard

// #cgo LDFLAGS: ${SRCDIR}/lib/libcupboard.a
// #include <stdlib.h>
// #include "lib/cupboard.h"
import "C"

import (
	"cmp"
	"embed"
	"fmt"
	"runtime"
	"unicode/utf8"
	"unsafe"
)

// Go's build cache and go mod vendor both ignore a subfolder that isn't embedded. This makes Go
// notice a new build, and copy it with the package. The linker leaves the unused copy out.
//
//go:embed lib
var _ embed.FS

// Compare runs each household through the calendar with the promotion, and again without it. Then it
// runs them once more for each sale, with just that sale dropped.
//
// It returns an error if a number is out of range, a name isn't valid UTF-8, the study's parts don't
// fit together, or a money figure doesn't fit in an int64. An error in the study says where, as in
//
//	cupboard: Households[2].TripPercent is 101, but must be from 0 to 100
//
// It neither changes the study nor keeps it, and any number of goroutines may call it at once.
func Compare(study Study) (Report, error) {
	return compare(study, checkRanges)
}

// If the library stops the call, compare asks explain why. If that returns nil, it gives the
// library's own reason. So a study that's accepted isn't checked twice.
func compare(study Study, explain func(Study) error) (Report, error) {
	// The library would refuse these too, but couldn't say which value it was.
	for at, product := range study.Products {
		if !utf8.ValidString(product.Brand) {
			return Report{}, fmt.Errorf("cupboard: product %d has a brand that isn't valid UTF-8", at)
		}
	}
	for at, offer := range study.Promotion {
		if !utf8.ValidString(offer.Sale) {
			return Report{}, fmt.Errorf("cupboard: offer %d has a sale name that isn't valid UTF-8", at)
		}
	}

	// The reason for a stopped call is kept by the thread that made it.
	runtime.LockOSThread()
	defer runtime.UnlockOSThread()

	// Freeing the heap frees all that the library returned.
	heap := (*C.cupboard_Heap)(C.calloc(1, C.sizeof_cupboard_Heap))
	defer C.free(unsafe.Pointer(heap))
	defer C.cupboard_free_heap(heap)

	var pins runtime.Pinner
	defer pins.Unpin()
	input := studyToC(&pins, study)

	var result C.cupboard_ReportOrProblem
	if C.cupboard_try_compare(heap, &input, &result) != C.cupboard_RETURNED {
		return Report{}, cmp.Or(explain(study), stopped())
	}
	value := unsafe.Pointer(&result.anon0)
	if result.kind != C.cupboard_ReportOrProblem_ok {
		return Report{}, refusal(heap, (*C.cupboard_Problem)(value))
	}
	return reportFromC(*(*C.cupboard_Report)(value)), nil
}

func stopped() error {
	return fmt.Errorf("cupboard: %s", C.GoString(C.cupboard_stopped()))
}

func refusal(heap *C.cupboard_Heap, problem *C.cupboard_Problem) error {
	var text C.cupboard_Text
	if C.cupboard_try_describe(heap, problem, &text) != C.cupboard_RETURNED {
		return stopped()
	}
	return fmt.Errorf("cupboard: %s", textFromC(text))
}

// listToC converts each item, and pins the results so that the library can read them in place.
func listToC[From, To any](pins *runtime.Pinner, items []From, convert func(From) To) (*To, C.size_t) {
	if len(items) == 0 {
		return nil, 0
	}
	converted := make([]To, len(items))
	for i, item := range items {
		converted[i] = convert(item)
	}
	pins.Pin(&converted[0])
	return &converted[0], C.size_t(len(items))
}

// listFromC copies a list out of the library's memory.
func listFromC[From, To any](data *From, size C.size_t, convert func(From) To) []To {
	converted := make([]To, size)
	for i, item := range unsafe.Slice(data, size) {
		converted[i] = convert(item)
	}
	return converted
}

func studyToC(pins *runtime.Pinner, study Study) (c C.cupboard_Study) {
	c.products.data, c.products.size = listToC(pins, study.Products, func(p Product) C.cupboard_Product {
		return productToC(pins, p)
	})
	c.prices.data, c.prices.size = listToC(pins, study.Prices, func(week []int64) C.cupboard_IntList {
		return pricesToC(pins, week)
	})
	c.promotion.data, c.promotion.size = listToC(pins, study.Promotion, func(o Offer) C.cupboard_Offer {
		return offerToC(pins, o)
	})
	c.households.data, c.households.size = listToC(pins, study.Households, func(h Household) C.cupboard_Household {
		return householdToC(pins, h)
	})
	c.costs = pricesToC(pins, study.Costs)
	return c
}

func pricesToC(pins *runtime.Pinner, prices []int64) (c C.cupboard_IntList) {
	c.data, c.size = listToC(pins, prices, func(price int64) C.int64_t { return C.int64_t(price) })
	return c
}

func textToC(pins *runtime.Pinner, text string) (c C.cupboard_Text) {
	c.data, c.size = listToC(pins, []byte(text), func(b byte) C.char { return C.char(b) })
	return c
}

func textFromC(c C.cupboard_Text) string {
	return string(listFromC(c.data, c.size, func(b C.char) byte { return byte(b) }))
}

func productToC(pins *runtime.Pinner, p Product) C.cupboard_Product {
	return C.cupboard_Product{
		brand:            textToC(pins, p.Brand),
		pack_units:       C.int64_t(p.PackUnits),
		shelf_life_weeks: C.int64_t(p.ShelfLifeWeeks),
	}
}

func offerToC(pins *runtime.Pinner, o Offer) C.cupboard_Offer {
	return C.cupboard_Offer{
		product:    C.int64_t(o.Product),
		first_week: C.int64_t(o.FirstWeek),
		last_week:  C.int64_t(o.LastWeek),
		price:      C.int64_t(o.Price),
		funding:    C.int64_t(o.Funding),
		min_packs:  C.int64_t(o.MinPacks),
		sale:       textToC(pins, o.Sale),
	}
}

func householdToC(pins *runtime.Pinner, h Household) C.cupboard_Household {
	c := C.cupboard_Household{
		seed:              C.int64_t(h.Seed),
		cupboard_units:    C.int64_t(h.CupboardUnits),
		min_need:          C.int64_t(h.MinNeed),
		max_need:          C.int64_t(h.MaxNeed),
		extra_use_percent: C.int64_t(h.ExtraUsePercent),
		trip_percent:      C.int64_t(h.TripPercent),
		cover_weeks:       C.int64_t(h.CoverWeeks),
		stock_up_weeks:    C.int64_t(h.StockUpWeeks),
		sale_percent:      C.int64_t(h.SalePercent),
		patience_weeks:    C.int64_t(h.PatienceWeeks),
		learning_percent:  C.int64_t(h.LearningPercent),
	}
	c.opening_stock.data, c.opening_stock.size = listToC(pins, h.OpeningStock, func(l Lot) C.cupboard_Lot {
		return C.cupboard_Lot{units: C.int64_t(l.Units), weeks_left: C.int64_t(l.WeeksLeft)}
	})
	c.tastes.data, c.tastes.size = listToC(pins, h.Tastes, func(t Taste) C.cupboard_Taste {
		return C.cupboard_Taste{worth: C.int64_t(t.Worth), normal_price: C.int64_t(t.NormalPrice)}
	})
	return c
}

func reportFromC(c C.cupboard_Report) Report {
	with, without := c.weeks_with_promotion, c.weeks_without_promotion
	report := Report{
		Split:                 splitFromC(c.split),
		Money:                 moneyFromC(c.money),
		Households:            listFromC(c.households.data, c.households.size, householdFromC),
		WeeksWithPromotion:    listFromC(with.data, with.size, weekFromC),
		WeeksWithoutPromotion: listFromC(without.data, without.size, weekFromC),
	}
	if c.sales.size > 0 {
		report.Sales = listFromC(c.sales.data, c.sales.size, saleFromC)
	}
	return report
}

func saleFromC(c C.cupboard_SaleReport) SaleReport {
	return SaleReport{Name: textFromC(c.name), Split: splitFromC(c.split), Money: moneyFromC(c.money)}
}

func splitFromC(c C.cupboard_Split) Split {
	return Split{
		ExtraUnits:  int64(c.extra_units),
		Switching:   int64(c.switching),
		Stockpiling: int64(c.stockpiling),
		ExtraUse:    int64(c.extra_use),
		Waste:       int64(c.waste),
		StillStored: int64(c.still_stored),
	}
}

func moneyFromC(c C.cupboard_Money) Money {
	return Money{
		Takings:  int64(c.takings),
		Margin:   int64(c.margin),
		Gained:   int64(c.gained),
		Switched: int64(c.switched),
		Borrowed: int64(c.borrowed),
		Discount: int64(c.discount),
		Funding:  int64(c.funding),
	}
}

func householdFromC(c C.cupboard_HouseholdReport) HouseholdReport {
	return HouseholdReport{
		Split:            splitFromC(c.split),
		Money:            moneyFromC(c.money),
		WithPromotion:    outcomeFromC(c.with_promotion),
		WithoutPromotion: outcomeFromC(c.without_promotion),
	}
}

func outcomeFromC(c C.cupboard_Outcome) Outcome {
	return Outcome{
		Ledger: Ledger{
			OpeningStock: int64(c.ledger.opening_stock),
			Bought:       int64(c.ledger.bought),
			Used:         int64(c.ledger.used),
			Wasted:       int64(c.ledger.wasted),
			ClosingStock: int64(c.ledger.closing_stock),
		},
		Outlooks: listFromC(c.outlooks.data, c.outlooks.size, outlookFromC),
	}
}

func outlookFromC(c C.cupboard_Outlook) Outlook {
	outlook := Outlook{NormalPrice: int64(c.normal_price)}
	if c.next_sale_week.is_some {
		outlook.ExpectsSale, outlook.NextSaleWeek = true, int(c.next_sale_week.value)
	}
	return outlook
}

func weekFromC(c C.cupboard_WeekTotals) WeekTotals {
	return WeekTotals{
		Sold:    listFromC(c.sold.data, c.sold.size, func(units C.int64_t) int64 { return int64(units) }),
		Used:    int64(c.used),
		Wasted:  int64(c.wasted),
		Stock:   int64(c.stock),
		Takings: int64(c.takings),
		Margin:  int64(c.margin),
	}
}
