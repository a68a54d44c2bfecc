package cupboard

import (
	"fmt"
	"math"
	"reflect"
	"slices"
	"strings"
	"testing"
)

func TestRangeErrorSaysWhere(t *testing.T) {
	for want, spoil := range map[string]func(*Study){
		"Households[2].TripPercent is 101, but must be from 0 to 100": func(s *Study) {
			s.Households[2].TripPercent = 101
		},
		"Households[1].OpeningStock[1].WeeksLeft is 0, but must be from 1 to 1000000000": func(s *Study) {
			s.Households[1].OpeningStock = []Lot{{5, 3}, {5, 0}}
		},
		"Households[1].Tastes[0].Worth is 1000000001, but must be from 0 to 1000000000": func(s *Study) {
			s.Households[0].MinNeed = 11
			s.Households[1].Tastes[0].Worth = 1_000_000_001
			s.Households[2].CupboardUnits = -1
		},
		"Prices[7][0] is -1, but must be from 0 to 1000000000": func(s *Study) {
			s.Prices[7][0] = -1
			s.Households[0].SalePercent = 101
		},

		// An unknown product and a spare price are parts that don't fit, so they come after.
		"Households[0].CoverWeeks is -1, but must be from 0 to 1000000000": func(s *Study) {
			s.Promotion[0].Product = -1
			s.Households[0].CoverWeeks = -1
		},
		"Prices[3][1] is -5, but must be from 0 to 1000000000": func(s *Study) {
			s.Prices[3] = []int64{100, -5}
		},
	} {
		study := threeHouseholds()
		spoil(&study)
		expectError(t, study, "cupboard: "+want)
	}
}

func TestBadBrandComesBeforeBadNumber(t *testing.T) {
	study := threeHouseholds()
	study.Products[0].Brand, study.Products[0].PackUnits = "caf\xe9", 0
	expectError(t, study, "cupboard: product 0 has a brand that isn't valid UTF-8")
}

// twoOfEach is a valid study with at least two items in every list.
func twoOfEach() Study {
	study := threeHouseholds()
	study.Products = append(study.Products, Product{"Fancy", 25, 2})
	study.Promotion = append(study.Promotion, Offer{Product: 1, FirstWeek: 5, LastWeek: 6, Price: 150})
	study.Costs = []int64{60, 120}
	for week := range study.Prices {
		study.Prices[week] = []int64{100, 200}
	}
	for at := range study.Households {
		study.Households[at].OpeningStock = []Lot{{5, 3}, {5, 1}}
		study.Households[at].Tastes = []Taste{{300, 100}, {500, 200}}
	}
	return study
}

// A number is one of a study's, which a test can set.
type number struct {
	place string
	reflect.Value
}

// numbersIn lists a value's numbers in order. It uses reflection, so that a new field is tried too.
func numbersIn(place string, value reflect.Value) (numbers []number) {
	switch {
	case value.CanInt():
		return []number{{place, value}}
	case value.Kind() == reflect.Slice:
		for at := range value.Len() {
			numbers = append(numbers, numbersIn(fmt.Sprintf("%s[%d]", place, at), value.Index(at))...)
		}
	case value.Kind() == reflect.Struct:
		for at := range value.NumField() {
			field := strings.TrimPrefix(place+"."+value.Type().Field(at).Name, ".")
			numbers = append(numbers, numbersIn(field, value.Field(at))...)
		}
	}
	return numbers
}

func (n number) endsWith(names ...string) bool {
	return slices.ContainsFunc(names, func(name string) bool { return strings.HasSuffix(n.place, name) })
}

func numbersWithRanges(study *Study) []number {
	return slices.DeleteFunc(numbersIn("", reflect.ValueOf(study).Elem()), func(n number) bool {
		return n.endsWith(".Seed", ".Product")
	})
}

// documentedRange is the range that types.go gives.
func (n number) documentedRange() (low, high int64) {
	switch {
	case n.endsWith("Percent"):
		return 0, 100
	case n.endsWith(".PackUnits", ".ShelfLifeWeeks", ".WeeksLeft"):
		return 1, 1_000_000_000
	default:
		return 0, 1_000_000_000
	}
}

func (n number) rangeError() string {
	low, high := n.documentedRange()
	return fmt.Sprintf("cupboard: %s is %d, but must be from %d to %d", n.place, n.Int(), low, high)
}

func TestGoAndTheLibraryHaveTheSameLimits(t *testing.T) {
	study := twoOfEach()
	for _, n := range numbersWithRanges(&study) {
		t.Run(n.place, func(t *testing.T) {
			defer n.SetInt(n.Int())
			low, high := n.documentedRange()

			// 1<<32 + 1 would be in range if it lost its top half on the way in.
			for _, value := range []int64{math.MinInt64, low - 1, low, high, high + 1, 1<<32 + 1, math.MaxInt64} {
				n.SetInt(value)
				isOutOfRange := value < low || value > high

				// At a limit, the library may still find that the study's parts don't fit.
				err := libraryError(study)
				if (err != nil && strings.Contains(err.Error(), "isn't a valid")) != isOutOfRange {
					t.Errorf("with %d, the library says %v", value, err)
				}
				if isOutOfRange {
					expectError(t, study, n.rangeError())
				} else {
					expectEqual(t, checkRanges(study), nil)
				}
			}
		})
	}
}

func TestTheFirstBadNumberIsNamed(t *testing.T) {
	study := twoOfEach()
	for _, n := range slices.Backward(numbersWithRanges(&study)) {
		n.SetInt(-1) // All those after it are still out of range.
		expectError(t, study, n.rangeError())
	}
}

func TestASeedMayBeAnything(t *testing.T) {
	study := threeHouseholds()
	study.Households[0].Seed, study.Households[1].Seed = math.MinInt64, math.MaxInt64
	mustCompare(t, study)
	expectEqual(t, checkRanges(study), nil)
}
