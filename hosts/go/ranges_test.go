package cupboard

import "testing"

func TestRangeErrorSaysWhere(t *testing.T) {
	for want, spoil := range map[string]func(*Study){
		"Households[2].TripPercent is 101, but must be from 0 to 100": func(s *Study) {
			s.Households[2].TripPercent = 101
		},
		"Households[1].OpeningStock[1].WeeksLeft is 0, but must be from 1 to 1000000000": func(s *Study) {
			s.Households[1].OpeningStock = []Lot{{5, 3}, {5, 0}}
		},
		"Households[1].Tastes[0].Worth is 1000000001, but must be from 0 to 1000000000": func(s *Study) {
			s.Households[0].MinNeed = 11
			s.Households[1].Tastes[0].Worth = 1_000_000_001
			s.Households[2].CupboardUnits = -1
		},
		"Prices[7][0] is -1, but must be from 0 to 1000000000": func(s *Study) {
			s.Prices[7][0] = -1
			s.Households[0].SalePercent = 101
		},

		// An unknown product and a spare price are parts that don't fit, so they come after.
		"Households[0].CoverWeeks is -1, but must be from 0 to 1000000000": func(s *Study) {
			s.Promotion[0].Product = -1
			s.Households[0].CoverWeeks = -1
		},
		"Prices[3][1] is -5, but must be from 0 to 1000000000": func(s *Study) {
			s.Prices[3] = []int64{100, -5}
		},
	} {
		study := threeHouseholds()
		spoil(&study)
		expectError(t, study, "cupboard: "+want)
	}
}

func TestBadBrandComesBeforeBadNumber(t *testing.T) {
	study := threeHouseholds()
	study.Products[0].Brand, study.Products[0].PackUnits = "caf\xe9", 0
	expectError(t, study, "cupboard: product 0 has a brand that isn't valid UTF-8")
}
