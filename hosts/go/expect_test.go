package cupboard

// These are the checks that several files' tests share.

import (
	"reflect"
	"testing"
)

const tooLarge = "cupboard: the money is too large to count"

func mustCompare(t *testing.T, study Study) Report {
	t.Helper()
	report, err := Compare(study)
	if err != nil {
		t.Fatal(err)
	}
	return report
}

// libraryError returns what the library says of a study, with no explanation from Go.
func libraryError(study Study) error {
	_, err := compare(study, func(Study) error { return nil })
	return err
}

func expectEqual[T any](t *testing.T, got, want T) {
	t.Helper()
	if !reflect.DeepEqual(got, want) {
		t.Errorf("got  %+v\nwant %+v", got, want)
	}
}

func expectError(t *testing.T, study Study, want string) {
	t.Helper()
	if _, err := Compare(study); err == nil || err.Error() != want {
		t.Errorf("got  %v\nwant %s", err, want)
	}
}

// figures is what a report says of the whole promotion, and of each sale.
type figures struct {
	Split Split
	Money Money
	Sales []SaleReport
}

// expectFigures compares all of a study's figures, so any that want leaves out have to be zero.
func expectFigures(t *testing.T, study Study, want figures) {
	t.Helper()
	report := mustCompare(t, study)
	expectEqual(t, figures{report.Split, report.Money, report.Sales}, want)
}

// expectWeeks compares one run's takings and margins.
func expectWeeks(t *testing.T, weeks []WeekTotals, wantTakings, wantMargins []int64) {
	t.Helper()
	var takings, margins []int64
	for _, week := range weeks {
		takings, margins = append(takings, week.Takings), append(margins, week.Margin)
	}
	expectEqual(t, takings, wantTakings)
	expectEqual(t, margins, wantMargins)
}

// expectPacks compares the packs of a product that are sold in each week with the promotion.
func expectPacks(t *testing.T, study Study, product int, want ...int64) {
	t.Helper()
	var packs []int64
	for _, week := range mustCompare(t, study).WeeksWithPromotion {
		packs = append(packs, week.Sold[product]/study.Products[product].PackUnits)
	}
	expectEqual(t, packs, want)
}

// expectShortWeeks compares the weeks of one run in which the household uses less than its 10 units.
func expectShortWeeks(t *testing.T, weeks []WeekTotals, want ...int) {
	t.Helper()
	var short []int
	for week, totals := range weeks {
		if totals.Used < 10 {
			short = append(short, week)
		}
	}
	expectEqual(t, short, want)
}
