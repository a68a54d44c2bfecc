package cupboard

import (
	"fmt"
	"reflect"
	"strings"
	"sync"
	"testing"
)

func TestCallsAtTheSameTime(t *testing.T) {
	// Each caller has its own seed and its own name for a sale, and every other one has no costs.
	var studies []Study
	var alone []Report
	for caller := range 8 {
		study := twoSales(fmt.Sprint("Spring ", caller), "Easter")
		h := &study.Households[0]
		h.Seed, h.MaxNeed, h.TripPercent = int64(caller), 40, 70
		if caller%2 == 1 {
			study.Costs = nil
		}
		studies, alone = append(studies, study), append(alone, mustCompare(t, study))
		expectEqual(t, alone[caller].Sales[0].Name, study.Promotion[0].Sale)
	}
	if reflect.DeepEqual(alone[0].WeeksWithPromotion, alone[2].WeeksWithPromotion) {
		t.Fatal("the seed made no difference")
	}

	var callers sync.WaitGroup
	for caller, study := range studies {
		callers.Add(1)
		go func() {
			defer callers.Done()
			for range 200 {
				// A call that's stopped or refused mustn't disturb the others, or this caller's next one.
				stopped := Study{Prices: [][]int64{{-1}}}
				err := libraryError(stopped)
				expectEqual(t, err != nil && strings.Contains(err.Error(), "valid Price"), true)
				expectError(t, stopped, "cupboard: Prices[0][0] is -1, but must be from 0 to 1000000000")
				expectError(t, oneSaleTooLarge(), tooLarge)

				report, err := Compare(study)
				expectEqual(t, err, nil)
				expectEqual(t, report, alone[caller])
			}
		}()
	}
	callers.Wait()
}
