package cupboard

import (
	"fmt"
	"os"
	"os/exec"
	"runtime"
	"runtime/debug"
	"slices"
	"strings"
	"testing"
)

func TestACallKeepsNoMemory(t *testing.T) {
	study := threeHouseholds()
	study.Households = slices.Repeat(study.Households[:1], 5000)

	// A report of this size takes over a megabyte.
	expectNoGrowth(t, 20, 200, func() { mustCompare(t, study) })
}

func TestACallThatFailsKeepsNoMemory(t *testing.T) {
	refused, stopped := Study{Prices: [][]int64{{1}}}, Study{Prices: [][]int64{{-1}}}

	// These have little to keep, so it takes many calls to show.
	expectNoGrowth(t, 10_000, 100_000, func() {
		expectError(t, refused, "cupboard: week 0 needs one price for each product")
		expectError(t, stopped, "cupboard: Prices[0][0] is -1, but must be from 0 to 1000000000")
	})
}

func TestMoneyAndSalesKeepNoMemory(t *testing.T) {
	// The second study is refused last of all, when most of its report has been made.
	accepted, refused := twoSales(strings.Repeat("x", 10_000), "Easter"), oneSaleTooLarge()
	expectNoGrowth(t, 1000, 10_000, func() {
		mustCompare(t, accepted)
		expectError(t, refused, tooLarge)
	})
}

func TestSalesDontRaiseThePeakMemory(t *testing.T) {
	if os.Getenv("CUPBOARD_TEST_ALONE") == "" {
		runAlone(t)
		return
	}

	// Keeping a Split a sale for each household, or for each week, would take about 20 MB.
	crowd, long := twoBrands(), twoBrands()
	crowd.Households = slices.Repeat(crowd.Households, 1000)
	long.Prices = slices.Repeat(long.Prices, 200)
	for _, study := range []Study{crowd, long} {
		study.Promotion = slices.Repeat([]Offer{named("Easter", offer(birch, 1, 160, 40))}, 400)
		mustCompare(t, study)
		before := peakBytes(t)
		for at := range study.Promotion {
			study.Promotion[at].Sale = fmt.Sprint(at)
		}
		expectEqual(t, len(mustCompare(t, study).Sales), 400)
		after := peakBytes(t)

		t.Logf("the peak was %d KB with one sale, and %d KB with 400", before>>10, after>>10)
		if after-before > 8<<20 {
			t.Error("it grew by more than 8 MB")
		}
	}
}

// expectNoGrowth compares the memory that's held after the first few calls, and after them all.
func expectNoGrowth(t *testing.T, first, all int, call func()) {
	// A leak could hide in the memory that other tests have freed.
	if os.Getenv("CUPBOARD_TEST_ALONE") == "" {
		runAlone(t)
		return
	}

	// Each new thread would get its own reserve from malloc.
	runtime.LockOSThread()
	defer runtime.UnlockOSThread()

	for range first {
		call()
	}
	before := residentBytes(t)
	for range all - first {
		call()
	}
	after := residentBytes(t)

	t.Logf("held %d KB after %d calls, and %d KB after %d", before>>10, first, after>>10, all)
	if after-before > 8<<20 {
		t.Error("it grew by more than 8 MB")
	}
}

// runAlone runs the current test again, in a process of its own.
func runAlone(t *testing.T) {
	child := exec.Command(os.Args[0], "-test.v", "-test.run=^"+t.Name()+"$")
	child.Env = append(os.Environ(), "CUPBOARD_TEST_ALONE=1")
	output, err := child.CombinedOutput()
	t.Logf("%s", output)
	if err != nil || !strings.Contains(string(output), "--- PASS: "+t.Name()) {
		t.Errorf("it didn't pass by itself: %v", err)
	}
}

// residentBytes asks the system, since Go's own figures leave out the library's memory.
func residentBytes(t *testing.T) int {
	debug.FreeOSMemory()
	statm, err := os.ReadFile("/proc/self/statm")
	if err != nil {
		t.Fatal(err)
	}
	var mappedPages, residentPages int
	if _, err := fmt.Sscan(string(statm), &mappedPages, &residentPages); err != nil {
		t.Fatal(err)
	}
	return residentPages * os.Getpagesize()
}

// peakBytes is the most that this process has held at once.
func peakBytes(t *testing.T) int {
	status, err := os.ReadFile("/proc/self/status")
	if err != nil {
		t.Fatal(err)
	}
	_, peak, _ := strings.Cut(string(status), "VmHWM:")
	var kilobytes int
	if _, err := fmt.Sscan(peak, &kilobytes); err != nil {
		t.Fatal(err)
	}
	return kilobytes << 10
}
