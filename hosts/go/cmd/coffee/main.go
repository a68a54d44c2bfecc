// Coffee puts a brand of coffee on sale every few weeks, charts what invented households do, and
// says what each sale earned or lost.
package main

import (
	"bufio"
	"flag"
	"fmt"
	"io"
	"math/rand/v2"
	"os"
	"slices"
	"strings"

	"cupboard"
)

// A unit is one cup's worth of coffee.
var (
	products = []cupboard.Product{
		{Brand: "Harbor", PackUnits: 25, ShelfLifeWeeks: 8},
		{Brand: "Harbor", PackUnits: 50, ShelfLifeWeeks: 8},
		{Brand: "Summit", PackUnits: 25, ShelfLifeWeeks: 8},
		{Brand: "Store", PackUnits: 50, ShelfLifeWeeks: 8},
	}
	regularPrices = []int64{500, 920, 540, 700}
	costs         = []int64{330, 600, 370, 480}
)

const (
	promotedBrand = "Harbor"
	fundedPercent = 40 // The supplier pays this much of the price cut.
	firstSale     = 3
	saleCount     = 4
	chartedWeeks  = 8 // The chart stops this long after the last sale.

	// The library takes no offer after week 1,000,000,000.
	maxEvery = (1_000_000_000 - firstSale) / (saleCount - 1)
)

func main() {
	households := flag.Int("households", 5000, "how many households to invent")
	cut := flag.Int64("cut", 25, "the percentage off")
	every := flag.Int("every", 7, "the weeks from one sale to the next")
	flag.Parse()
	if flag.NArg() > 0 || *households < 1 || *cut < 0 || *cut > 100 || *every < 1 || *every > maxEvery {
		fmt.Fprintln(os.Stderr, "coffee takes -households of at least 1, -cut from 0 to 100, and -every from 1 to", maxEvery)
		os.Exit(2)
	}

	if err := run(coffeeStudy(*households, *cut, *every)); err != nil {
		fmt.Fprintln(os.Stderr, err)
		os.Exit(1)
	}
}

func run(study cupboard.Study) error {
	report, err := cupboard.Compare(study)
	if err != nil {
		return err
	}

	// Flush returns the first error from any write.
	out := bufio.NewWriter(os.Stdout)
	printChart(out, study, report)
	printSplit(out, report.Split)
	printMoney(out, report.Money)
	printSales(out, report.Sales)
	return out.Flush()
}

func coffeeStudy(households int, cut int64, every int) cupboard.Study {
	lastSale := firstSale + (saleCount-1)*every

	// Households wait for one more sale, and then restock. A calendar that ended before they had
	// settled would misstate each sale's money.
	quietWeeks := 26 + 2*every
	study := cupboard.Study{
		Products: products,
		Prices:   slices.Repeat([][]int64{regularPrices}, lastSale+1+quietWeeks),
		Costs:    costs,
	}
	for week := firstSale; week <= lastSale; week += every {
		for at, product := range products {
			if product.Brand == promotedBrand {
				price := regularPrices[at] * (100 - cut) / 100
				study.Promotion = append(study.Promotion, cupboard.Offer{
					Product: at, FirstWeek: week, LastWeek: week, Price: price,
					Funding: (regularPrices[at] - price) * fundedPercent / 100,
					Sale:    fmt.Sprint("week ", week),
				})
			}
		}
	}
	for seed := range households {
		study.Households = append(study.Households, inventHousehold(seed))
	}
	return study
}

func inventHousehold(seed int) cupboard.Household {
	rng := rand.New(rand.NewPCG(uint64(seed), 0))
	between := func(low, high int64) int64 { return low + rng.Int64N(high-low+1) }

	need, cover := between(4, 24), between(2, 3)
	household := cupboard.Household{
		Seed:            int64(seed),
		CupboardUnits:   between(125, 250),
		OpeningStock:    []cupboard.Lot{{Units: need*(cover-1) + between(0, 35), WeeksLeft: between(4, 8)}},
		MinNeed:         need * 2 / 3,
		MaxNeed:         need * 4 / 3,
		ExtraUsePercent: between(0, 15),
		TripPercent:     between(70, 100),
		CoverWeeks:      cover,
		StockUpWeeks:    between(0, 3),
		SalePercent:     between(5, 15),
		PatienceWeeks:   between(0, 4) / 4,
		LearningPercent: between(5, 30),
	}

	// It would pay from 90% to 150% of the regular price, depending on how it likes the brand.
	liking := map[string]int64{"Harbor": between(90, 145), "Summit": between(90, 145), "Store": between(90, 145)}
	for at, product := range products {
		worth := regularPrices[at] * (liking[product.Brand] + between(0, 5)) / 100
		household.Tastes = append(household.Tastes, cupboard.Taste{Worth: worth, NormalPrice: regularPrices[at]})
	}
	return household
}

func brandSales(week cupboard.WeekTotals) (units int64) {
	for at, product := range products {
		if product.Brand == promotedBrand {
			units += week.Sold[at]
		}
	}
	return units
}

func printChart(out io.Writer, study cupboard.Study, report cupboard.Report) {
	const width = 50
	lastSale := study.Promotion[len(study.Promotion)-1].LastWeek
	weeks := lastSale + 1 + chartedWeeks
	most := int64(1)
	for _, week := range slices.Concat(report.WeeksWithPromotion[:weeks], report.WeeksWithoutPromotion[:weeks]) {
		most = max(most, brandSales(week))
	}

	fmt.Fprintf(out, "Cups of %s sold. A + is gained by the promotion, and a . is lost to it.\n\n", promotedBrand)
	fmt.Fprintln(out, "week        without      with")
	for week := range weeks {
		with := brandSales(report.WeeksWithPromotion[week])
		without := brandSales(report.WeeksWithoutPromotion[week])
		long, usual := int(with*width/most), int(without*width/most)
		bar := strings.Repeat("#", min(long, usual)) +
			strings.Repeat("+", max(long-usual, 0)) +
			strings.Repeat(".", max(usual-long, 0))
		label := ""
		if slices.ContainsFunc(study.Promotion, func(o cupboard.Offer) bool { return o.FirstWeek == week }) {
			label = "sale"
		}
		fmt.Fprintf(out, "%4d %4s %9d %9d  %s\n", week, label, without, with, bar)
	}
}

func printSplit(out io.Writer, split cupboard.Split) {
	fmt.Fprintf(out, "\n%-24s %9d\n", "Extra cups in sale weeks", split.ExtraUnits)
	part := func(name string, units int64) {
		fmt.Fprintf(out, "  %-22s %9d", name, units)
		if split.ExtraUnits != 0 {
			fmt.Fprintf(out, " %4.0f%%", 100*float64(units)/float64(split.ExtraUnits))
		}
		fmt.Fprintln(out)
	}
	part("brand switching", split.Switching)
	part("stockpiling", split.Stockpiling)
	part("extra use", split.ExtraUse)
	part("waste", split.Waste)
	fmt.Fprintf(out, "%-24s %9d\n", "Cups still stored", split.StillStored)
}

func printMoney(out io.Writer, money cupboard.Money) {
	line := func(name string, coins int64) { fmt.Fprintf(out, "%-21s %12d\n", name, coins) }
	fmt.Fprintln(out, "\nWhat the promotion changed, in coins")
	line("Takings", money.Takings)
	line("Margin", money.Margin)
	line("  gained", money.Gained)
	line("  less switched", money.Switched)
	line("  less borrowed", money.Borrowed)
	line("  less discount", money.Discount)
	line("  plus funding", money.Funding)
}

func printSales(out io.Writer, sales []cupboard.SaleReport) {
	fmt.Fprintln(out, "\nEach sale, against the promotion without it. They needn't add up to the whole.")
	fmt.Fprintf(out, "%-10s %10s %12s %12s %13s\n", "sale", "extra cups", "takings", "margin", "still stored")
	for _, sale := range sales {
		fmt.Fprintf(out, "%-10s %10d %12d %12d %13d\n",
			sale.Name, sale.Split.ExtraUnits, sale.Money.Takings, sale.Money.Margin, sale.Split.StillStored)
	}
}
