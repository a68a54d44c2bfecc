# The Cupboard After the Sale

A library for Go that simulates shoppers who stock up, use up and learn to wait for discounts. It runs the same households with and without a promotion, and splits the extra units into brand switching, stockpiling, extra use and waste.

## Build it and try it
You need Stet, Go 1.24 or later, and a C compiler for cgo.

```sh
stet release cupboard.stet --lib c -o hosts/go/lib
cd hosts/go
go run ./cmd/coffee -cut 25 -every 7
```

That charts four coffee sales. Sales jump and then sag, and by the third sale they also dip beforehand, as shoppers wait for it. With `-households 100000 -every 31`, which is two years, it takes about a second and 120 MB.

To use the package from your own module, run `go mod edit -require cupboard@v0.0.0 -replace cupboard=PATH/hosts/go`, and import `"cupboard"`.

```go
report, err := cupboard.Compare(cupboard.Study{
	Products: []cupboard.Product{
		{Brand: "Store", PackUnits: 10, ShelfLifeWeeks: 3},
		{Brand: "Harbor", PackUnits: 20, ShelfLifeWeeks: 3},
	},
	Prices:    [][]int64{{200, 500}, {200, 500}, {200, 500}, {200, 500}, {200, 500}},
	Promotion: []cupboard.Offer{{Product: 1, FirstWeek: 1, LastWeek: 1, Price: 300}},
	Households: []cupboard.Household{{
		Seed: 1, CupboardUnits: 60, MinNeed: 10, MaxNeed: 10, ExtraUsePercent: 20,
		TripPercent: 100, CoverWeeks: 1, StockUpWeeks: 1, SalePercent: 10, LearningPercent: 20,
		Tastes: []cupboard.Taste{{Worth: 300, NormalPrice: 200}, {Worth: 650, NormalPrice: 500}},
	}},
})
if err != nil {
	log.Fatal(err)
}
fmt.Printf("%+v\n", report.Split)
// {ExtraUnits:40 Switching:10 Stockpiling:20 ExtraUse:6 Waste:4 StillStored:0}
```

Of the 40 units that the sale sold, 10 were taken from the other brand that week and 20 were borrowed from later weeks. Only 10 were new sales for the shop, and 4 of those were thrown away.

A study covers one category, in one measure, such as grams or cups. [types.go](hosts/go/types.go) describes each field. The report also has weekly totals for charts, and each household's split, stock ledger and final beliefs. Households don't affect each other, so run one alone to see its weeks.

If a number is out of range, the error says where the first one is: `cupboard: Households[2].TripPercent is 101, but must be from 0 to 100`.

## The split
Each figure is a difference between the two runs, and can be negative. For example, use can fall when households go without while they wait for a sale.

A brand is promoted in a week when an offer for any of its products covers that week. In that week, every other brand is a rival, whatever offers it has in other weeks.

| Figure | What it is |
|-|-|
| `ExtraUnits` | What each week's promoted brands gained in that week. The next four add up to it. |
| `Switching` | What each week's rivals lost in that week |
| `Stockpiling` | What all brands lost in the weeks with no offer, plus `StillStored` |
| `ExtraUse` | How much more was used, over the whole calendar |
| `Waste` | How much more spoiled, over the whole calendar |
| `StillStored` | How much more is in the cupboards at the end. If it's large, add quiet weeks to the calendar. |

When one sale closely follows another, a rival's sag from its own earlier sale counts as switching. To judge one sale by itself, put the others in the regular calendar (`Prices`), and leave just that one in `Promotion`. The others then happen in both runs.

## A household's week
Its seed decides whether it shops and how much it needs, and both runs get the same draws.

1. **It looks at the prices,** if it shops. One that's at least `SalePercent` below its idea of normal is a sale. Once it has seen two sales of a product start, it expects another after the same gap, and later sales move that gap by `LearningPercent`.
2. **It picks one product:** the lowest price for what the pack is `Worth` to it, among the packs that fit. It never pays more than that worth.
3. **It tops up, in whole packs,** to `CoverWeeks` of its average need. It adds `StockUpWeeks` for each 10% saved on its best choice at normal prices, but doesn't plan beyond the shelf life. If it expects a sale that beats today's pick by `SalePercent`, it only buys for the weeks until then, less `PatienceWeeks`.
4. **Its normal prices move** toward those that it saw, by `LearningPercent`. So frequent sales stop looking like bargains.
5. **It uses what it needs,** starting with what spoils first, and up to `ExtraUsePercent` more out of stock beyond its usual cover.
6. **It throws out** what won't keep for another week.

Households that miss trips often expect a sale in the wrong week, since they can't know better from what they saw. In one study, after eight one-week sales, six weeks apart, the right week was expected by every household with a `TripPercent` of 100, by 71% with 70, and by 47% with 50. The shares also depend on `LearningPercent`, and on how soon after the last sale the calendar ends.

These rules haven't been fitted to real sales. [NOTES.md](NOTES.md) has the finer points.

## What's proved
These hold for every call that returns a report, in both of its runs.

**Stock**
- For each household, the opening stock that you gave plus purchases equals use, waste and closing stock, exactly. Each week balances by itself too.
- The weekly totals are the sums of the households' own weeks. Their sales, use and waste add up to the ledgers', and the last week's stock is the ledgers' closing stock.
- A cupboard never holds more than fits.
- Nothing is used after it has spoiled: a household never uses or keeps more than it has had that's still in date, going by the lifetimes that you gave. It uses what spoils first, and only throws out goods in their last week.
- Each week a household uses at least its need, or else all that it has. It uses no more than its need plus `ExtraUsePercent`, rounded up.

**Prices**
- Each price with the promotion is the lowest of the regular price and the offers for that product and week.
- A household only buys on a trip, in whole packs, at no more than they're worth to it.
- Shoppers decide from prices that they have seen. If two runs have the same products and households, and show each household the same prices on its trips up to some week, their weekly totals are the same until then. So neither future prices, missed prices nor the calendar's length can affect those weeks, and the two runs of a study match until its first offer.
- If two runs have the same products and length, and show a household the same prices on all of its trips, it ends with the same ledger and beliefs, whoever else is in the study.
- With no promotion, the two runs have the same weekly totals, ledgers and beliefs, and every split is zero.

**The split**
- Each figure of a household's split is what the table above says, going by that household's own two runs. The total split is the sum of the households'.
- The four parts add up to the extra units, for each household and in total.
- The total extra units, switching and stockpiling are what the report's weekly sales give under each week's own offers, with `StillStored` added to stockpiling. So a week's share of the extra units or of switching depends only on that week's offers and what was bought in it in the two runs.

It's also proved that a study with its numbers in range is refused exactly when its parts don't fit together, as when a price is missing or the opening stock is too large.

The claims are on `compare` in cupboard.stet, and on `live` and `live_week` in model/diary.stet. Those that compare two runs are in proved.stet.

**One trip.** These are proved of the steps in model/belief.stet and model/shopping.stet. That a run takes those steps with the right values is only tested.
- While a household expects a sale, one that comes on time doesn't change its idea of the gap, however long it has been at home. Nor does any trip stretch that gap by more than half.
- It stops expecting a sale exactly when it's in the shop in a week when one is due, and sees none. Telling a sale from a normal price is only tested.
- If it keeps any cover, has less than its average week's need and expects no sale, it buys something, unless no pack that it would pay for fits.

## What's only tested, or checked at run time
- The proofs only limit what a household may do. Within those limits, which product it picks, how much it buys, how much extra it uses and what it learns are tested, with worked examples and against a separate plain version. That's compared with the whole report, final beliefs included, on generated studies of up to 6 products, 45 weeks and 4 households.
- The proofs take a household's trips to be the ones that its seed draws. That trips and needs come as often as it says is tested. The plain version uses the same draws.
- Which fault a refusal names, and its wording, are tested. The Go package has a copy of the limits, to say which number is out of range. A test compares it with the library's, for every field and at both ends.
- The proofs end where Go takes over. The Go package, which copies studies in and reports out, is tested. That includes calls at the same time, calls that the library stops, a study of 100,000 households, and amounts beyond 32 bits in each figure of the report. That a call keeps no memory is tested on Linux.
- Each number's range, and each brand's UTF-8, is checked as it comes in. Overflow and indexes are checked at run time, and `Compare` returns an error if a check fails. That none fails for a valid study is only tested, with amounts up to the largest. At those amounts, a total can overflow once households times weeks reaches about nine billion.

The library is cupboard.stet and model/. test/hosts.sh runs the Go tests.
