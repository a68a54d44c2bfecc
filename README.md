# The Cupboard After the Sale

This is a library for Go that tells a pricing team where a promotion's extra sales came from. You give it products, a price calendar, some offers and some invented households. It runs the same households with and without the promotion, as they stock up, use up and learn to wait for discounts. Then it splits the extra units into brand switching, stockpiling, extra use and waste. If you give it costs, it also says what the promotion, and each of its sales, earned or lost.

## Run a study
You need Stet, Go 1.24 or later, and a C compiler for cgo. From this folder, build the library, and start a Go module beside it:

```sh
stet release cupboard.stet --lib c -o hosts/go/lib
package=$PWD/hosts/go
mkdir ../pricing
cd ../pricing
go mod init pricing
go mod edit -require cupboard@v0.0.0 -replace "cupboard=$package"
```

Save this program there as main.go:

```go
package main

import (
	"fmt"
	"log"

	"cupboard"
)

func main() {
	report, err := cupboard.Compare(cupboard.Study{
		Products: []cupboard.Product{
			{Brand: "Store", PackUnits: 10, ShelfLifeWeeks: 3},
			{Brand: "Harbor", PackUnits: 20, ShelfLifeWeeks: 3},
		},
		// The regular prices have a row for each week. Harbor is cut to 300 in week 1.
		Prices:    [][]int64{{200, 500}, {200, 500}, {200, 500}, {200, 500}, {200, 500}},
		Promotion: []cupboard.Offer{{Product: 1, FirstWeek: 1, LastWeek: 1, Price: 300}},
		// This household shops every week, needs 10 units a week, and has room for 60.
		Households: []cupboard.Household{{
			Seed: 1, CupboardUnits: 60, MinNeed: 10, MaxNeed: 10, ExtraUsePercent: 20,
			TripPercent: 100, CoverWeeks: 1, StockUpWeeks: 1, SalePercent: 10, LearningPercent: 20,
			Tastes: []cupboard.Taste{{Worth: 300, NormalPrice: 200}, {Worth: 650, NormalPrice: 500}},
		}},
	})
	if err != nil {
		log.Fatal(err)
	}
	fmt.Printf("%+v\n", report.Split)
}
```

Run it with `go run .`, and it prints:

```text
{ExtraUnits:40 Switching:10 Stockpiling:20 ExtraUse:6 Waste:4 StillStored:0}
```

Of the 40 units that the sale sold, 10 were taken from the other brand that week and 20 were borrowed from later weeks. Only 10 were new sales for the shop, and 4 of those were thrown away.

A study covers one category, in one measure, such as grams or cups. Weeks and products count from 0, and [types.go](hosts/go/types.go) describes each field. The report also has weekly totals for charts, and each household's split, money, stock ledger and final beliefs. Households don't affect each other, so run one alone to see its weeks.

If a number is out of range, the error says where the first one is: `cupboard: Households[2].TripPercent is 101, but must be from 0 to 100`. If you vendor your dependencies, run `go mod vendor` after each build of the library.

### A larger study
The coffee command runs 5,000 households through four sales. Once the library is built, run it from this folder:

```sh
go -C hosts/go run ./cmd/coffee -cut 25 -every 7
```

It charts the weeks, in which sales jump and then sag. By the third sale they also dip beforehand, as shoppers wait for it. Below the chart are the split, the money and a line for each sale. This is the split:

```text
Extra cups in sale weeks    647325
  brand switching           157900   24%
  stockpiling               479296   74%
  extra use                 -13634   -2%
  waste                      23763    4%
Cups still stored               96
```

The chart stops eight weeks after the last sale, but the calendar has 26 plus twice `-every` quiet weeks after it, so that households can settle. With `-households 100000 -every 15`, which is two years, it takes a few seconds and 130 MB.

## What's proved, in short
Stet's compiler proves these of every report that the library returns:
- No unit appears or vanishes, no cupboard is overfull, and nothing is used after it has spoiled.
- Shoppers decide from prices that they have seen, never from the future calendar. They never pay more than a pack is worth to them, or get a multi-buy's price on too few packs.
- With no promotion, the two runs match exactly.
- Each split and each money figure is what this page says, going by what the households bought, used and threw out, and their parts add up.

What a household chooses within those rules is only tested. That covers which product it picks, how much it buys, when it waits and what it learns. The Go package around the library is only tested too. [The details](#whats-proved) are below.

## Limits for a pricing team
The households' rules haven't been fitted to real sales. These limits could also mislead you, and a report doesn't warn of them.

- **A household with no room for a multi-buy's minimum passes the product over, even where a dearer plain offer exists.** A product has one price in a week, so it can't buy fewer packs at a higher one. A large minimum can send a brand's own customers to a rival, or leave them with nothing.
- **Funding goes by the price paid, even from an offer whose own minimum wasn't reached.** A funded offer of ten packs at the regular price earns its funding on every single pack.
- **Stock left in cupboards has no value, so check `StillStored`, for the whole and for each sale.** If it's large, the money leaves out the purchases that the stock would have replaced, and the sales may be ranked wrongly. The whole's can be 0 while a sale's is large. Add quiet weeks to the calendar until they're all small.
- **Households that miss trips often expect a sale in the wrong week,** since they can't know better from what they saw. In one study, after eight one-week sales, six weeks apart, the right week was expected by every household with a `TripPercent` of 100, by 71% with 70, and by 47% with 50. The shares also depend on `LearningPercent`, and on how soon after the last sale the calendar ends.
- **A high `NormalPrice` makes a regular price look like a sale.** The household then takes its first trip for a sale, so one real offer can teach it to go without while it waits for another. Start `NormalPrice` at the regular price unless you mean that.
- **If some brand has a cut every week, the whole promotion's stockpiling shows as switching,** since no week is left with no offer. One coin off Store throughout the coffee study took switching from 24% to over 97%. So name the sales and go by their own splits, or put standing offers in the regular calendar, `Prices`.
- **With a small cut, such as 5%, chance can decide how the sales are ranked.**

## The split
Each figure is a difference between the two runs, and can be negative. For example, use can fall when households go without while they wait for a sale.

A brand is promoted in a week when an offer for any of its products is below that product's regular price in that week, even by one coin. In that week, every other brand is a rival, whatever offers it has in other weeks. A week with no such offer is a week with no offer, so a price hold promotes nothing, though its funding is still paid.

| Figure | What it is |
|-|-|
| `ExtraUnits` | What each week's promoted brands gained in that week. The next four add up to it. |
| `Switching` | What each week's rivals lost in that week |
| `Stockpiling` | What all brands lost in the weeks with no offer, plus `StillStored` |
| `ExtraUse` | How much more was used, over the whole calendar |
| `Waste` | How much more spoiled, over the whole calendar |
| `StillStored` | How much more is in the cupboards at the end. If it's large, add quiet weeks to the calendar. |

When one sale closely follows another, a rival's sag from its own earlier sale counts as switching. To judge one sale by itself, [give it a name](#each-sale).

## Money
A study may give `Costs`, which is what the shop pays for one pack of each product. An offer may give `Funding`, which is what the supplier pays the shop for each pack sold. Both are in coins, and shoppers see neither. With no costs, every money figure is 0.

A pack's margin is its price, less its cost, plus its funding. Its funding is the largest among the offers for that product and week that have exactly the price paid, or else 0. Its *usual margin* is that week's price in the run without, less its cost.

Each week of each run gives its `Takings` and `Margin`. The report and each household give a `Money`, whose figures can be negative:

| Figure | What it is |
|-|-|
| `Takings` | What shoppers paid in the run with, less the run without |
| `Margin` | The same for the margin. It's exactly `Gained` − `Switched` − `Borrowed` − `Discount` + `Funding`. |
| `Gained` | The packs that each week's promoted brands gained, at their usual margin |
| `Switched` | The packs that each week's rivals lost, at their usual margin |
| `Borrowed` | The packs lost in the weeks with no offer, at their usual margin |
| `Discount` | For every pack sold in the run with, how far its price was below that in the run without |
| `Funding` | What suppliers paid in the run with, less the run without |

If any figure doesn't fit in a signed 64 bits, the error is `cupboard: the money is too large to count`.

## Each sale
An offer may give a name, as `Sale`. Offers with exactly the same name are one sale, whatever their products and weeks, and an empty name is no sale. The report's `Sales` has each one's `Name`, `Split` and `Money`, over all the households, in the order of their first offers in `Promotion`.

A sale is judged by the whole promotion, against the promotion without that sale. All other offers, named or not, happen in both runs with their funding, and households learn from them. Only the sale's own offers make a brand promoted, or make a week one with an offer, and only where they're below the regular price. So a sale's `Margin` is exactly the whole promotion's, less what that would be with the sale dropped.

**Sales affect each other, so they needn't add up to the whole.** Here are two, a week apart. To run them, make these lines the body of `main` above.

```go
report, err := cupboard.Compare(cupboard.Study{
	Products: []cupboard.Product{
		{Brand: "Alder", PackUnits: 10, ShelfLifeWeeks: 50},
		{Brand: "Birch", PackUnits: 10, ShelfLifeWeeks: 50},
	},
	Prices: [][]int64{{200, 220}, {200, 220}, {200, 220}, {200, 220}, {200, 220}},
	Promotion: []cupboard.Offer{
		{Product: 1, FirstWeek: 1, LastWeek: 1, Price: 160, Funding: 40, Sale: "Easter"},
		{Product: 0, FirstWeek: 2, LastWeek: 2, Price: 150, Funding: 10, Sale: "Spring"},
	},
	Households: []cupboard.Household{{
		CupboardUnits: 100, MinNeed: 10, MaxNeed: 10,
		TripPercent: 100, CoverWeeks: 1, StockUpWeeks: 1, SalePercent: 10,
		Tastes: []cupboard.Taste{{Worth: 300, NormalPrice: 200}, {Worth: 300, NormalPrice: 220}},
	}},
	Costs: []int64{120, 150},
})
if err != nil {
	log.Fatal(err)
}
fmt.Printf("%+v\n", report.Money)
for _, sale := range report.Sales {
	fmt.Println(sale.Name, sale.Split.ExtraUnits, sale.Money.Margin)
}
// {Takings:-170 Margin:-130 Gained:210 Switched:80 Borrowed:160 Discount:230 Funding:130}
// Easter 30 -10
// Spring 10 -40
```

The promotion sold three packs of Birch, which would usually earn 210. They replaced one pack of Alder in Easter's week (80), and two in later weeks with no offer (160). The price cuts cost 230, and suppliers paid back 130, so the margin fell by 130.

Dropping Easter wins back only 10 of that, as the household would stock up in Spring instead. Dropping Spring wins back 40, and dropping both wins back all 130.

Each sale takes one more run of the households. The sales are judged one at a time, so they add little memory.

## Multi-buys
An offer may give `MinPacks`, which is the fewest packs of its product that a shopper must buy on one trip to get its price. 0 and 1 both mean no minimum. `Price` is still for one pack, so this body for `main` offers "160 each when you buy three":

```go
report, err := cupboard.Compare(cupboard.Study{
	Products: []cupboard.Product{
		{Brand: "Alder", PackUnits: 10, ShelfLifeWeeks: 50},
		{Brand: "Birch", PackUnits: 10, ShelfLifeWeeks: 2},
	},
	Prices:    [][]int64{{200, 220}, {200, 220}, {200, 220}, {200, 220}, {200, 220}},
	Promotion: []cupboard.Offer{{Product: 1, FirstWeek: 1, LastWeek: 1, Price: 160, MinPacks: 3}},
	Households: []cupboard.Household{{
		CupboardUnits: 100, MinNeed: 10, MaxNeed: 10, TripPercent: 100, CoverWeeks: 1, SalePercent: 10,
		Tastes: []cupboard.Taste{{Worth: 300, NormalPrice: 200}, {Worth: 300, NormalPrice: 220}},
	}},
})
if err != nil {
	log.Fatal(err)
}
fmt.Printf("%+v\n", report.Split)
// {ExtraUnits:30 Switching:10 Stockpiling:10 ExtraUse:0 Waste:10 StillStored:0}
```

The household wants one pack, and takes three. One replaces that week's Alder, one replaces the next week's, and one spoils. A plain cut to 160 would show only the first.

- A household judges a multi-buy by its price per pack, and learns from that price, as with any offer.
- It remembers the minimum along with the sale price that it saw last, and doesn't wait for a sale whose minimum wouldn't fit in its empty cupboard. Its outlook still shows that sale's week.
- If it wants at least one pack but fewer than the minimum, it takes the minimum, even if some will spoil. If it wants more, it takes what it wants, all at the offer's price, with no rounding to a multiple. If it wants none, it buys none.
- Where several prices apply, the lowest wins, and brings its minimum. Where several offers have that price, the smallest minimum counts. An offer that's no lower than the regular price sets no minimum.
- If it wants some but has no room for the minimum, it passes that product over, and picks again among those whose minimum fits.
- Dropping a sale drops its minimums, and the other offers keep theirs.

## A household's week
Its seed decides whether it shops and how much it needs, and both runs get the same draws.

1. **It looks at the prices,** if it shops. One that's at least `SalePercent` below its idea of normal is a sale. Once it has seen two sales of a product start, it expects another after the same gap, and later sales move that gap by `LearningPercent`.
2. **It picks one product:** the lowest price for what the pack is `Worth` to it, among the packs that fit. It never pays more than that worth.
3. **It tops up, in whole packs,** to `CoverWeeks` of its average need. It adds `StockUpWeeks` for each 10% saved on its best choice at normal prices, but doesn't plan beyond the shelf life. If it expects a sale that beats today's pick by `SalePercent`, it only buys for the weeks until then, less its patience. If it buys a [multi-buy](#multi-buys), it takes at least the minimum.
4. **Its normal prices move** toward those that it saw, by `LearningPercent`. So frequent sales stop looking like bargains.
5. **It uses what it needs,** starting with what spoils first, and up to `ExtraUsePercent` more out of stock beyond its usual cover.
6. **It throws out** what won't keep for another week.

Its patience is `PatienceWeeks`, less the weeks in a row just before this one in which it used less than it needed, and never below 0. Such a week counts whatever the cause, a missed trip included. A week whose need is met restores its patience in full.

[NOTES.md](NOTES.md) has the finer points.

## What's proved
These hold for every call that returns a report, in both of its runs. They're proved of the library, and the Go package around it is only tested.

**Stock**
- For each household, the opening stock that you gave plus purchases equals use, waste and closing stock, exactly. Each week balances by itself too.
- The weekly totals are the sums of the households' own weeks. The units sold, used and wasted in them add up to those in the ledgers, and the last week's stock is the ledgers' closing stock.
- A cupboard never holds more than fits.
- Nothing is used after it has spoiled: a household never uses or keeps more than it has had that's still in date, going by the lifetimes that you gave. It uses what spoils first, and only throws out goods in their last week.
- Each week a household uses at least its need, or else all that it has. It uses no more than its need plus `ExtraUsePercent`, rounded up.
- Once a household with a `CoverWeeks` of at least 1 has gone short for `PatienceWeeks` in a row, a trip leaves it with an average week's need, whatever sales it expects. The only exceptions are that no more of what it bought would fit, or that nothing that it would pay for fits.

**Prices**
- Each price with the promotion is the lowest of the regular price and the offers for that product and week.
- A household only buys on a trip, in whole packs, at no more than they're worth to it.
- Nobody gets a multi-buy's price on fewer packs than its minimum: each purchase is at the regular price, or at the price of an offer for that product and week whose minimum it meets. That holds in the runs with a sale dropped too, going by the offers that are left.
- A price that's below the regular one has the smallest minimum among the offers at that price. The regular price has none, and nor has any price if no `MinPacks` is above 1.
- Shoppers decide from the prices and minimums that they have seen on their trips. What's sold, used, wasted and stored in a week doesn't depend on later prices, on prices that they missed, or on the calendar's length.
- The two runs have the same weekly totals until the first offer, money included.
- If two runs have the same products and length, and show a household the same prices and minimums on all of its trips, it ends with the same ledger and beliefs, whoever else is in the study.
- With no promotion, the two runs have the same weekly totals, ledgers and beliefs, every split and `Money` is zero, and there are no sales.

**The split**
- Each figure of a household's split is what the table above says, going by that household's own two runs. The total split is the sum of the households'.
- The four parts add up to the extra units, for each household and in total.
- Each figure of the total split is what the report's weekly totals give, under each week's own offers and regular prices. So a week's share of the extra units or of switching depends only on those, and on what was bought in it in the two runs.
- Adding an unnamed, unfunded offer that's never below the regular price changes nothing in a report, its money and sales included, wherever it comes in the promotion. Nor does it decide whether the money is too large.

**Money**
- Each week's takings and margin, and each figure of the report's and the households' `Money`, are exactly what [Money](#money) says, going by what was bought in the two runs. With no costs, they're all 0.
- In every `Money`, a sale's included, the margin is gained − switched − borrowed − discount + funding.
- The report's `Money` is the sum of the households', and its takings and margin are the differences between the two runs' weekly ones.
- Two studies that differ only in costs, funding and names have the same weekly goods, ledgers and beliefs, and the same split for each household and in total.

**Each sale**
- Each name is listed once, in the order of its first offer.
- A sale's split and money are what the two tables say, going by the same households' runs with the whole promotion and with that sale dropped. Its split's four parts add up to its extra units.
- A sale's margin is the report's, less the margin in the report of the same study with that sale dropped.

**Refusals**
- A study with its numbers in range is refused exactly when its parts don't fit together, as when a price is missing, or when a money figure in its report wouldn't fit in 64 bits. A call can also end in an error if a [run-time check](#whats-only-tested-or-checked-at-run-time) fails, and the proofs don't rule that out.
- With no costs, the money is never too large.

**One trip.** These are proved of the steps in model/belief.stet and model/shopping.stet. That a run takes those steps with the right values is only tested.
- While a household expects a sale, one that comes on time doesn't change its idea of the gap between sales, however long it has been at home, and no trip stretches that gap by more than half. Once it has stopped expecting one, the next sale can stretch the gap by more.
- It stops expecting a sale exactly when it's in the shop in a week when one is due, and sees none. Telling a sale from a normal price, and starting to expect one, are only tested.
- If its `CoverWeeks` is at least 1, it has less than its average week's need, and it expects no sale of any product, it buys something, unless nothing that it would pay for fits. For a multi-buy, the whole minimum has to fit.
- It expects a sale at the price and the minimum that it saw last at one. It only holds back for a sale whose minimum would fit in its empty cupboard, and then still plans for the weeks until that sale, less its patience.
- A minimum that fits only tops up a purchase. The household takes the product that it would take at the same prices with no minimums, given the same beliefs, and as many packs, or the minimum if that's more. If it would take nothing, it still takes nothing. What it takes when the minimum doesn't fit is only tested.

## What's only tested, or checked at run time
- The proofs only limit what a household may do. Within those limits, which product it picks, how much it buys, how much extra it uses, when it waits and what it learns are tested, with worked examples and against a separate plain version. That's compared with the whole report, final beliefs, money and sales included, on generated studies of up to 6 products, 45 weeks and 4 households, with and without multi-buys.
- The proofs take a household's trips to be the ones that its seed draws. That trips and needs come as often as it says is tested. The plain version uses the same draws.
- Which fault a refusal names, and its wording, are tested. The Go package has a copy of the limits, to say which number is out of range. A test compares it with the library's, for every field and at both ends.
- The proofs end where Go takes over. The Go package, which copies studies in and reports out, is tested. That includes calls at the same time, calls that the library stops, a study of 100,000 households, a build from a vendored copy, and amounts beyond 32 bits in each figure of the report. That a call keeps no memory, and that many sales need little more of it than one does, is tested on Linux. How long a call takes was only measured by hand.
- Each number's range, and each name's UTF-8, is checked as it comes in. Overflow and indexes are checked at run time, and `Compare` returns an error if a check fails. That none fails for a valid study is only tested, with amounts up to the largest. At those amounts, a total of goods can overflow once households times weeks reaches about nine billion.

## Which files to read
To call the library, read [hosts/go/types.go](hosts/go/types.go). [The coffee command](hosts/go/cmd/coffee/main.go) is a full example.

To check what's proved, read the claims and the rules that they name. You can skip model/proofs/, which has the lemmas that help the prover.

| File | What it states |
|-|-|
| [cupboard.stet](cupboard.stet) | The claims on `compare`, which hold of every report |
| [proved.stet](proved.stet) | The claims that compare two studies, two runs or the parts of a report, and those on minimums |
| [model/rules/](model/rules) | The rules for prices, splits, money and sales. Start with comparison.stet. |
| [model/diary.stet](model/diary.stet) | The claims on one household's run, which are on `live` and `live_week` |
| [model/shopping.stet](model/shopping.stet), [model/belief.stet](model/belief.stet) | The claims on one trip |

To change the library, read [NOTES.md](NOTES.md) for the rules that must always hold, and then follow `compare` into model/.

| File in model/ | What it does |
|-|-|
| study.stet, report.stet | They define what goes in and what comes out. |
| calendar.stet | It puts offers into the regular prices. |
| diary.stet | It steps one household through the weeks, with luck.stet, belief.stet, shopping.stet and stock.stet. |
| recording.stet | It runs all the households, and adds their diaries to the report. |
| split.stet | It splits the extra units. |
| till.stet, accounts.stet | They value each pack, and count the money. |
| sale.stet | It judges each named sale. |

The code compares a run *with* some offers and a run *without* them, and names its values that way, as in `diary_with`. *Regular* prices are those with no offers at all.

Each module's tests are beside it. Those in tests/ try whole studies, which tests/studies.tests draws, and tests/plain.tests is the plain version. test/hosts.sh runs the Go tests, the coffee command and the first program on this page. To check everything, run `stet prove --thorough`, and then `stet test --thorough --scripts`.
