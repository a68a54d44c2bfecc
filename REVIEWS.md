# Reviews

## 2027-01-09, at 1f209e3
**I found no bug.**

### What I tried
All of it went through the Go package, on a release build.
- A throwaway model in Go, written after reading the code, gave the same whole report on 40,000 generated studies. They had ties, free packs, overlapping and recurring offers, minimums up to a billion, empty calendars and odd names. It took its trips and needs from the library.
- 200,000 studies with numbers at their limits each gave a report, or said that the money was too large. None stopped on a run-time check.
- Giving every offer twice, and reversing the offers and households, changed no total. 64 callers at once, half of them with a bad `MinPacks`, each got their own report or error.
- 100,000 households over two years took 4 s and 130 MB with four sales. Each sale adds about one run's time, as promised, so 5,000 named sales over 500 products and three years take a minute even for one household.

### For the owner to decide
README.md or NOTES.md already gives each of these rules, but they could mislead a pricing team, and a report doesn't warn of the first four. The cases use the multi-buy ticket's study: Alder at 200 and Birch at 220 for five weeks, costs of 120 and 150, and one household that needs a pack a week. Only the changes are given.

1. **A multi-buy takes the product away from anyone with no room for the minimum.** This is the open question in NOTES.md. With `CupboardUnits` 20, offer Alder at 160 in weeks 1 to 3, with `MinPacks` 3. The household leaves Alder for the dearer Birch, and `ExtraUnits` is −30. If Birch is worth nothing to it, it goes without for three weeks, and `Margin` is −240. In a shop it would pay 200 for one pack, and both would be 0.
2. **Such a multi-buy also hides a plain offer.** With `CupboardUnits` 20, Birch at 170 in week 1 sells a pack. Add a second offer at 160 with `MinPacks` 3, and it sells none.
3. **A household goes without while it waits for a multi-buy that can never fit.** Take 16 weeks, `CupboardUnits` 20, `LearningPercent` 20 and `PatienceWeeks` 2. Offer Birch at 160 with `MinPacks` 3 in weeks 1, 5, 9 and 13. It never buys Birch, yet goes without in weeks 7, 8, 11, 12 and 15, and `Margin` is −400. It doesn't wait for a single pack that's too large for its cupboard. Letting it pay the regular price in case 1 wouldn't mend this.
4. **An offer's funding is paid even when its minimum wasn't reached.** Offer Birch at 160 in week 1 twice: once with no funding or minimum, and once with `Funding` 40 and `MinPacks` 10. One pack is sold, and `Funding` is 40, as the ticket's case 7 implies. It goes further, though: Alder at its regular 200 in all five weeks, with `Funding` 40 and `MinPacks` 10, earns a `Margin` of 200 on five single packs. Would a supplier pay that?
5. **A late multi-buy can turn a loss into a profit,** since stock left in cupboards has no value. The ticket's first offer has a `Margin` of −90 in week 1, but +70 in week 4. Only `StillStored`, which is 20, shows it.
6. **Households that miss trips often expect a sale in the wrong week.** After eight sales, six weeks apart, about 71% expect the right week with a `TripPercent` of 70, and 47% with 50, as README.md says. The rest wait at the wrong time, which can blur the dip before a sale.

## 2027-01-09, a second review, at 7fad979
**I found one bug, in the small caller, and none in the library.**

### The bug: coffee ranks its sales wrongly, and doesn't warn
**Input:** README.md's own command, `go run ./cmd/coffee -cut 25 -every 7`.

**What it did:** it shows week 17's sale as losing the least of the four. With `-every 9`, it overstates three sales' losses by 44% to 48%, and the whole loss by 18%.

**The right answer** is in the last column, which is the same study with 30 more quiet weeks. Week 17's sale is then the second worst. With 10 or 100 more, these figures are within 3% of that column, and 100,000 households show the same change of rank.

| Flags | Sale | Margin printed | Its `StillStored`, not printed | Margin with 30 more weeks |
|-|-|-|-|-|
| `-every 7` | week 3 | −516,968 | −216 | −521,588 |
| | week 10 | −670,594 | 1,216 | −643,244 |
| | week 17 | **−466,009** | 22,248 | **−586,719** |
| | week 24 | −491,300 | −496 | −505,390 |
| `-every 9` | week 12 | **−924,370** | −43,142 | **−642,230** |
| | week 21 | **−896,214** | −44,745 | **−603,584** |
| | week 30 | **−740,455** | −42,465 | **−508,755** |
| | the whole | **−2,055,750** | −56,337 | **−1,743,850** |

**Why:** README.md says that money with a large `StillStored` is incomplete, and needs more quiet weeks. The library's figures are right for the calendar that it's given. But coffee chooses that calendar, has no flag to lengthen it, and prints no `StillStored`, so its reader can't tell. A Go tool that's modeled on it would mislead in the same way. Looking at the report's own `StillStored` isn't enough: with `-every 7`, that's only 235.

### What else I tried
All of it went through the Go package, on a release build.
- The build from before multi-buys (828ade8) gave the same reports on 30,000 generated studies with no `MinPacks` above 1. It took the same 2.4 s on 50,000 households over two years.
- Calls gave the same report under Go's profiler and race detector, and beside recovered nil pointers and child processes. So did 2,000 callers at once. 40,000 calls, each on a thread that then ended, kept no memory.
- Seeds that are 1, 2 or 2³² apart gave trips as often as they should, with no link between neighbors.
- A million households over 33 weeks took 28 s and 1.4 GB, and 100,000 weeks took 0.2 s for one. 8,000 named sales took 31 s, and 100,000 opening lots took 6 s. Both of those grow with the square of their number.
- I followed households through staggered sales, long sales, stale normal prices and short shelf lives, and ran coffee with `-cut` 0, 1 and 100, and `-every 1`.

### For the owner to decide
These go on from the six above, and use the same study of Alder and Birch. The first four follow documented rules, and a report warns of none of them.

7. **If some brand is on offer every week, stockpiling is reported as switching.** Many real calendars are like that. Add an offer of one coin off Store, in every week, to coffee's study. Switching goes from 24% of the extra units to 97%, stockpiling from 74% to 0.2%, and `Borrowed` to 0. Each named sale's split hardly moves, so those are the ones to trust. README.md only warns of sales that closely follow each other.
8. **An offer that changes no price can erase the split.** With `StockUpWeeks` 1, Birch at 160 in week 1 gives `ExtraUnits` 30, of which 10 are switching and 20 stockpiling. Add Alder at its regular 200 in all five weeks, as a price hold. The household shops just as before, but the whole split is 0.
9. **A household can go without for longer than `PatienceWeeks`, and skip the sale that it waited for.** Take 24 weeks, `LearningPercent` 20 and `PatienceWeeks` 2. Offer Birch at 160 in weeks 1, 7, 13 and 19, and Alder at 120 two weeks after each. It goes without in weeks 11 and 12 for Birch's sale, buys nothing at it, and goes without in 13 and 14 for Alder's. Weeks 17 to 20 are the same. types.go reads as if two weeks were the limit.
10. **A high `NormalPrice` makes week 0 count as a sale,** so one offer teaches a household to wait. Take 12 weeks, `LearningPercent` 20, `PatienceWeeks` 2, a `NormalPrice` of 230 for Alder, and Alder at 150 in week 4 alone. The household expects another sale in week 8, and goes without in weeks 6 and 7. `Margin` is −210, of which the discount is only 50.
11. **A module that vendors its dependencies can't build the package.** After README.md's `go mod edit`, run `go mod vendor` and `go build`. It stops with `lib/cupboard.h: No such file or directory`. README.md doesn't promise vendoring, so this only matters if your tool uses it.
