# Reviews

## 2027-01-09, at 1f209e3
**I found no bug.**

### What I tried
All of it went through the Go package, on a release build.
- A throwaway model in Go, written after reading the code, gave the same whole report on 40,000 generated studies. They had ties, free packs, overlapping and recurring offers, minimums up to a billion, empty calendars and odd names. It took its trips and needs from the library.
- 200,000 studies with numbers at their limits each gave a report, or said that the money was too large. None stopped on a run-time check.
- Giving every offer twice, and reversing the offers and households, changed no total. 64 callers at once, half of them with a bad `MinPacks`, each got their own report or error.
- 100,000 households over two years took 4 s and 130 MB with four sales. Each sale adds about one run's time, as promised, so 5,000 named sales over 500 products and three years take a minute even for one household.

### For the owner to decide
README.md or NOTES.md already gives each of these rules, but they could mislead a pricing team, and a report doesn't warn of the first four. The cases use the multi-buy ticket's study: Alder at 200 and Birch at 220 for five weeks, costs of 120 and 150, and one household that needs a pack a week. Only the changes are given.

1. **A multi-buy takes the product away from anyone with no room for the minimum.** This is the open question in NOTES.md. With `CupboardUnits` 20, offer Alder at 160 in weeks 1 to 3, with `MinPacks` 3. The household leaves Alder for the dearer Birch, and `ExtraUnits` is −30. If Birch is worth nothing to it, it goes without for three weeks, and `Margin` is −240. In a shop it would pay 200 for one pack, and both would be 0.
2. **Such a multi-buy also hides a plain offer.** With `CupboardUnits` 20, Birch at 170 in week 1 sells a pack. Add a second offer at 160 with `MinPacks` 3, and it sells none.
3. **A household goes without while it waits for a multi-buy that can never fit.** Take 16 weeks, `CupboardUnits` 20, `LearningPercent` 20 and `PatienceWeeks` 2. Offer Birch at 160 with `MinPacks` 3 in weeks 1, 5, 9 and 13. It never buys Birch, yet goes without in weeks 7, 8, 11, 12 and 15, and `Margin` is −400. It doesn't wait for a single pack that's too large for its cupboard. Letting it pay the regular price in case 1 wouldn't mend this.
4. **An offer's funding is paid even when its minimum wasn't reached.** Offer Birch at 160 in week 1 twice: once with no funding or minimum, and once with `Funding` 40 and `MinPacks` 10. One pack is sold, and `Funding` is 40, as the ticket's case 7 implies. It goes further, though: Alder at its regular 200 in all five weeks, with `Funding` 40 and `MinPacks` 10, earns a `Margin` of 200 on five single packs. Would a supplier pay that?
5. **A late multi-buy can turn a loss into a profit,** since stock left in cupboards has no value. The ticket's first offer has a `Margin` of −90 in week 1, but +70 in week 4. Only `StillStored`, which is 20, shows it.
6. **Households that miss trips often expect a sale in the wrong week.** After eight sales, six weeks apart, about 71% expect the right week with a `TripPercent` of 70, and 47% with 50, as README.md says. The rest wait at the wrong time, which can blur the dip before a sale.
