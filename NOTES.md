# Notes

## Rules that must always hold
1. No unit appears or vanishes. For each household, opening stock plus purchases equals use, waste and closing stock, exactly.
2. A cupboard never holds more than fits, and nothing is used after it has spoiled.
3. Shoppers decide from prices and minimums that they have seen, never from the future calendar.
4. No shopper pays more for a pack than it's worth to them.
5. Nobody gets a multi-buy's price on fewer packs than its minimum. Where several offers have that price, the smallest minimum counts. The regular price has none, and nor has an offer whose MinPacks is 0 or 1.
6. No household holds back for a sale whose minimum, as it last saw it, could never fit. Once it has gone short for PatienceWeeks in a row, no expected sale stops it buying an average week's need.
7. With no promotion, the two runs match exactly.
8. Brand switching, stockpiling, extra use and waste add up to the extra units exactly, for each household, for each sale and in total.
9. An offer only promotes its brand in the weeks when it's below its product's regular price. A week's extra units are what that week's promoted brands gained in it, and its switching is what the other brands lost in it, whatever is on offer in other weeks. An unnamed, unfunded offer that's never below the regular price changes nothing in a report.
10. In every Money, Margin is exactly Gained − Switched − Borrowed − Discount + Funding. The report's Money is the sum of the households', and agrees with the weekly Takings and Margin.
11. A sale's Margin is exactly the whole promotion's Margin, less what that would be with the sale dropped.
12. Costs, funding and sale names change nothing in a report but its money and its list of sales.
13. Amounts reach Go exactly, however large they are. If a money figure doesn't fit in a signed 64 bits, the call returns an error, and never a wrong figure.
14. A range error names a number that really is out of range, with its true value and the range that the library really takes.
15. A call that the library stops returns an error, and disturbs no other call.
16. A call keeps no memory, and what it needs doesn't grow as households times sales. Each sale adds about one run's time.

## Other rules
- Of two equally good products, a household takes the one that's listed first.
- If it wants none of a multi-buy that it has picked, it doesn't pick again, even if the minimum wouldn't have fitted.
- It waits for a multi-buy that would fit in its empty cupboard, even if its stock will leave no room on the day.
- When it tops up, it counts all of its stock, even what's about to spoil.
- A need that goes unmet is lost, and isn't made up later.
- A week in which it needs nothing counts as one whose need is met, so it restores its patience.
- Steps of learning are rounded up, to a whole coin or week. Savings are rounded down to a whole percent, and stocking up to whole weeks.
- Extra use is rounded up or down by chance, so that it's right on average.
- Sale prices on successive trips count as one sale, so it learns no gap from them.
- Once a sale that was due has failed to come, it expects none until it sees another.
- If it was at home when a sale was due, it supposes that the sale took place. But if its next trip finds a new sale within half a gap of that week, it takes that to be the same one, come late.
- An offer that's below the regular price promotes its brand even if another offer is lower still, or nobody has room for its minimum.
- Sales that are in the regular calendar happen in both runs, and households learn from those too.
- Amounts are limited to a billion, so that the arithmetic is exact.
- The error for a number that's out of range is exactly `cupboard: PLACE is VALUE, but must be from LOW to HIGH`, in plain digits. PLACE is the path from the Study as Go spells it. If there are several, it names the first, taking fields in the order of types.go and lists from their start.
- A seed and an offer's product have no range. A product that isn't a position in the study's products, however negative or large, is a part that doesn't fit.
- The names of brands and sales have to be valid UTF-8. A bad brand is reported first, then a bad sale name, then a number that's out of range, then parts that don't fit together, and last money that's too large.
- Costs that are neither empty nor one for each product are the last of the parts that don't fit. Funding has to be in range even if there are no costs.
- Money is too large only if a figure that the report gives doesn't fit. A sum on the way to one may be larger, such as all of a run's takings, so the order of the households makes no difference.
