# Notes

## Open questions
SPEC.md is a short brief, so these were decided here. The owner may want them otherwise.

- **Whose extra units are split?** Those of the promoted brands, in all their pack sizes, in the weeks that have an offer. So a move from a brand's small pack to its large one isn't brand switching, and isn't extra.
- **Is a rival's lost sale in a later week switching or stockpiling?** Stockpiling. Switching is only what rivals lose in the weeks that have an offer.
- **What about extra stock that's left when the calendar ends?** It counts as stockpiling, and is also shown by itself, since some of it might yet be wasted.
- **How do shoppers behave?** The brief gives no formulas. The rules here are plausible, but haven't been fitted to real sales.

## Rules that must always hold
1. No unit appears or vanishes. For each household, opening stock plus purchases equals use, waste and closing stock, exactly.
2. Shoppers decide from prices that they have seen, never from the future calendar.
3. With no promotion, the two runs match exactly.
4. Brand switching, stockpiling, extra use and waste add up to the extra units, exactly.
5. A cupboard never holds more than fits, and nothing is used after it has spoiled.
6. No shopper pays more for a pack than it's worth to them.

## Other rules
- Of two equally good products, a household takes the one that's listed first.
- If its best pack doesn't fit just now, it takes the best one that does, even from another brand.
- When it tops up, it counts all of its stock, even what's about to spoil.
- A need that goes unmet is lost, and isn't made up later.
- Steps of learning are rounded up, to a whole coin or week. Savings are rounded down to a whole percent, and stocking up to whole weeks.
- Extra use is rounded up or down by chance, so that it's right on average.
- Sale prices on successive trips count as one sale, and it expects the next at the price that it saw last.
- If it's in the shop when a sale is due and there's none, it stops waiting until it sees another. If it was at home, it supposes that the sale took place.
- A week counts as having an offer even if that offer is no lower than the regular price, which then applies.
- Sales that are in the regular calendar happen in both runs, and households learn from those too.
- Amounts are limited to a billion, so that the arithmetic is exact. The error for a number that's out of range names its kind, such as Percent, but not the household or the field.
- A brand's name has to be valid UTF-8.
