# Notes

## Open questions
None.

## Rules that must always hold
For a split product, rules 2 and 3 are about each tier alone.

1. A sale that both its buyer and its seller report counts once. A report is paired with at most one other, from the other side and another trader. When all of a product's tiers are observed, their `sales` add up to the day's reports less its pairs. If the two reports of each such sale fit step 2 of README.md, `sales` is never more than the number of sales really reported, whatever else was reported.
2. A price is labeled as observed only when at least three different traders support it.
3. A few traders can't set an observed price. None carries more than 40% of it, or more than 20% when ten or more support it, however much they report. And if more than half of the traders report only prices within some range, the middle is within it, whatever the rest report.
4. A fallback rests on observed prices alone, and says which. It is never evidence for another fallback, and never rests on a day whose measures have since changed in weight.
5. Nobody but its author can read or withdraw a report. So nobody can reset a trader's password.
6. Once a day has closed, it never reopens. Its reports, its published prices and the measures that they're shown in never change, even if a measure was mistyped.
7. No day begins to close while the server is held.
8. A market's other tier is never evidence. No report lighter than `wholesale_from` supports an observed wholesale price, and no other report supports an observed retail one. An earlier day's price comes only from the same tier. An unsplit neighbor offers only `all`, and a split one offers only `retail` to a retail price, and only `wholesale` to any other.
9. A price is shown only in its own market's measures. A measure's price is always the kilogram's price beside it, times the weight shown, to the cent.
10. A server that starts with a new `ADMIN_NAME` has that account as its only admin.
11. The same reports from the same names give the same published item, in whatever order they were filed and the traders joined.

## Other rules
Prices:
- The buyer and the seller of one sale are two of the three traders that a price needs.
- A report whose preferred pair gives way, so that more pairs can be made, is still paired, with another.
- Each report of a pair keeps its own price. So if one is trimmed, the other still counts, with half of its weight.
- A sale whose reports fall in both tiers is left out of retail's `sales` even if wholesale isn't observed, so an observed retail price may have 0 `sales`.
- When the weight splits evenly, a trader's weighted median is the lower price.
- Prices are rounded to the cent, half up: for each report, for each trader, and at the end. So produce that sells for under half a cent a kilogram is observed at 0.00.
- In a fallback, the median of an even number of amounts is halfway between the middle two. Half a cent goes away from zero, so two markets' differences from each other are opposites. A usual difference is rounded before it's added.
- A nearby market that would suggest a price of zero or less, or of over 10,000,000,000,000, is passed over.
- Paging through the latest day's prices stays on that day, even if another is published meanwhile.

Days:
- All markets share one currency, time zone and closing time, and every day is a trading day.
- Measures, licenses and `nearby` lists count as they stand at closing time. A trader whose license was revoked can read their reports, but not withdraw them.
- A day's prices appear together. Days that ended while the server was down are closed when it starts, unless it's held.
- While the server is held, a day that had begun to close is finished, and reports can't be withdrawn. The log says that it's held, and for a minute after the clock is put right, closing may be late.
- A new closing time applies to the open day.

Markets and accounts:
- The admin has to check that a market's traders are different people, or one person with three accounts would be enough.
- Markets, products and measures can be added and corrected, but not removed. Closed days' reports are kept.
- `nearby` goes one way, so list each of two markets in the other.
- An empty `ADMIN_NAME` counts as not set.
- The server's log shows which account filed a report and when, but not what it says.

Limits:
- Ids of markets, products and measures are up to 40 lower-case letters, digits and hyphens. An account's name can't have an @.
- A market has at most 500 traders and 20 nearby markets, and a product there 100 measures. A trader may file 100 reports a day for each product at each market, both tiers together.
- A measure or a `wholesale_from` is 0.01 to 1,000 kg, a quantity 0.01 to 100,000, and an amount 0.01 to 1,000,000,000.
