# Notes

## Open questions
None.

SPEC.md gives no numbers or roles, and the owner has settled these choices:
- Three traders are enough, even though two of them can then roughly work out the third's price. The buyer and the seller of one sale are two of the three.
- One trader may have 40% of the weight behind a price, or 20% when ten or more are left after trimming.
- An extreme is a price more than 30% from the middle of the day's prices.
- A trader is someone whom an admin has licensed at that market. The admin has to check that they are different people, or one person with three accounts would be enough.
- Two reports may be one sale as in step 2 of README.md, even though separate sales may then be taken for one.
- A usual difference needs 3 shared days in the last 28. An earlier day's price lasts 7 days.
- A report that's trimmed still helps to pick the middle.
- A sale keeps half of its weight when one of its two reports is trimmed.
- A cent a kilogram is fine enough, so produce that sells for under half a cent is observed at 0.00.
- A negative half cent goes away from zero, so two markets' differences from each other are opposites.
- Anyone may join, even though accounts take memory.
- Days that a wrong clock closed stay closed.
- A past day keeps the measures that it closed with, even a mistyped one.
- A fallback has no limit on influence.

## Rules that must always hold
For a split product, rules 1 and 7 are about both tiers together, and 2, 3 and 8 about each one.

1. A sale that both its buyer and its seller report counts once: if the two reports of each such sale fit step 2 of README.md, `sales` is never more than the number of sales really reported, whatever else was reported, and in whatever order.
2. A price is labeled as observed only when at least three different traders support it.
3. No trader carries more than 40% of an observed price, or more than 20% when ten or more support it, however much they report.
4. A fallback rests on observed prices alone, and says which. It is never evidence for another fallback.
5. Nobody but its author can read or withdraw a report. So nobody can reset a trader's password.
6. Once a day has closed, its reports and its published prices never change, including those in `per_measure`.
7. A report is paired with at most one other, from the other side and another trader.
8. If more than half of a tier's traders report only prices within some range, the middle is within it, whatever the rest report.
9. No day begins to close while the server is held.
10. No report lighter than `wholesale_from` supports an observed wholesale price, and no other report supports an observed retail one, whatever anyone else reports.
11. When both tiers are observed, their `sales` add up to the day's reports less its pairs.
12. An earlier day's price comes only from the same tier. An unsplit neighbor offers only `all`. A split one offers only `retail` to a retail price, and only `wholesale` to any other. So a market's other tier is never evidence.
13. A measure's price is always the kilogram's price beside it, times the weight shown, to the cent.
14. A market's price is never shown in another market's measures.
15. No fallback rests on a day whose measures have since changed in weight.
16. A server that starts with a new `ADMIN_NAME` has that account as its only admin.
17. The same reports from the same names give the same published item, in whatever order they were filed and the traders joined.

## Other rules
- All markets share one currency, time zone and closing time, and every day is a trading day.
- Prices are rounded to the cent, half up: for each report, for each trader, and at the end. A measure's price is worked out from that rounded price, and rounded likewise.
- In a fallback, the median of an even number of amounts is halfway between the middle two, and half a cent goes away from zero. A usual difference is rounded before it's added.
- Measures, `wholesale_from`, licenses and `nearby` lists count as they stand at closing time. A trader whose license was revoked can read their reports, but not withdraw them.
- Every item with a `price` has `per_measure`, with all of its market's measures for that product, whatever its tier or basis.
- Days that were published before there was `per_measure` show the measures as they stood at that upgrade, since no earlier weights were saved. So a correction from before that upgrade passes no day over.
- Markets, products and measures can be added and corrected, but not removed. Accounts and closed days' reports are kept.
- `nearby` goes one way, so list each of two markets in the other.
- A report whose preferred pair gives way, so that more pairs can be made, is still paired, with another.
- Each report of a pair keeps its own price.
- A sale whose reports fall in both tiers is left out of retail's `sales` even if wholesale isn't observed, so an observed retail price may have 0 `sales`.
- When the weight splits evenly, a trader's weighted median is the lower price.
- A nearby market that would suggest a price of zero or less, or of over 10,000,000,000,000, is passed over.
- A day's prices appear together, moments after closing. Days that ended while the server was down are closed when it starts, unless it's held.
- Paging through the latest day's prices stays on that day, even if another is published meanwhile.
- While the server is held, a day that had begun to close is finished. Reports can't be withdrawn, and an admin's changes to markets get 409, since the missed days need them as they stood. The log says that it's held, and for a minute after the clock is put right, closing may be late.
- A new closing time applies to the open day. Nothing reopens a closed one, even if a wrong clock closed it.
- Data from an earlier release may have several admins. They all stay until the server starts with a new `ADMIN_NAME`. An empty one counts as not set.
- The server's log shows which account filed a report and when, but not what it says.
- Ids of markets, products and measures are up to 40 lower-case letters, digits and hyphens. An account's name can't have an @.
- A market has at most 500 traders and 20 nearby markets, and a product there 100 measures. A trader may file 100 reports a day for each product at each market, both tiers together.
- A measure or a `wholesale_from` is 0.01 to 1,000 kg, a quantity 0.01 to 100,000, and an amount 0.01 to 1,000,000,000.
