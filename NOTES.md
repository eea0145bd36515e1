# Notes

## Open questions
SPEC.md gives no numbers or roles, so these are choices for the owner to confirm.
- **How many traders are enough?** Three. The buyer and the seller of one sale are two of them, though their sale counts once.
- **How much influence may one have?** 40% of the weight behind a price.
- **What is an extreme?** A price more than 30% from the middle of the day's prices.
- **Who is a trader?** Someone whom an admin has licensed at that market. Otherwise one person with three accounts would be enough. The admin has to check that they are different people.
- **When are two reports one sale?** When they name each other, or give the same weight and amount and name nobody else. So two separate sales on identical terms may be taken for one, which seemed safer than counting one twice.
- **How old may evidence be?** A usual difference needs 3 shared days in the last 28. An earlier day's price lasts 7 days.
- **Is three enough to keep a report secret?** Two traders who compare their own reports can work out roughly what a third charged from the published price. A higher minimum would hide more, but leave more markets on fallbacks.

## Rules that must always hold
1. A sale that both its buyer and its seller report counts once: if the two reports of each such sale fit step 2 of README.md, `sales` is never more than the number of sales really reported, whatever else was reported, and in whatever order.
2. A price is labeled as observed only when at least three different traders support it.
3. No trader carries more than 40% of an observed price, however much they report.
4. A fallback rests on observed prices alone, and says which. It is never evidence for another fallback.
5. Nobody but its author can read or withdraw a report.
6. Once a day has closed, its reports and its published prices never change.
7. A report is paired with at most one other, from the other side and another trader.

## Other rules
- All markets share one currency, time zone and closing time, and every day is a trading day.
- Prices are rounded to the cent, half up: for each report, for each trader, and at the end.
- Measures and licenses count as they stand at closing. A trader whose license was revoked can read their reports, but not withdraw them.
- Markets, products and measures can be added and corrected, but not removed. Accounts and closed days' reports are kept.
- `nearby` goes one way, so list each of two markets in the other.
- Pairing prefers the same figures, with names before without, and then the closest weight among reports that name each other. Those choices give way only if more pairs can be made, and a report that they paired stays paired, perhaps with another.
- Each report of a pair keeps its own price.
- When the weight splits evenly, a weighted median is the lower price.
- A nearby market that would suggest a price of zero or less is passed over.
- A day's prices appear together, moments after closing. Days that ended while the server was down are closed when it starts.
- A new closing time applies to the open day. Nothing reopens a closed one, even if a wrong clock closed it.
- Ids of markets, products and measures are up to 40 lower-case letters, digits and hyphens. An account's name can't have an @.
- A market has at most 500 traders and 20 nearby markets, and a product there 100 measures. A trader may file 100 reports a day for each product at each market.
- A measure is 0.01 to 1,000 kg, a quantity 0.01 to 100,000, and an amount 0.01 to 1,000,000,000.
