# Notes

## Open questions
SPEC.md gives no numbers or roles, so these are choices for the owner to confirm.
- **How many traders are enough?** Three. The buyer and the seller of one sale are two of them, though their sale counts once.
- **How much influence may one have?** 40% of the weight behind a price.
- **What is an extreme?** A price more than 30% from the middle of the day's prices.
- **Who is a trader?** Someone whom an admin has licensed at that market. Otherwise one person with three accounts would be enough. The admin has to check that they are different people.
- **When are two reports one sale?** When they name each other, or give the same weight and amount and name nobody else. So two separate sales on identical terms may be taken for one, which seemed safer than counting one twice.
- **How old may evidence be?** A usual difference needs 3 shared days in the last 28. An earlier day's price lasts 7 days.

## Rules that must always hold
1. A sale that both its buyer and its seller report counts once.
2. A price is labeled as observed only when at least three different traders support it.
3. No trader carries more than 40% of an observed price, however much they report.
4. A fallback rests on observed prices alone, and says which. It is never evidence for another fallback.
5. Nobody but its author can read or withdraw a report.
6. Once a day has closed, its reports and its published prices never change.
