# Reviews

## 2027-01-08, at 29983a5

**I found no bug in the code.** One promise in README.md was too broad, and it's the first point below.

### For the owner to decide
I saw each of these on the built server, and each follows the method in README.md. The worst come first.

1. **The limits on influence don't hold for a fallback.** README.md said that one trader can move "a price" by 12% at most, but that's true only of an observed one.
   - Hill's `nearby` is town. Ann and Bo always sell 1 kg for 30. For three days, at both markets, a third trader reports 100 kg: for 2,100 in town and 3,900 at hill. On the fourth, only town trades, and that trader reports 3,900 there.
   - Hill is published at **40.80** by `nearby_markets`, 36% above every other trader's price. Two who act together, with one other trader at 30, got 62.62.
   - Should a fallback have a limit too? README.md now says that it has none.
2. **A mistyped measure outlives its correction, and the sack's price gets worse.** `sack` is typed as 9 kg, and three traders each sell one for 2,700. That day shows 300.00 a kilogram and 2,700.00 a sack. The admin corrects it to 90, and nobody reports the next day. That day is `earlier_day`, with a sack at **27,000.00**, and nothing shows that the weight changed. By the method, that can last 7 days, and the wrong day counts in usual differences for 28. Should a price be carried across a correction? This goes with the open question in NOTES.md.
3. **Reports are sealed from callers, but not from whoever has the data folder or a backup.** After a report was sent with an `Idempotency-Key`, `grep` found its side, quantity and amount there as plain JSON. Only the server's own user can read those files. Is that enough for rule 5, if the admin also runs the machine? README.md now says that they aren't encrypted.
4. **A thief who changes a trader's password first keeps reading their reports.** Revoking the licenses, as README.md advises, doesn't stop that, and no route lets the admin shut the account.
5. **One start with the wrong settings can lose tomorrow.** At about 18:00 UTC on January 8, a second's run with `TIME_ZONE=Etc/GMT-14` and `CLOSES_AT=06:00` published January 9 for good. NOTES.md settles this for a wrong clock, but a slip in the settings is likelier.
6. **A sale counts twice if its reports differ at all and only one names the other.** Ann sells a sack for 2,700 and names Bo, who reports buying it for 2,701. With one other sale, `sales` is 3.
7. **A day with enough traders can go unobserved.** Three at 20 and three at 45 are all trimmed. So are two of 22, 30, 38 and 1. Both gave `unavailable`.
8. **The other gaps that README.md and NOTES.md name are as they say:**
   - Among three traders, 30, 31 and a published 31.86 give away the third's 34.57, to two cents.
   - An unrelated sale and purchase with the same figures count as one.
   - A retail price can be observed with 0 `sales`, which shows that wholesale had reports.
   - Sacks sold for 0.40 are observed at 0.00 a sack.
   - With 64 MB, the largest lot doesn't close and nothing is published. It closes once there's more memory.

### What I tried, and found right
- **The method:** four random seasons of 46 days at five markets, with splits, corrected measures, revoked licenses and withdrawals, against a model in Python written from README.md. All 4,587 items agreed, on all three routes, with each `?tier=` and three page sizes. The model left out `sales` and pairs whose figures differ. Earlier days, here and in points 1 and 2, were made by a copy with its date shifted, and the committed program closed the last day and answered every read.
- **Input:** odd names, numbers, dates, measures, cursors and settings.
- **Callers:** a stranger, the admin and another trader on someone's report and cursor, a changed password, and a replaced admin. Twelve requests at once with one `Idempotency-Key` made one report, and a repeat after a kill made no more. 150 racing reports stopped at the quota.
- **Closing:** with eight traders filing and withdrawing, and an admin correcting a measure, across closing time, just the 3,387 accepted reports counted. 27 kills during one closing changed no price, and showed none early.
- **Data:** a journal or a table that's cut short is refused, and so is a second server on the same folder.
- **Size:** 5,000 split products, each with 20 nearby markets and 30 days of history, closed in 6 s. A lot of 50,000 reports closed in under a second. Both closed with 128 MB. Catching up on 57 years with 20 products took 22 s.

I didn't try a full disk or a change to summer time. Nor did I manage to fill memory with accounts: 10,635 of them fit in 32 MB.
