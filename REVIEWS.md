# Reviews

## 2027-01-08, at 29983a5

**I found no bug in the code.** One promise in README.md was too broad, and it's the first point below.

### For the owner to decide
I saw each of these on the built server, and each follows the method in README.md. The worst come first.

1. **The limits on influence don't hold for a fallback.** README.md said that one trader can move "a price" by 12% at most, but that's true only of an observed one.
   - Hill's `nearby` is town. Ann and Bo always sell 1 kg for 30. For three days, at both markets, a third trader reports 100 kg: for 2,100 in town and 3,900 at hill. On the fourth, only town trades, and that trader reports 3,900 there.
   - Hill is published at **40.80** by `nearby_markets`, 36% above every other trader's price. Two who act together, with one other trader at 30, got 62.62.
   - Should a fallback have a limit too? README.md now says that it has none.
2. **A mistyped measure outlives its correction, and the sack's price gets worse.** `sack` is typed as 9 kg, and three traders each sell one for 2,700. That day shows 300.00 a kilogram and 2,700.00 a sack. The admin corrects it to 90, and nobody reports the next day. That day is `earlier_day`, with a sack at **27,000.00**, and nothing shows that the weight changed. By the method, that can last 7 days, and the wrong day counts in usual differences for 28. Should a price be carried across a correction? This goes with the open question in NOTES.md.
3. **Reports are sealed from callers, but not from whoever has the data folder or a backup.** After a report was sent with an `Idempotency-Key`, `grep` found its side, quantity and amount there as plain JSON. Only the server's own user can read those files. Is that enough for rule 5, if the admin also runs the machine? README.md now says that they aren't encrypted.
4. **A thief who changes a trader's password first keeps reading their reports.** Revoking the licenses, as README.md advises, doesn't stop that, and no route lets the admin shut the account.
5. **One start with the wrong settings can lose tomorrow.** At about 18:00 UTC on January 8, a second's run with `TIME_ZONE=Etc/GMT-14` and `CLOSES_AT=06:00` published January 9 for good. NOTES.md settles this for a wrong clock, but a slip in the settings is likelier.
6. **A sale counts twice if its reports differ at all and only one names the other.** Ann sells a sack for 2,700 and names Bo, who reports buying it for 2,701. With one other sale, `sales` is 3.
7. **A day with enough traders can go unobserved.** Three at 20 and three at 45 are all trimmed. So are two of 22, 30, 38 and 1. Both gave `unavailable`.
8. **The other gaps that README.md and NOTES.md name are as they say:**
   - Among three traders, 30, 31 and a published 31.86 give away the third's 34.57, to two cents.
   - An unrelated sale and purchase with the same figures count as one.
   - A retail price can be observed with 0 `sales`, which shows that wholesale had reports.
   - Sacks sold for 0.40 are observed at 0.00 a sack.
   - With 64 MB, the largest lot doesn't close and nothing is published. It closes once there's more memory.

### What I tried, and found right
- **The method:** four random seasons of 46 days at five markets, with splits, corrected measures, revoked licenses and withdrawals, against a model in Python written from README.md. All 4,587 items agreed, on all three routes, with each `?tier=` and three page sizes. The model left out `sales` and pairs whose figures differ. Earlier days, here and in points 1 and 2, were made by a copy with its date shifted, and the committed program closed the last day and answered every read.
- **Input:** odd names, numbers, dates, measures, cursors and settings.
- **Callers:** a stranger, the admin and another trader on someone's report and cursor, a changed password, and a replaced admin. Twelve requests at once with one `Idempotency-Key` made one report, and a repeat after a kill made no more. 150 racing reports stopped at the quota.
- **Closing:** with eight traders filing and withdrawing, and an admin correcting a measure, across closing time, just the 3,387 accepted reports counted. 27 kills during one closing changed no price, and showed none early.
- **Data:** a journal or a table that's cut short is refused, and so is a second server on the same folder.
- **Size:** 5,000 split products, each with 20 nearby markets and 30 days of history, closed in 6 s. A lot of 50,000 reports closed in under a second. Both closed with 128 MB. Catching up on 57 years with 20 products took 22 s.

I didn't try a full disk or a change to summer time. Nor did I manage to fill memory with accounts: 10,635 of them fit in 32 MB.

## 2027-01-08, at b666ef6

A second review of the same code, which looked where the first didn't. **I found one bug.**

### Bug: with the 128 MB that README.md asks for, a day within the quotas is never published
**Input.** Start with `STET_MEMORY=128M`. Town lists `maize`, `beans` and `rice`, each with a `sack` of 90 kg, and licenses 500 traders, numbered in a ring. Hill lists one product, and nobody reports there.
- For each of town's products, every trader files 50 `sold` and 50 `bought` reports, all of 1 sack for 2,700.
- Eight of trader i's sales name traders i+1 to i+8, and eight of their purchases name i-1 to i-8. The rest name nobody.
- Each report has its own UUID as its `Idempotency-Key`, as README.md advises. All 150,000 get 201. Wait for closing time.

**The right answer.** Moments later, each of the three is observed at 30.00 with 25,000 `sales`, and hill's is `unavailable`. README.md says "Give it 128 MB of memory or more", and every quota in NOTES.md is kept.

**What it did.** Ten minutes after closing time, the day was still unpublished, and the log had said 300 times that the job "ran out of memory". Hill's prices got 404 too, and an admin's `PUT /markets/x` got 409, "The day is closing". A restart with 128 MB didn't help. A restart with 144 MB gave town's right prices in under a second, so no data was lost. This was the committed program on the real clock.

With the same 128 MB:

| Town's lots | Also | Published |
|-|-|-|
| Three, as above | | Not in 10 minutes, in both runs |
| One | Hill lists 5,000 products, with 10 measures each | Not in 10 minutes, nor after a restart |
| One | | After 113 s in one run, and at once in two |
| One, with no `Idempotency-Key` | | At once |
| Three, in which no report names anyone | | At once |

It takes a lot near the largest size, with many equal figures. A lot whose amounts nearly all differed closed at once.

### For the owner to decide
1. **A clock that jumps ahead makes a retry unsafe, even though the server is held.** Ann filed a report with an `Idempotency-Key`. The clock went ten years ahead for two minutes, and was put right. Her retry that same day made a second report, and three sales were published as 4 `sales`. Everyone had also been signed out. README.md says neither, nor that a key lasts only a day and a token 30 days. Should it?
2. **Replacing a stolen admin can fail while the server starts as usual.** With a new `ADMIN_NAME` and an `ADMIN_PASSWORD` of under 8 characters, the log has a warning, and the earlier admin's token still changes markets. README.md says to check the new admin, but gives only a taken name as the reason. Should the server refuse to start?
3. **Strangers can stop new traders from joining.** With 128 MB, 112,844 accounts from many addresses took about seven minutes to open, and `POST /join` then got 503 until a restart. Logging in, reporting and closing a small lot still worked.

### What I tried, and found right
For other dates I ran the committed program, and shifted the clock that it sees.
- **Pairing:** in 1,500 random lots, split or not, `sales` agreed with an independent maximum matching. That made 5,831 pairs, of which 1,149 had different figures.
- **Summer time:** a report every 15 minutes for three days, in 12 cases. They had a closing time that's skipped or repeated, a midnight that's skipped or repeated, a half-hour change, a leap day and the year 2040. Eleven agreed with Python. Casablanca was an hour apart, and I couldn't settle that, since the program's zone data (2026f) is newer than Python's (2025b).
- **The clock:** jumps both ways while running, a start in 1970, and six `POST /catch-up` at once and then a kill.
- **Upgrades:** data that the builds of 2745f83, 564b7dd and d44ec8b wrote, also when they were killed during a closing and the upgrade was killed too. Each time, all 12,600 prices were as the earlier release gave them, apart from the new fields. Tokens, reports and idempotency keys carried over. After a measure was corrected, each earlier release refused the data.
- **A full or failing disk,** by injected errors while filing and closing: just the accepted reports were kept, retries made no more, and the day closed once the errors stopped.
- **Damage and copies:** 80 flipped bits gave no wrong price. The server refused to start, didn't close the day, or gave the same prices. Eight copies of the folder, taken while reports arrived, all opened with at least the reports accepted by then.
- **Accounts:** logins that raced with two changes of password left the thief no token, in 25 rounds. Each odd name that could join could also be licensed, named as a counterparty and revoked.
- **Input:** misspelled and repeated fields get 400, and README.md's first example runs as it's written.
