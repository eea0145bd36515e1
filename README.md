# Daily Market Price Fixing

An HTTP service that turns traders' sealed reports of produce sales into daily reference prices. Traders report in tins, crates and sacks. At closing, each product at each market gets a price per kilogram, or a wholesale and a retail one. Anyone can read them, along with what each measure fetches and how the price was reached.

## Running it

    stet build
    ADMIN_NAME=boss ADMIN_PASSWORD='a long password' tmp/main

| Setting | Default | |
|-|-|-|
| `ADMIN_NAME`, `ADMIN_PASSWORD` | | The admin's account, which is made once. A new name replaces the admin |
| `TIME_ZONE` | `UTC` | The markets' zone, such as `Africa/Nairobi` |
| `CLOSES_AT` | `18:00` | Reports are taken from local midnight until then |
| `HOST`, `PORT`, `HOSTS` | `127.0.0.1`, `8080` | Where it listens, and the names that it answers to |
| `DATA` | `data` | The folder for its data |

Give it 128 MB of memory or more. `STET_MEMORY=128M` sets its limit, which is otherwise the container's or the machine's. "When a closing is stuck", below, says what may need more.

**Accounts take memory.** Anyone may open 600 an hour from each address, and they're all kept. Once memory is full, reports are refused.

Before closing time, set up a market and have three traders report:

    call() { curl -s -X "$1" "127.0.0.1:8080$2" --json "$3" ${4:+-H "Authorization: Bearer $4"}; }
    field() { sed -E "s/.*\"$1\":\"([^\"]*)\".*/\1/"; }

    admin=$(call POST /login '{"name":"boss","password":"a long password"}' | field token)
    call PUT /markets/town '{"name":"Town market"}' $admin
    call PUT /markets/town/products/maize '{"measures":{"kg":1,"tin":18,"sack":90}}' $admin

    today=$(curl -s 127.0.0.1:8080/status | field today)
    for name in ann bo cy; do
      token=$(call POST /join '{"name":"'$name'","password":"another password"}' | field token)
      call PUT /markets/town/traders/$name '{}' $admin
      call POST /reports '{"day":"'$today'","market":"town","product":"maize",
        "side":"sold","quantity":2,"measure":"sack","amount":5400}' $token
    done

After closing, `curl 127.0.0.1:8080/prices/maize` gives:

    {"items":[{"basis":"observed","market":"town","product":"maize","day":"2027-01-08","tier":"all",
      "per_measure":{"kg":{"kilograms":1.000,"price":30.00},"tin":{"kilograms":18.000,"price":540.00},
        "sack":{"kilograms":90.000,"price":2700.00}},
      "price":30.00,"reports":3,"sales":3,"trimmed_reports":0,"traders":3,"capped_traders":0}],"next":null}

## What a sack or a tin fetches

Every item with a `price` has `per_measure`, with an entry for each of that market's measures for the product, whether or not anyone reported in it. An entry's `price` is the item's `price` times its `kilograms`, rounded to the cent, half up. So it may differ a little from what was reported: sacks of 90 kg at 3,000 give 33.33 a kilogram, and 2,999.70 a sack.

A fallback is in the measures of the market that it's for, and its `sources` are by the kilogram. Both prices of a split product list all of its measures.

**A past day keeps the measures that it closed with,** so its prices never change. A measure that's corrected or added first shows at the next closing. Days that were published before there was `per_measure` keep the measures as they stood at that upgrade. Once an admin changes a product's measures, the earlier release may refuse the data, so take a backup if you may want to go back.

**Correcting a weight leaves fallbacks short of history for a few days.** A day's observed price serves a later day's fallback only if every measure that it closed with has the same weight at that later closing. Otherwise the day is passed over, as if it hadn't been observed, however small the change and whichever measures were reported in. So after a correction, that product has no earlier price to carry at that market, in any tier, and needs three new shared days before it can use, or serve as, a nearby source. Adding a measure passes nothing over, and setting a weight back finds its days again.

## Wholesale and retail

Where stalls sell tins beside those who sell sacks, an admin can *split* the product at a weight in kilograms:

    call PUT /markets/town/products/maize '{"measures":{"kg":1,"tin":2,"sack":90},"wholesale_from":50}' $admin

A report of 50 kg or more is then wholesale, and a lighter one is retail. Traders report as before. If three each sell 10 sacks for 27,000, and four a tin for 90, the day's items are:

    {"basis":"observed","market":"town","product":"maize","day":"2027-03-01","tier":"wholesale","wholesale_from":50.000,
     "per_measure":{"kg":{"kilograms":1.000,"price":30.00},"tin":{"kilograms":2.000,"price":60.00},
       "sack":{"kilograms":90.000,"price":2700.00}},
     "price":30.00,"reports":3,"sales":3,"trimmed_reports":0,"traders":3,"capped_traders":0}
    {"basis":"observed","market":"town","product":"maize","day":"2027-03-01","tier":"retail","wholesale_from":50.000,
     "per_measure":{"kg":{"kilograms":1.000,"price":45.00},"tin":{"kilograms":2.000,"price":90.00},
       "sack":{"kilograms":90.000,"price":4050.00}},
     "price":45.00,"reports":4,"sales":4,"trimmed_reports":0,"traders":4,"capped_traders":0}

A split product has both prices every day, and an unsplit one has the single tier `all`. A PUT without `wholesale_from` ends the split. It counts as it stands at closing, and a past day keeps the tiers that it was published with.

**A newly split product needs three shared days before it can use, or serve as, a nearby source.** Its tiers inherit nothing from `all`, so at first they have no earlier price to carry either. Changing the number keeps each tier's history, and ending the split finds the earlier `all` prices again.

Prices that were saved before there were tiers read as `all`. The first start upgrades them, and the earlier release then refuses the data, so take a backup if you may want to go back.

## Routes

| Route | Who | |
|-|-|-|
| `GET /prices/:product` | Anyone | Its prices at every market, on `?day=` or else the latest day |
| `GET /markets/:market/prices` | Anyone | Every product's prices there, likewise |
| `GET /prices/:product/:market` | Anyone | Its prices at one market, newest first |
| `GET /status` | Anyone | Today's date and closing time, `is_open`, `held`, and the latest published day |
| `GET /markets`, `GET /markets/:market/products` | Anyone | The markets, and their products, with `measures` and any `wholesale_from` |
| `POST /join`, `POST /login`, `POST /logout` | Anyone | The first two take `name` and `password`, and give a bearer `token` |
| `POST /password` | Anyone signed in | `old_password` and `new_password`. It gives a new `token`, and the account's earlier ones get 401. A wrong old password gets 403 |
| `POST /reports` | The market's traders | As above. `side` is `sold` or `bought`, and `amount` is for the whole sale. If the other side trades there too, add their name as `counterparty` |
| `GET /reports`, `DELETE /reports/:id` | The author | List one's own reports, or withdraw one before closing |
| `GET /markets/:market/traders` | Its traders, admin | Who is licensed there |
| `PUT /markets/:market` | Admin | `name`, and `nearby`, a list of the markets that it may fall back on |
| `PUT /markets/:market/products/:product` | Admin | `measures`, and `wholesale_from` to split it, in kilograms |
| `PUT`, `DELETE /markets/:market/traders/:name` | Admin | Grant or revoke a license |
| `POST /catch-up` | Admin | `today`, to end a hold after downtime. It replies as `GET /status` does |

The three price routes list wholesale before retail, and each counts toward `limit`. `?tier=wholesale` or `?tier=retail` leaves out the other, and keeps `all`. Any other value, even an empty one, gets 400.

Lists take `?limit=` (up to 200) and `?from=`, which is the `next` of the page before.

Send an `Idempotency-Key` header with a report, and a retry with the same key makes no second report while that key lasts. **A key lasts a day, and a token 30 days from its login,** both by the server's clock. So a clock that jumps ahead can end them early, and putting it right doesn't bring them back, even if the server was held. Earlier tokens then get 401, and a retry makes a second report. After such a jump, log in again and look in `GET /reports` before you retry.

From closing time until the day's prices are published, which takes moments, an admin's changes get 409. So do changes to markets, products and licenses while the server is held. Send them again afterward.

## A wrong clock, or a long downtime

The server can't tell those apart, and a day that has closed never reopens. So it's *held* while today's date is more than 7 days after both the first unpublished day and any date that an admin has confirmed. Then no day begins to close, reports get 409 `not_open`, and `GET /status` has `held` true. Published prices can be read, and people can log in.

If the clock is wrong, put it right, and the hold ends by itself. After real downtime, an admin confirms today's date, and the missed days close:

    call POST /catch-up '{"today":"2027-03-09"}' $admin

That's remembered across restarts, and can't be undone, so take the date from a calendar and not from the server. It gets 409 if the server isn't held, or if that isn't the server's date.

**A clock that's up to 7 days ahead, or wrong at the very first start, still loses days.** They take no reports once the clock is put right.

**A wrong `TIME_ZONE` or `CLOSES_AT` can lose a day too.** One start with them, however short, publishes any day whose closing time they put in the past, even tomorrow, and that day never reopens. So check both before you start the server on real data.

## When a closing is stuck

A closing needs room for one lot at a time, which is one product at one market. That's about 600 bytes a report, and under 40 MB for the largest, of 50,000. The number of lots hardly matters, since reports are kept on disk: a million of them have closed in 128 MB.

What takes that room away is the data that stays in memory:

| Each | Takes about |
|-|-|
| Product at a market, with 10 measures | 1 KB |
| The same with 100 | 8 KB |
| Account | 1 KB |

With 128 MB, keep those under 20 MB together, and add 2 MB of memory for each further MB of them, since the store's caches grow with the limit. The log warns once half of memory is used.

If there's too little, no market gets prices, an admin's changes get 409, and the log keeps saying that a job "is stuck" and "ran out of memory". **Restart the server with more memory,** such as `STET_MEMORY=256M`. No report is lost, and the closing goes on from where it was. A restart with the same memory may not help.

## A stolen password

Its owner changes it with `POST /password`, which shuts out the old password and every earlier token. The account keeps its role, licenses and reports.

Nobody can reset a trader's password, since that would open their reports. If it's forgotten, or the thief changed it first, the admin revokes that account's licenses and grants them to a new one.

To replace the admin, start the server with a new `ADMIN_NAME` and `ADMIN_PASSWORD`. Every earlier admin becomes an ordinary account. If the new one can't be added, as with too short a password, the server refuses to start, says which setting is wrong, and changes no account. But a name that's already taken, even by a trader, changes nothing, so check that the new admin can log in and list a market's traders. What the earlier admin set up stays, so look over the licenses and measures too.

## How a price is reached

1. **Convert** each report to a weight and a price per kilogram, by that market's measures.
2. **Pair** a seller's report with a buyer's if they name each other, or if they give the same weight and amount and name nobody else. Where there are several ways to pair the reports, the rule below picks one that makes the most pairs. Each report of a pair then carries half of its weight.
3. **Trim** reports that are over 30% from the middle price. Each trader's own price is the weighted median of their reports, and the middle is the plain median of those prices, so each trader counts once. With an even number it's halfway between the middle two, rounded to the cent, half up.
4. **Cap** each trader at 40% of the remaining weight, or at 20% if ten or more traders are left, and take the weighted mean.

For a split product, all of the day's reports are paired together. Each then goes to a tier by its own weight before halving, and a trader's reports aren't added up for that. Steps 3 and 4, the counts and the fallbacks are for each tier alone, and a trader may count in both. If a pair's reports fall in different tiers, each carries its half in its own, and only wholesale's `sales` counts the sale.

Reports can't always show whether two sales were really one, so separate sales may be taken for one. Two reports with different figures are paired only if each names the other's author, and otherwise count as two sales.

**Which reports are paired** never depends on the order in which they were filed or their traders joined. List every two that fit step 2, in this order:

1. The same figures, with both naming the other. Then those with one name, and then those with none.
2. Different figures, with the two closest in weight first.

Go down the list, and pair any two that are both still single, unless fewer pairs could then be made in all.

**A tie goes to the sale that sorts first, and then to the purchase that does.** Reports sort by their author's name, then by weight, by amount, and by the name that they give, with none first. Names sort by Unicode code point, so `Zoe` comes before `ann`. If ann's and bo's sales fit cy's purchase equally well, ann's is paired.

The first `basis` that applies is published:

| `basis` | When | `price` |
|-|-|-|
| `observed` | Three or more different traders are left after trimming | The mean above |
| `nearby_markets` | A nearby market was observed that day, and both were on 3 of the 28 days before | Its price plus the median difference on those days. With several `sources`, the median of theirs |
| `earlier_day` | This market was observed in the last 7 days | The latest such price, with `observed_on` |
| `unavailable` | Otherwise | None |

A day doesn't count there if that market has since corrected a measure of the product, and a shared day doesn't if either market has.

An earlier day's price is always of the same tier, and a market's other tier is never evidence. Each nearby market offers one tier, by how it's set up that day, and each of `sources` names its `tier`. The shared days are those on which this tier here and that tier there were both observed.

| This price | A split neighbor offers | An unsplit one offers |
|-|-|-|
| `wholesale` or `all` | `wholesale` | `all` |
| `retail` | `retail` | `all` |

**Two who act together can still move an observed price,** by at most this much outside the range of the others' prices, plus half a cent:

| When | Below | Above | If the others all sell at 30 |
|-|-|-|-|
| Ten or more traders are left after trimming | 12% | 12% | 26.40 to 33.60 |
| Five or more reported, counting the two | 24% | 24% | 22.80 to 37.20 |
| Just three or four reported | 37% | 69% | About 19 to 51 |

One trader alone can move it by 12%. One or two can also leave a thin market with a fallback in place of an observed price. Sales at 22, 30 and 38 give 30.00, but a fourth trader's at 1 gets itself and the 38 trimmed.

**A fallback has no such limit,** since it adds up prices from several days and markets. Where everyone else sells at 30, one trader who reports at two neighboring markets for four days can get 40.80 published by `nearby_markets`.

**These limits apply to each tier alone,** counting just its traders and their prices there. So a busy market with three wholesalers has a thin wholesale price. A trader can reach either tier, or both, by the weights that they report. A report in the other tier can change which reports here are paired, and so halved, but can't take the price outside the range of this tier's own.

**A thin market doesn't keep prices secret.** When just three traders support a price, two of them who compare their own reports can roughly work out the third's price from the published one. That goes for a tier with three traders, however busy the other is. A split product's counts also show how many reports were on each side of `wholesale_from`. And a pair across the tiers shows in the halved weight and in retail's `sales`, so one tier's price can reveal that the other had such a report, even if that tier wasn't observed.

## What's proved, and what isn't

The proofs cover calls that return, so they don't rule out a panic. Those about saved data trust the store, and those about who acts trust sign-in. Prices are proved from the reports and earlier prices that the calculation is given. That it's given the right ones, and that its answers are what's published, is only tested.

**Proved of an observed price,** and of each tier's if the product is split:
- A measure is converted to weight exactly, and a report's price is rounded to the cent, half up.
- A report is paired with at most one other, and only as step 2 allows. Each then carries half of its weight, so the two weigh no more than the heavier did alone. Finding every pair, so that no sale counts twice, is only tested.
- For an unsplit product, `sales` is the number of reports less the number of pairs. When both tiers are observed, their `sales` add up to that, and a pair across them counts in wholesale's.
- A wholesale price is made of just the reports of at least `wholesale_from`, and a retail one of just the lighter ones. Whatever the other tier reports, it's within the range of its own reports' prices.
- The middle price is as step 3 says. If more than half of the traders report only prices within some range, it's within that range, whatever the rest report.
- A report is trimmed if, and only if, it's over 30% from the middle price. A price is observed if, and only if, three or more different traders are left.
- Each trader counts for all of their own remaining reports, and nobody else's. None carries over 40% of the weight, or 20% with ten or more traders, and no weight is cut further than that takes. The price is the weighted mean of their prices, to the cent.
- `reports`, `trimmed_reports`, `traders` and `capped_traders` count what those steps did.
- Whatever one trader reports, the price is at most 12% below the lowest of the others' prices or above the highest, plus half a cent.
- Two who act together can't move it further than the table above says.

**Proved of a fallback,** counting only the days that aren't passed over for a corrected measure:
- A nearby market is a source if, and only if, it was observed that day, both were observed on 3 or more of the 28 days before, and it suggests a price above zero and within the limit on prices. Its usual difference is the median over those shared days, and the estimate is the median of what the sources suggest.
- With no source, the latest observed price that's 1 to 7 days old is carried. Only if there's none is the price `unavailable`. A fallback is never labeled as observed.
- Each price that a fallback uses was saved as observed, for that market, product, tier and day. This rests on a check at every read that the rows are that market's and product's.

**Proved of an item's `per_measure`,** before it's written as JSON:
- It's there if, and only if, the item has a `price`, and each entry's price is that price times the entry's weight, to the cent, half up.
- Its measures are never another market's or product's. They're the whole list that this market has for this product, as it is now or as it once was. That it's the list that the day closed with, so that a past sack's price never changes, is only tested.

**Proved of every route and job,** and also checked on every write:
- A saved fallback cites at least one price, and each that it cites is saved as observed. An earlier day's is of the same tier, and a nearby market's is of the tier that it offers.
- A kilogram's price is saved only while its day is closing, and never changes. Once a day has begun to close, it never reopens, and its reports never change.
- No day begins to close while the server is held, and only an admin confirms a date, which has to be today's.
- Only its author, while licensed at that market, files or withdraws a report.
- Only an admin changes markets, products and licenses, and no measure is removed.
- The earlier measures that are kept for past days are that market's own for that product, and never change.

It's also proved that the program opens a stored report only for its author or to close its day. That covers its side, figures and counterparty, but not who filed it, or for which market, product and day. **The data isn't encrypted,** so whoever can read the `DATA` folder or a backup can read the reports.

**Only checked on every write:** the quotas, and that markets, products and licenses stay as they are from closing time until the prices are published.

**Only tested:**
- That a sale which both sides report counts once, if its two reports fit step 2. On generated sales, `sales` over both tiers is never more than the sales really reported. Pairing is also compared with a plain version, for making as many pairs as possible, and for which they are.
- That the same reports from the same names give the same items, in any order of filing and joining.
- That filing saves what was sent, that closing gives the proved code all the right reports, measures, splits, licenses, nearby markets and earlier days, and that its answers are what's published. Generated trading at four markets is compared with a plain version of the whole method, in src/plain.tests: 40 days at a time on the stored data, and 6 through the routes.
- That each day's `per_measure` is in the measures that it closed with, through corrections, crashes and races, and against the plain version.
- That a day whose measures have since changed in weight is left out of the earlier prices that a fallback is given, also against the plain version.
- The order of prices, `?tier=` and paging, and that data from before tiers still opens.
- Closing times, when a hold begins and ends, and closing through crashes, downtime and races.
- Changing a password, and that a new `ADMIN_NAME` becomes the only admin or else stops the server from starting.
- That replies give away nothing of a report, even that it exists, until its product has an observed price at that market that day. Even then, a report in a tier that wasn't observed stays secret if it fits no other in step 2.
- That lots of 50,000 reports, with few or many figures and names, each take under 40 MB to observe.
- That the built server closes three of the largest lots, one of them split, within 10 seconds and 128 MB, and serves a page of 200 prices with 100 measures each.
- That it does so with no restart since the first report, or closes one such lot beside 5,000 other products. That takes two minutes, so it's run by hand, after `stet build`:

      PROGRAM=$PWD/tmp/main PORT=8099 URL=http://127.0.0.1:8099 stet run slow/busy_day.stet
