# Daily Market Price Fixing

This HTTP service gives farmers a price that they can trust for maize or tomatoes before they travel to market. It turns traders' sealed reports of the day's sales into a price per kilogram for each product at each market, and publishes how each price was reached.

- **Farmers,** and anyone else, read the prices. They need no account.
- **Traders** report what they sold or bought, in local measures such as tins, crates and sacks. The service shows a report only to its author.
- **An admin** sets up the markets, their products and what each measure weighs, and licenses the traders who may report at each market.

Reports are taken from local midnight until closing time, and the day's prices appear moments later.

## Getting a first price

Run this in a shell at the top of the project, with port 8080 free. It starts a server in the background, on throwaway data, and has three traders report. So that it works at any hour, it picks a time zone where it's about noon, and then restarts the server with a closing time that has passed. Never do that to real data.

    stet build
    data=$(mktemp -d)
    zone=$(date -u +%H | awk '{ printf "Etc/GMT%+d", $1 - 12 }')

    get() { curl -fs --retry 20 --retry-delay 1 --retry-all-errors "127.0.0.1:8080$1"; }
    call() { curl -s -X "$1" "127.0.0.1:8080$2" --json "$3" -H "Authorization:${4:+ Bearer $4}"; }
    field() { sed -E "s/.*\"$1\":\"([^\"]*)\".*/\1/"; }
    serve() {
      DATA=$data/store TIME_ZONE=$zone CLOSES_AT=$1 \
        ADMIN_NAME=boss ADMIN_PASSWORD='a long password' tmp/main >>"$data/log" 2>&1 &
      server=$!
      get /healthz >/dev/null
    }

    serve 18:00
    admin=$(call POST /login '{"name":"boss","password":"a long password"}' | field token)
    call PUT /markets/town '{"name":"Town market"}' $admin; echo
    call PUT /markets/town/products/maize '{"measures":{"kg":1,"tin":18,"sack":90}}' $admin; echo

    today=$(get /status | field today)
    for name in ann bo cy; do
      token=$(call POST /join '{"name":"'$name'","password":"another password"}' | field token)
      call PUT /markets/town/traders/$name '{}' $admin
      call POST /reports '{"day":"'$today'","market":"town","product":"maize",
        "side":"sold","quantity":2,"measure":"sack","amount":5400}' $token; echo
    done

    kill $server; wait $server
    serve 09:00
    get /prices/maize; echo
    kill $server; wait $server

The last reply is the day's price, with your own date:

    {"items":[{"basis":"observed","market":"town","product":"maize","day":"2027-01-08","tier":"all",
      "per_measure":{"kg":{"kilograms":1.000,"price":30.00},"tin":{"kilograms":18.000,"price":540.00},
        "sack":{"kilograms":90.000,"price":2700.00}},
      "price":30.00,"reports":3,"sales":3,"trimmed_reports":0,"traders":3,"capped_traders":0}],"next":null}

## How a price is reached

At closing, the service takes the reports of each product at each market through four steps.

1. **Convert** each report to a weight and a price per kilogram, by that market's measures.
2. **Pair** a seller's report with a buyer's if they name each other, or if they give the same weight and amount and name nobody else. A pair counts as one sale, and each of its reports carries half of its weight.
3. **Trim** reports that are over 30% from the middle price. Each trader's own price is the weighted median of all their reports, and the middle is the median of those prices, so each trader counts once. With an even number it's halfway between the middle two, rounded to the cent, half up.
4. **Cap** each trader at 40% of the remaining weight, or at 20% if ten or more traders are left, and take the weighted mean.

Where too few traders are left, it falls back on other observed prices. It publishes the first `basis` that applies:

| `basis` | When | `price` |
|-|-|-|
| `observed` | Three or more different traders are left after trimming. | It's the mean from step 4. |
| `nearby_markets` | A nearby market was observed that day, and both were on 3 of the 28 days before, which are their *shared days*. | It's that market's price plus the median difference on those days. With several `sources`, it's the median of theirs. |
| `earlier_day` | This market was observed in the last 7 days. | It's the latest such price, and `observed_on` gives its day. |
| `unavailable` | None of those applies. | There is none. |

### Which reports are paired

Reports can't always show whether two sales were really one, so separate sales may be taken for one. And two reports of one sale count as two if their figures differ and they don't name each other.

Where there are several ways to pair the reports, this rule picks one that makes the most pairs. List every two reports that fit step 2, in this order:

1. Those with the same figures come first: with both naming the other, then with one name, and then with none.
2. Those with different figures follow, with the two closest in weight first.

Go down the list, and pair any two that are both still single, unless fewer pairs could then be made in all.

A tie goes to the sale that sorts first, and then to the purchase that does, so the order of filing or joining never matters. Reports sort by their author's name, then by weight, by amount, and by the name that they give, with none first. Names sort by Unicode code point, so `Zoe` comes before `ann`.

### What a sack or a tin fetches

Every item with a `price` has `per_measure`, with an entry for each of its own market's measures for the product, whatever its basis or tier. An entry's `price` is the item's `price` times its `kilograms`, rounded to the cent, half up. So it may differ a little from what was reported: sacks of 90 kg at 3,000 give 33.33 a kilogram, and 2,999.70 a sack. A fallback's `sources` are by the kilogram.

A past day keeps the measures that it closed with, so a measure that's corrected or added first shows at the next closing.

**Correcting a weight leaves fallbacks short of history for a few days.** A day's observed price serves a later fallback only if every measure that it closed with has the same weight at that later closing. Otherwise the day is passed over, however small the change and whichever measures were reported in. So after a correction, that product has no earlier price to carry at that market, in any tier, and needs three new shared days before it can use, or serve as, a nearby source. Adding a measure passes nothing over, and setting a weight back finds its days again.

### Wholesale and retail

A product usually has one price a day, whose `tier` is `all`. Where stalls sell tins beside those who sell sacks, an admin can *split* it by adding `"wholesale_from":50` to its PUT. A report of 50 kg or more is then `wholesale`, a lighter one is `retail`, and the product has an item for each tier every day. A PUT without `wholesale_from` ends the split. It counts as it stands at closing, and a past day keeps the tiers that it was published with.

All of the day's reports are paired together. Each then goes to a tier by its own weight before halving, and a trader's reports aren't added up for that. Steps 3 and 4, the counts and the fallbacks are for each tier alone, and a trader may count in both. If a pair's reports fall in different tiers, each carries its half in its own, and only wholesale's `sales` counts the sale.

An earlier day's price is always of the same tier, and a market's other tier is never evidence. Each nearby market offers one tier, by how it's set up that day, and each of `sources` names its `tier`. An unsplit neighbor offers `all`. A split one offers `retail` to a retail price, and `wholesale` to any other. The shared days are those on which this tier here and that tier there were both observed.

**A newly split product needs three shared days before it can use, or serve as, a nearby source.** Its tiers inherit nothing from `all`, so at first they have no earlier price to carry either. Changing the number keeps each tier's history, and ending the split finds the earlier `all` prices again.

## The method's limits

**A few traders can still move an observed price.** One alone can take it 12% outside the range of the others' prices, and two who act together as far as this table says, plus half a cent:

| When | Below | Above | If the others all sell at 30 |
|-|-|-|-|
| Ten or more traders are left after trimming | 12% | 12% | 26.40 to 33.60 |
| Five or more reported, counting the two | 24% | 24% | 22.80 to 37.20 |
| Just three or four reported | 37% | 69% | About 19 to 51 |

One or two can also leave a thin market with a fallback in place of an observed price. Sales at 22, 30 and 38 give 30.00, but a fourth trader's at 1 gets itself and the 38 trimmed.

These limits apply to each tier alone, so a busy market with three wholesalers has a thin wholesale price. A trader can reach either tier, or both, by the weights that they report. A report in the other tier can change which reports here are paired, and so halved, but can't take the price outside the range of this tier's own.

**A fallback has no such limit,** since it adds up prices from several days and markets. Where everyone else sells at 30, one trader who reports at two neighboring markets for four days can get 40.80 published by `nearby_markets`.

**A thin market doesn't keep prices secret.** When just three traders support a price, in any tier, two of them who compare their own reports can roughly work out the third's price. A split product's counts also show how many reports were on each side of `wholesale_from`. And a pair across the tiers shows in the halved weight and in retail's `sales`, so one tier's price can reveal that the other had such a report, even if that tier wasn't observed.

## Routes

| Route | Who | What it does |
|-|-|-|
| `GET /prices/:product` | Anyone | Lists its prices at every market, on `?day=` or else the latest day. |
| `GET /markets/:market/prices` | Anyone | Lists every product's prices there, for a day chosen in the same way. |
| `GET /prices/:product/:market` | Anyone | Lists its prices at one market, newest first. |
| `GET /status` | Anyone | Gives today's date and closing time, `is_open`, `held`, and the latest published day. |
| `GET /healthz` | Anyone | Answers 200 while the server is serving, even if it's held. It says nothing about closing. |
| `GET /markets`, `GET /markets/:market/products` | Anyone | List the markets, and their products with `measures` and any `wholesale_from`. |
| `POST /join`, `POST /login` | Anyone | Take `name` and `password`, and give a bearer `token`. |
| `POST /logout` | Anyone signed in | Ends that token. |
| `POST /password` | Anyone signed in | Takes `old_password` and `new_password`, and gives a new `token`. A wrong old password gets 403. |
| `POST /reports` | The market's traders | Files a report, as in the example. `side` is `sold` or `bought`, and `amount` is for the whole sale. If the other side trades there too, add their name as `counterparty`. |
| `GET /reports`, `DELETE /reports/:id` | The author | List one's own reports, and withdraw one before closing. |
| `GET /markets/:market/traders` | Its traders, admin | Lists who is licensed there. |
| `PUT /markets/:market` | Admin | Sets its `name` and `nearby`, a list of the markets that it may fall back on. |
| `PUT /markets/:market/products/:product` | Admin | Sets its `measures` and any `wholesale_from`, in kilograms. |
| `PUT`, `DELETE /markets/:market/traders/:name` | Admin | Grant and revoke a license. |
| `POST /catch-up` | Admin | Takes `today`, ends a hold (see Clocks), and replies as `GET /status` does. |

Lists take `?limit=`, which is 1 to 200 and 50 by default, and `?from=`, which is the `next` of the page before. The three price routes list wholesale before retail, and each counts toward `limit`. `?tier=wholesale` or `?tier=retail` leaves out the other, and keeps `all`. Any other value, even an empty one, gets 400.

Send an `Idempotency-Key` header with a report, and a retry with the same key makes no second report while that key lasts. A key lasts a day, and a token 30 days from its login.

An admin's changes to markets, products and licenses get 409 from closing time until the day's prices are published, and while the server is held. Send them again afterward.

## Running a real server

| Setting | Default | What it sets |
|-|-|-|
| `ADMIN_NAME`, `ADMIN_PASSWORD` | | The admin's account, which is made once |
| `TIME_ZONE` | `UTC` | The markets' zone, such as `Africa/Nairobi` |
| `CLOSES_AT` | `18:00` | The local closing time |
| `HOST`, `PORT`, `HOSTS` | `127.0.0.1`, `8080` | Where it listens, and the names that it answers to |
| `DATA` | `data` | The folder for its data |
| `STET_MEMORY` | The container's or the machine's | Its limit on memory, such as `128M` |

**The data isn't encrypted,** so whoever can read the `DATA` folder or a backup can read the reports.

### Clocks

The server can't tell a wrong clock from a long downtime, and a day that has closed never reopens. So it's *held* while today's date is more than 7 days after both the first unpublished day and any date that an admin has confirmed. Then no day begins to close, reports get 409 `not_open`, and `GET /status` has `held` true. Published prices can be read, and people can log in.

If the clock is wrong, put it right, and the hold ends by itself. After real downtime, an admin sends today's date to `POST /catch-up`, as in `{"today":"2027-03-09"}`, and the missed days close. That's remembered across restarts and can't be undone, so take the date from a calendar and not from the server. It gets 409 if the server isn't held, or if that isn't the server's date.

The hold doesn't prevent these:
- **A clock that's up to 7 days ahead, or wrong at the very first start, loses days.** They take no reports once the clock is put right.
- **A wrong `TIME_ZONE` or `CLOSES_AT` can lose a day too.** One start with them, however short, publishes any day whose closing time they put in the past, even tomorrow. So check both before you start the server on real data.
- **A clock that jumps ahead can end tokens and idempotency keys early,** and putting it right doesn't bring them back. Earlier tokens then get 401, and a retry makes a second report. After such a jump, log in again and look in `GET /reports` before you retry.

### Memory

Give the server 128 MB or more. A closing needs room for one *lot* at a time, which is a day's reports of one product at one market. That takes about 600 bytes a report, and under 40 MB for the largest lot, of 50,000. The number of lots hardly matters, since reports are kept on disk: a million of them have closed in 128 MB.

What takes that room away is the data that stays in memory. An account takes about 1 KB. So does a product at a market with 10 measures, and one with 100 takes about 8 KB. With 128 MB, keep those under 20 MB together, and add 2 MB of memory for each further MB of them, since the store's caches grow with the limit. The log warns once half of memory is used.

**Strangers' accounts can fill memory.** Anyone may open 600 an hour from each address, and they're all kept. Once memory is full, reports are refused.

**A closing with too little memory gets stuck.** No market gets prices, an admin's changes get 409, and the log keeps saying that a job "is stuck" and "ran out of memory". Restart the server with more, such as `STET_MEMORY=256M`, since the same memory may not help. No report is lost, and the closing goes on from where it was.

### Passwords

If a password is stolen, its owner changes it with `POST /password`. The old password and every earlier token then get 401, and the account keeps its role, licenses and reports.

Nobody can reset a trader's password, since that would open their reports. If it's forgotten, or the thief changed it first, the admin revokes that account's licenses and grants them to a new one. Such a thief can still read the old account's reports.

To replace the admin, start the server with a new `ADMIN_NAME` and `ADMIN_PASSWORD`. Every earlier admin becomes an ordinary account. If the new one can't be added, as with too short a password, the server refuses to start, says which setting is wrong, and changes no account. **A name that's already taken, even by a trader, changes nothing,** so check that the new admin can log in and list a market's traders. What the earlier admin set up stays, so look over the licenses and measures too.

### Data from an earlier release

**Take a backup before you upgrade, if you may want to go back.**
- Prices that were saved before there were tiers read as `all`. The first start upgrades them, and a release without tiers then refuses the data.
- Days that were published before there was `per_measure` keep the measures as they stood at that upgrade, and a correction from before it passes no day over. Once an admin changes a product's measures, a release without `per_measure` may refuse the data.
- Old data may have several admins. They all stay until the server starts with a new `ADMIN_NAME`.

## What's proved, and what's only tested

`stet prove --thorough` checks the proofs, and `stet test --thorough --scripts` runs the tests.

The proofs cover calls that return, so they don't rule out a panic. Those about saved data trust the store, and those about who acts trust sign-in. Prices are proved from the reports and earlier prices that the calculation is given. That it's given the right ones, and that its answers are what's published, is only tested.

**These are proved of an observed price,** and of each tier's if the product is split:
- A measure is converted to weight exactly, and a report's price is rounded to the cent, half up.
- A report is paired with at most one other, and only as step 2 allows. Each then carries half of its weight, so the two weigh no more than the heavier did alone. Finding every pair, so that no sale counts twice, is only tested.
- For an unsplit product, `sales` is the number of reports less the number of pairs. When both tiers are observed, their `sales` add up to that, and a pair across them counts in wholesale's.
- A wholesale price is made of just the reports of at least `wholesale_from`, and a retail one of just the lighter ones. Whatever the other tier reports, it's within the range of its own reports' prices.
- The middle price is as step 3 says. If more than half of the traders report only prices within some range, it's within that range, whatever the rest report.
- A report is trimmed if, and only if, it's over 30% from the middle price. A price is observed if, and only if, three or more different traders are left.
- Each trader counts for all of their own remaining reports, and nobody else's. None carries over 40% of the weight, or 20% with ten or more traders, and no weight is cut further than that takes. The price is the weighted mean of their prices, to the cent.
- `reports`, `trimmed_reports`, `traders` and `capped_traders` count what those steps did.
- Whatever one trader reports, the price is at most 12% below the lowest of the others' prices or above the highest, plus half a cent.
- Two who act together can't move it further than the table above says.

**These are proved of a fallback,** counting only the days that aren't passed over for a corrected measure:
- A nearby market is a source if, and only if, it was observed that day, both were observed on 3 or more of the 28 days before, and it suggests a price above zero and within the limit on prices. Its usual difference is the median over those shared days, and the estimate is the median of what the sources suggest.
- With no source, the latest observed price that's 1 to 7 days old is carried. Only if there's none is the price `unavailable`. A fallback is never labeled as observed.
- Each price that a fallback uses was saved as observed, for that market, product, tier and day. This rests on a check at every read that the rows are that market's and product's.

**These are proved of an item's `per_measure`,** before it's written as JSON:
- It's there if, and only if, the item has a `price`, and each entry's price is that price times the entry's weight, to the cent, half up.
- Its measures are never another market's or product's. They're the whole list that this market has for this product, as it is now or as it once was. That it's the list that the day closed with, so that a past sack's price never changes, is only tested.

**These are proved of every route and job,** and also checked on every write:
- A saved fallback cites at least one price, and each that it cites is saved as observed. An earlier day's is of the same tier, and a nearby market's is of the tier that it offers.
- A kilogram's price is saved only while its day is closing, and never changes. Once a day has begun to close, it never reopens, and its reports never change.
- No day begins to close while the server is held, and only an admin confirms a date, which has to be today's.
- Only its author, while licensed at that market, files or withdraws a report.
- Only an admin changes markets, products and licenses, and no measure is removed.
- The earlier measures that are kept for past days are that market's own for that product, and never change.

It's also proved that the program opens a stored report only for its author or to close its day. That covers its side, figures and counterparty, but not who filed it, or for which market, product and day.

**Two things are only checked on every write:** the quotas, and that markets, products and licenses stay as they are from closing time until the prices are published.

**The rest is only tested.** Much of it is compared with a slow, plain version of the whole method, in src/plain.tests.
- A sale that both sides report counts once, if its two reports fit step 2. Pairing makes as many pairs as possible, and the ones that the rule picks, in any order of filing and joining.
- Filing saves what was sent. Closing gives the proved code the right reports, measures, splits, licenses, nearby markets and earlier days, and publishes its answers. This is tried on generated trading at four markets, for 40 days at a time on the stored data and 6 through the routes.
- Each day's `per_measure` is in the measures that it closed with, through corrections, crashes and races. A day whose measures have since changed in weight serves no fallback.
- Prices are listed in order, `?tier=` and paging work, and data from before tiers still opens.
- Days close on time, also through crashes, downtime and races, and a hold begins and ends when it should.
- A new password shuts out the old one, and a new `ADMIN_NAME` becomes the only admin or else stops the server from starting.
- Replies give away nothing of a report, even that it exists, until its product has an observed price at that market that day. Even then, a report in a tier that wasn't observed stays secret if it fits no other in step 2.
- Lots of 50,000 reports, with few or many figures and names, each take under 40 MB to observe.
- The built server closes three of the largest lots, one of them split, within 10 seconds and 128 MB, and serves a page of 200 prices with 100 measures each.
- It also closes three such lots with no restart since the first report, and one beside 5,000 other products. That test takes two minutes, so run it by hand, after `stet build`:

      PROGRAM=$PWD/tmp/main PORT=8099 URL=http://127.0.0.1:8099 stet run slow/busy_day.stet
