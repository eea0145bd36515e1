# Daily Market Price Fixing

An HTTP service that turns traders' sealed reports of produce sales into daily reference prices. Traders report in tins, crates and sacks. At closing, each product at each market gets a price per kilogram, which anyone can read along with how it was reached.

## Running it

    stet build
    ADMIN_NAME=boss ADMIN_PASSWORD='a long password' tmp/main

| Setting | Default | |
|-|-|-|
| `ADMIN_NAME`, `ADMIN_PASSWORD` | | The admin's account, which is made once |
| `TIME_ZONE` | `UTC` | The markets' zone, such as `Africa/Nairobi` |
| `CLOSES_AT` | `18:00` | Reports are taken from local midnight until then |
| `HOST`, `PORT`, `HOSTS` | `127.0.0.1`, `8080` | Where it listens, and the names that it answers to |
| `DATA` | `data` | The folder for its data |

Before closing time, set up a market and have three traders report:

    call() { curl -s -X "$1" "127.0.0.1:8080$2" --json "$3" ${4:+-H "Authorization: Bearer $4"}; }
    field() { sed -E "s/.*\"$1\":\"([^\"]*)\".*/\1/"; }

    admin=$(call POST /login '{"name":"boss","password":"a long password"}' | field token)
    call PUT /markets/town '{"name":"Town market"}' $admin
    call PUT /markets/town/products/maize '{"measures":{"kg":1,"tin":18,"sack":90}}' $admin

    today=$(curl -s 127.0.0.1:8080/status | field today)
    for name in ann bo cy; do
      token=$(call POST /join '{"name":"'$name'","password":"another password"}' | field token)
      call PUT /markets/town/traders/$name '{}' $admin
      call POST /reports '{"day":"'$today'","market":"town","product":"maize",
        "side":"sold","quantity":2,"measure":"sack","amount":5400}' $token
    done

After closing, `curl 127.0.0.1:8080/prices/maize` gives:

    {"items":[{"basis":"observed","market":"town","product":"maize","day":"2027-01-08","price":30.00,
      "reports":3,"sales":3,"trimmed_reports":0,"traders":3,"capped_traders":0}],"next":null}

## Routes

| Route | Who | |
|-|-|-|
| `GET /prices/:product` | Anyone | Its price at every market, on `?day=` or else the latest day |
| `GET /markets/:market/prices` | Anyone | Every product's price there, likewise |
| `GET /prices/:product/:market` | Anyone | One price's history, newest first |
| `GET /status` | Anyone | Today's date and closing time, and the latest published day |
| `GET /markets`, `GET /markets/:market/products` | Anyone | The markets, and their products and measures |
| `POST /join`, `POST /login`, `POST /logout` | Anyone | The first two take `name` and `password`, and give a bearer `token` |
| `POST /reports` | The market's traders | As above. `side` is `sold` or `bought`, and `amount` is for the whole sale. If the other side trades there too, add their name as `counterparty` |
| `GET /reports`, `DELETE /reports/:id` | The author | List one's own reports, or withdraw one before closing |
| `GET /markets/:market/traders` | Its traders, admin | Who is licensed there |
| `PUT /markets/:market` | Admin | `name`, and `nearby`, a list of the markets that it may fall back on |
| `PUT /markets/:market/products/:product` | Admin | `measures`, in kilograms |
| `PUT`, `DELETE /markets/:market/traders/:name` | Admin | Grant or revoke a license |

Lists take `?limit=` (up to 200) and `?from=`, which is the `next` of the page before. Send an `Idempotency-Key` header with a report to make a retry safe.

## How a price is reached

1. **Convert** each report to a weight and a price per kilogram, by that market's measures.
2. **Pair** a seller's report with a buyer's if they name each other, or if they give the same weight and amount and name nobody else. Where there are several ways to pair the reports, one that makes the most pairs is taken. Each report of a pair then carries half of its weight.
3. **Trim** reports that are over 30% from the middle price. That's the weighted median of the traders' own weighted medians, with weights capped as below.
4. **Cap** each trader at 40% of the remaining weight, and take the weighted mean.

Reports can't always show whether two sales were really one, so separate sales may be taken for one. Two reports with different figures are paired only if each names the other's author, and otherwise count as two sales.

The first `basis` that applies is published:

| `basis` | When | `price` |
|-|-|-|
| `observed` | Three or more different traders are left after trimming | The mean above |
| `nearby_markets` | A nearby market was observed that day, and both were on 3 of the 28 days before | Its price plus the median difference on those days. With several `sources`, the median of theirs |
| `earlier_day` | This market was observed in the last 7 days | The latest such price, with `observed_on` |
| `unavailable` | Otherwise | None |

**A thin market doesn't keep prices secret.** When just three traders support a price, two of them who compare their own reports can roughly work out the third's price from the published one.

## What's proved, and what isn't

Proved, for calls that return:
- A report is paired with at most one other, which is from the other side and another trader. The two together weigh no more than the heavier did alone.
- An observed price needs reports from three different traders. Step 4 gives a price just when three are left, and it is the mean, to the cent, of quotes of which none has over 40% of the weight. The cap lowers no weight further than it must.
- Among capped quotes, one can't take the median outside the range of the others. Nor can it move a mean on which they agree by over 40% of the way to its own price, apart from rounding.
- The histories that a fallback is worked out from hold observed prices alone. A fallback is never labeled as observed, the prices that it cites are in those histories, and a carried price is 1 to 7 days old.
- No route or job changes a fixed price, or a closed day's reports.
- A stored report is opened only for its author or by the closing. This trusts sign-in.

Checked on every write: that a fallback cites only observed prices, that a day never reopens, who may change what, and the quotas.

Only tested:
- That pairing makes only pairs that step 2 allows, and as many as possible (against a plain version). So `sales` is never more than the sales really reported, if the two reports of each fit step 2 (on generated sales).
- Trimming, combining a trader's reports into one quote, and putting the steps together (against a plain version, and with a generated cheat).
- Converting measures, the amounts of estimates, the published counts, and which rows closing feeds to the proved functions.
- Closing times, and closing through crashes, downtime and races.
- That replies give away nothing of a report until it's part of an observed price.
- That the built server closes two of the largest lots, of 50,000 reports each, within 10 seconds.
