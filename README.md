# Midcycle Subscription Changes

A subscription billing service, over HTTP and on Postgres. It turns a history of upgrades, downgrades, pauses and expiring coupons into invoices that explain every partial month.

Each invoice bills a month in advance, cut into stretches with constant terms. It also settles the month before: days whose terms turned out otherwise get a `credit` for what was billed, and a `correction` for what was used.

## Running it
Postgres 14 or later has to be installed. With no DATABASE_URL, this starts a development database. HOST, PORT and HOSTS say where the server listens and which names it answers to.

    stet build
    export ADMIN_TOKEN=$(openssl rand -hex 16)
    kit/bin/with-database tmp/main &

Once it says that it's ready, add two plans and a customer, who subscribes and then upgrades:

    api() { curl -s -H "Authorization: Bearer $1" "127.0.0.1:8080$2" ${3:+--json "$3"}; echo; }
    api $ADMIN_TOKEN /plans '{"name": "Basic", "tier": 1, "cents": 3100}'
    api $ADMIN_TOKEN /plans '{"name": "Pro", "tier": 2, "cents": 6200}'
    api $ADMIN_TOKEN /accounts '{"name": "Ann", "role": "customer"}'
    ANN=$(api $ADMIN_TOKEN /accounts/2/token '{}' | cut -d'"' -f4)
    api $ANN /subscriptions '{"plan_id": 1}'
    api $ANN /subscriptions/2/plan '{"plan_id": 2}'
    api $ANN /subscriptions/2/preview

Each line has its days, terms, cents and reasons, and says them in words:

> Credit of $21.00 for Basic, 2027-03-11 to 2027-03-31: 21 of 31 days at $31.00 a month. Reason: upgrade.

## Routes
Money is in cents. Days are in UTC, written as `2027-03-11`, and a `last_day` is included. A field with `?` is optional. A subscription has the id of its customer's account.

| Who | Route | Body, or what it returns |
|-|-|-|
| Staff | `POST /accounts` | `name`, and a `role` of `customer` or `staff` |
| | `POST /accounts/:id/token` | A new token, which ends the last one |
| | `POST /plans` | `name`, `tier`, and `cents` a month |
| | `POST /plans/:id/prices` | `starts_on`, `cents`, `spares_before?`. Those on the plan since before that day keep their old price |
| | `DELETE /plans/:id/prices/:starts_on` | Withdraws a price that hasn't started |
| | `POST /coupons` | `code`, `off` as `{"percent": 25}` or `{"cents": 500}` a month, `first_day?`, `last_day` |
| | `GET /coupons`, `GET /subscriptions` | All of them |
| A customer | `POST /subscriptions` | `plan_id`, `coupon?`. Issues the first invoice |
| | `POST /subscriptions/:id/plan` | `plan_id`. Choosing the current plan cancels a waiting downgrade |
| | `POST /subscriptions/:id/pause` | `first_day`, `last_day?` |
| | `POST /subscriptions/:id/resume` | Ends the pause, and calls off any that are still to come |
| | `POST /subscriptions/:id/coupons` | `code` |
| That customer, or staff | `GET /subscriptions/:id` | Today's terms, and any waiting downgrade or pauses |
| | `GET /subscriptions/:id/changes` | The history, newest first |
| | `GET /subscriptions/:id/invoices` | Each invoice's totals, newest first |
| | `GET /subscriptions/:id/invoices/:number` | One invoice, with its lines |
| | `GET /subscriptions/:id/preview` | The next invoice, in the same form |
| Anyone signed in | `GET /plans` | The plans and all of their prices |

A list has up to 100 `items`, and takes `limit` and `after`, which is the last page's `next`. A write that repeats an `Idempotency-Key` header gets the first reply. `GET /healthz` needs no token.

## What's proved
These are proved of the billing functions, for calls that return:
- A month's stretches cover each day once. A stretch is within a cent of its exact share, and a whole month on the same terms costs exactly its monthly rate.
- Once a month is settled, each of its days stands charged exactly once, on the terms that it really had. The month costs what it would have if every change had been known in advance.
- A credit is exactly the cents that were billed for its days.
- An upgrade starts at once, and a downgrade leaves the plan alone until the renewal date that it's given. A pause covers just the days asked for. Neither a pause nor a canceled downgrade resets a customer's time on their plan.
- A customer whom a new price spared pays the lower of their old price and the list price. Nobody pays more than the list price.
- A day gets the best of the coupons that count on it, and a coupon never takes off more than the price.
- An invoice's total is the sum of its lines, and credit that's carried forward is neither lost nor spent twice.

## What's checked at run time
Before a month is settled, its saved lines are checked to bill each day once, at the right amount. Postgres itself refuses a second invoice for a month, a day that's charged again without a credit, credits that exceed the line that billed them, a total that isn't the sum of its lines, and an update or a delete of an invoice or its lines.

## What's only tested
- That the preview matches the invoice. One function makes both, and it can't read the clock.
- Renewal dates, turning stretches into dated lines, their reasons and wording, and saving and loading. Random histories are sent to the server, and compared with a model that lives through one day at a time.
- Who may see and change what, and what happens in races, retries, crashes and outages.
- Two copies of the built server on one database, with a thousand renewals at once and a ten-year history of 12,000 changes (test/real_size.py, which needs Python and psql).

NOTES.md has the open questions and the smaller rules. To read the code, start at src/invoice.stet.
