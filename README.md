# Midcycle Subscription Changes

This is a subscription billing service, which speaks HTTP and keeps its data in Postgres. It's for a company whose customers change plans whenever they like, and whose billing staff have to explain the result. Staff publish plans, dated prices and coupons. Customers subscribe, upgrade, downgrade, pause and cancel. The service turns all that into monthly invoices that explain every partial month, but it doesn't collect any payments.

An upgrade starts at once, and a downgrade waits for the next renewal. Each invoice bills a month in advance, and settles the month before. A day's *terms* are what decides its cost: its plan, price and coupon, or that it's paused or canceled. Days whose terms turned out otherwise than billed get a credit for what was billed, and a correction for what was used.

## Running it
You need Stet, curl, openssl, and Postgres 14 or later. These commands build the server and start it on port 8080, with a development database. ADMIN_TOKEN is the secret of the admin, who is the first member of staff.

    stet build
    export ADMIN_TOKEN=$(openssl rand -hex 16)
    kit/bin/with-database tmp/main 2> server.log &

Wait until it prints `ready 8080`, and look in server.log if it doesn't. Then add two plans and a customer, Ann, who subscribes to Basic and upgrades to Pro. The ids here are those of a new database.

    api() { curl -s -H "Authorization: Bearer $1" "127.0.0.1:8080$2" ${3:+--json "$3"}; echo; }
    api $ADMIN_TOKEN /plans '{"name": "Basic", "tier": 1, "cents": 3100}'
    api $ADMIN_TOKEN /plans '{"name": "Pro", "tier": 2, "cents": 6200}'
    api $ADMIN_TOKEN /accounts '{"name": "Ann", "role": "customer"}'
    ANN=$(api $ADMIN_TOKEN /accounts/2/token '{}' | cut -d'"' -f4)
    api $ANN /subscriptions '{"plan_id": 1}'
    api $ANN /subscriptions/2/plan '{"plan_id": 2}'
    api $ANN /subscriptions/2/preview | grep -o '"explanation":"[^"]*"' | cut -d'"' -f4

The last command previews her next invoice, and picks out each line's explanation. On 2027-01-07 it printed this, and on another day only the dates and the numbers of days differ:

    Credit of $31.00 for Basic, 2027-01-07 to 2027-02-06: 31 of 31 days at $31.00 a month. Reason: upgrade.
    Corrected charge of $62.00 for Pro, 2027-01-07 to 2027-02-06: 31 of 31 days at $62.00 a month. Reason: upgrade.
    Charge of $62.00 for Pro, 2027-02-07 to 2027-03-06: 28 of 28 days at $62.00 a month. Reason: renewal.

She upgraded on her first day, so the whole month is credited and corrected. A later upgrade would only cover the days that were left. The server issues the invoice by itself, as her renewal day begins.

To use a database of your own, set DATABASE_URL. Any number of copies of the server can share it. HOST and PORT say where a copy listens, and HOSTS lists the names that it answers to.

## Routes
Money is in cents. Days are in UTC, written as `2027-03-11`, and a `last_day` is included. A field with `?` is optional, and a write to a subscription with any field that isn't listed is 400. A customer has one subscription, which has the id of their account.

| Who | Route | Body, or what it returns |
|-|-|-|
| Staff | `POST /accounts` | `name`, and a `role` of `customer` or `staff` |
| | `GET /accounts` | Each one's `id`, `name` and `role`, by rising id |
| | `POST /accounts/:id/token` | A new token, which ends the last one. It's 403 for account 1, the admin, whose only token is ADMIN_TOKEN |
| | `POST /plans` | `name`, `tier`, and `cents` a month. Going to a higher tier is an upgrade |
| | `POST /plans/:id/prices` | `starts_on`, `cents`, `spares_before?`. Customers who have been on the plan since before `spares_before` are *spared*, and keep their old price |
| | `DELETE /plans/:id/prices/:starts_on` | Withdraws a price that hasn't started |
| | `POST /coupons` | `code`, `off` as `{"percent": 25}` or `{"cents": 500}` a month, `first_day?`, `last_day` |
| | `POST /coupons/:id/last_day` | `last_day`. Returns the coupon. A day before today is 400 `too_early`, and any other before its `first_day` is 400 `bad_days` |
| | `GET /coupons`, `GET /subscriptions` | All of them. A canceled subscription has its `last_day` |
| | `GET /refunds` | The `subscription_id`, `number`, `date` and `refund_cents` of each invoice that refunds more than 0, newest first and then by falling id |
| A customer | `POST /subscriptions` | `plan_id`, `coupon?`. Issues the first invoice. It works again once the subscription has ended |
| | `POST /subscriptions/:id/plan` | `plan_id`. Choosing the current plan cancels a waiting downgrade |
| | `POST /subscriptions/:id/pause` | `first_day`, `last_day?` |
| | `POST /subscriptions/:id/resume` | No body, or `{}`. Ends the pause today, and calls off any that are still to come |
| | `POST /subscriptions/:id/coupons` | `code`. A customer can redeem each coupon once |
| That customer, or staff | `GET /subscriptions/:id` | Today's terms, and any waiting downgrade, pauses or `last_day`. It has `renews_on` if a renewal is coming |
| | `POST /subscriptions/:id/cancel` | Ends service on the day before the next renewal. Only staff can give a `last_day?`, which is today or later. A customer can only replace a cancellation that's waiting with an earlier one |
| | `POST /subscriptions/:id/reinstate` | No body, or `{}`. Calls the cancellation off. A customer can only call off their own |
| | `GET /subscriptions/:id/changes` | The history, newest first. A `cancel` or a `reinstate` has `by`, the id of the account that asked |
| | `GET /subscriptions/:id/invoices` | Each invoice's totals, newest first |
| | `GET /subscriptions/:id/invoices/:number` | One invoice, with its lines |
| | `GET /subscriptions/:id/preview` | The next invoice, in the same form |
| Anyone signed in | `GET /plans` | The plans and all of their prices |

A list has up to 100 `items`, and takes `limit` and `after`, which is the last page's `next`. A write that repeats an `Idempotency-Key` header within a day gets the first reply, unless it asks for a token. `GET /healthz` needs no token, and doesn't ask whether the database is up.

## Limits
- **Stop the old copies before you upgrade the server.** Beside a busy one, the upgrade can stop halfway, and the old build can't start again.
- **Keep every server's clock right.** A clock that's ahead issues invoices that can't be undone. Staff then can't change a price, or end a coupon, on any day before the latest of those invoices. A clock that's behind can let staff reprice days that a customer has used, if their month hasn't been settled yet.
- **When a member of staff leaves, replace every token that they may have issued,** as well as their own. Staff can get a token for any account but the admin's, and act as its owner. The list of accounts doesn't say who issued a token.
- **Check a price before it starts.** A wrong price can't be put right for a day that has begun.

## Reading an invoice
An invoice cuts each month into stretches with constant terms, and has a line for each. A line gives its `kind`, days, `terms`, `cents` and `reasons`, and says them in words. An `advance` is for the month ahead, and its explanation calls it a charge. A `credit` and a `correction` are for the month before. Until that's settled, it's the customer's *open month*.

A line's reasons compare it with the day before, or with what was billed. An advance or a correction that says `resumed` goes on to say what has changed since the last day that wasn't paused. A coupon that gives way to another on a day when it's still running is `coupon_replaced`, in place of `coupon_ended` and `coupon_started`.

A line's `priced_on` is the day that its price started. An advance or a correction shows that of its first day, and a credit that of the line that billed its days. The same amount, published again, isn't a change of terms: it cuts no line, and causes no credit, correction or reason. Its `spares_before` still counts.

## Sales and cuts
A cut is a price that's lower than the plan's price just before it, by date. A price with `spares_before` lets customers keep the one before it for good, and nobody can tell a sale from a lasting cut. So publishing or withdrawing a price is 409 `spares_after_cut`, and changes nothing, if it would newly leave a cut followed directly by a price with `spares_before`. Any other refusal comes first.

- **To end a sale,** publish the usual price again without `spares_before`. Those who had kept an old price go back to it. If a price that spares is still to come, publish the sale's end first, and then the sale. To call both off, withdraw the sale first.
- **To let customers keep a lasting cut,** publish its amount again before the rise.

The refusal only looks at a sale's last price. So a price that spares straight after one of these sales is taken, and customers keep the sale's price:
- A sale whose amount was published again, or that went up in steps, such as $5 and then $10.
- A sale that the plan opened with.
- A sale that's no lower than the price before it, such as $35 between $31 and $40.

## Leaving and coming back
A customer can cancel, and is served until their next renewal. Staff can choose another last day. Days after a cancellation's `last_day` have the terms `{"status": "canceled"}`, and are billed as paused days are. A change to those terms has only the reason `canceled`, and a change from them only `reinstated`. Renewals and other changes go on through the last day.

If staff have set a last day that's on or after the next renewal, the customer's own cancellation brings it forward to the day before that renewal. With any earlier one it's 409 `already_canceled`. That change is `by` the customer, but the cancellation is still staff's. So only staff can call it off, and that calls it off altogether.

Once the last day is over, the subscription has ended, and gets a final invoice. That settles the last month, bills nothing ahead and refunds any credit that's left. Only that invoice has `"final": true` and `refund_cents`. Refunds are paid elsewhere. The preview and every change then get 409 `ended`, and the subscription shows its last day's plan.

Subscribing again starts afresh that day, with a new renewal day. The id stays, invoice and change numbers carry on, and a coupon that was redeemed before stays used.

## Moving a coupon's last day
Staff can cut a coupon short, extend it, or run it again once it has expired. The new day applies to those who have redeemed it already, and each customer still redeems it only once. Days of their open month that were billed otherwise are credited and corrected on the next invoice, and the preview shows that at once.

A move never changes what an earlier day costs. So a coupon that's run again counts from the day of the move. The days between its old last day and that one get no discount from it, whatever moves follow, and a line's reasons take it to have ended on them.

A move isn't one of a customer's changes, so it isn't in their list and doesn't count toward their limit.

## What's proved
Stet's compiler proves the statements below for every input, when you run `stet prove`. They're about the answers that are given, and don't rule out a request that fails.

### Invoices
- An invoice is final if, and only if, service ends before the month that it would bill. It's then dated the day after service ends, bills nothing ahead and refunds all the credit that's left.
- Any other is dated the first day of its month, and bills each day of that month once, on the terms that are known then. There's no gap between months. A line is within a cent of its exact share, and a whole month on the same terms costs exactly its monthly rate.
- The next invoice credits and corrects just the days whose terms turned out otherwise. Over all of the invoices since a signup, each day of a settled month then stands charged once on the terms that it really had, and never on any others. So the month costs what it would have if every change had been known in advance.
- Terms that differ only in the day that their price started (`priced_on`) count as the same. That causes no credit or correction, and splits no advance or correction. An advance or a correction shows its first day's `priced_on`.
- A credit has the terms that its days were billed on, and is exactly their cents. An invoice's credits never come to more than the month was billed.
- An invoice's total is the sum of its lines, and credit that's carried forward is neither lost nor spent twice.
- From a signup to its final invoice, all that was due less all that was refunded is what its days cost, on the terms that they had when they were settled. Canceled days cost nothing, and only days of service stand charged on any other terms.

### A customer's requests and terms
- An upgrade starts at once. A downgrade leaves the plan alone until the renewal, and the time on the lower plan counts from then. A pause covers just the days asked for. No request changes the terms of an earlier day.
- Once a new price has spared a customer, their price never goes above what it was the day before, until a change of plan starts or the subscription ends. They pay the lowest of the list price and the old prices that they were allowed to keep. Neither a pause nor a canceled downgrade resets their time on the plan. Nobody's price is above the list price, or above that of someone who came to the plan later. These are prices before any coupon.
- Every day after the last day of service is canceled, and no other is. Only staff can choose the last day. A customer who asks to cancel isn't renewed, whatever cancellation is waiting. They never put an ending off, and can call one off if, and only if, nobody else has canceled since the last reinstatement. Telling who is staff is only tested.
- A customer who comes back has no earlier time on a plan, pause, coupon, downgrade or cancellation, and can't redeem a coupon again.
- A day gets the best of the coupons that count on it, and a coupon never takes off more than the price. No day after a coupon's last day gets its discount.

### Cuts
- The check behind `spares_after_cut` objects if, and only if, a plan has a cut followed directly by a price with `spares_before`, and didn't have that pair before.
- After a change that passes it, nobody pays a cut once the next price has started, unless that pair was there already. That the routes make this check is only tested.

### Moves of a coupon's last day
- A new last day is refused if, and only if, it's before today or before the coupon's first day. A refused move changes nothing, and nor does the same day again. No move changes the coupon's code, discount or first day.
- A move gives no earlier day the coupon, and takes it from none, so it never changes what an earlier day costs. From the day of the move, the coupon runs to its new last day.
- A renewal or a final invoice that's due by the day of the move is worked out from the coupon as it was, and a later one from the coupon as it is.

### Every route and job
- Nobody signs in as the admin without passing the check against ADMIN_TOKEN, whatever tokens the database holds.
- The preview and the renewal make the same invoice from the same history, prices, coupons and last invoice.
- The renewal that a downgrade waits for is the day after the open month.
- Bringing an ended subscription up to date issues its final invoice, and none after that. No change is saved once it has ended.
- A customer only comes back after their final invoice, and no sooner than its date. So their new months cover none of their earlier days of service.
- A renewal or a change is only saved after the call that locks the subscription, and a change is never dated before the latest invoice, even if the clock is behind.
- Staff only change a price, or look at which days have been invoiced, after the call that locks all prices and coupons. A new plan's first price is the exception. A renewal, a change or a signup only reads the prices that it bills after the call that shares that lock.
- Only a cancellation or a reinstatement changes a subscription's last day, apart from coming back.

### Where the proofs stop
- **Requests and the clock.** It's only tested that a route hands these rules the plan, coupon and days that were asked for, and saves a move as it was worked out. "Today" is the day that the server takes it to be, which can be wrong if its clock is.
- **The database.** It's only tested that rows load as they were saved, that they're the right customer's, and that the locks hold.
- **Settled days.** Charging each day on the terms that it really had depends on those terms never changing once the day is settled. It's proved that a customer's request can't change them, and that a move can't change what a day before it costs. For prices that staff publish or withdraw it's only tested.

## What's checked at run time
Before a month is settled, its saved lines are checked to bill each day once, at the right amount. A plan's prices are checked to be in order of date. Postgres makes its own checks of whatever is saved:
- It refuses a second invoice for a month, one that skips a month or has the wrong date, and one that doesn't bill each day of its month once, unless it's final.
- It refuses a final invoice that isn't dated the day after the last, bills ahead, or leaves a later day charged. Only a new signup's invoice can follow it, and that can't be dated earlier.
- It refuses a line whose cents aren't its days' share of the rate in its terms. It doesn't know which terms a day should have.
- It refuses a credit that isn't what was billed for its days, a credit with no correction, and a correction with no credit.
- It refuses a total that isn't the sum of its lines, and an amount that's due, brought, carried or refunded that doesn't follow from that and the invoice before.
- It refuses to update or delete an invoice or its lines, or to add a line later.
- It refuses a change that's dated before the latest invoice.

## What's only tested
Nothing in this section is proved. `stet test --thorough --scripts` runs the tests, and needs Python and psql as well.

Saving and loading, the JSON that's sent, when a resume is refused, and each line's reasons are tested against a model that lives through one day at a time. Random histories of two customers, who may leave and come back while staff move their coupons, are sent to the server. Every preview and invoice is compared with the model's, line by line. Many more histories, with repeated prices and overlapping coupons and pauses, are compared with it without the server. The wording of an explanation only has examples.

Other tests check these:
- Callers only see and change what they may. Two tests also run the server with and without one customer's subscription or changes, and compare every reply to the others.
- The limit of 100 changes a month refuses and lets through what NOTES.md says, and refusals come in the order that it gives.
- A write to a subscription is refused if its body has a field that isn't listed.
- The job issues each invoice, and on the right day.
- A canceled subscription shows its last day, and refunds are listed in order.
- A reinstatement costs no kept price, coupon, pause or waiting downgrade.
- Staff can't change the price of a day that has begun. If the clock is behind, that only covers days up to anyone's latest invoice, even one that's being issued just then, and the day that the plan opened.
- The routes refuse just the changes of price that would newly spare after a cut, even two at once, and after any other refusal.
- A move of a coupon's last day takes the right day to be today, takes turns with a renewal, and changes nothing for a customer who never redeems the coupon.
- Postgres takes the invoice that settles a month which an earlier version of this program cut at a repeated price.
- Invoices stay right despite races, retries, a clock that's behind, and each single fault that the simulator has for a renewal.
- Two copies of the built server share one database through a thousand renewals or endings at once. They also handle a ten-year history of 12,000 changes, a ten-year pause, a coupon that was moved daily for ten years, and ten years of daily prices (test/real_size.py).

## Where to read more
NOTES.md has the rules that must always hold, and the smaller rules that this page leaves out. To read the code, start at src/invoice.stet. The claims about every route and job are in src/main.stet, src/access.stet and src/ledger.stet. The rules that Postgres enforces are in src/database/rules.stet, and the tests that run the server are in src/scenes/.
