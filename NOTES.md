# Notes
An "older build" is an earlier version of this program, whose data is still in the database.

## Rules that must always hold
1. Each month since a signup is billed once. No day is charged under two plans, left out or paid for twice, however often a customer leaves and returns.
2. A day is credited only if its plan, price in cents, coupon, pause or cancellation turned out otherwise than billed. A credit never exceeds the cents that were billed for its days.
3. Every invoice matches its preview, if nothing changes. That includes the one final invoice that each ending has, which no other follows until the customer comes back.
4. Once a subscription has ended, all that was due less all that was refunded is exactly what its days of service cost, on the terms that they really had.
5. An invoice never changes after it's issued, even by an older build. Nor does the price of a day that has been settled, however far behind a server's clock is.
6. Where a month is cut never changes a total, so one that an older build cut at a repeated price still settles.
7. An upgrade starts at once, and a downgrade waits for the next renewal.
8. A customer who was allowed to keep an old price keeps it until they switch, or their subscription ends.
9. No change of price newly leaves a cut followed directly by a price with `spares_before`.
10. Moving a coupon's last day never changes what an earlier day costs, and changes nothing for a customer who never redeems it. No settled day after a coupon's last day has its discount.
11. A customer can never put off or call off a cancellation by staff.
12. No customer sees or changes another's subscription or invoices.
13. Only the current ADMIN_TOKEN signs in as the admin.

## Other rules
These are the ones that neither SPEC.md nor README.md gives.

### Renewals and changes
- A subscription renews on the day of the month that it started, or on the last day of a shorter month. Neither an upgrade nor a pause moves that day, and a paused month still gets an invoice.
- An invoice is issued as its day begins. A change on that day comes after it, so a downgrade then waits a whole month.
- Only the tiers tell an upgrade from a downgrade, whatever the prices are.
- The day of an upgrade is charged wholly under the new plan, and the day of a resume is charged too. Both show on the next invoice.
- A later choice of plan replaces a waiting downgrade. A downgrade pays the price that's listed on the renewal day.
- A pause starts tomorrow at the earliest, and may have no end. Pauses may overlap. A customer can change plan during one, and it doesn't make a coupon last longer.

### Endings
- A cancellation that staff have replaced is staff's. If they give no `last_day`, it's the day before the next renewal, whatever it was.
- A downgrade or a pause that would start after the last day is accepted, and is shown until the subscription ends.
- A subscription has ended once its last day is over, even if its final invoice is late. A customer who comes back then gets that invoice first.
- A subscription that has ended shows `keeps_old_price` as false, and the `on_plan_since` of its last day.

### Prices
- A price starts tomorrow at the earliest, apart from a plan's first, and doesn't wait for a customer's renewal. A plan has one price for a day.
- An invoice that's issued late takes in any prices that have been published since its date.
- A kept price outlasts later prices, even those that spare nobody. It gives way to the list price while that's lower. A customer who is spared again keeps whichever of the two they were paying. Months that were settled at the higher one aren't refunded.
- If an older build took a cut and a price that spares after it, that pair stays and blocks nothing else. It's an old pair only while both stay. Putting another price in place of either makes a new pair, and so does bringing back one that was broken up.

### Coupons
- A coupon counts from the day it's redeemed, or from its `first_day` if that's later. It's used up even if it never takes anything off. Coupons don't stack, and codes ignore case.
- A coupon that an older build ran again also counts from the day of that move, but a month that has been settled stays as it was.
- A move of a coupon's last day comes after every invoice that's due by then, even one that's issued late. So it never changes the final invoice of a subscription that has ended.

### Amounts and explanations
- A percentage is rounded to the nearest cent of the monthly price, and a half goes to the customer.
- The first n days of a month cost their exact share, rounded down. So two stretches of the same length can differ by a cent.
- A credit is always within one billed line. So in a month that an older build cut at a repeated price, credits are cut there too.
- If the credits come to more than the charges, nothing is due, and the rest is carried to the next invoice.
- Explanations are in English, and write cents as dollars. There's no tax or payment.
- For the reasons after a pause, a coupon's `last_day` is compared with the first day of the resumed line. So one that was outdone during the pause, and then ran out during it, has ended. One that's run again had ended on the days in between, even in a month that an older build settled with its discount.

### A clock that's behind
- For a customer's subscription, today is no earlier than its latest invoice or change.
- For a change of price or a move of a coupon's last day, today is no earlier than anyone's latest invoice, even one that's still being issued. Nor is it earlier than the day that the plan opened, or that the coupon was last moved.
- A new plan, a new coupon and a first signup go by the clock alone.

### Refusals
- If several refusals apply to a change, the first is for another customer's subscription, or an unknown plan or coupon (404), then `ended`, then `too_many_changes`, and then the rest. For a resume, a cancellation or a reinstatement, a bad body (400) comes between the 404 and `ended`.
- For a signup, an unknown plan or coupon (404) comes first, then `coupon_expired`, and then `already_subscribed` or, for a customer who comes back, `coupon_used`.
- Asking for a token and withdrawing a price ignore their bodies.
- A customer may make 100 changes in a billing month. That limit never refuses a resume, a cancellation, a reinstatement by staff, or a plan whose tier is below the one that they'd have at the renewal, though all of those count toward it.
- A customer may send each copy of the server 200 writes an hour, including cancellations, reinstatements and those that are refused.
- A price or a discount is at most a billion dollars.
- Accounts can't be closed. Plans and coupons can't be edited or withdrawn, apart from a coupon's last day.
