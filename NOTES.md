# Notes

## Open questions about the spec
Each is followed by what the program does for now.
- **Should asking for a token, or withdrawing a price, refuse a body with a field, as a resume does?** Both ignore their body.

## Rules that must always hold
1. No day is charged under two plans, and no day is left out.
2. A credit never exceeds the cents that were billed for those days.
3. The preview matches the invoice, if nothing changes.
4. An upgrade starts at once, and a downgrade waits for the next renewal.
5. A customer who was allowed to keep an old price keeps it until they switch, or their subscription ends.
6. Each month since a signup is billed once. An invoice never changes after it's issued, and nor does the price of a day that has been settled, however far behind a server's clock is.
7. No customer sees or changes another's subscription or invoices.
8. Only the current ADMIN_TOKEN signs in as the admin.
9. A day is credited only if its plan, price in cents, coupon, pause or cancellation turned out otherwise than billed.
10. An invoice that an older build issued reads as it did, and its month still settles, even if it was cut at a repeated price. Where a month is cut never changes a total.
11. Once a subscription has ended, all that was due less all that was refunded is exactly what its days of service cost, on the terms that they really had.
12. Each ending has exactly one final invoice, which matches its preview if nothing changes. None follows until the customer comes back.
13. No day is paid for twice, however often a customer leaves and returns.
14. Once a month is settled, no day of it that's after a coupon's last day has that coupon's discount.
15. Moving a coupon's last day changes nothing for a customer who never redeems that coupon.
16. No change of price newly leaves a cut followed directly by a price with `spares_before`.
17. Moving a coupon's last day never changes what an earlier day costs.
18. A customer can never put off or call off a cancellation by staff.

## Other rules
- Any member of staff can get a new token for any account but the admin's, and so can act as a customer. Accounts can't be closed.
- A customer has one subscription. A staff token can read it, cancel it and reinstate it, but can't make any other change.
- It renews on the day of the month that it started, or on the last day of a shorter month. Neither an upgrade nor a pause moves that day, and a paused month still gets an invoice.
- An invoice is issued as its day begins. A change on that day comes after it, so a downgrade then waits a whole month.
- Staff give each plan a tier, and a higher tier is an upgrade, whatever the prices are.
- The day of an upgrade is charged wholly under the new plan, and the day of a resume is charged too. Both show on the next invoice.
- A later choice of plan replaces a waiting downgrade. A downgrade pays the price that's listed on the renewal day.
- A pause starts tomorrow at the earliest, and may have no end. There's no tax or payment.
- Pauses may overlap. A customer can change plan during one, and coupons run out during one as usual.
- If nothing has changed since the last day that wasn't paused, the line after a pause says only `resumed`.
- After a pause, a coupon's `last_day` is compared with the first day of the resumed line. So one that was outdone during the pause, and then ran out during it, has ended.
- A cancellation that staff have replaced is staff's, so the customer can't call it off. If staff give no `last_day`, it's the day before the next renewal, whatever it was.
- A downgrade or a pause that would start after the last day is still accepted, and is shown until the subscription ends.
- A subscription has ended once its last day is over, even if its final invoice is late. A customer who comes back then gets that invoice first.
- A subscription that has ended shows `keeps_old_price` as false. Its `plan_id` and `on_plan_since` are those of its last day.
- If several refusals apply to a change, the first is for another customer's subscription, or an unknown plan or coupon (404), then `ended`, then `too_many_changes`, and then the rest. So at the limit, a customer who tries to call off staff's cancellation gets `too_many_changes`.
- For a resume, a cancellation or a reinstatement, a bad body (400) comes after another customer's subscription (404), and before `ended`.
- A price starts tomorrow at the earliest, apart from a plan's first. A plan has one price for a day. If a server's clock is behind, tomorrow is counted from anyone's latest invoice, even one that's still being issued, or from the day that the plan opened.
- A new price starts on its date, and doesn't wait for a customer's renewal.
- Staff say who is a longtime customer, price by price: those who were on the plan before a date that they give.
- A kept price outlasts later prices, even those that spare nobody. It gives way to the list price while that's lower. A customer who is spared again keeps whichever of the two they were paying. Months that were settled at the higher one aren't refunded.
- A cut and the price that spares after it are an old pair only while both stay. Putting another price in place of either makes a new pair, and so does bringing back one that was broken up.
- A coupon counts from the day it's redeemed, or from its `first_day` if that's later. Each customer can redeem it once. Coupons don't stack, and codes ignore case.
- A move of a coupon's last day comes after every invoice that's due by then, even one that's issued late. So it never changes the final invoice of a subscription that has ended, and a customer who comes back doesn't get the coupon again.
- An expired coupon's own last day is a day before today, so moving it to that day is 400 `too_early`.
- For the reasons after a pause, a coupon had ended on the days before it was run again, even in a month that an older build settled with its discount.
- If a server's clock is behind, a move takes today to be the date of anyone's latest invoice, or of that coupon's latest move.
- A percentage is rounded to the nearest cent of the monthly price, and a half goes to the customer.
- The first n days of a month cost their exact share, rounded down. So two stretches of the same length can differ by a cent.
- A credit is always within one billed line. So in a month that an older build cut at a repeated price, credits are cut there too.
- If the credits come to more than the charges, nothing is due, and the rest is carried to the next invoice. Only a final invoice refunds it.
- Plans and coupons can't be edited or withdrawn, apart from a coupon's last day.
- Explanations are in English, and write cents as dollars.
- A price or a discount is at most a billion dollars. A customer may send each copy of the server 200 writes an hour, including cancellations and reinstatements.
- A customer may make 100 changes in a billing month. That limit never refuses a resume, or a plan whose tier is below the one that they'd have at the renewal, though both count toward it.
