# Reviews
The bug below, and items 1, 4, 7 and 8, have since been fixed. The owner has decided that the rest stay as they are.

## 2027-01-07, of 4efc146
One bug, which is rare. With clocks that are right, I found none.

### Bug: staff can change the price of a day as it's being settled, if their server's clock is over a day behind
**Input,** on the simulated clock. Basic ($31) opens on 2027-03-01, and Ann subscribes. Staff publish $499 from 03-31. As 04-01 begins, the job works out her invoice 2, and a lock on the invoice table keeps it from being saved for 2 s. In that time the server's clock is set back 25 hours, and staff send `DELETE /plans/1/prices/2027-03-31`. Nobody else has been invoiced since 03-30.

**Right answer.** It's 409 `too_late`, as it is once the invoice is saved. Or else it's 204, and the invoice doesn't use that price. Rule 6 says that a settled day's price never changes, and rule 11 that days cost what their real terms say. README.md said that this holds "however far the clock is behind". A coupon's move in the same race is refused.

**What it did.** It's 204, and yet invoice 2 settles 03-31 at $499, with a credit of -100 and a correction of 1610, and bills April at 49900.

The same happens when Ann's own request issues the invoice. I followed that one on: `GET /plans` shows only $31, and invoice 3 puts April right, but never gives back the $15.10 for 03-31. Publishing has the same fault: $62 from 03-31 got 201, and that day stayed settled at $31.

### For the owner to decide
I saw each of these. NOTES.md, README.md or a ticket allows it, but it could hurt someone.
1. **Running a promotion again pays past users for days when it wasn't running.** Ann's HALF ran out on 03-20. On 11-28 staff move it to 11-30, for a three-day sale. She gets half off all of 11-01 to 11-30 without asking, which would be $249.50 on a $499 plan. This is the first open question in NOTES.md.
2. **A clock that's ahead does lasting harm.** With it a year ahead, one upgrade issued twelve invoices, which can't be undone. Once the clock was right, publishing a price for next month and cutting another coupon short were both 400 `too_early`. They go by anyone's latest invoice, so that would last for the year.
3. **A clock that's behind can reprice days that have been used,** if nobody has been invoiced since. On 03-20, with the clock at 03-15, staff doubled the price from 03-16 and ended TEN on 03-15. Ann's preview charges both from 03-16, though she had a change dated 03-20.
4. **A far-off cancellation by staff keeps a customer from leaving.** Staff set Ann's last day to 12-31. In March her own cancel is 409 `already_canceled`, and her reinstatement is 403. She can only pause, or ask staff.
5. **A leaked code can't be stopped at once.** It can be redeemed through today. One that hasn't started can't be ended before its `first_day` (400 `bad_days`), so it gives at least that day.
6. **A late invoice takes in prices that were published after its date,** though not coupons' moves. So it can differ from the last preview before its day. The days cost the same in the end.
7. **A resume ignores its body.** With `{"first_day": "2027-02-01"}` on 01-07, it's 201, and resumes from 01-07, calling off the pauses to come. A pause or a cancellation refuses a field that it doesn't know.

### Tried, with no fault found
- 60 random histories of three customers, against a separate model that I wrote from the rules. They had about 3,000 moves, with prices, pauses, endings, returns, outages, starts on the 29th to the 31st, and a leap day. Every invoice and 7,000 previews matched to the byte, provided that prices waited for the job (see 6).
- On the running server: odd names, extreme tiers, dates and ids, bad JSON, bad paging, a stranger on another's subscription, other spellings of the admin's id, repeated and reused idempotency keys, and 260 guesses at a code from 16 callers.
- 48 callers who moved coupons, signed up, redeemed, upgraded and canceled while 3,000 customers' late invoices were issued. No request failed, the slowest took 0.5 s, and no move reached a late invoice.
- A second copy killed five times while 4,000 customers were caught up by four months. Each month was billed once.

## 2027-01-07, a second look, of 2177296
I found no new bug. The one above is still open. I looked where that review didn't: upgrading, a failing database, backups, size, and mistakes that can't be taken back.

### For the owner to decide
I saw each of these. NOTES.md, README.md or a ticket allows it, or is silent, but it could hurt someone. The numbers carry on from above.

8. **A short sale can become a longtime customer's price for good.** Ann has Basic at $31, and keeps it when staff publish $40 from 04-01, sparing those before 04-01. Staff run a three-day sale of $5 from 05-10, and end it by publishing the same $40 and `spares_before` from 05-13. That spares her at $5, and not at $31, so July costs her $5. It's then too late to withdraw either price, and a new one doesn't reach her. The same happens if a sale is published just ahead of a rise that spares her. Nothing warns staff.
9. **Staff can't put a wrong price right.** They publish $3,100 from 04-01 in place of $31, and notice that morning, when Ann's invoice has $3,100 due. Withdrawing it is 409 `too_late`, and $31 can only start on 04-02. So that day costs her $103.33 for good. After May's invoice, $2,935.70 is still carried as credit, which is about eight years of Basic. It's only refunded if she leaves.
10. **A member of staff who leaves keeps the tokens that they issued.** Sam issued Ann's token, and that of Tina, who is staff. Once his own was replaced, he could still upgrade as Ann, cancel her as Tina (the change says that it's `by` Tina), and get a new token for himself. `GET /accounts` doesn't say who issued a token, so to be sure, they all have to be replaced.
11. **Upgrading beside a running copy can stop halfway, with no way back.** This only affects a database from before cancellations. With 240,000 invoice lines, and 68dd0c1 serving two previews a second, this build gave up on the step `bill_canceled_days_again` after a minute, and exited. The steps that had run bar the old build from starting again. Once the old copy was stopped, this one started in 16 s, and nothing was lost. README.md doesn't say to stop the old copies first.
12. **An upgrade by mistake can't be taken back, and costs a kept price.** Ann keeps $31 on a $50 plan. During a pause she chooses a higher plan, and at once chooses Basic again. She never has a day of service on the higher one, yet pays $50 from then on. Staff can't restore it.
13. **A customer who only cancels pays more than one who also pauses.** Ann signs up at $93 on 03-01, and cancels that day, which refunds nothing. If she also pauses from 03-02, $90 is refunded.
14. **A coupon can be used up without taking anything off.** With her last day set to 03-31, Ann redeems one that runs in June, and it's 201. When she comes back on 06-01, it's 409 `coupon_used`.
15. **The hourly limit can keep a customer from canceling.** After 200 refused writes, a cancellation is 429, with a `Retry-After` of an hour. If that's the last hour of their month, it renews.

### Tried, with no fault found
- Every database connection of two copies cut 60 times, once for 3 s, while 600 customers signed up, upgraded, paused and canceled, and 2,150 others were caught up. There were 1,234 replies of 503, each retried with its idempotency key. Every change was made once, and every month was billed once.
- That run had the database's role set to another time zone, date style and isolation level, and one copy in a third time zone.
- 300 subscriptions that can't be renewed, ahead of 500 that can. The good ones were done in 5 s.
- One idempotency key from 16 callers at once, on two copies. Also a key that's used by another caller, on another subscription, after a refusal, and before and after its day is up.
- A cancellation's optional body: chunked, compressed, blank, with no content type, and with a field twice. Also fractions, exponents and both kinds of discount at once.
- 120,000 subscriptions, of which 20,000 ended together in 50 s. Paging gave each account, subscription and refund once. With ten years of daily prices on 100 plans, `GET /plans` took 0.7 s.
- A backup restored into another Postgres. The 260 replies that I compared were the same, renewals went on, and it still refused to change an invoice.
- Reasons where a pause, a cancellation and a reinstatement overlap, and a coupon that's run again on a renewal day of February 29.
