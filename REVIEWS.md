# Reviews

## 2027-01-07, of 4efc146
One bug, which is rare. With clocks that are right, I found none.

### Bug: staff can change the price of a day as it's being settled, if their server's clock is over a day behind
**Input,** on the simulated clock. Basic ($31) opens on 2027-03-01, and Ann subscribes. Staff publish $499 from 03-31. As 04-01 begins, the job works out her invoice 2, and a lock on the invoice table keeps it from being saved for 2 s. In that time the server's clock is set back 25 hours, and staff send `DELETE /plans/1/prices/2027-03-31`. Nobody else has been invoiced since 03-30.

**Right answer.** It's 409 `too_late`, as it is once the invoice is saved. Or else it's 204, and the invoice doesn't use that price. Rule 6 says that a settled day's price never changes, and rule 11 that days cost what their real terms say. README.md said that this holds "however far the clock is behind". A coupon's move in the same race is refused.

**What it did.** It's 204, and yet invoice 2 settles 03-31 at $499, with a credit of -100 and a correction of 1610, and bills April at 49900.

The same happens when Ann's own request issues the invoice. I followed that one on: `GET /plans` shows only $31, and invoice 3 puts April right, but never gives back the $15.10 for 03-31. Publishing has the same fault: $62 from 03-31 got 201, and that day stayed settled at $31.

### For the owner to decide
I saw each of these. NOTES.md, README.md or a ticket allows it, but it could hurt someone.
1. **Running a promotion again pays past users for days when it wasn't running.** Ann's HALF ran out on 03-20. On 11-28 staff move it to 11-30, for a three-day sale. She gets half off all of 11-01 to 11-30 without asking, which would be $249.50 on a $499 plan. This is the first open question in NOTES.md.
2. **A clock that's ahead does lasting harm.** With it a year ahead, one upgrade issued twelve invoices, which can't be undone. Once the clock was right, publishing a price for next month and cutting another coupon short were both 400 `too_early`. They go by anyone's latest invoice, so that would last for the year.
3. **A clock that's behind can reprice days that have been used,** if nobody has been invoiced since. On 03-20, with the clock at 03-15, staff doubled the price from 03-16 and ended TEN on 03-15. Ann's preview charges both from 03-16, though she had a change dated 03-20.
4. **A far-off cancellation by staff keeps a customer from leaving.** Staff set Ann's last day to 12-31. In March her own cancel is 409 `already_canceled`, and her reinstatement is 403. She can only pause, or ask staff.
5. **A leaked code can't be stopped at once.** It can be redeemed through today. One that hasn't started can't be ended before its `first_day` (400 `bad_days`), so it gives at least that day.
6. **A late invoice takes in prices that were published after its date,** though not coupons' moves. So it can differ from the last preview before its day. The days cost the same in the end.
7. **A resume ignores its body.** With `{"first_day": "2027-02-01"}` on 01-07, it's 201, and resumes from 01-07, calling off the pauses to come. A pause or a cancellation refuses a field that it doesn't know.

### Tried, with no fault found
- 60 random histories of three customers, against a separate model that I wrote from the rules. They had about 3,000 moves, with prices, pauses, endings, returns, outages, starts on the 29th to the 31st, and a leap day. Every invoice and 7,000 previews matched to the byte, provided that prices waited for the job (see 6).
- On the running server: odd names, extreme tiers, dates and ids, bad JSON, bad paging, a stranger on another's subscription, other spellings of the admin's id, repeated and reused idempotency keys, and 260 guesses at a code from 16 callers.
- 48 callers who moved coupons, signed up, redeemed, upgraded and canceled while 3,000 customers' late invoices were issued. No request failed, the slowest took 0.5 s, and no move reached a late invoice.
- A second copy killed five times while 4,000 customers were caught up by four months. Each month was billed once.
