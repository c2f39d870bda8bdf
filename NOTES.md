# Notes

## Open questions about the spec
Each is followed by what the program does for now.
- **What makes a change an upgrade?** Staff give each plan a tier, and a higher tier is an upgrade. Prices aren't compared, since a kept price can make the smaller plan the dearer one.
- **Does a new price wait for a customer's renewal?** No. It starts on its date, and cuts the month there.
- **Who is a longtime customer?** Staff say, price by price: those who were on the plan before a date that they give.
- **Can a pause start today?** No, tomorrow at the earliest. Otherwise pausing each night and resuming each morning would make every day free.
- **What if the credits come to more than the charges?** Nothing is due, and the rest is carried to the next invoice. It's never paid out.
- **Can a customer cancel?** The spec has no cancellation, tax or payment, so neither does the program. A pause may have no end.

## Rules that must always hold
1. No day is charged under two plans, and no day is left out.
2. A credit never exceeds the cents that were billed for those days.
3. The preview matches the invoice, if nothing changes.
4. An upgrade starts at once, and a downgrade waits for the next renewal.
5. A customer who was allowed to keep an old price keeps it until they switch.
6. Each month is invoiced once, and an invoice never changes after it's issued.
7. No customer sees or changes another's subscription or invoices.
