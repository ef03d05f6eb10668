# Notes

## Open questions
SPEC.md is silent on these. Each says what the program does for now.
- **Which day count?** Actual/Actual (ICMA) for every bond: a coupon is spread evenly over the calendar days of its period. 30/360 would give the same coupons, but other daily amounts.
- **How does the issuer round a coupon?** Face × yearly rate ÷ coupons a year, to the nearest cent, with half a cent going up. It's rounded once, on the whole position.
- **When are coupons paid?** At regular steps back from maturity, with no move for weekends or holidays. A bond that matures on the last day of a month pays on the last day of each month, so one that matures on 28 February 2030 pays on 31 August.
- **What about a trade that's reported late?** It's refused if its settlement day has been accrued, since a posting never changes. There are no correcting postings.
- **What happens to the residue on a coupon date, or when a position is sold out?** It's kept, exactly, and goes into that bond's next posting.

## Rules that must always hold
1. If I hold the same face amount for a whole coupon period, its daily postings add up to exactly the coupon on that amount.
2. The residue that's carried is never negative and is always below one cent, and none of it is lost.
3. No position is accrued twice for the same day, and no day is skipped, even if I repeat the run after a crash.
4. Replaying the journal gives back every posting to the cent.
5. What the command told me it had booked or posted is still there after a crash.
6. A trade that I send again isn't booked twice.
7. I can't sell more than I hold.
