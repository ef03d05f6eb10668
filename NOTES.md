# Notes

## Open questions
SPEC.md is silent on these. Each says what the program does for now. Replay works every posting out again, so another answer on the day count, the rounding, the coupon dates or the residue could only apply to new bonds, or existing books would no longer open.
- **Which day count?** Actual/Actual (ICMA) for every bond: a coupon is spread evenly over the calendar days of its period. 30/360 would give the same coupons, but other daily amounts.
- **How does the issuer round a coupon?** Face × yearly rate ÷ coupons a year, to the nearest cent, with half a cent going up. It's rounded once, on the whole position.
- **When are coupons paid?** At regular steps back from maturity, with no move for weekends or holidays. A bond that matures on the last day of a month pays on the last day of each month, so one that matures on 28 February 2030 pays on 31 August.
- **What about a trade that's reported late?** It's refused if its settlement day has been accrued, since a posting never changes. There are no correcting postings.
- **What happens to the residue on a coupon date, or when a position is sold out?** It's kept, exactly, and goes into that bond's next posting.
- **Should a bond have an issue date?** It has none, so its first period is a regular one, and a new book takes a purchase for any year before maturity. If 2025 is typed as 2015, the next accrual posts ten years of interest for good. The opposite trade prevents that, but accrual still begins on the mistyped day.
- **Should starting a book be a command of its own?** Adding a bond starts one in any folder, even a mistyped one. The only sign is a line on standard error.
- **Must every lost ending of the journal be noticed?** README.md gives the cases that aren't. Noticing them would take a second record of the journal's length, synced with each entry.

## Rules that must always hold
1. If I hold the same face amount for a whole coupon period, its daily postings add up to exactly the coupon on that amount.
2. The residue that's carried is never negative and is always below one cent, and none of it is lost.
3. No position is accrued twice for the same day, and no day is skipped, even if I repeat the run after a crash.
4. Replaying the journal gives back every posting to the cent, even if an earlier version wrote it.
5. What the command told me it had booked or posted is still there after a crash.
6. A trade that I send again isn't booked twice.
7. I can't sell more than I hold.

## Other rules
- There's one position for each bond, and one currency.
- A buyer earns interest for the settlement day, and a seller doesn't. Nothing is earned or traded from the maturity date on.
- The book accrues interest only. It has no prices, no interest paid to a seller, and no record of cash received.
- A trade may settle on any day that's still open, and trades may be booked in any order. A sale is refused if it would leave too little for a later sale that's already booked.
- A trade can't be removed. To undo one before its day is accrued, book the opposite trade for the same day.
- A bond's terms can't be changed. If they were wrong, add the bond again under another name.
- A reference that's sent again with other details is refused.
- Accrual begins on the earliest settlement day, and includes weekends. A day on which nothing is held is closed with no postings.
- "Today" is the date in the machine's time zone.
- Names and references are ASCII with no spaces, and capitals matter.
- A position is at most one trillion, and a rate is from 0 to 100% with up to six decimal places, so that totals fit in 64 bits.
- A report shows the residue in cents, rounded down to four places.
