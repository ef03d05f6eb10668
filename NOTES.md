# Notes

## Rules that must always hold
1. If I hold the same face amount for a whole coupon period, its daily postings and its corrections add up to exactly the coupon on that amount.
2. The residue that's carried is never negative and is always below one cent, and none of it is lost.
3. Nothing is done twice, even if I run a command again after a crash. No position is accrued twice for a day, no correction is made twice, a trade isn't booked again even if it has been cancelled since, and the same `rate` command changes nothing more.
4. No day is skipped, and a day that has been accrued never reopens. No posting or correction ever changes, nor does the total for a range of accrued dates.
5. Nothing is announced before it's safe on disk, so what a command told me it had done is still there after a crash. No correction is lost: a crash leaves a late trade, a cancellation or a rate fix with all its corrections, or neither.
6. Replaying the journal gives back every posting and correction to the cent, even if an earlier version wrote it. Replay works each of them out again, so a new day count, rounding, coupon calendar or residue could only apply to new bonds.
7. I can't sell more than I hold, or cancel a purchase that a sale needs.
8. After any late trades, cancellations and rate fixes, each period's postings and corrections together, and the carried residue, are exactly what booking the standing trades on time would have given, had the bond always had its present rate.
9. Fixing a rate changes no trade and no holding, and nothing about any other bond.
10. A book whose files show that it has lost entries is never reported on or changed. A sound book, crashed or not, and a whole copy of any age always open.
11. Commands that run at once each get their turn, and give what they would have given one after another. Reports run side by side. Nobody is kept waiting by a command whose output isn't being read, or by one that was killed as it waited, and a waiting change isn't held up by a report that began after it.

## Other rules

### Interest
- The day count is Actual/Actual (ICMA) for every bond: a coupon is spread evenly over the calendar days of its period.
- A coupon is rounded once, on the whole position, and half a cent goes up.
- Coupons are paid at regular steps back from maturity, with no move for weekends or holidays. A bond that matures on the last day of a month pays on the last day of each month, so one that matures on 28 February 2030 pays on 31 August.
- On a coupon date, or when a position is sold out, the residue is kept, exactly, and goes into that bond's next posting.
- A buyer earns interest for the settlement day, and a seller doesn't. Nothing is earned or traded from the maturity date on.
- Weekends are accrued like other days. A day on which nothing is held is closed with no postings.
- The book has no prices, no interest paid to a seller, and no record of cash received.

### Bonds and trades
- There's one position for each bond, and one currency.
- A bond has no issue date, so its first period is a regular one, and a purchase may settle in any year before maturity.
- A rate can be fixed any number of times, even after maturity or back to an earlier one. `bond` and the heading of `postings` then know only the new rate.
- If a bond's maturity, or how often it pays, was wrong, it has to be added again under another name.
- Trades may be booked in any order. A sale is refused if it would leave too little for a later sale that's already booked.
- A trade that settles before accrual began is late too. On an open day `--late` makes no difference, and no repeat needs it.
- Cancelling a trade again, or sending a cancelled trade again, says that it's already cancelled. A reference that's sent again with other details is refused.
- Names and references are ASCII with no spaces, and capitals matter.
- A rate is from 0 to 100% with up to six decimal places, and is shown with no trailing zeros. That limit, and the one on a position, keep totals within 64 bits.

### Corrections
- A correction is what its period should total through the last accrued day, less what it has so far. The residue is put right too, so a later period may need a cent.
- A correction is dated the first open day even if the bond has matured. Once 9999-12-31, the calendar's last day, has been accrued, that's 10000-01-01, which no option can name.
- A correction names its trade's reference, or the rate that its fix gave the bond, as `for rate 4.25%`.
- Thousands of late trades mustn't make a book slow to open.

### Reports and files
- A report shows the residue in cents, rounded down to four places, and corrections in the order they were made.
- `trades` lists trades by settlement day, and then in ASCII order of reference.
- A long `accrue` shows no progress. One that fails partway still prints what it did. One that's killed doesn't, and `postings` shows how far it got.
- After 10 seconds a command says, once, that it's waiting. A waiting command that's suspended, or is stuck saying so, is passed after 3 seconds.
- A command that has to wait keeps a ticket, `journal.waiting.…`, in the book's folder until its turn. It holds no data and needn't be backed up, and the next command removes a killed one's. A command that can't make one, as on a full disk, still waits for those ahead of it, but later ones may pass it.
- "Today" is the date in the machine's time zone.
- Adding a bond starts a book in any folder, even a mistyped one. The only sign is a line on standard error.
- A copy whose journal.end is from after a crash, and whose journal is from before the command that recovered from it, is refused even if no entry was added in between.
