# Notes

## Open questions
None.

## Rules that must always hold
1. If I hold the same face amount for a whole coupon period, its daily postings and its corrections add up to exactly the coupon on that amount.
2. The residue that's carried is never negative and is always below one cent, and none of it is lost.
3. No position is accrued twice for the same day, and no day is skipped, even if I repeat the run after a crash. A day that has been accrued never reopens.
4. Replaying the journal gives back every posting and correction to the cent, even if an earlier version wrote it.
5. Nothing is announced before it's safe on disk, so what the command told me it had booked, cancelled, fixed or posted is still there after a crash.
6. A trade that I send again isn't booked twice, even if it has been cancelled since.
7. I can't sell more than I hold, or cancel a purchase that a sale needs.
8. After any late trades, cancellations and rate fixes, each period's postings and corrections together, and the carried residue, are exactly what booking the standing trades on time would have given, had the bond always had its present rate.
9. No posting or correction ever changes, nor does the total for a range of accrued dates.
10. No correction is lost or made twice. A crash leaves a late trade, a cancellation or a rate fix with all its corrections, or neither.
11. Fixing a rate changes no trade and no holding, and nothing about any other bond.
12. Running the same `rate` command again changes nothing more.
13. A book whose files show that it has lost entries is never reported on or changed. A sound book, crashed or not, and a whole copy of any age always open.
14. A command whose output isn't being read never keeps another waiting.
15. Commands that run at once each get their turn, and give what they would have given one after another. A report that begins after a change has started waiting doesn't hold it up, reports run side by side, and a command that's killed while it waits blocks nothing.

## Other rules
Replay works every posting out again. So a change to the day count, the rounding, the coupon dates or the residue could only apply to new bonds, or existing books would no longer open.

### Interest
- The day count is Actual/Actual (ICMA) for every bond: a coupon is spread evenly over the calendar days of its period.
- A coupon is face × yearly rate ÷ coupons a year, to the nearest cent, with half a cent going up. It's rounded once, on the whole position.
- Coupons are paid at regular steps back from maturity, with no move for weekends or holidays. A bond that matures on the last day of a month pays on the last day of each month, so one that matures on 28 February 2030 pays on 31 August.
- On a coupon date, or when a position is sold out, the residue is kept, exactly, and goes into that bond's next posting.
- A buyer earns interest for the settlement day, and a seller doesn't. Nothing is earned or traded from the maturity date on.
- The book accrues interest only. It has no prices, no interest paid to a seller, and no record of cash received.
- Accrual begins on the earliest settlement day of the trades that still stand, and includes weekends. A day on which nothing is held is closed with no postings.

### Bonds and trades
- There's one position for each bond, and one currency.
- A bond has no issue date, so its first period is a regular one, and a purchase may settle in any year before maturity.
- A bond has one rate for its whole life. `rate` replaces it with the one that it should have had all along, any number of times, even after maturity or back to an earlier one. `bond` and the heading of `postings` then know only the new rate.
- How often a bond pays, and when it matures, can't be changed. If they were wrong, add the bond again under another name.
- Trades may be booked in any order. A sale is refused if it would leave too little for a later sale that's already booked.
- A trade is late if it settles on or before the last accrued day, even before accrual began. Booking or cancelling it then needs `--late`, and every other check still applies. On an open day the option makes no difference, and no repeat needs it.
- Cancelling takes a trade out of the holdings, as if it had never been booked. It's refused if it would leave any day's holding below zero or above one trillion.
- A cancelled reference stays taken. Cancelling it again, or sending the same trade again, says that it's already cancelled and changes nothing.
- A reference that's sent again with other details is refused.
- Names and references are ASCII with no spaces, and capitals matter.
- A position is at most one trillion, and a rate is from 0 to 100% with up to six decimal places, so that totals fit in 64 bits. A rate is shown with no trailing zeros.

### Corrections
- A late trade, a cancellation or a rate fix posts one correction for each of that bond's periods whose total is now wrong, oldest first. It's what the period's daily postings would total through the last accrued day, had just the standing trades been booked on time and at the bond's present rate, less what the period has so far. A correction of zero isn't posted.
- The residue becomes what it would have been too, so a later period may need a cent.
- A correction is dated the day after the last accrued day, even if the bond has matured. Once 9999-12-31, the calendar's last day, has been accrued, that's 10000-01-01, which no option can name.
- A correction names its trade's reference, or the rate that its fix gave the bond, as `for rate 4.25%`. No reference has a space, so the two can't be confused.
- A repeat doesn't print its corrections again, even if the first run's output was lost. `accrue` prints only daily postings.
- Thousands of late trades mustn't make a book slow to open.

### Reports and files
- A report shows the residue in cents, rounded down to four places. A row keeps the face amount and the residue that it was posted with.
- `postings` shows corrections after its table, in the order they were made, and then the total with them. With none to show it adds nothing. `--from` and `--to` choose them by their date, and `--period` by the period that they correct.
- `trades` lists a bond's trades, cancelled ones too, by settlement day and then in ASCII order of reference.
- A command prints when it has finished with the book, so a long `accrue` shows no progress. One that fails partway still prints what it did. One that's killed doesn't, and `postings` shows how far it got.
- Commands are served in the order that they began, so a report also waits for the changes that came before it. After 10 seconds a command says, once, that it's waiting.
- A command that has to wait keeps a ticket, `journal.waiting.…`, in the book's folder until its turn. It holds no data and needn't be backed up, and the next command removes a killed one's. A command that can't make one, as on a full disk, still waits for those ahead of it, but later ones may pass it.
- A waiting command that's suspended, or is stuck saying that it's waiting, is passed after 3 seconds.
- "Today" is the date in the machine's time zone.
- Adding a bond starts a book in any folder, even a mistyped one. The only sign is a line on standard error.
- A copy whose journal.end is from after a crash, and whose journal is from before the command that recovered from it, is refused even if no entry was added in between.
- Not every lost ending of the journal is noticed. README.md gives the cases that aren't.
