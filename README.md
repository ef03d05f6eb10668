# Accrual book

Accrues interest on bond positions daily, in whole cents. Each day's fraction of a cent is carried forward, so the days of a coupon period add up to the coupon. Late and wrong trades, and mistyped rates, are put right by corrections, so a figure that's been reported never changes. Every trade, posting and correction goes into a journal, and each command rebuilds the book in memory by replaying it.

## Using it
Build it with `stet build -o tmp/accrual`, and put that program on your PATH.

    $ accrual bond T30 --rate 4.25 --pays semiannual --matures 2030-05-15
    added bond T30
    $ accrual buy T30 1000000 --settles 2025-11-15 --ref t1
    booked t1: buy 1000000.00 of T30, settling 2025-11-15
    $ accrual sell T30 250000 --settles 2026-05-16 --ref t2
    booked t2: sell 250000.00 of T30, settling 2026-05-16
    $ accrual accrue 2026-05-16 | tail -n 1
    accrued 2026-05-16: 86.62 on 1 position
    $ accrual postings T30 --from 2026-05-14 --to 2026-05-16
    T30: 4.25% semiannual, matures 2030-05-15, accrued through 2026-05-16
    date              face  posted  cents carried
    2026-05-14  1000000.00  117.41         0.0000
    2026-05-15  1000000.00  115.48         0.9130
    2026-05-16   750000.00   86.62         0.5978
    total                   319.51
    $ accrual postings T30 --period 2026-01-01 | tail -n 1
    total                   21250.00
    $ accrual cancel t2 --late
    cancelled t2: sell 250000.00 of T30, settling 2026-05-16
    correction 2026-05-17 for t2, period from 2026-05-15: 28.87
    $ accrual postings T30 --period 2026-05-16 | tail -n 3
    total                   202.10
    correction 2026-05-17 for t2, period from 2026-05-15: 28.87
    total with corrections: 230.97
    $ accrual trades T30
    t1: buy 1000000.00 of T30, settling 2025-11-15
    t2: sell 250000.00 of T30, settling 2026-05-16, cancelled
    $ accrual rate T30 4.52
    T30 now pays 4.52%, not 4.25%
    correction 2026-05-17 for rate 4.52%, period from 2025-11-15: 1350.00
    correction 2026-05-17 for rate 4.52%, period from 2026-05-15: 14.68

- A face amount is digits, and then perhaps a point and one or two more, as in `100000` or `99.5`. `100.000`, `1.2E+06` and `+5` are refused.
- No option may be given twice, even with the same value.
- `accrue DATE` accrues every day that's still due, up to that date. Those days never reopen, so a date after today needs `--ahead`.
- `buy`, `sell` and `cancel` need `--late` if the trade settles on or before the last accrued day. They then post a correction for each coupon period whose total is now wrong, dated the first open day.
- `rate BOND PERCENT` gives a bond the rate that it should have had all along. It's for typing slips, and not for coupons that step up or float. Days that were accrued at the wrong rate keep their postings, and their periods get corrections in the same way, with no need for `--late`.
- `postings` shows everything, a range of dates, or with `--period` the coupon period that includes a date. Corrections follow the table: a range has those that are dated in it, and a period has those that are for it.
- `trades` lists a bond's trades with their references, including the cancelled ones.
- The book is in the folder `book`, or the one that `--book` names. To back it up, copy the whole folder while no command is running, and check that the copy is complete.
- A book that has lost journal.0 or journal.1, whose entries are damaged or cut short, or whose journal is older than its journal.end, is refused and left as it is, however many crashes it has had. Copy it again, or restore a backup.
- Only journal.end says how much the journal should have, and a command writes that as it ends. So the files can't show that entries are missing in these cases:
  - journal.end is lost, damaged or out of date too, as it may be after a power cut. If it's as old as the journal, the copy looks like a whole one from that time.
  - The entries came from a run that crashed, and no command has changed the book since.
  - Both journal.0 and journal.1 are cut to a few bytes, and journal.end is lost. That looks like a book that's just been started.
  - The copy has had changes of its own. Its files may then pass for those of a book that went further, so never mix the files of two books.
- Commands that run at once take turns, in the order that they began, and reports run side by side. A command prints only after its turn, so its output can be piped into other commands on the same book.
- **After a crash or a failure, run the same command again.** Nothing is done twice: `--ref` identifies a trade, and a day is only accrued once. A repeat doesn't print its corrections again, but `postings` shows them.
- The exit code is 1 if the book refuses a request, 2 for a wrong command line, and 3 for any other failure, such as a full disk, a damaged journal or output that can't be written. A change may have been made even so. A report that's piped to `head` ends quietly, as other commands do.

NOTES.md has the day count and the other conventions. The journal keeps everything: 500 positions over 30 years make 200 MB, and a command then takes about a second. 10,000 trades that are up to a month late add less than a tenth of a second, and 5,000 that are up to 30 years late add a quarter. Leave room on the disk for twice that, since a change may begin by copying the journal, as it does after a crash. Older books open as they are, but once a book has a late trade, a cancellation or a rate fix, a program from before that command refuses it.

## What's proved
A trade *stands* until it's cancelled, and a day is *open* until it's accrued. The *residue* is the fraction of a cent that a position carries forward. A period's *total* is its postings and corrections together.

Of the book in memory, after any bonds, trades, cancellations, rate fixes and days:
- **Coupons.** A coupon is face × rate ÷ coupons a year, to the nearest cent. A period runs from one of the coupon dates that NOTES.md describes to the very next one. Periods never overlap, and every day is in one, from the first coupon date in the calendar up to maturity.
- **The sum.** Once a period's last day has been accrued, if the standing trades leave a position the same on each of its days, its postings and corrections add up to exactly its coupon at the bond's present rate, whatever residue came before.
- **Lateness makes no difference.** Each period's total, and the residue, are what the standing trades have earned at the bond's present rate, through the last accrued day. So they're the same as in a book where the bond always had that rate, and just those trades were booked, on time. The daily postings may differ.
- **Corrections.** A period's total moves only by a posting or a correction, and by just that amount. A late trade, a cancellation or a rate fix lists exactly its corrections: at most one for a period, oldest first, none of zero, and each made for the day after the last accrued one.
- **The residue** starts at zero and is always from zero to below one cent. A posting and the new residue add up to exactly the old residue and that day's interest, on what's held that day, in the bond's own period.
- **Days.** Accrual begins at the earliest trade that stands, takes each next day in turn, and posts every position that's held that day. No position is posted twice for a day, and no day reopens. The day's entry lists each posting that was made, once, and no other.
- **Trades.** What's held on a day is what the standing trades have bought by then less what they've sold, with each reference counted once, and it's never negative. A new trade is accepted just when its bond is in the book, its day is in one of the bond's periods and is open or allowed to be late, and the holding stays from zero to one trillion from then on. A repeat or a refusal changes nothing.
- **Cancelling.** A standing trade is cancelled just when its day is open or allowed to be late, and the holding stays in that range without it. It never stands again, and its reference stays taken. A repeat or a refusal changes nothing.
- **Fixing a rate** is refused just when the bond is unknown. The bond then has that rate, with its other terms and its holdings as they were, and no trade or other position changes. If it already had that rate, as on a repeat, nothing changes.
- **Nothing else moves.** A trade, a cancellation or a new bond leaves the other positions and trades alone. On an open day, a trade or a cancellation leaves its own position's totals and residue alone too.

Of the journal, which has one entry for each bond, trade, cancellation, rate fix and day:
- **Saving.** A change that succeeds has done all that was asked, and has saved each of its entries once, and nothing else. Corrections are in the same entry as what caused them. An accrual reaches its date, unless no standing trade settles by then, and goes no further.
- **Announcing.** A command that changes the book announces each entry only once it's on disk. It also waits until the earlier entries are on disk before it checks the request against the book. The code that holds the book never writes to standard output.
- **Replay.** An entry reads back as it was written, and replaying it on the book as it stood makes the very same change.
- **A wrong journal.** Replay rejects:
  - a record that isn't an entry
  - a bond, trade, cancellation or day that's there twice, and a day that isn't the next one
  - a trade or a cancellation that the book would refuse
  - a rate fix that doesn't start from the bond's rate, or doesn't change it
  - postings or corrections that aren't the ones that it works out

The proofs don't cover the command line, the printed text, or the reports `postings` and `trades`. They trust the library that keeps the journal's files, server/wal, to say what's on disk and to hand every record back in order. So it's only tested that a crash loses nothing and does nothing twice. Nor do the proofs show that a command finishes: it could still wait forever, or stop on an internal error (a panic). Only working out a coupon, finding a period and accruing one position are proved not to panic.

## What's checked as it runs
Replay works out every posting and correction again, and the command stops if one differs from the journal's. Amounts, rates, names and dates are checked as they're read.

## What's only tested
- That the command line becomes the right request, that an odd face amount or a repeated option is refused, that a refusal gives the right reason, and that a date after today needs `--ahead`.
- That a fair command succeeds, that it works on the book that replay made, and that it stops if replay rejects a record.
- That a report shows only what's on disk, that it has the right rows, corrections and totals, for a range or a period, that the report for a range of accrued dates never changes, and that `trades` is complete and in order. The book and its reports are compared with a plain model, which has each frequency, a leap day and the largest position, and the built program's reports with exact fractions.
- That the files survive a kill, a power loss and a failing disk, and that damage and bad copies are noticed as described above, including copies that mix files of different ages. These run on a simulated machine, and test/reports_after_kills.py also kills the real program.
- That commands which run at once take turns in order, and that one which is killed or suspended as it waits, or whose output or messages aren't being read, doesn't keep the others from theirs. test/turns.py tries the real program, with real pipes.
- That a book with 2,000 late changes and 50 rate fixes opens quickly (test/corrections_and_speed.py), and that the largest trade, or a fix of its rate, can be 10,000 years late (test/largest_correction.py).
- That a command fails if its output is lost (test/lost_output.py).
- That a book from an earlier version still opens, goes on and takes corrections. src/golden has one from January 2027.
