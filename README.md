# Accrual book

Accrues interest on bond positions daily, in whole cents. Each day's fraction of a cent is carried forward, so the days of a coupon period add up to the coupon. Every trade and posting goes into a journal, and each command rebuilds the book in memory by replaying it.

## Using it
Build it with `stet build -o tmp/accrual`, and put that program on your PATH.

    $ accrual bond T30 --rate 4.25 --pays semiannual --matures 2030-05-15
    added bond T30
    $ accrual buy T30 1000000 --settles 2025-11-15 --ref t1
    booked t1: buy 1000000.00 of T30, settling 2025-11-15
    $ accrual sell T30 250000 --settles 2026-05-16 --ref t2
    booked t2: sell 250000.00 of T30, settling 2026-05-16
    $ accrual accrue 2026-05-16 | tail -n 1
    accrued 2026-05-16: 86.62 on 1 position
    $ accrual postings T30 --from 2026-05-14 --to 2026-05-16
    T30: 4.25% semiannual, matures 2030-05-15, accrued through 2026-05-16
    date              face  posted  cents carried
    2026-05-14  1000000.00  117.41         0.0000
    2026-05-15  1000000.00  115.48         0.9130
    2026-05-16   750000.00   86.62         0.5978
    total                   319.51
    $ accrual postings T30 --period 2026-01-01 | tail -n 1
    total                   21250.00

- `accrue DATE` accrues every day that's still due, up to that date. Those days are then closed to new trades, so a date after today needs `--ahead`.
- `postings` shows everything, a range of dates, or with `--period` the coupon period that includes a date.
- The book is in the folder `book`, or the one that `--book` names. To back it up, copy the whole folder while no command is running, and check that the copy is complete.
- A book that has lost journal.0 or journal.1, or whose entries are damaged or cut short, is refused. But only journal.end says how long the journal should be, and a command writes that as it ends. So a lost ending goes unnoticed if journal.end is lost too, or if those entries came from a run that crashed and no command has changed the book since. And if both files are cut to a few bytes, they look like a book that's just been started.
- **After a crash or a failure, run the same command again.** Nothing is done twice: `--ref` identifies a trade, and a day is only accrued once.
- The exit code is 1 if the book refuses a request, 2 for a wrong command line, and 3 for any other failure, such as a full disk, a damaged journal or output that can't be written. A change may have been made even so. A report that's piped to `head` ends quietly, as other commands do.

NOTES.md has the day count and the other conventions. The journal keeps everything: 500 positions over 30 years make 200 MB, and a command then takes about a second. Leave room on the disk for twice that, since a change may begin by copying the journal, as it does after a crash.

## What's proved
Of the book in memory, after any bonds, trades and days:
- **Coupons.** A coupon is face × rate ÷ coupons a year, to the nearest cent. A period runs from one of the coupon dates that NOTES.md describes to the very next one. Periods never overlap, and every day is in one, from the first coupon date in the calendar up to maturity.
- **The sum.** When a period's last day has been accrued, a position that was the same on each of its days has one posting for each, and they add up to exactly its coupon, whatever residue came before.
- **The residue** starts at zero and is always from zero to below one cent. A posting and the new residue add up to exactly the old residue and that day's interest, on what's held that day, in the bond's own period.
- **Days.** Accrual begins at the earliest settlement, takes each next day in turn, and posts every position that's held that day. No position is posted twice for a day. The day's entry lists each posting that was made, once, and no other.
- **Trades.** What's held on a day is what's been bought by then less what's been sold, with each reference counted once, and it's never negative. A new trade is accepted just when its bond is in the book, its day is open and in the bond's term, and the holding stays from zero to one trillion from then on. A repeat or a refusal changes nothing.
- **Nothing else moves.** A trade or a new bond leaves the other positions alone, and a trade leaves its own position's postings and residue alone.

Of the journal:
- A request that succeeds has gone on until the book has all that it asked for, and has saved each change, once. It journals nothing else. So an accrual reaches its date, unless no trade settles by then, and goes no further. Turning a request into entries refuses just what the book refuses.
- An entry reads back as it was written, and replaying it on the book as it stood makes the very same change. Replay rejects a record that isn't an entry, an entry that's there twice, a trade that the book would refuse, a day that isn't the next one, and a day whose postings aren't the ones that it works out.
- No bond, trade or day is announced as added until the journal has confirmed that it's on disk. Nor is a request checked against the book until the journal has confirmed what it already holds.

The proofs stop at the command line, at the printed text, and at the journal's files: they take server/wal's word for what's on disk, and don't show that it hands every record back in order. They're about calls that return. Only finding a period and accruing one position are also proved not to panic.

## What's checked as it runs
Replay works out every posting again, and the command stops if one differs from the journal's. Amounts, rates, names and dates are checked as they're read.

## What's only tested
- That the command line becomes the right request, that a refusal gives the right reason, and that a date after today needs `--ahead`.
- That a fair command succeeds, that it works on the book that replay made, and that it stops if replay rejects a record.
- That a report has the right rows and total, for a range or a period. The book and its reports are compared with a plain model, which has each frequency, a leap day and the largest position, and the built program's reports with exact fractions.
- That the files survive a kill, a power loss and a failing disk, that damage and bad copies are noticed as described above, and that commands which run at once take turns. These run on a simulated machine, and test/crash.py also kills the real program.
- That a command fails if its output is lost (test/lost_output.py).
- That a book from an earlier version still opens and goes on. src/golden has one from January 2027.
