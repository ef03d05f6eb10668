# Accrual book

This program accrues the interest on a fund's bonds, a day at a time and in whole cents. It carries each day's fraction of a cent, the *residue*, forward to the next, so the days of a coupon period add up to exactly the coupon that the issuer pays. Everything that it does goes into a journal on disk, and each command rebuilds the book by replaying that journal.

## The daily job
Build the program with `stet build -o tmp/accrual`, and put it on your PATH. Then add a bond, book a purchase, accrue the days that are due and print a report:

    $ accrual bond T30 --rate 4.25 --pays semiannual --matures 2030-05-15
    journal: journal wasn't in book, so a new empty one was created there
    added bond T30
    $ accrual buy T30 1000000 --settles 2026-05-13 --ref t1
    booked t1: buy 1000000.00 of T30, settling 2026-05-13
    $ accrual accrue 2026-05-15
    accrued 2026-05-13: 117.40 on 1 position
    accrued 2026-05-14: 117.40 on 1 position
    accrued 2026-05-15: 115.49 on 1 position
    $ accrual postings T30
    T30: 4.25% semiannual, matures 2030-05-15, accrued through 2026-05-15
    date              face  posted  cents carried
    2026-05-13  1000000.00  117.40         0.3314
    2026-05-14  1000000.00  117.40         0.6629
    2026-05-15  1000000.00  115.49         0.5760
    total                   350.29

The first bond starts a book, and says so on standard error. The book is in the folder `book`, or the one that `--book` names.

`buy` and `sell` take a face amount and your own reference for the trade. The amount is digits, and then perhaps a point and one or two more, as in `100000` or `99.5`, so `100.000`, `1.2E+06` and `+5` are refused. `trades BOND` lists a bond's trades with their references, including any that were cancelled.

`accrue DATE` accrues every day that's still due, up to that date. Those days never reopen, so a date after today needs `--ahead`.

`postings` shows all of a bond's days, the range that `--from` and `--to` give, or with `--period DATE` the coupon period that includes that date.

No option may be given twice, even with the same value. The exit code is 1 if the book refuses a request, 2 for a wrong command line, and 3 for any other failure, such as a full disk, a damaged journal or output that can't be written. A report that's piped to `head` ends quietly. NOTES.md has the day count and the other conventions.

## Putting mistakes right
A figure that has been reported never changes. The book posts a *correction* for each coupon period whose total is now wrong, and dates it the first day that hasn't been accrued. This goes on from the example above:

    $ accrual sell T30 250000 --settles 2026-05-15 --ref t2 --late
    booked t2: sell 250000.00 of T30, settling 2026-05-15
    correction 2026-05-16 for t2, period from 2026-05-15: -28.87
    $ accrual cancel t2 --late
    cancelled t2: sell 250000.00 of T30, settling 2026-05-15
    correction 2026-05-16 for t2, period from 2026-05-15: 28.87
    $ accrual rate T30 4.52
    T30 now pays 4.52%, not 4.25%
    correction 2026-05-16 for rate 4.52%, period from 2025-11-15: 14.92
    correction 2026-05-16 for rate 4.52%, period from 2026-05-15: 7.33

`buy`, `sell` and `cancel` need `--late` if the trade settles on or before the last accrued day. `rate` gives a bond the rate that it should have had all along, and needs no `--late`. It's for typing slips, and not for coupons that step up or float.

`postings` shows corrections after its table, and then the total with them. A range has the corrections that are dated in it, and a period has those that are for it.

## Crashes and backups
**After a crash or a failure, run the same command again.** The change may already have been made, but nothing is done twice, since `--ref` identifies a trade and a day is only accrued once. A repeat doesn't print its corrections again, but `postings` shows them.

To back up a book, copy the whole folder while no command is running, and check that the copy is complete. A book that has lost journal.0 or journal.1, whose entries are damaged or cut short, or whose journal is older than its journal.end, is refused and left as it is, however many crashes it has had. Copy it again, or restore a backup.

Only journal.end says how much the journal should have, and a command writes that as it ends. So the files can't show that entries are missing in these cases:
- journal.end is lost, damaged or out of date too, as it may be after a power cut. If it's as old as the journal, the copy looks like a whole one from that time.
- The entries came from a run that crashed, and no command has changed the book since.
- Both journal.0 and journal.1 are cut to a few bytes, and journal.end is lost. That looks like a book that's just been started.
- The copy has had changes of its own. Its files may then pass for those of a book that went further, so never mix the files of two books.

## Busy, large and older books
Commands that run at once take turns, in the order that they began, and reports run side by side. A command prints only after its turn, so its output can be piped into other commands on the same book.

The journal keeps everything: 500 positions over 30 years make 200 MB, and a command then takes about a second. 10,000 trades that are up to a month late add less than a tenth of a second, and 5,000 that are up to 30 years late add a quarter. Leave room on the disk for twice the journal, since a change may begin by copying it, as it does after a crash.

Older books open as they are. But once a book has a late trade, a cancellation or a rate fix, a program from before that command refuses it.

## What's proved
A trade *stands* until it's cancelled, and a day is *open* until it's accrued. A period's *total* is its postings and corrections together. These hold for the book in memory, after any changes:
- **Coupons.** A coupon is face × rate ÷ coupons a year, to the nearest cent. Periods run from each coupon date in NOTES.md to the next, with no overlap or gap up to maturity.
- **The sum.** Once a period has been accrued, a position that was the same on each of its days totals exactly its coupon at the present rate.
- **The residue** starts at zero, and stays from zero to below one cent. A posting and the new residue add up to exactly the old residue and the day's interest on what's held.
- **Days.** Accrual begins at the earliest standing trade, and takes each day in turn. It posts every position that's held, once, and the day's entry lists just those postings. No day reopens.
- **Corrections.** Each total, and the residue, are what booking the standing trades on time at the present rate would have given by now, though the daily postings may differ. A total moves only by a posting or a listed correction. A change makes at most one for a period, oldest first, none of zero, and each for the first open day.
- **Trades.** A holding is the standing purchases less the standing sales, with each reference counted once. A new trade in one of a known bond's periods, or the cancelling of a standing one, is accepted just when its day is open or allowed to be late, and every holding stays from zero to one trillion. A cancelled trade never stands again, and its reference stays taken.
- **Rates.** A fix is refused just when the bond is unknown. It sets the rate, and leaves the bond's other terms and its holdings alone.
- **Nothing else moves.** A repeat or a refusal changes nothing. A bond, a trade, a cancellation or a rate fix leaves the other positions and trades alone. A trade or a cancellation on an open day moves no total or residue.

These hold for the journal, where each change is one entry together with its corrections:
- **Saving.** A request that succeeds has done all that was asked, and has saved each of its entries once, and nothing else. An accrual reaches its date, unless no standing trade settles by then, and goes no further.
- **Announcing.** A request is checked only once the earlier entries are on disk, and each of its own is announced only once that's on disk. The code that holds the book never writes to standard output.
- **Replay.** An entry reads back as it was written, and makes the very same change again. Replay rejects a record that isn't an entry, a repeat, a change that the book would refuse, a day out of turn, a fix from another rate than the bond's, and any postings or corrections but those that it works out.

The proofs don't cover the command line, the printed text or the reports. They trust the library server/wal to say what's on disk, and to hand back every record in order. They don't show that a command finishes, and only working out a coupon, finding a period and accruing one position are proved never to stop on an internal error.

As the program runs, it checks amounts, rates, names and dates as they're read. It also works out every posting and correction again, and stops if one differs from the journal's.

## What's only tested
The tests in src/scenes run the whole program on a simulated machine, and the scripts in test/ run the built one.
- The command line becomes the right request, an odd face amount or a repeated option is refused, and a date after today needs `--ahead`. Each refusal gives the right reason.
- A fair command succeeds, works on the book that replay made, and stops if replay rejects a record.
- A report shows only what's on disk, with the right rows, corrections and totals, and the one for a range of accrued dates never changes. `trades` is complete and in order. The book and its reports are compared with a plain model, and the built program's reports with exact fractions.
- A kill, a power loss or a failing disk loses nothing and does nothing twice. Damage and bad copies are noticed as described above.
- Commands take turns in order. One that's killed or suspended as it waits, or whose output or messages aren't being read, doesn't keep the others from theirs.
- A book with 2,000 late changes and 50 rate fixes opens quickly, and the largest trade, or a fix of its rate, can be 10,000 years late.
- A command fails if its output is lost.
- A book from an earlier version still opens, goes on and takes corrections. src/golden has one from January 2027.
