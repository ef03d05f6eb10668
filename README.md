# Accrual book

Accrues interest on bond positions daily, in whole cents. Each day's fraction of a cent is carried forward, so the days of a coupon period add up to the coupon. Every trade and posting goes into a journal, and each command rebuilds the book in memory by replaying it.

## Using it
Build it with `stet build -o tmp/accrual`, and put that program on your PATH.

    $ accrual bond T30 --rate 4.25 --pays semiannual --matures 2030-05-15
    added bond T30
    $ accrual buy T30 1000000 --settles 2025-11-15 --ref t1
    booked t1: buy 1000000.00 of T30, settling 2025-11-15
    $ accrual sell T30 250000 --settles 2026-05-16 --ref t2
    booked t2: sell 250000.00 of T30, settling 2026-05-16
    $ accrual accrue 2026-05-16 | tail -n 1
    accrued 2026-05-16: 86.62 on 1 position
    $ accrual postings T30 --from 2026-05-14 --to 2026-05-16
    T30: 4.25% semiannual, matures 2030-05-15, accrued through 2026-05-16
    date              face  posted  cents carried
    2026-05-14  1000000.00  117.41         0.0000
    2026-05-15  1000000.00  115.48         0.9130
    2026-05-16   750000.00   86.62         0.5978
    total                   319.51
    $ accrual postings T30 --period 2026-01-01 | tail -n 1
    total                   21250.00

- `accrue DATE` accrues every day that's still due, up to that date. Those days are then closed to new trades, so a date after today needs `--ahead`.
- `postings` shows everything, a range of dates, or with `--period` the coupon period that includes a date.
- The book is in the folder `book`, or the one that `--book` names. To back it up, copy the whole folder while no command is running.
- **After a crash or a failure, run the same command again.** Nothing is done twice: `--ref` identifies a trade, and a day is only accrued once.
- The exit code is 1 if the book refuses a request, 2 for a wrong command line, and 3 for any other failure, such as a full disk or a damaged journal.

NOTES.md has the day count and the other conventions. The journal keeps everything: 500 positions over 30 years make 200 MB, and a command then takes about a second.

## What's proved
- A coupon is face × rate ÷ coupons a year, to the nearest cent.
- If every day of a period is posted on the same face amount, those postings add up to exactly its coupon, whatever residue came before.
- The residue is always from zero to below one cent. A posting and the new residue add up to exactly the old residue and that day's interest.
- Each accrual takes the day after the last, and posts every position that's held that day. No position is posted twice for a day, and replay rejects a journal that has a day twice.
- A journal entry reads back as it was written, and replaying it on the book as it stood makes the very same change.
- No bond, trade or day is announced as added until the journal has confirmed that it's on disk.
- A purchase adds to the holding from its settlement day on, a sale takes from it, and it's never negative. A reference that's already booked changes nothing, and nor does a trade for a closed day.

## What's checked as it runs
Replay works out every posting again, and the command stops if one differs from the journal's.

## What's only tested
- That the coupon dates are the right ones, that fair trades are accepted, and that a day's entry and the printed report list the right postings. The book is compared with a plain model, and the program's reports with exact fractions.
- That the files survive a kill, a power loss and a failing disk, that damage is noticed, and that commands which run at once take turns. These run on a simulated machine, and test/crash.py also kills the real program.
