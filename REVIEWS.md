# Reviews

## 2027-01-07, at d96db48
Two bugs, and no wrong cent in a sound book.

### What I tried
All of it was on the built program.
- 385 random books, about 35,000 commands, against a separate model in exact fractions: every frequency, month ends, leap years, maturity, the largest position, and late trades, cancellations and rate fixes mixed together. Every line agreed, and so does README.md's example.
- Odd rates, amounts, dates, references and time zones, and output that's closed or full.
- A small book's files cut, zeroed or changed at every byte, removed, or swapped for older ones, and a sample of the same after kills. A book reached through a link, inside another, or moved or overwritten during a run. A journal that can't grow, 240 commands at once, and the program piped into itself.
- Size: 500 positions over 30 years (under a second a command, and sound after 25 kills), 3,700 late trades in reverse order (0.2 s), and rate fixes over 10,000 years (0.2 s).

### Bug 1: a copy with an out-of-date journal.0 is taken for a sound book
A backup is refreshed after the book has had two crashes, and its one large file fails to copy:

    accrual bond M --rate 4.52 --pays monthly --matures 2130-01-01
    accrual buy M 1000000 --settles 2025-01-01 --ref t1
    cp -r book copy
    for n in 2 3; do
      timeout -s KILL 0.05 accrual accrue 2129-01-01 --ahead >/dev/null
      accrual buy M 500000 --settles 2025-02-01 --ref t$n --late
    done
    accrual rate M 4.25
    cp book/journal.1 book/journal.end copy
    accrual --book copy trades M
    accrual --book copy postings M
    accrual --book copy accrue 2025-01-02

**Right answer:** the last three commands refuse the copy, with exit 3, as they do if there were no crashes. NOTES.md says that README.md gives the lost endings that aren't noticed, and this isn't one of them: journal.end is there, from a command that ended normally, and no file is cut to a few bytes.

**What it did,** in three runs of three: `trades` lists only t1, and `postings` says `M: 4.52% monthly, matures 2130-01-01, not yet accrued`. Both exit 0 with nothing on standard error, so someone who checks the backup gets no warning. `accrue` warns once that the journal "has been replaced by another", posts 1 and 2 January again at the mistyped rate, and exits 0. The next `accrue` doesn't warn. The kills have to land while days are being written: when I killed runs that were waiting on a full pipe, the copy was refused.

### Bug 2: a long `accrue` that's piped into a report never ends

    accrual bond M --rate 4.52 --pays monthly --matures 2130-01-01
    accrual buy M 1000000 --settles 2022-01-01 --ref t1
    accrual accrue 2026-12-31 | while read _ day _; do
      accrual postings M --from ${day%:} --to ${day%:} | tail -n 1
    done

**Right answer:** 1,826 totals, in seconds. README.md says that commands which run at once take turns, and the same script finishes if the purchase settles on 2023-01-01 (1,461 days).

**What it did:** it printed no total. The accrual stopped at 2026-05-05, after 1,586 days, and `postings` said "waiting for the lock on book/". I ended it after 60 s, and a run from 2020 after 100 s. Nothing was lost.

### Named gaps that could hurt, for the owner to decide
README.md or NOTES.md names each of these, so they aren't counted as bugs.
- **A lost ending can give a wrong report with no warning.** With journal.end removed and journal.0 cut to 200 bytes, `postings` showed one of four accrued days, and exited 0. Entries from a run that was killed can go the same way. With both files cut to 16 bytes, `bond` started an empty book over them, with no warning.
- **A mistyped year in the first purchase posts for good.** With 2015 for 2025, `accrue` closed 3,657 days without asking. Cancelling it takes 122 corrections, all dated 2025, so the report for 2024 still totals 45200.04 that was never earned.
- **A mistyped folder starts a second book.** `--book bok bond …` exits 0, with one line on standard error.
- **`rate` corrects closed periods with no `--late`,** so a slip in that command leaves corrections for good, even once it's put right. This is the open question in NOTES.md.
- **Corrections whose output was lost aren't printed again.** `rate` with its output closed made the fix and exited 3. Only `postings` then shows its corrections.

## 2027-01-07, second review, at 2867fbd
One new bug, which delays a change and loses nothing. The code hasn't changed since the review above, so its two bugs are still open.

### What I tried
All of it was on the built program, and I left the arithmetic to the proofs and the review above.
- 3,987 runs with a kill, a Ctrl-C, a SIGTERM, a disk error or a full disk injected by strace, at one file call after another. They covered `bond`, a late `buy`, `cancel`, `rate`, `accrue` and `postings`, on new, sound and crashed books. Each entry was whole or absent, nothing announced was lost, and running the command again gave the right book.
- Journals of 2 to 5 MB after up to three crashes in a row, with read errors, cuts and zeroed blocks. Only the lost ending that README.md names went unnoticed. Copies that mix the files of nine snapshots showed only Bug 1.
- A run that's suspended for 35 s, a sync that takes 35 s, a reader that stalls for 40 s, and output to a non-blocking pipe.
- Odd spellings of the folder, hard links, linked files, other people's files called journal.0, changed line endings, names that look like options, and an older program on a book with a rate fix.
- A day's total above one trillion, and changes during a batch of reports.

### Bug 3: a change never gets its turn while reports overlap
Month-end reports run eight at a time, on a book of the size that README.md gives, and someone books a trade:

    for n in $(seq 500); do
      accrual bond B$n --rate 4.25 --pays semiannual --matures 2040-05-15
      accrual buy B$n 1000000 --settles 1997-01-01 --ref t$n
    done >/dev/null
    accrual accrue 2026-12-31 >/dev/null
    seq 500 | xargs -P 8 -I{} accrual postings B{} --period 2026-12-01 >reports &
    sleep 2
    time accrual buy B1 1000 --settles 2027-01-08 --ref new

**Right answer:** the trade is booked in a few seconds, once the reports that were running have finished. README.md says that commands which run at once take turns. Each report takes about a second, and the trade alone takes 0.4 s.

**What it did,** in two runs of two on four cores: `buy` waited 66 s and 69 s, until all 500 reports were done, though nearly all of them began after it. If the reports don't end, nor does the wait: with four loops that each repeated `postings`, `accrue 2027-01-01` was still waiting when I ended it after 120 s. Its one message says to "end the run that has" the lock, but no one run has it for long. Unlike in Bug 2, no command here is stuck on a pipe.

### More on Bug 1
One crash is enough if journal.0 and journal.1 are both out of date. Copy a book, kill an `accrue` as in Bug 1, book a trade, and then copy only journal.end. `trades` on the copy leaves that trade out, and exits 0 with no warning.

### More named gaps that could hurt, for the owner to decide
NOTES.md names both, so they aren't counted as bugs.
- **A cancellation made by mistake can't be undone under the broker's reference.** After `cancel t1`, sending the trade again prints `t1 is already cancelled` and exits 0 with nothing booked, so a script takes it for a success.
- **A trade that's sent again with other capitals is booked twice.** The same purchase as `t1` and as `T1` doubles the position, with no warning.

### Noticed, and not counted as bugs
- `buy M 100.000`, which is a hundred thousand in much of Europe, books 100.00. `100,000` is refused.
- `--book book/.` fails with exit 3, and calls the path invalid. `book/` and `.` work.
- The journal's files have mode 0600 even with a umask of 002, which would keep a colleague or a backup account from reading them.
- A report fails with exit 3 if the disk won't sync, as may happen with a backup on read-only media. I saw that only by injecting the error.
