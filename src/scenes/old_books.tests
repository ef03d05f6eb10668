// A book that an earlier version wrote.
import server/scenarios { write_file }
import ../main { output, posted, total, with_tool }

// The program of January 2027 wrote this book, by running these commands. It has each frequency, a
// leap day, short months, a half cent, the largest position, a sell-out and two maturities.
//
// Replay works every posting out again. So if these tests fail, the change has made users' books
// unreadable: mend the program, and never write the book again.
const old_book = embed "../golden/book/"
const old_commands: [u8] = embed "../golden/commands.txt"

pub fn restore_old_book() {
  for (name, contents) in old_book { write_file("book/{name}", contents) }
}

test "a book from an earlier version still shows its postings" with scenarios {
  with_tool(() => {
    restore_old_book()
    for (bond, days, posted_in_all) in [
      ("MONTHLY", 128, "43.30"),
      ("QUARTERLY", 173, "57.73"),
      ("SEMIANNUAL", 249, "27342.05"),
      ("ANNUAL", 370, "1010958904109.58"),
      ("HALF-CENT", 182, "0.51"),
      ("UNHELD", 0, "0.00"),
    ] {
      expect posted(bond).size == days
      expect total("postings {bond}") == posted_in_all
    }

    expect total("postings MONTHLY --period 2024-02-29") == "10.31"
    expect total("postings SEMIANNUAL --period 2024-02-28") == "21250.00"
    expect total("postings ANNUAL --period 2024-02-28") == "1000000000000.00"
  })
}

test "a book from an earlier version knows what it has booked, and goes on" with scenarios {
  with_tool(() => {
    restore_old_book()
    for command in old_commands.utf8_lossy().lines() {
      said = output(command)
      expect said.contains(" is already ") or said.starts_with("nothing is left to accrue")
    }

    // A purchase that was booked ahead settles on the second of these days.
    expect output("accrue 2024-05-07")
      == "accrued 2024-05-06: 86.95 on 2 positions\naccrued 2024-05-07: 87.14 on 2 positions\n"
  })
}

test "a book from an earlier version takes corrections for the days that it had accrued"
    with scenarios {
  with_tool(() => {
    restore_old_book()

    // This bond has matured, and its coupon on 202 is exactly 1.01.
    expect output("buy HALF-CENT 101 --settles 2023-09-15 --ref t11 --late").lines()[1..]
      == ["correction 2024-05-06 for t11, period from 2023-09-15: 0.50"]
    expect total("postings HALF-CENT --period 2024-01-01") == "1.01"

    // The sale goes back, so 57 more days of 184 are on a coupon of 21250.00 and not 15937.50.
    expect output("cancel t9 --late").lines()[1..]
      == ["correction 2024-05-06 for t9, period from 2024-02-29: 1645.72"]
    _ = output("accrue 2024-08-30")
    expect total("postings SEMIANNUAL --period 2024-08-30") == "21250.00"
  })
}

test "a book from an earlier version takes a rate fix, even for a bond that has matured"
    with scenarios {
  with_tool(() => {
    restore_old_book()
    expect output("rate HALF-CENT 2") == """
      HALF-CENT now pays 2%, not 1%
      correction 2024-05-06 for rate 2%, period from 2023-09-15: 0.50

      """

    _ = output("rate SEMIANNUAL 4.52")
    expect total("postings SEMIANNUAL --period 2024-02-28") == "22600.00"
    expect total("postings SEMIANNUAL --to 2024-05-05") == "27342.05"
  })
}
