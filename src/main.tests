// The tests in scenes/ run the real main on a simulated machine, with a file for each subject. This
// has the helpers and sample books that several of them share.
import server/scenarios { CommandResult, read_file_bytes, run_command }

pub fn with_tool(scene: fn()) { scenarios.run(main, autostart: false, scene) }

// Runs a command that has to succeed, and returns what it printed.
pub fn output(command: Str) -> Text {
  ran = run_command(command)
  if ran.exit_code != 0 { panic("{command}: exit code {ran.exit_code}: {ran.stderr}") }
  ran.stdout
}

pub fn refused(message: Str) -> CommandResult {
  CommandResult { exit_code: 1, stderr: "accrual: {message}\n" }
}

pub const needs_late = "that day has already been accrued. To correct it, add --late"

// The amount in each row of a bond's postings.
pub fn posted(bond: Str) -> List<Text> {
  lines = output("postings {bond}").lines()
  lines[2..lines.size - 1].map(line => "{line.words().list()[2]}")
}

// The last total in a report.
pub fn total(command: Str) -> Text {
  words = output(command).words().map(word => "{word}")
  words[words.size - 1]
}

pub const book_files: List<Text> = ["journal.0", "journal.1", "journal.end"]

pub fn files_in(folder: Str) -> List<List<u8>?> {
  book_files.map(name => read_file_bytes("{folder}/{name}"))
}

// The coupon is 1% of the face amount, on the 15th of each month.
pub const add_a = "bond A --rate 12 --pays monthly --matures 2030-05-15"
pub const buy_a = "buy A 1000 --settles 2020-04-15 --ref t1"

pub fn add_m(rate: Str) -> Text { "bond M --rate {rate} --pays monthly --matures 2030-01-01" }

// A bond at this rate, and a purchase of it.
pub fn start_m(rate: Str) {
  expect output(add_m(rate)) == "added bond M\n"
  expect output("buy M 1000000 --settles 2025-01-30 --ref t1")
    == "booked t1: buy 1000000.00 of M, settling 2025-01-30\n"
}

// Two positions, accrued up to two days before a coupon date.
pub fn start_book() {
  for command in [
    add_a,
    "bond B --rate 4.25 --pays semiannual --matures 2030-05-15",
    "buy A 1000 --settles 2020-05-12 --ref t1",
    "buy B 7777.77 --settles 2020-05-13 --ref t2",
    "accrue 2020-05-13",
  ] {
    _ = output(command)
  }
}

// Reports that show what the actions below can do to that book.
pub const read_all: List<Text> = ["postings A", "postings B", "postings C", "trades A"]

// Commands on that book, each of which makes one change at most. The book can't meet both sales,
// and the late sale needs the purchase that's cancelled.
pub table Action    | command: Str {
  new_bond          | "bond C --rate 1 --pays annual --matures 2030-05-15"
  same_bond         | add_a
  purchase          | "buy A 3000 --settles 2020-05-14 --ref t3"
  sale              | "sell A 600 --settles 2020-05-14 --ref t3"
  rival_sale        | "sell A 700 --settles 2020-05-14 --ref t4"
  late_sale         | "sell A 600 --settles 2020-05-13 --ref t3 --late"
  late_cancellation | "cancel t1 --late"
  rate_fix          | "rate A 6"
  rival_rate_fix    | "rate A 9"
  accrual           | "accrue 2020-05-14"
  report            | "postings A"
}
