// Reads the command line. The comments on its types and their fields are the text of --help.
import cli
import io
import system
import time { Date }
import ./bonds { Frequency }
import ./books { Name, TradedFace }
import ./money { Money, Rate }

// Accrues interest on bond positions daily, in whole cents. Dates are written as 2026-05-15.
pub data Options {
  book: cli.File?,  // the folder that holds the book (book by default)
  command: Command,
}

pub type Command =
  | bond(name: Name, BondOptions)                    // add a bond's terms
  | rate(bond: Name, percent: Rate)                  // fix a mistyped rate, and post corrections
  | buy(bond: Name, face: PlainFace, TradeOptions)   // book a purchase
  | sell(bond: Name, face: PlainFace, TradeOptions)  // book a sale
  | cancel(ref: Name, CancelOptions)                 // take a trade out of the holdings
  | accrue(through: Date, AccrueOptions)             // accrue each day that's due, up to this date
  | postings(bond: Name, PostingsOptions)            // print a position's postings and corrections
  | trades(bond: Name)                               // list a bond's trades

// A face amount as it has to be typed. A Decimal would also read 100.000 and 1.23457E+06, which are
// likely to stand for some other amount.
pub type PlainFace { pub readonly amount: TradedFace }

PlainFace is Shown {
  fn text(self) -> Text { "{@amount}" }
}

PlainFace is FromText {
  misfit =
    "must be digits with at most 2 decimal places, as in 0.50, above 0 and up to one trillion"

  fn read(text: Str) -> PlainFace? {
    (whole, fraction) = text.cut('.')
    if not is_digits(whole) { return none }
    if fraction is some(places) and not (is_digits(places) and places.size <= 2) { return none }
    PlainFace { amount: try TradedFace.of(try Money.read(text)) }
  }
}

fn is_digits(text: Str) -> Bool { text.size > 0 and text.bytes.all(c => c.is_digit()) }

pub data BondOptions {
  rate: Rate,       // the yearly rate, in percent
  pays: Frequency,  // how often it pays a coupon
  matures: Date,    // the date of its last coupon
}

pub data TradeOptions {
  settles: Date,    // the first day that the buyer earns
  reference: Name,  // your id for the trade, which is only booked once
  late: Bool,       // allow a day that has been accrued, and post corrections
}

pub data CancelOptions {
  late: Bool,  // allow a day that has been accrued, and post corrections
}

pub data AccrueOptions {
  ahead: Bool,  // allow a date after today
}

pub data PostingsOptions {
  from: Date?,    // the first day to show
  to: Date?,      // the last day to show
  period: Date?,  // show the coupon period that includes this day
}
  where period is none or (from is none and to is none), "--period can't go with --from or --to",
    not (from is some(first) and to is some(last) and first > last), "--from is after --to"

Options is cli.Cli { book as "--book FOLDER", command as "COMMAND" }

BondOptions is cli.Cli {
  rate as "--rate PERCENT", pays as "--pays", matures as "--matures DATE"
}

TradeOptions is cli.Cli { settles as "--settles DATE", reference as "--ref ID" }
CancelOptions is cli.Cli
AccrueOptions is cli.Cli

PostingsOptions is cli.Cli {
  from as "--from DATE", to as "--to DATE", period as "--period DATE"
}

// Reads the command line. std/cli can reject a repeated value but not a repeated flag, so repeats
// are found here. Before `--`, a word that starts with two dashes is always an option.
pub fn read_options() -> Options {
  var given = Set<Text>()
  for word in Env.args() {
    if word == "--" { break }
    (name, _) = word.cut('=')
    if name.starts_with("--") and not given.add(name) {
      fail cli.invalid("accrual", "{system.unquoted_line(name)} was given twice")
    }
  }

  cli.read<Options>("accrual", prints_help: false)
}

// Prints the help, or what's wrong with the command line, and returns the exit code.
pub fn report_usage(reason: cli.Error) -> u8 {
  code = cli.report(reason)
  if Stdout.flush() is :done { return code }
  io.report(3, "accrual: \"standard output\": the help couldn't be written")
}
