// accrual [--book FOLDER] COMMAND
//
// Reads the command line, has the journal carry it out, and prints what was done.
import cli
import io
import system
import time { Date }
import zone
import server/wal
import ./bonds { Frequency, Terms }
import ./books { Name, Refusal, Side, Trade, TradedFace }
import ./entries { Request }
import ./journal
import ./money { Money, Rate }
import ./statements { History, Span, trade_list }
import ./wording { announcement, repeat_line }

// Accrues interest on bond positions daily, in whole cents. Dates are written as 2026-05-15.
data Options {
  book: cli.File?,  // the folder that holds the book (book by default)
  command: Command,
}

type Command =
  | bond(name: Name, BondOptions)                    // add a bond's terms
  | rate(bond: Name, percent: Rate)                  // fix a mistyped rate, and post corrections
  | buy(bond: Name, face: PlainFace, TradeOptions)   // book a purchase
  | sell(bond: Name, face: PlainFace, TradeOptions)  // book a sale
  | cancel(ref: Name, CancelOptions)                 // take a trade out of the holdings
  | accrue(through: Date, AccrueOptions)             // accrue each day that's due, up to this date
  | postings(bond: Name, PostingsOptions)            // print a position's postings and corrections
  | trades(bond: Name)                               // list a bond's trades

// A face amount as it has to be typed. A Decimal would also read 100.000 and 1.23457E+06, which are
// likely to stand for some other amount.
type PlainFace { amount: TradedFace }

PlainFace is Shown {
  fn text(self) -> Text { "{@amount}" }
}

PlainFace is FromText {
  misfit =
    "must be digits with at most 2 decimal places, as in 0.50, above 0 and up to one trillion"

  fn read(text: Str) -> PlainFace? {
    (whole, fraction) = text.cut('.')
    if not is_digits(whole) { return none }
    if fraction is some(places) and not (is_digits(places) and places.size <= 2) { return none }
    PlainFace { amount: try TradedFace.of(try Money.read(text)) }
  }
}

fn is_digits(text: Str) -> Bool { text.size > 0 and text.bytes.all(c => c.is_digit()) }

data BondOptions {
  rate: Rate,       // the yearly rate, in percent
  pays: Frequency,  // how often it pays a coupon
  matures: Date,    // the date of its last coupon
}

data TradeOptions {
  settles: Date,    // the first day that the buyer earns
  reference: Name,  // your id for the trade, which is only booked once
  late: Bool,       // allow a day that has been accrued, and post corrections
}

data CancelOptions {
  late: Bool,  // allow a day that has been accrued, and post corrections
}

data AccrueOptions {
  ahead: Bool,  // allow a date after today
}

data PostingsOptions {
  from: Date?,    // the first day to show
  to: Date?,      // the last day to show
  period: Date?,  // show the coupon period that includes this day
}
  where period is none or (from is none and to is none), "--period can't go with --from or --to",
    not (from is some(first) and to is some(last) and first > last), "--from is after --to"

Options is cli.Cli { book as "--book FOLDER", command as "COMMAND" }

BondOptions is cli.Cli {
  rate as "--rate PERCENT", pays as "--pays", matures as "--matures DATE"
}

TradeOptions is cli.Cli { settles as "--settles DATE", reference as "--ref ID" }
CancelOptions is cli.Cli
AccrueOptions is cli.Cli

PostingsOptions is cli.Cli {
  from as "--from DATE", to as "--to DATE", period as "--period DATE"
}

// Every record goes through `save`, once, so the claims on what's saved cover the whole journal.
claim before wal.write(_) inside journal.save { not wal.write called }

// No change is announced until it's on disk.
claim before announcement(entry) { journal.save(entry) returned _ }

// What was done is printed once the book is free again, even if the rest of the request failed.
fn change(folder: Path, request: Request) {
  receipt = journal.carry_out(folder, request, entry => announcement(entry))
  for line in receipt.messages { Log.line(line) }
  if not receipt.announced.is_empty() { io.write_stdout(receipt.announced) }

  match receipt.outcome {
    :changed => {}
    :repeated(book) => io.write_stdout("{repeat_line(request, book)}\n")
    :refused(refusal) => fail refusal
    :failed(reason) => fail reason
  }
}

fn book_trade(folder: Path, side: Side, bond: Name, face: PlainFace, options: TradeOptions) {
  trade = Trade {
    reference: options.reference,
    bond,
    side,
    face: face.amount,
    settles: options.settles,
  }

  change(folder, :add_trade(trade, options.late))
}

// A day that's been accrued is closed for good, so a mistyped year mustn't close the years to come.
fn accrue(folder: Path, through: Date, options: AccrueOptions) {
  if not options.ahead and through > zone.local(system.time_zone()).to_local(Clock.now()).date {
    fail Refusal.after_today
  }

  change(folder, :accrue_through(through))
}

fn print_postings(folder: Path, bond: Name, options: PostingsOptions) {
  span: Span = match options.period {
    some(date) => :coupon_period(date)
    none => :between(options.from, options.to)
  }

  var history = History.new(bond)
  book = journal.read_book(folder, entry => history.gather(entry))
  statement = history.statement(book, span)
  io.with_stdout(add => add(statement))
}

fn print_trades(folder: Path, bond: Name) {
  list = trade_list(journal.read_book(folder, _ => {}), bond)
  io.with_stdout(add => add(list))
}

fn run(folder: Path, command: Command) {
  // Output that's lost is a failure like any other. Only a report, which leaves nothing half done,
  // may be ended by a closed pipe.
  claim never uses Stdout except [io.write_stdout, print_postings, print_trades]

  match command {
    :bond(name, options) => {
      terms = Terms { rate: options.rate, frequency: options.pays, matures: options.matures }
      change(folder, :add_bond(name, terms))
    }
    :rate(bond, rate) => change(folder, :fix_rate(bond, rate))
    :buy(bond, face, options) => book_trade(folder, :buy, bond, face, options)
    :sell(bond, face, options) => book_trade(folder, :sell, bond, face, options)
    :cancel(reference, options) => change(folder, :cancel(reference, options.late))
    :accrue(through, options) => accrue(folder, through, options)
    :postings(bond, options) => print_postings(folder, bond, options)
    :trades(bond) => print_trades(folder, bond)
  }
}

// Reads the command line. std/cli can reject a repeated value but not a repeated flag, so repeats
// are found here. Before `--`, a word that starts with two dashes is always an option.
fn read_options() -> Options {
  var given = Set<Text>()
  for word in Env.args() {
    if word == "--" { break }
    (name, _) = word.cut('=')
    if name.starts_with("--") and not given.add(name) {
      fail cli.invalid("accrual", "{system.unquoted_line(name)} was given twice")
    }
  }

  cli.read<Options>("accrual", prints_help: false)
}

// Prints the help, or what's wrong with the command line, and returns the exit code.
fn report_usage(reason: cli.Error) -> u8 {
  code = cli.report(reason)
  if Stdout.flush() is :done { return code }
  io.report(3, "accrual: \"standard output\": the help couldn't be written")
}

fn main() -> u8 {
  options = read_options() catch e { return report_usage(e) }
  run(options.book?.path() else "book", options.command) catch e {
    return match e {
      Refusal(refusal) => io.report(1, "accrual: {system.unquoted_line(refusal.message)}")
      else => io.report(3, "accrual: {e}")
    }
  }

  0
}
