// accrual [--book FOLDER] COMMAND
//
// Runs a command: has the journal carry it out or read the book, and prints what came of it.
import io
import system
import time { Date }
import zone
import server/wal
import ./bonds { Terms }
import ./books { Name, Refusal, Side, Trade }
import ./command_line {
  AccrueOptions, Command, PlainFace, PostingsOptions, TradeOptions, read_options, report_usage,
}
import ./entries { Request }
import ./journal
import ./statements { History, Span, trade_list }
import ./wording { announcement, repeat_line }

// Every record goes through `save`, once, so the claims on what's saved cover the whole journal.
claim before wal.write(_) inside journal.save { not wal.write called }

// No change is announced until it's on disk.
claim before announcement(entry) { journal.save(entry) returned _ }

// What was done is printed once the book is free again, even if the rest of the request failed.
fn change(folder: Path, request: Request) {
  receipt = journal.carry_out(folder, request, entry => announcement(entry))
  for line in receipt.messages { Log.line(line) }
  if not receipt.announced.is_empty() { io.write_stdout(receipt.announced) }

  match receipt.outcome {
    :changed => {}
    :repeated(book) => io.write_stdout("{repeat_line(request, book)}\n")
    :refused(refusal) => fail refusal
    :failed(reason) => fail reason
  }
}

fn book_trade(folder: Path, side: Side, bond: Name, face: PlainFace, options: TradeOptions) {
  trade = Trade {
    reference: options.reference,
    bond,
    side,
    face: face.amount,
    settles: options.settles,
  }

  change(folder, :add_trade(trade, options.late))
}

// A day that's been accrued is closed for good, so a mistyped year mustn't close the years to come.
fn accrue(folder: Path, through: Date, options: AccrueOptions) {
  if not options.ahead and through > zone.local(system.time_zone()).to_local(Clock.now()).date {
    fail Refusal.after_today
  }

  change(folder, :accrue_through(through))
}

fn print_postings(folder: Path, bond: Name, options: PostingsOptions) {
  span: Span = match options.period {
    some(date) => :coupon_period(date)
    none => :between(options.from, options.to)
  }

  var history = History.new(bond)
  book = journal.read_book(folder, entry => history.gather(entry))
  statement = history.statement(book, span)
  io.with_stdout(add => add(statement))
}

fn print_trades(folder: Path, bond: Name) {
  list = trade_list(journal.read_book(folder, _ => {}), bond)
  io.with_stdout(add => add(list))
}

fn run(folder: Path, command: Command) {
  // Output that's lost is a failure like any other. Only a report, which leaves nothing half done,
  // may be ended by a closed pipe.
  claim never uses Stdout except [io.write_stdout, print_postings, print_trades]

  match command {
    :bond(name, options) => {
      terms = Terms { rate: options.rate, frequency: options.pays, matures: options.matures }
      change(folder, :add_bond(name, terms))
    }
    :rate(bond, rate) => change(folder, :fix_rate(bond, rate))
    :buy(bond, face, options) => book_trade(folder, :buy, bond, face, options)
    :sell(bond, face, options) => book_trade(folder, :sell, bond, face, options)
    :cancel(reference, options) => change(folder, :cancel(reference, options.late))
    :accrue(through, options) => accrue(folder, through, options)
    :postings(bond, options) => print_postings(folder, bond, options)
    :trades(bond) => print_trades(folder, bond)
  }
}

fn main() -> u8 {
  options = read_options() catch e { return report_usage(e) }
  run(options.book?.path() else "book", options.command) catch e {
    return match e {
      Refusal(refusal) => io.report(1, "accrual: {system.unquoted_line(refusal.message)}")
      else => io.report(3, "accrual: {e}")
    }
  }

  0
}
