// Words what a command did. Reports use the same words for a rate, a trade and a correction.
import time { Date }
import ./bonds { Day }
import ./books { Book, Entry, RateFix, Trade }
import ./entries { Request }
import ./money { Rate }
import ./positions { Correction }

pub fn percent(rate: Rate) -> Text { "{rate.text().without_trailing_zeros()}%" }

pub fn trade_line(trade: Trade) -> Text {
  "{trade.reference}: {trade.side} {trade.face} of {trade.bond}, settling {trade.settles}"
}

pub fn correction_line(cause: Str, correction: Correction) -> Text {
  // Even the calendar's last day can be accrued, and no Date comes after it.
  date =
    Day.of(correction.made_after + 1).map(day => "{Date.from_day_number(day)}") else "10000-01-01"
  period = Date.from_day_number(correction.period.start)
  "correction {date} for {cause}, period from {period}: {correction.amount}"
}

// What a rate fix's corrections are for. It has a space, so it can't be a trade's reference.
pub fn cause_of(fix: RateFix) -> Text { "rate {percent(fix.rate)}" }

// An entry's corrections, with the bond that they correct and what they're said to be for.
pub data Corrected { bond: Str, cause: Text, corrections: [Correction] }

pub fn corrected_by(entry: Entry) -> Corrected? {
  match entry {
    :bond(_, _) | :trade(_) | :day(_) => none
    :late_trade(trade, corrections) | :cancellation(trade, corrections) => Corrected {
      bond: trade.bond,
      cause: trade.reference,
      corrections,
    }
    :rate_fix(fix, corrections) => Corrected { bond: fix.bond, cause: cause_of(fix), corrections }
  }
}

// A line for the change that was made, and one for each of its corrections.
pub fn announcement(entry: Entry) -> Text {
  var lines = change_line(entry)
  if corrected_by(entry) is some(corrected) {
    for made in corrected.corrections { lines.add("\n{correction_line(corrected.cause, made)}") }
  }

  lines
}

fn change_line(entry: Entry) -> Text {
  match entry {
    :bond(name, _) => "added bond {name}"
    :trade(trade) | :late_trade(trade, _) => "booked {trade_line(trade)}"
    :cancellation(trade, _) => "cancelled {trade_line(trade)}"
    :rate_fix(fix, _) => "{fix.bond} now pays {percent(fix.rate)}, not {percent(fix.mistyped)}"
    :day(day) => {
      total = day.postings.sum(((_, posting)) => posting.amount)
      "accrued {day.date}: {total} on {day.postings.size.with_noun("position", "positions")}"
    }
  }
}

// What to say when the book already had all that was asked for.
pub fn repeat_line(request: Request, book: Book) -> Text {
  match request {
    :add_bond(name, _) => "{name} is already in the book"
    :add_trade(Trade { reference, .. }, _) | :cancel(reference, _) => {
      "{reference} is already {if book.cancelled.has(reference) { "cancelled" } else { "booked" }}"
    }
    :fix_rate(bond, rate) => "{bond} already pays {percent(rate)}"
    :accrue_through(last) => "nothing is left to accrue through {last}"
  }
}
