// Lays out the reports: a position's trades, and its postings and corrections for a range of dates.
import time { Date }
import unicode
import ./accrual { Posting, Residue, parts_per_cent }
import ./bonds { Terms }
import ./books { Book, Entry, Name, Refusal }
import ./money { Money }
import ./positions { Correction }
import ./wording { corrected_by, correction_line, percent, trade_line }

// A bond's trades, by settlement day and then by reference.
pub fn trade_list(book: Book, bond: Name) -> Text {
  if not book.positions.has(bond) { fail Refusal.unknown_bond }
  var trades = (book.trades.values() + book.cancelled.values()).filter(trade => trade.bond == bond)
  trades.sort_by(trade => (trade.settles, trade.reference[..]))

  var lines = ""
  for trade in trades {
    note = if book.cancelled.has(trade.reference) { ", cancelled" } else { "" }
    lines.add("{trade_line(trade)}{note}\n")
  }

  lines
}

// The dates to show. Both ends are included, and one that's missing leaves that side open.
pub type Span = between(from: Date?, to: Date?) | coupon_period(including: Date)

fn Span.ends(self, terms: Terms) -> (Date?, Date?) {
  match self {
    :between(from, to) => (from, to)
    :coupon_period(date) => {
      period = terms.period_on(date) else fail Refusal.outside_term
      (Date.from_day_number(period.start), Date.from_day_number(period.start + period.days - 1))
    }
  }
}

// A range chooses corrections by their date, and a period those that are for it.
fn Span.shows(self, correction: Correction) -> Bool {
  dated = correction.made_after + 1
  match self {
    :between(from, to) => (from?.day_number() else dated) <= dated <= (to?.day_number() else dated)
    :coupon_period(date) => correction.period.has(date.day_number())
  }
}

// One bond's postings, and its corrections with what each is for, gathered as the journal is
// replayed.
pub type History {
  bond: Name,
  postings: List<(Date, Posting)> = [],
  corrections: List<(Text, Correction)> = [],
}

pub fn History.new(bond: Name) -> History { History { bond } }

pub fn History.gather(edit self, entry: Entry) {
  if entry is :day(day) and day.postings.first_where(((name, _)) => name == @bond) is some(found) {
    @postings.push((day.date, found.1))
  }

  if corrected_by(entry) is some(corrected) and corrected.bond == @bond {
    for made in corrected.corrections { @corrections.push((corrected.cause, made)) }
  }
}

// What follows a table with this total. It's nothing if there's no correction to show.
fn History.correction_lines(self, span: Span, posted: Money) -> Text {
  var lines = "", total = posted
  for (cause, correction) in @corrections {
    if not span.shows(correction) { continue }
    lines.add("{correction_line(cause, correction)}\n")
    total += correction.amount
  }

  if lines.is_empty() { "" } else { "{lines}total with corrections: {total}\n" }
}

// Rounds down to four places, so a residue never looks like a whole cent.
fn in_cents(residue: Residue) -> Text {
  "0.{Int(i128(residue) * 10_000 / parts_per_cent).zero_pad(4)}"
}

pub fn History.statement(self, book: Book, span: Span) -> Text {
  terms = book.positions.get(@bond)?.terms else fail Refusal.unknown_bond
  (from, to) = span.ends(terms)
  shown = @postings.filter(((date, _)) => (from else date) <= date <= (to else date))

  var rows: List<List<Text>> = [["date", "face", "posted", "cents carried"]]
  for (date, posting) in shown {
    rows.push(["{date}", "{posting.face}", "{posting.amount}", in_cents(posting.residue)])
  }

  total = shown.sum(((_, posting)) => posting.amount)
  rows.push(["total", "", "{total}"])

  progress = if book.accrued_through is some(day) {
    "accrued through {Date.from_day_number(day)}"
  } else {
    "not yet accrued"
  }

  "{@bond}: {percent(terms.rate)} {terms.frequency.name}, matures {terms.matures}, {progress}\n"
    + unicode.format_table(rows, [:left, :right, :right, :right])
    + @correction_lines(span, total)
}
