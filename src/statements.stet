// Lays out a position's postings for a range of dates.
import time { Date }
import unicode
import ./accrual { Posting, Residue, parts_per_cent }
import ./bonds { Day, Terms }
import ./books { Book, Name, Refusal, Trade }
import ./entries { Entry }
import ./positions { Correction }

pub fn trade_line(trade: Trade) -> Text {
  "{trade.reference}: {trade.side} {trade.face} of {trade.bond}, settling {trade.settles}"
}

pub fn correction_line(reference: Name, correction: Correction) -> Text {
  // Even the calendar's last day can be accrued, and no Date comes after it.
  date =
    Day.of(correction.made_after + 1).map(day => "{Date.from_day_number(day)}") else "10000-01-01"
  period = Date.from_day_number(correction.period.start)
  "correction {date} for {reference}, period from {period}: {correction.amount}"
}

// The dates to show. Both ends are included, and one that's missing leaves that side open.
pub type Span = between(from: Date?, to: Date?) | coupon_period(including: Date)

fn Span.ends(self, terms: Terms) -> (Date?, Date?) {
  match self {
    :between(from, to) => (from, to)
    :coupon_period(date) => {
      period = terms.period_on(date) else fail Refusal.outside_term
      (Date.from_day_number(period.start), Date.from_day_number(period.start + period.days - 1))
    }
  }
}

// One bond's postings, gathered as the journal is replayed.
pub type History { bond: Name, postings: List<(Date, Posting)> = [] }

pub fn History.new(bond: Name) -> History { History { bond } }

pub fn History.gather(edit self, entry: Entry) {
  if entry is :day(day) and day.postings.first_where(((name, _)) => name == @bond) is some(found) {
    @postings.push((day.date, found.1))
  }
}

// Rounds down to four places, so a residue never looks like a whole cent.
fn in_cents(residue: Residue) -> Text {
  "0.{Int(i128(residue) * 10_000 / parts_per_cent).zero_pad(4)}"
}

pub fn History.statement(self, book: Book, span: Span) -> Text {
  terms = book.positions.get(@bond)?.terms else fail Refusal.unknown_bond
  (from, to) = span.ends(terms)
  shown = @postings.filter(((date, _)) => (from else date) <= date <= (to else date))

  var rows: List<List<Text>> = [["date", "face", "posted", "cents carried"]]
  for (date, posting) in shown {
    rows.push(["{date}", "{posting.face}", "{posting.amount}", in_cents(posting.residue)])
  }

  rows.push(["total", "", "{shown.sum(((_, posting)) => posting.amount)}"])

  rate = terms.rate.text().without_trailing_zeros()
  progress = if book.accrued_through is some(day) {
    "accrued through {Date.from_day_number(day)}"
  } else {
    "not yet accrued"
  }

  "{@bond}: {rate}% {terms.frequency.name}, matures {terms.matures}, {progress}\n"
    + unicode.format_table(rows, [:left, :right, :right, :right])
}
