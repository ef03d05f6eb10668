// How requests produce the journal's entries, and how a book is rebuilt from them.
import time { Date }
import ./bonds { Terms }
import ./books { Book, Entry, Name, Trade }
import ./money { Rate }

pub type Request =
  | add_bond(Name, Terms)
  | add_trade(Trade, may_be_late: Bool)
  | cancel(Name, may_be_late: Bool)
  | fix_rate(Name, Rate)
  | accrue_through(Date)

pub spec fn Request.is_done_in(self, book: Book) -> Bool {
  match self {
    :add_bond(name, terms) => book.positions.get(name)?.terms == terms
    :add_trade(trade, _) => book.find_trade(trade.reference) == trade
    :cancel(reference, _) => book.cancelled.has(reference)
    :fix_rate(bond, rate) => book.positions.get(bond)?.terms.rate == rate
    :accrue_through(last) => book.has_reached(last)
  }
}

pub spec fn Request.calls_for(self, entry: Entry) -> Bool {
  match self {
    :add_bond(name, terms) => entry is :bond(added, its) and added == name and its == terms
    :add_trade(trade, may_be_late) => match entry {
      :trade(booked) => booked == trade
      :late_trade(booked, _) => booked == trade and may_be_late
      else => false
    }
    :cancel(reference, _) => entry is :cancellation(trade, _) and trade.reference == reference
    :fix_rate(bond, rate) => entry is :rate_fix(fix, _) and fix.bond == bond and fix.rate == rate
    :accrue_through(last) => entry is :day(posted) and posted.date.day_number() <= last.day_number()
  }
}

// The corrections in an entry are just the ones that took the book on from `before`.
spec fn lists_corrections(entry: Entry, book: Book, before: Book) -> Bool {
  match entry {
    :bond(_, _) | :day(_) => true
    :trade(trade) => not book.is_closed(trade.settles.day_number())
    :late_trade(trade, corrections) | :cancellation(trade, corrections) => {
      if not book.is_closed(trade.settles.day_number()) { return corrections.is_empty() }
      book.has_corrected(before, trade.bond, corrections)
    }
    :rate_fix(fix, corrections) => {
      if book.accrued_through is none { return corrections.is_empty() }
      book.has_corrected(before, fix.bond, corrections)
    }
  }
}

// Makes the next change that a request calls for, and returns its entry. It returns none once the
// book has all that was asked for, so a request that a crash cut short can be made again.
pub fn advance(edit book: Book, request: Request) -> Entry? {
  // It stops only when the book has what was asked for, and then it changes nothing.
  claim if succeeds and result is none { identical(book, old book) and request.is_done_in(book) }

  // An entry records the change that was asked for, and a day is never past the date asked for.
  claim if succeeds and result is some(entry) { request.calls_for(entry) }
  claim if succeeds and result is some(:day(posted)) {
    book.accrued_through == posted.date.day_number() and posted.lists_postings_of(book)
  }

  claim if succeeds and result is some(entry) { lists_corrections(entry, book, old book) }

  // It refuses just what the book refuses.
  claim succeeds == match request {
    :add_bond(name, terms) => ((old book).positions.get(name)?.terms else terms) == terms
    :add_trade(trade, may_be_late) => (old book).accepts(trade, may_be_late)
    :cancel(reference, may_be_late) => (old book).can_cancel(reference, may_be_late)
    :fix_rate(bond, _) => (old book).positions.has(bond)
    :accrue_through(_) => true
  }

  match request {
    :add_bond(name, terms) => book.add_bond(name, terms)
    :add_trade(trade, may_be_late) => book.add_trade(trade, may_be_late)
    :cancel(reference, may_be_late) => book.cancel(reference, may_be_late)
    :fix_rate(bond, rate) => book.fix_rate(bond, rate)
    :accrue_through(last) => book.accrue_towards(last)
  }
}

// Makes the change that an entry records. Postings and corrections are worked out afresh, and have
// to come out as they were journaled. If this returns false, the journal contradicts itself, and
// the book can't be used.
pub fn replay(edit book: Book, entry: Entry) -> Bool {
  // A journal that has the same day twice is rejected.
  claim if entry is :day(posted) and result {
    not (old book).is_closed(posted.date.day_number()) and book.is_closed(posted.date.day_number())
  }

  // So is a day that has lost a posting, or gained one, or has one that differs.
  claim if entry is :day(posted) and result { posted.lists_postings_of(book) }

  // So is a change whose corrections aren't the ones that put its bond right.
  claim if result { lists_corrections(entry, book, old book) }

  // And so is one with a day left out, or with any other change that's a repeat or is refused.
  claim if result {
    match entry {
      :bond(name, _) => not (old book).positions.has(name)
      :trade(trade) =>
        (old book).find_trade(trade.reference) is none and (old book).accepts(trade, false)
      :late_trade(trade, _) =>
        (old book).find_trade(trade.reference) is none and (old book).accepts(trade, true)
      :cancellation(trade, _) => (old book).trades.get(trade.reference) == trade
        and (old book).can_cancel(trade.reference, true)
      :rate_fix(fix, _) =>
        (old book).positions.get(fix.bond)?.terms.rate == fix.mistyped and fix.mistyped != fix.rate
      :day(posted) => posted.date.day_number() == (old book).next_day()
    }
  }

  made = match entry {
    :bond(name, terms) => book.add_bond(name, terms)
    :trade(trade) => book.add_trade(trade)
    :late_trade(trade, _) => book.add_trade(trade, may_be_late: true)
    :cancellation(trade, _) => book.cancel(trade.reference, may_be_late: true)
    :rate_fix(fix, _) => book.fix_rate(fix.bond, fix.rate)
    :day(posted) => book.accrue_towards(posted.date)
  } catch _ {
    return false
  }

  made == entry
}

// Whatever change is made, replaying its entry is accepted, and makes the very same book.
pub fn replay_repeats_the_change(book: Book, request: Request) -> ProofOnly<Bool> {
  claim result

  var live = copy book, replayed = copy book
  made = advance(edit live, request) catch _ { return proof_only(true) }
  entry = made else return proof_only(identical(live, book))
  is_accepted = replay(edit replayed, entry)
  proof_only(is_accepted and identical(replayed, live))
}
