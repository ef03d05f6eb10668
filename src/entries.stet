// The journal's records: how requests produce them, and how a book is rebuilt from them.
import bytes { Bytes }
import time { Date }
import ./bonds { Terms }
import ./books { Book, DayPostings, Name, Trade }

// A day's postings are all in one entry, so a crash leaves either the whole day or none of it.
pub type Entry = bond(Name, Terms) | trade(Trade) | day(DayPostings)

pub Entry is Bytes { is_saved = true }

claim every entry: Entry { bytes.try_decode<Entry>(bytes.encode(entry)) == entry }

pub type Request = add_bond(Name, Terms) | add_trade(Trade) | accrue_through(Date)

pub spec fn Request.is_done_in(self, book: Book) -> Bool {
  match self {
    :add_bond(name, terms) => book.positions.get(name)?.terms == terms
    :add_trade(trade) => book.trades.get(trade.reference) == trade
    :accrue_through(last) => book.has_reached(last)
  }
}

pub spec fn Request.calls_for(self, entry: Entry) -> Bool {
  match self {
    :add_bond(name, terms) => entry is :bond(added, its) and added == name and its == terms
    :add_trade(trade) => entry is :trade(booked) and booked == trade
    :accrue_through(last) => entry is :day(posted) and posted.date.day_number() <= last.day_number()
  }
}

// Makes the next change that a request calls for, and returns its entry. It returns none once the
// book has all that was asked for, so a request that a crash cut short can be made again.
pub fn advance(edit book: Book, request: Request) -> Entry? {
  // It stops only when the book has what was asked for, and then it changes nothing.
  claim if succeeds and result is none { identical(book, old book) and request.is_done_in(book) }

  // An entry records the change that was asked for, and a day is never past the date asked for.
  claim if succeeds and result is some(entry) { request.calls_for(entry) }
  claim if succeeds and result is some(:day(posted)) {
    book.accrued_through == posted.date.day_number() and posted.lists_postings_of(book)
  }

  // It refuses just what the book refuses.
  claim succeeds == match request {
    :add_bond(name, terms) => ((old book).positions.get(name)?.terms else terms) == terms
    :add_trade(trade) => (old book).accepts(trade)
    :accrue_through(_) => true
  }

  match request {
    :add_bond(name, terms) => if book.add_bond(name, terms) is :added { return :bond(name, terms) }
    :add_trade(trade) => if book.add_trade(trade) is :added { return :trade(trade) }
    :accrue_through(last) => if book.is_behind(last) { return :day(book.accrue_next_day()) }
  }

  none
}

// Makes the change that an entry records. A day is accrued afresh, and has to come out as it was
// journaled. If this returns false, the journal contradicts itself, and the book can't be used.
pub fn replay(edit book: Book, entry: Entry) -> Bool {
  // A journal that has the same day twice is rejected.
  claim if entry is :day(posted) and result {
    not (old book).is_closed(posted.date.day_number()) and book.is_closed(posted.date.day_number())
  }

  // So is a day that has lost a posting, or gained one, or has one that differs.
  claim if entry is :day(posted) and result { posted.lists_postings_of(book) }

  // And so is one with a day left out, or with a bond or a trade that's there twice or is refused.
  claim if result {
    match entry {
      :bond(name, _) => not (old book).positions.has(name)
      :trade(trade) => not (old book).trades.has(trade.reference) and (old book).accepts(trade)
      :day(posted) => posted.date.day_number() == (old book).next_day()
    }
  }

  match entry {
    :bond(name, terms) => book.add_bond(name, terms) == :added
    :trade(trade) => book.add_trade(trade) == :added
    :day(posted) => book.is_behind(posted.date) and book.accrue_next_day() == posted
  } catch _ {
    false
  }
}

// Whatever change is made, replaying its entry is accepted, and makes the very same book.
pub fn replay_repeats_the_change(book: Book, request: Request) -> ProofOnly<Bool> {
  claim result

  var live = copy book, replayed = copy book
  made = advance(edit live, request) catch _ { return proof_only(true) }
  entry = made else return proof_only(identical(live, book))
  is_accepted = replay(edit replayed, entry)
  proof_only(is_accepted and identical(replayed, live))
}
