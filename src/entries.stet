// The journal's records, and how a book is rebuilt from them.
import bytes { Bytes }
import ./bonds { Terms }
import ./books { Book, DayPostings, Name, Trade }

// A day's postings are all in one entry, so a crash leaves either the whole day or none of it.
pub type Entry = bond(Name, Terms) | trade(Trade) | day(DayPostings)

pub Entry is Bytes { is_saved = true }

claim every entry: Entry { bytes.try_decode<Entry>(bytes.encode(entry)) == entry }

// Makes the change that an entry records. A day is accrued afresh, and has to come out as it was
// journaled. If this returns false, the journal contradicts itself, and the book can't be used.
pub fn replay(edit book: Book, entry: Entry) -> Bool {
  // A journal that has the same day twice is rejected.
  claim if entry is :day(posted) and result {
    not (old book).is_closed(posted.date.day_number()) and book.is_closed(posted.date.day_number())
  }

  match entry {
    :bond(name, terms) => book.add_bond(name, terms) == :added
    :trade(trade) => book.add_trade(trade) == :added
    :day(posted) => book.accrue_next_day(posted.date) == posted
  } catch _ {
    false
  }
}
