// The book: every bond's position, and the trades that made it. Nothing here touches a file.
import time { Date }
import ./bonds { Terms }
import ./holdings { Change, OutOfRange }
import ./money { Amount }
import ./positions { OutsideTerm, Position }

// A bond's name or a trade's reference.
pub type Name = Text where is_name(it), "must be ASCII letters, digits or punctuation"

fn is_name(text: Str) -> Bool { text.size > 0 and text.bytes.all(c => c is '!'..='~') }

pub type Side = buy | sell
pub type TradedFace = Amount where it > 0, "must be above 0"

pub data Trade { reference: Name, bond: Name, side: Side, face: TradedFace, settles: Date }

fn Trade.change(self) -> Change {
  match @side {
    :buy => @face
    :sell => -@face
  }
}

pub table Refusal | message: Str {
  other_terms     | "that bond is already in the book, with other terms"
  unknown_bond    | "that bond isn't in the book"
  reference_taken | "that reference belongs to another trade"
  outside_term    | "that date isn't in any of the bond's coupon periods"
  oversold        | "that's more than is held, on that day or after a later sale"
  too_large       | "that would take the position over one trillion"
}

// Asking for the same change twice is harmless, so a command can be repeated after a crash.
pub type Outcome = added | repeated

pub type Book { pub readonly positions: Map<Name, Position>, pub readonly trades: Map<Name, Trade> }

pub fn Book.new() -> Book { Book { positions: Map(), trades: Map() } }

pub fn Book.add_bond(edit self, name: Name, terms: Terms) -> Outcome {
  claim if (old self).positions.has(name) { identical(self, old self) }

  if @positions.get(name) is some(position) {
    if position.terms != terms { fail Refusal.other_terms }
    return :repeated
  }

  @positions[name] = Position.new(terms)
  :added
}

pub fn Book.add_trade(edit self, trade: Trade) -> Outcome {
  // A reference is booked only once.
  claim if (old self).trades.has(trade.reference) { identical(self, old self) }
  claim if succeeds { @trades.get(trade.reference) == trade }

  if @trades.get(trade.reference) is some(booked) {
    if booked != trade { fail Refusal.reference_taken }
    return :repeated
  }

  edit position = @positions.get(trade.bond) else fail Refusal.unknown_bond
  position.trade(trade.settles, trade.change()) catch e {
    fail match e {
      OutsideTerm(_) => Refusal.outside_term
      OutOfRange(:oversold) => Refusal.oversold
      OutOfRange(:too_large) => Refusal.too_large
    }
  }

  @trades[trade.reference] = trade
  :added
}
