// The book: every bond's position, and the trades that made it. Nothing here touches a file.
import bytes { Bytes }
import time { Date }
import ./accrual { Posting }
import ./bonds { Day, Period, Terms }
import ./holdings { Change, OutOfRange }
import ./interest
import ./money { Amount, Rate }
import ./positions { Correction, OutsideTerm, Position, are_well_made }

// A bond's name or a trade's reference.
pub type Name = Text where is_name(it), "must be ASCII letters, digits or punctuation"

fn is_name(text: Str) -> Bool { text.size > 0 and text.bytes.all(c => c is '!'..='~') }

pub type Side = buy | sell
pub type TradedFace = Amount where it > 0, "must be above 0"

pub data Trade { reference: Name, bond: Name, side: Side, face: TradedFace, settles: Date }

fn Trade.change(self) -> Change {
  match @side {
    :buy => @face
    :sell => -@face
  }
}

// What this trade has added to the holding of a bond by this day.
spec fn Trade.cents_settled(self, bond: Name, day: Day) -> Int {
  if @bond != bond or day < @settles.day_number() { return 0 }
  if @side is :buy { @face.units } else { -@face.units }
}

// A bond's rate was `mistyped`, and should have been `rate` all along.
pub data RateFix { bond: Name, mistyped: Rate, rate: Rate }

// What one day's accrual posted. A bond that wasn't held that day has no posting.
pub data DayPostings { date: Date, postings: List<(Name, Posting)> }

// A change to the book, as the journal has it. Each method that makes one returns its entry, or
// none if the book had that change already, so that a command can be repeated after a crash.
//
// A day's postings are all in one entry, so a crash leaves either the whole day or none of it. So
// are a late trade, a cancellation or a rate fix and its corrections.
pub type Entry =
  | bond(Name, Terms)
  | trade(Trade)
  | day(DayPostings)
  | late_trade(Trade, List<Correction>)
  | cancellation(Trade, List<Correction>)
  | rate_fix(RateFix, List<Correction>)

pub Entry is Bytes { is_saved = true }

claim every entry: Entry { bytes.try_decode<Entry>(bytes.encode(entry)) == entry }

pub table Refusal   | message: Str {
  other_terms       | "that bond is already in the book, with other terms"
  unknown_bond      | "that bond isn't in the book"
  reference_taken   | "that reference belongs to another trade"
  day_closed        | "that day has already been accrued. To correct it, add --late"
  outside_term      | "that date isn't in any of the bond's coupon periods"
  oversold          | "that's more than is held, on that day or after a later sale"
  too_large         | "that would take the position over one trillion"
  unknown_reference | "no trade has that reference"
  needed_by_sale    | "without that purchase, a sale would be for more than is held"
  after_today       | "that date is after today. To accrue it anyway, add --ahead"
}

pub type Book {
  pub readonly positions: Map<Name, Position>,
  // The trades that stand, and those that have been cancelled.
  pub readonly trades: Map<Name, Trade>,
  pub readonly cancelled: Map<Name, Trade>,
  pub readonly accrued_through: Day?,
}
  claim every reference, trade in @trades {
    trade.reference == reference
      and @positions.get(trade.bond) is some(position)
      and position.terms.is_in_term(trade.settles.day_number())
  }

  // A cancelled trade never stands again, and its reference stays taken.
  claim every reference, _ in @cancelled { not @trades.has(reference) }
  claim every method {
    every reference, trade in old @cancelled { @cancelled.get(reference) == trade }
  }

  // What's held on a day is what's been bought by then, less what's been sold. Each reference
  // counts once.
  claim every name, position in @positions {
    every day: Day {
      position.holdings.face_on(day).units
        == @trades.values().sum(trade => trade.cents_settled(name, day))
    }
  }

  // No position has accounted for a day that's still open, by a posting or by a correction.
  claim every _, position in @positions {
    if position.accounted_through is some(day) { @is_closed(day) }
  }

  // No day is closed while a position is still owed its interest.
  claim if @accrued_through is some(last) {
    every _, position in @positions { position.is_accounted_before(last + 1) }
  }

  // A day that has been accrued never opens again.
  claim every method {
    every day: Day {
      if (old self).is_closed(day) { @is_closed(day) }
    }
  }

pub fn Book.new() -> Book {
  Book { positions: Map(), trades: Map(), cancelled: Map(), accrued_through: none }
}

pub fn Book.is_closed(self, day: Day) -> Bool { @accrued_through is some(last) and day <= last }

spec fn Book.has_same_positions(self, before: Book, apart_from: Name) -> Bool {
  every name: Name {
    name == apart_from or identical(@positions.get(name), before.positions.get(name))
  }
}

// This trade has left the other positions alone, and its own position's terms and latest posting.
// Unless it's late, it has left the totals and the residue alone too.
spec fn Book.positions_differ_only_by(self, before: Book, trade: Trade) -> Bool {
  is_late = @is_closed(trade.settles.day_number())
  @has_same_positions(before, apart_from: trade.bond)
    and if before.positions.get(trade.bond) is some(earlier) {
      @positions.get(trade.bond) is some(position)
        and position.differs_only_by_a_trade(earlier, is_late)
    } else {
      not @positions.has(trade.bond)
    }
}

spec fn Book.has_same_trades(self, before: Book, apart_from: Name) -> Bool {
  every other: Name {
    other == apart_from
      or (@trades.get(other) == before.trades.get(other)
        and @cancelled.get(other) == before.cancelled.get(other))
  }
}

// The trade that has this reference, whether it stands or has been cancelled.
pub fn Book.find_trade(self, reference: Name) -> read Trade? {
  @trades.get(reference) else @cancelled.get(reference)
}

pub fn Book.add_bond(edit self, name: Name, terms: Terms) -> Entry? {
  claim if (old self).positions.has(name) { identical(self, old self) }
  claim fails == ((old self).positions.get(name) is some(position) and position.terms != terms)
  claim if succeeds { (result is none) == (old self).positions.has(name) }
  claim if succeeds and result is some(entry) { entry == :bond(name, terms) }

  // A new bond has these terms, and nothing held or carried.
  claim if not (old self).positions.has(name) {
    @positions.get(name) is some(position)
      and position.terms == terms
      and position.residue == 0
      and every day: Day { position.holdings.face_on(day) == 0 }
  }

  // Nothing else changes.
  claim @has_same_positions(old self, apart_from: name)
  claim identical(self, Book { ..old self, positions: @positions })

  if @positions.get(name) is some(position) {
    if position.terms != terms { fail Refusal.other_terms }
    return none
  }

  @positions[name] = Position.new(terms)
  :bond(name, terms)
}

pub spec fn Book.accepts(self, trade: Trade, may_be_late: Bool) -> Bool {
  if @find_trade(trade.reference) is some(booked) { return booked == trade }
  (may_be_late or not @is_closed(trade.settles.day_number()))
    and @positions.get(trade.bond) is some(position)
    and position.can_trade(trade.settles.day_number(), trade.change())
}

// Since `before`, this bond's totals have moved by just these corrections, dated the first open
// day.
pub spec fn Book.has_corrected(self, before: Book, bond: Name, corrections: [Correction]) -> Bool {
  earlier = before.positions.get(bond) else return false
  position = @positions.get(bond) else return false
  last = @accrued_through else return false
  position.is_corrected_by(earlier, corrections)
    and are_well_made(corrections, position.terms, last)
}

// Changes a holding from a day on, and returns the corrections. An open day needs none.
fn change_holding(
  edit position: Position,
  settles: Date,
  change: Change,
  accrued_through: Day?,
) -> List<Correction> {
  proved require position.is_up_to_date(accrued_through)

  {
    if accrued_through is some(last) and settles.day_number() <= last {
      return position.trade_late(settles, change, last)
    }

    position.trade(settles, change)
    []
  } catch e {
    fail match e {
      OutsideTerm(_) => Refusal.outside_term
      OutOfRange(:oversold) => Refusal.oversold
      OutOfRange(:too_large) => Refusal.too_large
    }
  }
}

pub fn Book.add_trade(edit self, trade: Trade, may_be_late: Bool = false) -> Entry? {
  // A reference is booked only once, even if it has been cancelled.
  claim if (old self).find_trade(trade.reference) is not none { identical(self, old self) }
  claim if succeeds { @find_trade(trade.reference) == trade }
  claim if succeeds {
    (result is none) == ((old self).find_trade(trade.reference) is not none)
  }

  // A fair trade is accepted, and so is a repeat. Any other changes nothing, so what was held on a
  // day that has been accrued changes only on request.
  claim succeeds == (old self).accepts(trade, may_be_late)
  claim if fails { identical(self, old self) }

  // A purchase adds to the holding from its settlement day on, and a sale takes from it.
  claim if succeeds and result is not none {
    every day: Day {
      @positions[trade.bond].holdings.face_on(day)
        == (old self).positions[trade.bond].holdings.face_on(day)
          + if day < trade.settles.day_number() {
            0
          } else if trade.side is :buy {
            trade.face
          } else {
            -trade.face
          }
    }
  }

  // Its entry is a late one just when its day has been accrued, and then has the corrections.
  claim if succeeds and result is some(entry) {
    if @is_closed(trade.settles.day_number()) {
      entry is :late_trade(booked, corrections)
        and booked == trade
        and @has_corrected(old self, trade.bond, corrections)
    } else {
      entry == :trade(trade)
    }
  }

  // Nothing else changes.
  claim @positions_differ_only_by(old self, trade)
  claim @has_same_trades(old self, apart_from: trade.reference)
  claim identical(@cancelled, old @cancelled)
  claim @accrued_through == old @accrued_through

  if @find_trade(trade.reference) is some(booked) {
    if booked != trade { fail Refusal.reference_taken }
    return none
  }

  is_late = @is_closed(trade.settles.day_number())
  if is_late and not may_be_late { fail Refusal.day_closed }

  edit position = @positions.get(trade.bond) else fail Refusal.unknown_bond
  corrections = change_holding(edit position, trade.settles, trade.change(), @accrued_through)
  @trades[trade.reference] = trade
  if is_late { :late_trade(trade, corrections) } else { :trade(trade) }
}

pub spec fn Book.can_cancel(self, reference: Name, may_be_late: Bool) -> Bool {
  trade = @trades.get(reference) else return @cancelled.has(reference)
  (may_be_late or not @is_closed(trade.settles.day_number()))
    and @positions.get(trade.bond) is some(position)
    and position.holdings.has_room_for(trade.settles.day_number(), -trade.change())
}

// Takes a trade out of the holdings.
pub fn Book.cancel(edit self, reference: Name, may_be_late: Bool = false) -> Entry? {
  // A fair cancellation is accepted, and so is a repeat. Only the first changes anything.
  claim succeeds == (old self).can_cancel(reference, may_be_late)
  claim if succeeds { (result is none) == (old @cancelled).has(reference) }
  claim if fails or result is none { identical(self, old self) }

  // The trade no longer stands, so by the book's claims it's out of the holdings.
  claim if succeeds and result is some(entry) {
    entry is :cancellation(trade, _)
      and (old @trades).get(reference) == trade
      and @cancelled.get(reference) == trade
  }

  claim if succeeds and result is some(:cancellation(trade, corrections)) {
    if @is_closed(trade.settles.day_number()) {
      @has_corrected(old self, trade.bond, corrections)
    } else {
      corrections.is_empty()
    }
  }

  // Nothing else changes.
  claim if (old @trades).get(reference) is some(trade) {
    @positions_differ_only_by(old self, trade)
  }

  claim @has_same_trades(old self, apart_from: reference)
  claim @accrued_through == old @accrued_through

  if @cancelled.has(reference) { return none }
  trade = @trades.get(reference) else fail Refusal.unknown_reference
  if @is_closed(trade.settles.day_number()) and not may_be_late { fail Refusal.day_closed }

  edit position = @positions.get(trade.bond) else panic("a trade's bond is in the book")
  corrections = change_holding(
    edit position,
    trade.settles,
    -trade.change(),
    @accrued_through,
  ) catch :oversold {
    fail Refusal.needed_by_sale
  }

  _ = @trades.swap_remove(reference)
  @cancelled[reference] = trade
  :cancellation(trade, corrections)
}

// Gives a bond the rate that it should have had all along.
pub fn Book.fix_rate(edit self, bond: Name, rate: Rate) -> Entry? {
  // Only an unknown bond is refused. It then has the rate, so a repeat changes nothing more.
  claim succeeds == (old self).positions.has(bond)
  claim if succeeds {
    (result is none) == ((old self).positions[bond].terms.rate == rate)
  }

  claim if fails or result is none { identical(self, old self) }

  claim if succeeds and result is some(entry) {
    entry is :rate_fix(fix, corrections)
      and fix == RateFix { bond, mistyped: (old self).positions[bond].terms.rate, rate }
      and if @accrued_through is none {
        corrections.is_empty()
      } else {
        @has_corrected(old self, bond, corrections)
      }
  }

  // Its other terms, its holdings and its latest posting stay as they were.
  claim if (old self).positions.get(bond) is some(earlier) {
    @positions.get(bond) is some(position)
      and position.terms == Terms { ..earlier.terms, rate }
      and identical(position.holdings, earlier.holdings)
      and position.latest == earlier.latest
  }

  // So do the other bonds, every trade and the last accrued day.
  claim @has_same_positions(old self, apart_from: bond)
  claim identical(self, Book { ..old self, positions: @positions })

  edit position = @positions.get(bond) else fail Refusal.unknown_bond
  fix = RateFix { bond, mistyped: position.terms.rate, rate }
  if fix.mistyped == rate { return none }
  proof bonds.rate_leaves_the_calendar(position.terms, Terms { ..position.terms, rate })
  :rate_fix(fix, position.fix_rate(rate, @accrued_through))
}

// Accrual begins at the earliest trade that stands.
pub fn Book.first_settlement(self) -> Day? {
  claim if result is some(first) {
    (every _, trade in @trades { first <= trade.settles.day_number() })
      and any _, trade in @trades { first == trade.settles.day_number() }
  } else {
    @trades.is_empty()
  }

  // Nothing is held before it.
  claim every _, position in @positions {
    every day: Day {
      if position.holdings.face_on(day) > 0 { result is some(first) and first <= day }
    }
  }

  @trades.map((_, trade) => trade.settles.day_number()).min()
}

// The first day that hasn't been accrued. There's none until a trade is booked.
pub fn Book.next_day(self) -> Day? {
  if @accrued_through is some(last) { Day.of(last + 1) } else { @first_settlement() }
}

pub fn Book.is_behind(self, through: Date) -> Bool {
  @next_day() is some(day) and day <= through.day_number()
}

// This date is closed, or there's nothing to accrue up to it, as no trade settles by then.
pub spec fn Book.has_reached(self, through: Date) -> Bool {
  @is_closed(through.day_number())
    or every _, trade in @trades { trade.settles.day_number() > through.day_number() }
}

// It has each posting that the book made for its day, once, and no other.
pub spec fn DayPostings.lists_postings_of(self, book: Book) -> Bool {
  day = @date.day_number()
  has_each = every name, position in book.positions {
    if position.posting_on(day) is some(posting) { @postings.has((name, posting)) }
  }

  has_no_other = every (name, posting) in @postings {
    book.positions.get(name) is some(position) and position.posting_on(day) == posting
  }

  has_each and has_no_other and @postings.all_distinct(((name, _)) => name)
}

// Accrues every position for the next day.
pub fn Book.accrue_next_day(edit self) -> DayPostings {
  require @next_day() is not none

  // No day is accrued twice, and none is skipped.
  claim not (old self).is_closed(result.date.day_number())
  claim @accrued_through == result.date.day_number()
  claim @accrued_through == (old self).next_day()
  claim if old @accrued_through is some(last) {
    result.date.day_number() == last + 1
  } else {
    result.date.day_number() == (old self).first_settlement()
  }

  claim identical(@trades, old @trades) and identical(@cancelled, old @cancelled)

  // Every position that's held that day is posted.
  claim every _, position in @positions {
    position.face_on(result.date.day_number()) == 0
      or position.accounted_through == result.date.day_number()
  }

  // Each position moves on by that one day, and none comes or goes.
  claim every name, before in old @positions {
    @positions.get(name) is some(after) and after.is_one_day_on(before, result.date.day_number())
  }

  claim every name, _ in @positions { (old @positions).has(name) }

  // The list is what's journaled and printed.
  claim result.lists_postings_of(self)

  day = @next_day() else panic("the caller checked that there's a next day")
  var postings = List<(Name, Posting)>()
  for name, edit position in @positions {
    invariant every (listed, posting) in postings {
      not _rest.has(listed)
        and @positions.get(listed) is some(done)
        and done.posting_on(day) == posting
    }

    invariant postings.all_distinct(((listed, _)) => listed)

    if position.accrue(day) is some(posting) { postings.push((name, posting)) }
  }

  @accrued_through = day
  DayPostings { date: Date.from_day_number(day), postings }
}

// Accrues the next day, unless that's after this date.
pub fn Book.accrue_towards(edit self, through: Date) -> Entry? {
  if @is_behind(through) { :day(@accrue_next_day()) } else { none }
}

// The rule that the book exists for, whatever came before: once the last day of a coupon period is
// accrued, the postings and corrections of a position that was the same on each day of it add up to
// the coupon.
pub proof fn a_period_adds_up_to_its_coupon(book: Book, name: Name, period: Period, face: Amount) {
  require book.positions.has(name)

  spec position = book.positions[name]

  require position.terms.has_period(period)
  require book.accrued_through is some(last) and last >= period.end() - 1
  require every day: Day {
    if period.has(day) { position.face_on(day) == face }
  }

  claim position.total(period) == position.terms.coupon(face)

  if book.accrued_through is some(last) {
    positions.idle_days_need_no_posting(position, last + 1)
    interest.level_days_earn_alike(
      position.terms,
      position.holdings,
      period,
      face,
      period.start,
      period.end(),
    )
  }
}

// Only the standing trades matter, and not when they were booked or what was cancelled. Nor do the
// rates that a bond had before. So one of these books may be the one in which the bond always had
// its present rate, and just those trades were booked, all on time.
pub proof fn lateness_makes_no_difference(book: Book, other: Book, name: Name, period: Period) {
  require book.trades == other.trades
  require book.accrued_through == other.accrued_through
  require book.positions.has(name), other.positions.has(name)

  spec position = book.positions[name]
  spec twin = other.positions[name]

  require position.terms == twin.terms, position.terms.has_period(period)

  claim position.total(period) == twin.total(period) and position.residue == twin.residue

  permutation_of_equal_maps(book.trades, other.trades)

  spec open = if book.accrued_through is some(last) { last + 1 } else { interest.first_day }
  positions.idle_days_need_no_posting(position, open)
  positions.idle_days_need_no_posting(twin, open)
  interest.same_holding_earns_the_same(position.terms, position.holdings, twin.holdings, open)
}
