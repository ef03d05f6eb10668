// These journals have sound checksums, so only replay can tell that they're wrong.
import system { FakeDisk }
import ./model { Run, Step }

with Fs, Disk, FileInfo, FileControl = FakeDisk.new()

// Two positions over three days. The last entry is the third day.
fn sound_entries() -> List<Entry> {
  Run([:buy(:fifteenth, 100_000, 0), :buy(:quarterly, 777_777, 0), :accrue(2)]).journal
}

fn write_journal(records: [List<u8>]) {
  io.make_folders("book")
  var log = wal.open_blocking("book", log_name, _ => true)
  for record in records { log.append(record) }
}

fn encoded(journal: [Entry]) -> List<List<u8>> { journal.map(entry => bytes.encode(entry)) }

const next_day = Request.accrue_through(model.model_date(3))

fn expect_rejected() {
  expect read_book("book", _ => {}) fails
  expect carry_out("book", next_day, _ => panic("nothing may be posted")).outcome is :failed(_)
}

test "a sound journal is accepted" {
  write_journal(encoded(sound_entries()))
  expect read_book("book", _ => {}).accrued_through == model.model_date(2).day_number()
  expect carry_out("book", next_day, _ => "posted").outcome is :changed
}

type Slip = lost | doubled | extra | amount | face | residue | bond

test "a journal whose last day has a wrong posting is rejected" {
  var journal = sound_entries()
  :day(day) = edit journal[journal.size - 1] else panic("that's a day")
  (name, posting) = day.postings[0]
  match each(Slip.all) {
    :lost => _ = day.postings.remove(0)
    :doubled => day.postings.push((name, posting))
    :extra => day.postings.push(("annual", posting))
    :amount => day.postings[0].1.amount += 0.01
    :face => day.postings[0].1.face += 0.01
    :residue => day.postings[0].1.residue += 1
    :bond => day.postings[0].0 = "annual"
  }

  write_journal(encoded(journal))
  expect_rejected()
}

type LateSlip = none_at_all | lost | doubled | amount | date | period | trade | repeated

test "a journal whose late trade or cancellation has a wrong correction is rejected" {
  change = each(Step.buy_late(:fifteenth, 50_000, 1), Step.cancel(0, true))
  var journal = Run([:buy(:fifteenth, 100_000, 0), :accrue(20), change]).journal
  (slip, sound) = (each(LateSlip.all), journal[journal.size - 1])
  :late_trade(trade, corrections) | :cancellation(trade, corrections) =
    edit journal[journal.size - 1] else panic("that's a late change")

  expect corrections.size == 2
  match slip {
    :none_at_all => corrections.clear()
    :lost => _ = corrections.remove(1)
    :doubled => corrections.push(corrections[1])
    :amount => corrections[0].amount += 0.01
    :date => corrections[0].made_after -= 1
    :period => corrections[0].period = corrections[1].period
    :trade => trade.face += 100
    :repeated => journal.push(sound)
  }

  write_journal(encoded(journal))
  expect_rejected()
}

type FixSlip = lost | amount | mistyped | rate | bond | repeated

test "a journal that has a wrong rate fix is rejected" {
  var journal =
    Run([:buy(:fifteenth, 100_000, 0), :accrue(20), :fix_rate(:fifteenth, 4_250_000)]).journal
  (slip, sound) = (each(FixSlip.all), journal[journal.size - 1])
  :rate_fix(fix, corrections) = edit journal[journal.size - 1] else panic("that's a rate fix")

  expect corrections.size == 2
  match slip {
    :lost => _ = corrections.remove(1)
    :amount => corrections[0].amount += 0.01
    :mistyped => fix.mistyped = 12
    :rate => fix.rate = 5
    :bond => fix.bond = "unknown"
    :repeated => journal.push(sound)
  }

  write_journal(encoded(journal))
  expect_rejected()
}

test "a journal that has a late trade as an ordinary one is rejected" {
  var journal =
    Run([:buy(:fifteenth, 100_000, 0), :accrue(2), :buy_late(:fifteenth, 50_000, 1)]).journal
  some(:late_trade(trade, _)) = journal.pop() else panic("that's a late trade")
  write_journal(encoded(journal + [:trade(trade)]))
  expect_rejected()
}

test "a journal that ends with a record that isn't an entry is rejected" {
  write_journal(encoded(sound_entries()) + [copy "not an entry".bytes])
  expect_rejected()
}
